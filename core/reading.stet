// What a job's record says about the board.

part of peg_gantry

pub type Reading =
  | finished
  | interrupted(Stopped)
  | damaged(line: Size)  // The first line that isn't as it was written, counting from 1.

// Reads the bytes that a job's keeper stored.
pub fn read_record(bytes: [u8]) -> Reading uses nothing {
  spec lines = record.events_in(bytes)

  // A line that isn't as it was written is never passed over.
  claim if lines.find(none) is some(first) { result is :damaged(line) and line <= first + 1 }

  // A board is finished only if the record says so, and has a `set` for each of its job's pegs.
  claim if result is :finished {
    lines.has(:finished)
      and lines.first() is some(some(:job(job)))
      and every peg in job.pegs { lines.has(:set(peg)) }
  }

  // A report is about the record's job, and says just what the entries do.
  claim if result is :interrupted(stopped) {
    stopped.cause == :interrupted
      and lines.first() is some(some(:job(job)))
      and stopped.is_about(job)
      and not lines.has(:finished)
      and every place: Point {
        stopped.placed.has(place) == lines.has(:set(place))
          and (stopped.in_doubt == place)
            == (lines.has(:setting(place)) and not lines.has(:set(place)))
          and stopped.has_drilled(place) == lines.has(:drilled(place))
      }
  }

  events = record.events_in(bytes)
  [some(:job(job)), ..] = events else return :damaged(1)
  planning.check_room(job) catch _ { return :damaged(1) }

  var replay = Replay.new(job)
  for at in 1..events.size {
    invariant replay.is_finished == events[..at].has(:finished)
    invariant every place: Point {
      replay.placed.has(place) == events[..at].has(:set(place))
        and (replay.placed.has(place) or replay.in_doubt == place)
          == events[..at].has(:setting(place))
        and not (replay.placed.has(place) and replay.in_doubt == place)
        and replay.drilled.has(place) == events[..at].has(:drilled(place))
    }

    event = events[at] else return :damaged(at + 1)
    if not replay.apply(event) { return :damaged(at + 1) }
  }

  if replay.is_finished { :finished } else { :interrupted(replay.report()) }
}

// How far a job had got, by its entries so far. This doesn't consult the plan, so that a record can
// still be read by a later release that orders the pegs differently.
type Replay {
  job: Job,
  holes: Set<Point>,      // Those that the job was given, and those that it drilled.
  untouched: Set<Point>,  // The pegs that have no `setting`.
  drilled: List<Point> = [],
  placed: List<Point> = [],
  in_doubt: Point? = none,
  is_finished: Bool = false,
}
  claim has_room(@job)

  // Each of the job's pegs is in exactly one of the three, and nothing else is.
  claim every peg: Point {
    @placed.count_of(peg) + Int(@in_doubt == peg) + Int(@untouched.has(peg))
      == Int(@job.pegs.has(peg))
  }

  claim if @is_finished { @untouched.is_empty() and @in_doubt is none }

fn Replay.new(job: Job) -> Replay {
  proved require has_room(job)

  Replay { job, holes: Set.of(job.drilled), untouched: Set.of(job.pegs) }
}

// Returns false if the event contradicts those before it.
fn Replay.apply(edit self, event: Event) -> Bool {
  if not @allows(event) { return false }

  match event {
    :job(_) => {}
    :drilled(hole) => {
      _ = @holes.add(hole)
      @drilled.push(hole)
    }
    :setting(peg) => {
      _ = @untouched.swap_remove(peg)
      @in_doubt = peg
    }
    :set(peg) => {
      @placed.push(peg)
      @in_doubt = none
    }
    :finished => @is_finished = true
  }

  true
}

fn Replay.allows(self, event: Event) -> Bool {
  if @is_finished { return false }
  if @in_doubt is some(peg) { return event == :set(peg) }

  match event {
    :job(_) | :set(_) => false
    :drilled(hole) => @untouched.has(hole) and not @holes.has(hole)
    :setting(peg) => @untouched.has(peg) and @holes.has(peg)
    :finished => @untouched.is_empty()
  }
}

fn Replay.report(self) -> Stopped {
  proof planning.no_peg_is_listed_twice(@job)
  Stopped {
    cause: :interrupted,
    placed: @placed,
    in_doubt: @in_doubt,
    remaining: @job.pegs.filter(peg => @untouched.has(peg)),
    drilled: @drilled,
    job: @job,
  }
}
