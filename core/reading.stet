// What a job's record says about the board.

part of peg_gantry

pub type Reading =
  | finished
  | interrupted(Stopped)
  | damaged(line: Size)  // The first line that isn't as it was written, counting from 1.

// Reads the bytes that a job's keeper stored.
pub fn read_record(bytes: [u8]) -> Reading uses nothing {
  events = record.events_in(bytes)
  [some(:job(job)), ..] = events else return :damaged(1)
  planning.check_room(job) catch _ { return :damaged(1) }

  var replay = Replay.new(job)
  for at in 1..events.size {
    event = events[at] else return :damaged(at + 1)
    if not replay.apply(event) { return :damaged(at + 1) }
  }

  if replay.is_finished { :finished } else { :interrupted(replay.report()) }
}

// How far a job had got, by its entries so far. This doesn't consult the plan, so that a record can
// still be read by a later release that orders the pegs differently.
type Replay {
  job: Job,
  holes: Set<Point>,      // Those that the job was given, and those that it drilled.
  untouched: Set<Point>,  // The pegs that have no `setting`.
  drilled: List<Point> = [],
  placed: List<Point> = [],
  in_doubt: Point? = none,
  is_finished: Bool = false,
}

fn Replay.new(job: Job) -> Replay {
  Replay { job, holes: Set.of(job.drilled), untouched: Set.of(job.pegs) }
}

// Returns false if the event contradicts those before it.
fn Replay.apply(edit self, event: Event) -> Bool {
  if not @allows(event) { return false }

  match event {
    :job(_) => {}
    :drilled(hole) => {
      _ = @holes.add(hole)
      @drilled.push(hole)
    }
    :setting(peg) => {
      _ = @untouched.swap_remove(peg)
      @in_doubt = peg
    }
    :set(peg) => {
      @placed.push(peg)
      @in_doubt = none
    }
    :finished => @is_finished = true
  }

  true
}

fn Replay.allows(self, event: Event) -> Bool {
  if @is_finished { return false }
  if @in_doubt is some(peg) { return event == :set(peg) }

  match event {
    :job(_) | :set(_) => false
    :drilled(hole) => @untouched.has(hole) and not @holes.has(hole)
    :setting(peg) => @untouched.has(peg) and @holes.has(peg)
    :finished => @untouched.is_empty()
  }
}

fn Replay.report(self) -> Stopped {
  Stopped {
    cause: :interrupted,
    placed: @placed,
    in_doubt: @in_doubt,
    remaining: @job.pegs.filter(peg => @untouched.has(peg)),
    drilled: @drilled,
    job: @job,
  }
}
