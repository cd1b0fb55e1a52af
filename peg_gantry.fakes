// A gantry for tests, which speaks the protocol and keeps a record of what it did to the board.
// Its faults can be combined, and come at the same moments in every run:
//
//     FakeGantry.new(20).corrupting_frames(period: 3).dropping_acknowledgments(period: 2)

import ./core/responder { Responder }

// Like a real one, it does what it's told even if that hits a peg or there's no hole, so check
// `struck` and `forced`.
pub type FakeGantry {
  pub readonly standing: List<Point>,  // A peg that was set twice is here twice.
  pub readonly holes: List<Point>,     // A hole that was drilled twice is here twice.
  // The pegs that the lowered head came within the radius of, or that a new hole or peg overlapped,
  // once each.
  pub readonly struck: List<Point> = [],
  pub readonly forced: List<Point> = [],  // The pegs that it set where there was no hole.
  pub readonly carried_out: List<Command> = [],
  pub readonly head: Point = Point { x: 0, y: 0 },
  pub readonly is_raised: Bool = false,
  pub readonly is_jammed: Bool = false,
  peg_radius: Radius,
  far_corner: Point = Point { x: u16.max_value(), y: u16.max_value() },
  reader: FrameReader = FrameReader.new(),
  responder: Responder = Responder.new(),
  unread: List<u8> = [],
  corrupt_requests: Fault = Fault {},
  corrupt_replies: Fault = Fault {},
  dropped_acknowledgments: Fault = Fault {},
  jams_to_come: List<Command> = [],  // A command that was named twice is here twice.
}

// A fault with a period of 3 hits every third frame, and one with a period of 1 hits them all.
pub type Period = Int where it >= 1

type Fault { period: Period? = none, chances: Size = 0 }

fn Fault.hits_next(edit self) -> Bool {
  @chances += 1
  @period is some(period) and @chances % period == 0
}

// `standing` and `holes` are what its board starts with.
pub fn FakeGantry.new(
  peg_radius: Radius,
  standing: [Point] = [],
  holes: [Point] = [],
) -> FakeGantry {
  FakeGantry { peg_radius, standing, holes }
}

// It refuses to travel beyond this corner.
pub fn FakeGantry.reaching(take self, far_corner: Point) -> FakeGantry {
  FakeGantry { ..self, far_corner }
}

// It flips a bit in some of the frames that it gets, and in some of those that it sends.
pub fn FakeGantry.corrupting_frames(take self, period: Period) -> FakeGantry {
  FakeGantry { ..self, corrupt_requests: Fault { period }, corrupt_replies: Fault { period } }
}

// It does the work, but some of its acknowledgments never arrive.
pub fn FakeGantry.dropping_acknowledgments(take self, period: Period) -> FakeGantry {
  FakeGantry { ..self, dropped_acknowledgments: Fault { period } }
}

// Adds one jam, which happens when it's given this command and isn't jammed already. It then
// refuses every command until `clear_jam`.
pub fn FakeGantry.jamming_at(take self, command: Command) -> FakeGantry {
  @jams_to_come.push(command)
  self
}

// The jams that haven't happened yet are still to come.
pub fn FakeGantry.clear_jam(edit self) { @is_jammed = false }

pub FakeGantry is Gantry {
  fn write(edit self, bytes: [u8]) -> Gantry.write {
    @reader.push(bytes)
    while @reader.next() is some(sent) {
      frame = Frame.decode(through_noise(sent, edit @corrupt_requests)) else continue
      if frame.kind is not :request { continue }

      reply = @reply_to(frame)
      if reply.kind is :acknowledged and @dropped_acknowledgments.hits_next() { continue }
      @unread.append(through_noise(reply, edit @corrupt_replies))
    }

    :sent
  }

  fn read(edit self) -> Gantry.read {
    if @unread.is_empty() { return :timed_out }
    :received(replace(edit @unread, []))
  }
}

// Each hit flips another bit, so that a long job has damage in every field.
fn through_noise(frame: Frame, edit fault: Fault) -> List<u8> {
  var arriving = frame.encode()
  if fault.hits_next() {
    bit = fault.chances * 37 % (arriving.size * 8)
    arriving[bit / 8] ^= u8(1 << (bit % 8))
  }

  arriving
}

fn FakeGantry.reply_to(edit self, request: Frame) -> Frame {
  answer = @responder.answer(request, @refusal(request.command))
  match answer.action {
    :carry_out => @carry_out(request.command)
    :refuse => if not @is_jammed and @jams_to_come.find(request.command) is some(jam) {
      _ = @jams_to_come.remove(jam)
      @is_jammed = true
    }
    :skip => {}
  }

  answer.reply
}

fn FakeGantry.refusal(self, command: Command) -> Refusal? {
  if @is_jammed or @jams_to_come.has(command) { return :jammed }

  match command {
    :travel(to) if to.x > @far_corner.x or to.y > @far_corner.y => :out_of_reach
    :drill(place) | :set_peg(place) if @is_raised or @head != place => :out_of_position
    else => none
  }
}

fn FakeGantry.carry_out(edit self, command: Command) {
  @carried_out.push(command)
  match command {
    :begin => {}
    :raise => @is_raised = true
    :lower => {
      @is_raised = false
      @sweep_to(@head)
    }
    :travel(to) => {
      if not @is_raised { @sweep_to(to) }
      @head = to
    }
    :drill(place) => {
      @work_at(place)
      @holes.push(place)
    }
    :set_peg(place) => {
      @work_at(place)
      if not @holes.has(place) { @forced.push(place) }
      @standing.push(place)
    }
  }
}

fn FakeGantry.work_at(edit self, place: Point) {
  for peg in @standing {
    if geometry.pegs_overlap(place, peg, @peg_radius) { @struck.push_unique(peg) }
  }
}

fn FakeGantry.sweep_to(edit self, to: Point) {
  for peg in @standing {
    if geometry.passes_within(@head, to, peg, @peg_radius) { @struck.push_unique(peg) }
  }
}

// A keeper for tests, which holds the record in memory:
//
//     set_pegs(job, keeper: entry => fake.store(entry))
pub type FakeKeeper {
  pub readonly record: List<u8>,
  pub readonly entries: List<Entry> = [],  // All that it was given, by any job, stored or not.
  failures: Map<Int, Size> = Map(),  // How many bytes it stores of each entry that it fails at.
}

pub type EntryNumber = Int where it >= 1

// `record` is what it holds at first.
pub fn FakeKeeper.new(record: [u8] = []) -> FakeKeeper { FakeKeeper { record } }

// Adds one failure, at this entry, where 1 is the next that it's given. It first stores up to
// `after_bytes` of that entry, or for a `job` entry, all of it or none.
pub fn FakeKeeper.failing_at(take self, entry: EntryNumber, after_bytes: Size = 0) -> FakeKeeper {
  @failures[@entries.size + entry] = after_bytes
  self
}

pub fn FakeKeeper.store(edit self, entry: Entry) -> Bool {
  @entries.push(entry)
  if @failures.get(@entries.size) is some(after_bytes) {
    @write(entry, after_bytes)
    return false
  }

  @write(entry, entry.line.size)
  true
}

fn FakeKeeper.write(edit self, entry: Entry, max_bytes: Size) {
  if entry.event is not :job(_) {
    @record.extend(entry.line.bytes.first_items(max_bytes))
  } else if max_bytes >= entry.line.size {
    @record = copy entry.line.bytes
  }
}
