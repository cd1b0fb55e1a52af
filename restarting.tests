// Jobs that stop, and the jobs that follow them on the same line.

import ./peg_gantry { FakeGantry, Frame, Gantry, Job, Patience, Point, Stopped }

// What happens to one frame that the client writes.
type Fate =
  | answered
  | lost
  | reply_lost
  | reply_late        // Its reply stays on the way, behind any others that are.
  | reply_one_behind  // The same, but the oldest reply that's on the way arrives.
  | jams
  | jams_slowly  // The refusal stays on the way.
  | unplugged

data Reply { frame: Frame, job_number: Int }

// A line to the fake that keeps its frames in order, and knows which job each reply was meant for.
type BadLine {
  gantry: FakeGantry,
  fates: List<Fate> = [],  // Once these run out, every frame is answered.
  job_number: Int = 0,
  on_the_way: List<Reply> = [],
  arrived: List<Reply> = [],

  // These are about the current job alone.
  sent: List<Frame> = [],
  heard: List<Frame> = [],
  sent_early: List<Frame> = [],  // It hadn't heard its own previous command acknowledged.
}

BadLine is Gantry {
  fn write(edit self, bytes: [u8]) -> Gantry.write {
    request = frame_in(bytes)
    if not @may_send(request) { @sent_early.push(request) }
    @sent.push(request)

    fate: Fate = if @fates.is_empty() { :answered } else { @fates.remove(0) }
    if fate is :unplugged { return :closed }
    if fate is :lost { return :sent }
    if fate is :jams | :jams_slowly { @gantry = @gantry.jamming_at(request.command) }

    reply = reply_from(edit @gantry, bytes)
    if fate is :reply_lost { return :sent }

    @on_the_way.push(Reply { frame: reply, job_number: @job_number })
    if fate is :reply_one_behind { @arrived.push(@on_the_way.remove(0)) }
    if fate is :answered | :jams { @let_replies_arrive() }
    :sent
  }

  // It gives one frame at a time, so a job that ends leaves the rest on the line.
  fn read(edit self) -> Gantry.read {
    if @arrived.is_empty() { return :timed_out }

    reply = @arrived.remove(0)
    if reply.job_number == @job_number { @heard.push(reply.frame) }
    :received(reply.frame.encode())
  }
}

fn frame_in(bytes: [u8]) -> Frame { Frame.decode(bytes) else panic("it's one whole frame") }

fn reply_from(edit gantry: FakeGantry, request: [u8]) -> Frame {
  with Gantry = edit gantry {
    _ = Gantry.write(request)
    :received(reply) = Gantry.read() else panic("the fake answers every request")
    frame_in(reply)
  }
}

fn BadLine.may_send(self, request: Frame) -> Bool {
  previous = @sent.last() else return true
  request == previous or @heard.has(Frame { ..previous, kind: :acknowledged })
}

fn BadLine.let_replies_arrive(edit self) { @arrived.append(replace(edit @on_the_way, [])) }

// Clears any jam and runs a job. Returns none if the job finishes.
fn run(edit line: BadLine, job: Job, fates: [Fate], max_tries: Int = 2) -> Stopped? {
  line = BadLine {
    ..line,
    fates,
    job_number: line.job_number + 1,
    sent: [],
    heard: [],
    sent_early: [],
  }

  line.gantry.clear_jam()
  with Gantry = edit line {
    peg_gantry.set_pegs(job, Patience { max_tries }) catch Stopped(stopped) { return stopped }
  }

  none
}

fn line_for(job: Job) -> BadLine {
  BadLine { gantry: FakeGantry.new(job.peg_radius, job.standing) }
}

const two_pegs = Job { pegs: [Point { x: 100, y: 100 }, Point { x: 300, y: 100 }], peg_radius: 20 }

test "the first job's late refusal doesn't stop the second" {
  var line = line_for(two_pegs)
  expect run(edit line, two_pegs, [:jams_slowly, :answered])?.cause == :refused(:jammed)
  expect line.arrived.map(reply => reply.frame.kind) == [:refused(:jammed)]

  expect run(edit line, two_pegs, []) is none
  expect line.gantry.standing.sorted() == two_pegs.pegs
}

// The first job hears one of the two replies to its `:begin`, and neither of those to its `:raise`.
const slow_start: List<Fate> = [:reply_late, :reply_one_behind, :reply_late, :reply_late]

test "the first job's late acknowledgments don't count for the second" {
  var line = line_for(two_pegs)
  expect run(edit line, two_pegs, slow_start)?.cause == :no_reply
  line.let_replies_arrive()
  expect line.arrived.map(reply => reply.frame.command) == [:begin, :raise, :raise]

  expect run(edit line, two_pegs, [:lost, :lost])?.cause == :no_reply
  expect line.sent.map(frame => frame.command) == [:begin, :begin]
}

test "a board is finished on a line that holds late replies, wherever the first job stopped" {
  good = List.filled(each(0..two_pegs.plan().size), Fate.answered)
  var line = line_for(two_pegs)
  stopped = run(edit line, two_pegs, good + [:reply_late, :reply_late]) else panic("it gives up")
  line.let_replies_arrive()

  expect run(edit line, stopped.rest_of_job(peg => line.gantry.standing.has(peg)), [:lost]) is none
  expect line.sent_early.is_empty()
  expect line.gantry.standing.sorted() == two_pegs.pegs and line.gantry.struck.is_empty()
}
