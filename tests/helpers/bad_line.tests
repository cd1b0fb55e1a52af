// A line to the fake gantry on which a test chooses what happens to each frame.

import ../../peg_gantry { FakeGantry, Frame, Gantry, Job, Patience, Point, Stopped, reply_from }
import ./outcomes { expect_finished, stop_of }
import ./outcomes { expect_finished, stop_of }
import ./outcomes { expect_finished, stop_of }
import ./outcomes { expect_finished, stop_of }
import ./outcomes { expect_finished, stop_of }
import ./traffic { frame_in }
import ./traffic { frame_in }
import ./traffic { frame_in }
import ./traffic { frame_in }
import ./traffic { frame_in }

// What happens to one frame that the client writes.
pub type Fate =
  | answered
  | lost
  | held_up  // It reaches the gantry just before the next frame that does, even a later job's.
  | held_up_one_behind  // The same, but the oldest reply that's on the way arrives.
  | reply_lost
  | reply_late        // Its reply stays on the way, behind any others that are.
  | reply_one_behind  // The same, but the oldest reply that's on the way arrives.
  | jams
  | jams_slowly  // The refusal stays on the way.
  | unplugged

pub data InFlight { frame: Frame, job_number: Int }

// A line to the fake that keeps its frames in order, and knows which job each reply was meant for.
pub data BadLine {
  gantry: FakeGantry,
  fates: List<Fate> = [],  // Once these run out, every frame is answered.
  job_number: Int = 0,
  held_up: List<InFlight> = [],     // Requests
  on_the_way: List<InFlight> = [],  // Replies
  arrived: List<InFlight> = [],

  finished_holes: List<Point> = [],  // A job has heard that these were drilled.
  drilled_again: List<Point> = [],   // The gantry was told to drill these after that.

  // These are about the current job alone.
  is_unplugged: Bool = false,
  sent: List<Frame> = [],
  heard: List<Frame> = [],
  sent_early: List<Frame> = [],  // It hadn't heard its own previous command acknowledged.
}

pub BadLine is Gantry {
  fn write(edit self, bytes: [u8]) -> Gantry.write {
    request = frame_in(bytes)
    if not @may_send(request) { @sent_early.push(request) }
    @sent.push(request)
    if request.command is :drill(hole) and @finished_holes.has(hole) { @drilled_again.push(hole) }

    fate: Fate = if @fates.is_empty() { :answered } else { @fates.remove(0) }
    @is_unplugged = fate is :unplugged
    if @is_unplugged { return :closed }
    if fate is :held_up | :held_up_one_behind {
      @held_up.push(InFlight { frame: request, job_number: @job_number })
    }

    if fate is :held_up_one_behind { @let_one_reply_arrive() }
    if fate is :lost | :held_up | :held_up_one_behind { return :sent }

    @let_requests_arrive()
    if fate is :jams | :jams_slowly { @jam_at(request) }

    reply = reply_from(edit @gantry, bytes)
    if fate is :reply_lost { return :sent }

    @on_the_way.push(InFlight { frame: reply, job_number: @job_number })
    if fate is :reply_one_behind { @let_one_reply_arrive() }
    if fate is :answered | :jams { @let_replies_arrive() }
    :sent
  }

  // It gives one frame at a time, so a job that ends leaves the rest on the line.
  fn read(edit self) -> Gantry.read {
    if @arrived.is_empty() { return :timed_out }

    reply = @arrived.remove(0)
    if reply.job_number == @job_number {
      @heard.push(reply.frame)
      if reply.frame.kind is :acknowledged and reply.frame.command is :drill(hole) {
        @finished_holes.push_unique(hole)
      }
    }

    :received(reply.frame.encode())
  }
}

fn BadLine.may_send(self, request: Frame) -> Bool {
  previous = @sent.last() else return true
  request == previous or @heard.has(Frame { ..previous, kind: :acknowledged })
}

// A resend can't jam the gantry, and nothing can jam one that's jammed already. A jam that was
// named for such a frame would be left over for a later job.
fn BadLine.jam_at(edit self, request: Frame) {
  var trial = @gantry.jamming_at(request.command)
  _ = reply_from(edit trial, request.encode())
  if trial.is_jammed and not @gantry.is_jammed { @gantry = @gantry.jamming_at(request.command) }
}

pub fn BadLine.let_requests_arrive(edit self) {
  for request in replace(edit @held_up, []) {
    reply = reply_from(edit @gantry, request.frame.encode())
    @on_the_way.push(InFlight { ..request, frame: reply })
  }
}

pub fn BadLine.let_replies_arrive(edit self) { @arrived.append(replace(edit @on_the_way, [])) }

fn BadLine.let_one_reply_arrive(edit self) {
  if not @on_the_way.is_empty() { @arrived.push(@on_the_way.remove(0)) }
}

// Clears any jam, and starts the record of a new job.
pub fn BadLine.start_job(edit self, fates: [Fate]) {
  self = BadLine { ..self, fates, job_number: @job_number + 1, sent: [], heard: [], sent_early: [] }
  @gantry.clear_jam()
}

// `stop_of`, for a new job whose frames meet these fates.
pub fn BadLine.stop_of(edit self, job: Job, fates: [Fate], max_tries: Int = 2) -> Stopped? {
  @start_job(fates)
  with Gantry = edit self { stop_of(job, Patience { max_tries }) }
}

// It looks at the board when it's asked to, and tries again until the gantry has caught up.
pub fn BadLine.rest_of(edit self, stopped: Stopped, fates: [Fate] = []) -> Job {
  @start_job(fates)
  patience = Patience { max_tries: 1 }
  with Gantry = edit self {
    for _ in 0..=fates.size + 1 {
      rest = stopped.rest_of_job(peg => Gantry.gantry.standing.has(peg), patience) catch _ {
        continue
      }

      return rest
    }
  }

  panic("the line is good once its fates have run out")
}

pub fn line_for(job: Job) -> BadLine {
  BadLine { gantry: FakeGantry.new(job.peg_radius, job.standing) }
}

pub fn BadLine.expect_finished(self, job: Job) {
  expect_finished(@gantry, job)

  // Each hole was drilled until a job heard that it was done, and never after that.
  expect @finished_holes.sorted() == job.pegs.sorted()
  expect @drilled_again.is_empty()
}

pub type FewTries = Int where 1 <= it <= 3
