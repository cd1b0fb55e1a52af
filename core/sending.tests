import backoff
import clock { FakeRandom }
import error
import sim
import ../tests/helpers/jobs { across_a_peg, left, middle, radius, right, three_pegs, two_pegs }
import ../tests/helpers/outcomes { stop_of }
import ../tests/helpers/traffic { frame_in, reply, request, sent_frames }

with Gantry = FakeGantry.new(radius, [middle])

test "only an undamaged acknowledgment of the same command and job counts"
    with Random = FakeRandom.new() {
  job_id = with Random = FakeRandom.new() { new_job_id() }  // The job draws the same one.
  var damaged = reply(:acknowledged, 0, :begin, job_id)
  damaged[14] ^= 1
  wrong = each(
    damaged,
    request(0, :begin, job_id),
    reply(:acknowledged, 1, :begin, job_id),
    reply(:acknowledged, 0, :begin, job_id ^ 1),
    reply(:acknowledged, 0, :begin, job_id ^ 0x8000_0000),
    reply(:refused(:jammed), 0, :begin, job_id ^ 1),
    reply(:acknowledged, 0, :begin, job_id ^ 1) + reply(:acknowledged, 1, :raise),
    reply(:acknowledged, 0, :raise),
    reply(:refused(:jammed), 9, :lower),
  )

  Gantry.write.answer_next(:sent)  // The first frame never reaches the gantry.
  Gantry.read.answer_next(:received(wrong))
  set_pegs(across_a_peg)
  expect sent_frames()[..3].map(frame => frame.command) == [:begin, :begin, :raise]
  expect sent_frames()[0].job_id == job_id
}

// A gantry that acknowledges every request, and doesn't repeat a job's id.
type OldGantry { unread: List<u8> = [] }

OldGantry is Gantry {
  fn write(edit self, bytes: [u8]) -> Gantry.write {
    frame = frame_in(bytes)
    @unread.append(reply(:acknowledged, frame.sequence, frame.command))
    :sent
  }

  fn read(edit self) -> Gantry.read {
    if @unread.is_empty() { return :timed_out }
    :received(replace(edit @unread, []))
  }
}

test "a gantry that doesn't repeat the job's id is sent the same begin, and nothing else"
    with Gantry = OldGantry {} {
  stopped = stop_of(two_pegs, Patience { max_tries: 3 }) else panic("it gives up")
  expect stopped.cause == :no_reply
  expect "{stopped}" == "the gantry stopped replying, with 0 of 2 pegs set"

  begin = request(0, :begin, sent_frames()[0].job_id)
  expect Gantry.write.calls.map(call => call.args.bytes) == [begin, begin, begin]
}

test "a line that closes stops the job" {
  if each(true, false) {
    Gantry.write.answer_next(each(:closed, :malformed))
  } else {
    Gantry.read.answer_next(each(:closed, :malformed))
  }

  expect set_pegs(across_a_peg) fails Stopped { cause: :disconnected, .. }
  expect Gantry.write.calls.size == 1
}

test "a command whose acknowledgment is dropped is resent, but isn't done twice"
    with Gantry = FakeGantry.new(radius, [middle]).dropping_acknowledgments(period: 2) {
  set_pegs(across_a_peg)
  expect sent_frames().count(frame => frame.command == :set_peg(left)) == 2
  expect Gantry.standing == [middle, right, left]
}

test "it gives up after the last try, and the gantry has acted on no corrupt frame"
    with Gantry = FakeGantry.new(radius).corrupting_frames(period: 1) {
  start = Clock.monotonic()
  expect set_pegs(across_a_peg, Patience { reply_timeout: 1s, max_tries: 120 }) fails Stopped {
    cause: :no_reply,
    ..,
  }

  expect Gantry.write.calls.size == 120
  expect (Clock.monotonic() - start).seconds() == 120
  expect Gantry.carried_out.is_empty()
}

test "a job with no time to wait for a reply sends nothing" with Gantry = FakeGantry.new(radius) {
  stopped = stop_of(three_pegs, Patience { reply_timeout: 0ms }) else panic("it gives up")
  expect "{stopped}" == "the gantry stopped replying, with 0 of 3 pegs set"
  expect Gantry.carried_out.is_empty()
}

// A line that never goes quiet, and never has a frame on it.
type Static {}

Static is Gantry {
  fn write(self, _bytes: [u8]) -> Gantry.write { :sent }

  fn read(self) -> Gantry.read {
    Sim.delay(100)
    :received([0xa5, 0x01, 0x00])
  }
}

test "endless noise doesn't put off a resend" with Gantry = Static {} {
  expect set_pegs(across_a_peg) fails Stopped { cause: :no_reply, .. }
  expect Gantry.write.calls.size == 10
}

test "endless noise doesn't put off the start" with Gantry = Static {} {
  start = Clock.monotonic()
  patience = Patience { reply_timeout: 5s, max_tries: 1 }
  expect set_pegs(across_a_peg, patience) fails Stopped { cause: :no_reply, .. }
  expect (Clock.monotonic() - start).seconds() == 5
}

test "a job starts at once" {
  sim.set_max_delay(0ms)  // Otherwise each call of the fake takes a little time.
  start = Clock.monotonic()
  set_pegs(across_a_peg)
  expect Clock.monotonic() - start == 0ms
}

test "a canceled job sends nothing more"
    with Gantry = FakeGantry.new(radius).dropping_acknowledgments(period: 1) {
  expect tasks.limit_waits(3s, () => set_pegs(across_a_peg)) fails Stopped { cause: :canceled, .. }
  expect Gantry.write.calls.size == 2
}

test "a caller's retry doesn't start a stopped job again"
    with Gantry = FakeGantry.new(radius, [middle]).jamming_at(:set_peg(left)) {
  var attempts = 0
  backoff.retry(() => {
    attempts += 1
    set_pegs(across_a_peg) catch _ { fail error.new(503, "the gantry is busy") }
  }) catch _ {}

  expect attempts == 1
}
