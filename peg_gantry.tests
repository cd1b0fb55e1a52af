import backoff
import clock { FakeRandom }
import error
import sim
import ./tests/helpers/jobs {
  Cell, across_a_peg, at, crowded_job, left, middle, on_grid, radius, right, three_pegs, two_pegs,
}
import ./tests/helpers/outcomes { expect_finished, stop_of }
import ./tests/helpers/traffic { FaultPeriod, frame_in, reply, request, sent_commands, sent_frames }

with Gantry = FakeGantry.new(radius, [middle])

// This doesn't go through the port, where each call would count against a client's timeout. It
// can't be in tests/helpers/, since only this module may call the fake's methods directly.
pub fn reply_from(edit gantry: FakeGantry, bytes: [u8]) -> Frame {
  _ = gantry.write(bytes)
  :received(answer) = gantry.read() else panic("the fake answers every request")
  frame_in(answer)
}

// Whether the head has been told to rise since it was last told to come down.
fn was_told_to_rise() -> Bool {
  sent_frames().last_where(frame => frame.command is :raise | :lower)?.command == :raise
}

fn was_acknowledged(sequence: u32, command: Command) -> Bool {
  job_id = if command is :begin { sent_frames()[0].job_id } else { 0 }
  frame = reply(:acknowledged, sequence, command, job_id)
  Gantry.read.calls.any(call => call.result is some(:received(bytes)) and bytes.contains(frame))
}

test "a job drills its holes, sets its pegs and leaves the head raised" {
  var gantry = FakeGantry.new(radius, [middle])
  with Gantry = edit gantry { set_pegs(across_a_peg) }
  expect_finished(gantry, across_a_peg)
  expect gantry.holes == [left, right] and gantry.standing == [middle, right, left]
  expect gantry.is_raised and gantry.carried_out == across_a_peg.plan()
}

test "the head is raised before each traverse across the standing peg" {
  set_pegs(across_a_peg)
  expect sent_frames().count(frame => frame.command is :travel(_)) == 3
  expect before Gantry.write(bytes) {
    frame_in(bytes).command is not :travel(_) or was_told_to_rise()
  }
}

test "each command waits for the previous one's acknowledgment" {
  set_pegs(across_a_peg)
  commands = across_a_peg.plan()
  expect before Gantry.write(bytes) {
    number = frame_in(bytes).sequence
    number == 0 or was_acknowledged(number - 1, commands[number - 1])
  }
}

test "nothing is sent for a job whose pegs overlap" {
  expect set_pegs(Job { ..across_a_peg, pegs: [left, middle] }) fails Overlap {
    peg: middle,
    other: middle,
  }

  expect Gantry.write never called
}

test "a refusal stops the job"
    with Gantry = FakeGantry.new(radius, [middle]).reaching(at(right.x - 1, 999)) {
  expect set_pegs(across_a_peg) fails Stopped { cause: :refused(:out_of_reach), .. }
  expect sent_frames().last()?.command == :travel(right)
  expect Gantry.standing == [middle]
}

test "only an undamaged acknowledgment of the same command and job counts"
    with Random = FakeRandom.new() {
  job_id = with Random = FakeRandom.new() { new_job_id() }  // The job draws the same one.
  var damaged = reply(:acknowledged, 0, :begin, job_id)
  damaged[14] ^= 1
  wrong = each(
    damaged,
    request(0, :begin, job_id),
    reply(:acknowledged, 1, :begin, job_id),
    reply(:acknowledged, 0, :begin, job_id ^ 1),
    reply(:acknowledged, 0, :begin, job_id ^ 0x8000_0000),
    reply(:refused(:jammed), 0, :begin, job_id ^ 1),
    reply(:acknowledged, 0, :begin, job_id ^ 1) + reply(:acknowledged, 1, :raise),
    reply(:acknowledged, 0, :raise),
    reply(:refused(:jammed), 9, :lower),
  )

  Gantry.write.answer_next(:sent)  // The first frame never reaches the gantry.
  Gantry.read.answer_next(:received(wrong))
  set_pegs(across_a_peg)
  expect sent_frames()[..3].map(frame => frame.command) == [:begin, :begin, :raise]
  expect sent_frames()[0].job_id == job_id
}

// A gantry that acknowledges every request, and doesn't repeat a job's id.
type OldGantry { unread: List<u8> = [] }

OldGantry is Gantry {
  fn write(edit self, bytes: [u8]) -> Gantry.write {
    frame = frame_in(bytes)
    @unread.append(reply(:acknowledged, frame.sequence, frame.command))
    :sent
  }

  fn read(edit self) -> Gantry.read {
    if @unread.is_empty() { return :timed_out }
    :received(replace(edit @unread, []))
  }
}

test "a gantry that doesn't repeat the job's id is sent the same begin, and nothing else"
    with Gantry = OldGantry {} {
  stopped = stop_of(two_pegs, Patience { max_tries: 3 }) else panic("it gives up")
  expect stopped.cause == :no_reply
  expect "{stopped}" == "the gantry stopped replying, with 0 of 2 pegs set"

  begin = request(0, :begin, sent_frames()[0].job_id)
  expect Gantry.write.calls.map(call => call.args.bytes) == [begin, begin, begin]
}

test "each job has its own id, and so does each begin that the rest of a job sends" {
  stopped = stopped_at(:set_peg(right), :no_reply)
  for _ in 0..2 {
    set_pegs(Job { pegs: [], peg_radius: radius })
    _ = stopped.rest_of_job(_ => false)
  }

  ids = sent_frames().filter(frame => frame.command is :begin).map(frame => frame.job_id)
  expect ids.size == 4 and Set.of(ids).size == 4 and not ids.has(0)
}

test "a line that closes stops the job" {
  if each(true, false) {
    Gantry.write.answer_next(each(:closed, :malformed))
  } else {
    Gantry.read.answer_next(each(:closed, :malformed))
  }

  expect set_pegs(across_a_peg) fails Stopped { cause: :disconnected, .. }
  expect Gantry.write.calls.size == 1
}

test "each peg is set once and none is struck, whatever the line loses" (
  cells: List<(Cell, Cell, Bool)>,
  corrupt: FaultPeriod?,
  drop: FaultPeriod?,
) {
  job = crowded_job(cells)
  var gantry = FakeGantry.new(radius, job.standing)
  if corrupt is some(period) { gantry = gantry.corrupting_frames(period) }
  if drop is some(period) { gantry = gantry.dropping_acknowledgments(period) }

  with Gantry = edit gantry { set_pegs(job) }
  expect gantry.carried_out == job.plan()
  expect gantry.holes.sorted() == job.pegs.sorted()
  expect_finished(gantry, job)
}

test "a peg that's out of reach stops the job before any peg is set" (
  cells: List<(Cell, Cell, Bool)>,
  last_column: Cell,
  last_row: Cell,
) {
  job = crowded_job(cells)
  corner = on_grid(last_column, last_row)
  var gantry = FakeGantry.new(radius, job.standing).reaching(corner)
  stop = with Gantry = edit gantry { stop_of(job) }

  expect (stop is none) == job.pegs.all(peg => peg.x <= corner.x and peg.y <= corner.y)
  if stop is some(stopped) {
    expect stopped.cause == :refused(:out_of_reach) and gantry.standing == job.standing
    expect stopped.remaining.sorted() == job.pegs.sorted()
  }
}

test "holes that are there already spare their drilling and its visit, and change nothing else" (
  cells: List<(Cell, Cell, Bool)>,
  holes: List<(Cell, Cell)>,
  has_hole: List<Bool>,
) {
  plain = crowded_job(cells)
  var drilled = holes.map(((column, row)) => on_grid(column, row))
  for i, peg in plain.pegs {
    if has_hole.get(i) == true { drilled.push(peg) }
  }

  job = Job { ..plain, drilled }
  var gantry = FakeGantry.new(radius, job.standing, drilled)
  with Gantry = edit gantry { set_pegs(job) }
  expect_finished(gantry, job)

  work = plain.plan().filter(command => {
    command is :set_peg(_) or (command is :drill(hole) and not drilled.has(hole))
  })

  expect gantry.carried_out.filter(command => command is :drill(_) | :set_peg(_)) == work

  given = job.pegs.filter(peg => drilled.has(peg))
  expect given.all(peg => gantry.carried_out.count(command => command == :travel(peg)) == 1)
  expect Job { ..job, drilled: given }.plan() == job.plan()
}

test "after its first travel, the head is lifted only where a peg is in its way" (
  cells: List<(Cell, Cell, Bool)>,
) {
  job = crowded_job(cells)
  var head: Point? = none, is_raised = false, standing = copy job.standing
  for command in job.plan() {
    match command {
      :raise | :lower => is_raised = command is :raise
      :travel(to) => {
        if head is some(from) {
          expect is_raised == standing.any(peg => geometry.passes_within(from, to, peg, radius))
        }

        head = to
      }
      :set_peg(peg) => standing.push(peg)
      :begin | :drill(_) => {}
    }
  }
}

test "a command whose acknowledgment is dropped is resent, but isn't done twice"
    with Gantry = FakeGantry.new(radius, [middle]).dropping_acknowledgments(period: 2) {
  set_pegs(across_a_peg)
  expect sent_frames().count(frame => frame.command == :set_peg(left)) == 2
  expect Gantry.standing == [middle, right, left]
}

test "the order of commands holds on a bad line too"
    with Gantry = FakeGantry.new(radius, [middle]).corrupting_frames(period: 2) {
  set_pegs(across_a_peg)
  commands = across_a_peg.plan()
  expect Gantry.write.calls.size > 2 * commands.size
  expect before Gantry.write(bytes) {
    frame = frame_in(bytes)
    frame.sequence == 0 or was_acknowledged(frame.sequence - 1, commands[frame.sequence - 1])
  }

  expect before Gantry.write(bytes) {
    frame_in(bytes).command is not :travel(_) or was_told_to_rise()
  }
}

test "it gives up after the last try, and the gantry has acted on no corrupt frame"
    with Gantry = FakeGantry.new(radius).corrupting_frames(period: 1) {
  start = Clock.monotonic()
  expect set_pegs(across_a_peg, Patience { reply_timeout: 1s, max_tries: 120 }) fails Stopped {
    cause: :no_reply,
    ..,
  }

  expect Gantry.write.calls.size == 120
  expect (Clock.monotonic() - start).seconds() == 120
  expect Gantry.carried_out.is_empty()
}

test "a jam at any command stops the job there" {
  commands = across_a_peg.plan()
  jam = each(commands)
  var gantry = FakeGantry.new(radius, [middle]).jamming_at(jam).corrupting_frames(period: 2)
  with Gantry = edit gantry {
    expect set_pegs(across_a_peg) fails Stopped { cause: :refused(:jammed), .. }
  }

  expect gantry.is_jammed
  expect commands.find(jam) is some(done) and gantry.carried_out == commands[..done]
}

// A line that never goes quiet, and never has a frame on it.
type Static {}

Static is Gantry {
  fn write(self, _bytes: [u8]) -> Gantry.write { :sent }

  fn read(self) -> Gantry.read {
    Sim.delay(100)
    :received([0xa5, 0x01, 0x00])
  }
}

test "endless noise doesn't put off a resend" with Gantry = Static {} {
  expect set_pegs(across_a_peg) fails Stopped { cause: :no_reply, .. }
  expect Gantry.write.calls.size == 10
}

test "endless noise doesn't put off the start" with Gantry = Static {} {
  start = Clock.monotonic()
  patience = Patience { reply_timeout: 5s, max_tries: 1 }
  expect set_pegs(across_a_peg, patience) fails Stopped { cause: :no_reply, .. }
  expect (Clock.monotonic() - start).seconds() == 5
}

test "a job starts at once" {
  sim.set_max_delay(0ms)  // Otherwise each call of the fake takes a little time.
  start = Clock.monotonic()
  set_pegs(across_a_peg)
  expect Clock.monotonic() - start == 0ms
}

test "a canceled job sends nothing more"
    with Gantry = FakeGantry.new(radius).dropping_acknowledgments(period: 1) {
  expect tasks.limit_waits(3s, () => set_pegs(across_a_peg)) fails Stopped { cause: :canceled, .. }
  expect Gantry.write.calls.size == 2
}

const longer_job = Job { ..across_a_peg, pegs: [left, right, at(1300, 100), at(1700, 100)] }

test "a stop says which pegs are set, in doubt and left"
    with Gantry = FakeGantry.new(radius, [middle]).jamming_at(:set_peg(right)) {
  stopped = stop_of(longer_job) else panic("it jams")
  expect stopped.placed == [at(1700, 100), at(1300, 100)]
  expect stopped.in_doubt == right and stopped.remaining == [left]
  expect "{stopped}"
    == "the gantry jammed, with 2 of 4 pegs set, and the one at (900, 100) may or may not be"
}

test "a board can be finished after a jam at any command" {
  var gantry = FakeGantry.new(radius, [middle]).jamming_at(each(longer_job.plan()))
  stopped = with Gantry = edit gantry { stop_of(longer_job) else panic("it jams") }
  expect gantry.standing == [middle] + stopped.placed

  gantry.clear_jam()
  with Gantry = edit gantry {
    set_pegs(stopped.rest_of_job(peg => Gantry.standing.has(peg)))
  }

  expect_finished(gantry, longer_job)
}

test "finishing a board doesn't drill its holes again" {
  var gantry = FakeGantry.new(radius).jamming_at(:set_peg(middle))
  with Gantry = edit gantry {
    stopped = stop_of(three_pegs) else panic("it jams")
    Gantry.clear_jam()
    set_pegs(stopped.rest_of_job(peg => Gantry.standing.has(peg)))
  }

  expect gantry.holes == three_pegs.pegs
  expect_finished(gantry, three_pegs)
}

test "the holes are remembered through a second stop, apart from one whose drill jammed" {
  var gantry = FakeGantry.new(radius).jamming_at(:drill(middle))
  second = with Gantry = edit gantry {
    (stop_of(three_pegs) else panic("it jams")).rest_of_job(_ => false)
  }

  drills = second.plan().filter(command => command is :drill(_))
  expect drills == [:drill(middle), :drill(right)]

  gantry.clear_jam()
  gantry = gantry.jamming_at(:set_peg(left))
  third = with Gantry = edit gantry {
    (stop_of(second) else panic("it jams")).rest_of_job(_ => false)
  }

  expect gantry.holes == three_pegs.pegs
  expect third.plan() == [:begin, :raise, :travel(left), :lower, :set_peg(left), :raise]
}

test "a caller's retry doesn't start a stopped job again"
    with Gantry = FakeGantry.new(radius, [middle]).jamming_at(:set_peg(left)) {
  var attempts = 0
  backoff.retry(() => {
    attempts += 1
    set_pegs(across_a_peg) catch _ { fail error.new(503, "the gantry is busy") }
  }) catch _ {}

  expect attempts == 1
}

test "a peg that was set without a word is in doubt, and isn't set again" {
  // The sixth command sets the peg.
  var gantry = FakeGantry.new(radius).dropping_acknowledgments(period: 6)
  job = Job { pegs: [left], peg_radius: radius }
  stopped = with Gantry = edit gantry {
    stop_of(job, Patience { max_tries: 1 }) else panic("it gives up")
  }

  expect stopped.cause == :no_reply and stopped.placed.is_empty() and stopped.in_doubt == left
  expect gantry.standing == [left]

  rest = with Gantry = edit gantry { stopped.rest_of_job(_ => true) }
  expect rest == Job { pegs: [], peg_radius: radius, standing: [left], drilled: [left] }
}

fn stopped_at(command: Command, cause: Cause) -> Stopped {
  commands = across_a_peg.plan()
  position = commands.find(command) else panic("it's in the plan")
  halt = if cause is :not_recorded {
    Halt.by_keeper(position)
  } else {
    Halt.at_command(position, cause)
  }

  report(across_a_peg, commands, halt)
}

test "the rest of a job asks about a peg only once the gantry has replied, even with a refusal" {
  var gantry = FakeGantry.new(radius).corrupting_frames(period: 2)
  if each(false, true) { gantry = gantry.jamming_at(:begin) }

  stopped = stopped_at(:set_peg(right), each(:no_reply, :disconnected, :canceled))
  with Gantry = edit gantry {
    rest = stopped.rest_of_job(_ => Gantry.is_jammed or Gantry.carried_out == [:begin])
    expect rest.standing == [middle, right]
  }
}

test "a hole whose drill went unanswered is drilled again" {
  // The fifth command drills the hole.
  var gantry = FakeGantry.new(radius).dropping_acknowledgments(period: 5)
  job = Job { pegs: [left], peg_radius: radius }
  with Gantry = edit gantry {
    stopped = stop_of(job, Patience { max_tries: 1 }) else panic("it gives up")
    expect Gantry.holes == [left]
    expect stopped.rest_of_job(_ => false) == job
  }
}

test "if the gantry stays silent, the rest of a job asks nothing and gives the same report"
    with Gantry = FakeGantry.new(radius).dropping_acknowledgments(period: 1) {
  command = each(Command.set_peg(right), Command.drill(right))
  stopped = stopped_at(command, :canceled)
  patience = Patience { max_tries: 3 }
  expected = stopped_at(command, :no_reply)
  expect stopped.rest_of_job(_ => panic("it asked"), patience) fails expected
  expect sent_commands() == [:begin, :begin, :begin]
}

test "the rest of a job sends nothing after a refusal or a keeper's failure, and else one begin" {
  (cause, begins) = each(
    (Cause.refused(:jammed), 0),
    (Cause.not_recorded, 0),
    (Cause.no_reply, 1),
    (Cause.disconnected, 1),
    (Cause.canceled, 1),
    (Cause.interrupted, 1),
  )

  stopped = stopped_at(each(:set_peg(right), :drill(right)), cause)
  expect stopped.rest_of_job(_ => false).pegs.sorted() == [left, right]
  expect sent_commands() == List.filled(begins, Command.begin)
}

test "whatever is lost or late, no peg is struck or set twice, and the report is true" {
  patience = Patience { max_tries: each(1, 3) }
  var gantry = FakeGantry.new(radius, [middle])
  with Gantry = edit gantry {
    if simulate(() => stop_of(longer_job, patience)) is some(stopped) {
      certain = [middle] + stopped.placed
      expect Gantry.standing == certain
        or (stopped.in_doubt is some(peg) and Gantry.standing == certain + [peg])

      set_pegs(stopped.rest_of_job(peg => Gantry.standing.has(peg)))
    }
  }

  expect_finished(gantry, longer_job)
}

test "a peg that has its hole and is out of reach stops the job after another is set"
    with Gantry = FakeGantry.new(radius, holes: [at(100, 610)]).reaching(at(600, 600)) {
  job = Job {
    pegs: [left, at(100, 610), at(500, 500)],
    peg_radius: radius,
    drilled: [at(100, 610)],
  }

  stopped = stop_of(job) else panic("it stops")
  expect "{stopped}" == "the gantry couldn't reach a place in the job, with 1 of 3 pegs set"
  expect stopped.placed == [at(500, 500)] and stopped.in_doubt is none
  expect stopped.remaining == [at(100, 610), left]
}

test "a jam at a drill leaves the head lowered there, until the next job raises it"
    with Gantry = FakeGantry.new(radius).jamming_at(:drill(middle)) {
  stopped = stop_of(three_pegs) else panic("it jams")
  expect sent_frames().size == 7
  expect Gantry.head == middle and not Gantry.is_raised

  Gantry.clear_jam()
  rest = stopped.rest_of_job(_ => panic("it asked"))
  expect Gantry.head == middle and not Gantry.is_raised
  expect rest.plan()[..5] == [:begin, :raise, :travel(middle), :lower, :drill(middle)]
}

test "a job with no time to wait for a reply sends nothing" with Gantry = FakeGantry.new(radius) {
  stopped = stop_of(three_pegs, Patience { reply_timeout: 0ms }) else panic("it gives up")
  expect "{stopped}" == "the gantry stopped replying, with 0 of 3 pegs set"
  expect Gantry.carried_out.is_empty()
}
