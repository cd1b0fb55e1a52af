import backoff
import clock { FakeRandom }
import error
import sim
import ./tests/helpers/jobs {
  Cell, across_a_peg, at, crowded_job, left, middle, on_grid, radius, right, three_pegs, two_pegs,
}
import ./tests/helpers/outcomes { expect_finished, stop_of }
import ./tests/helpers/traffic { FaultPeriod, frame_in, reply, request, sent_commands, sent_frames }

with Gantry = FakeGantry.new(radius, [middle])

// This doesn't go through the port, where each call would count against a client's timeout. It
// can't be in tests/helpers/, since only this module may call the fake's methods directly.
pub fn reply_from(edit gantry: FakeGantry, bytes: [u8]) -> Frame {
  _ = gantry.write(bytes)
  :received(answer) = gantry.read() else panic("the fake answers every request")
  frame_in(answer)
}

// Whether the head has been told to rise since it was last told to come down.
fn was_told_to_rise() -> Bool {
  sent_frames().last_where(frame => frame.command is :raise | :lower)?.command == :raise
}

fn was_acknowledged(sequence: u32, command: Command) -> Bool {
  job_id = if command is :begin { sent_frames()[0].job_id } else { 0 }
  frame = reply(:acknowledged, sequence, command, job_id)
  Gantry.read.calls.any(call => call.result is some(:received(bytes)) and bytes.contains(frame))
}

test "a job drills its holes, sets its pegs and leaves the head raised" {
  var gantry = FakeGantry.new(radius, [middle])
  with Gantry = edit gantry { set_pegs(across_a_peg) }
  expect_finished(gantry, across_a_peg)
  expect gantry.holes == [left, right] and gantry.standing == [middle, right, left]
  expect gantry.is_raised and gantry.carried_out == across_a_peg.plan()
}

test "the head is raised before each traverse across the standing peg" {
  set_pegs(across_a_peg)
  expect sent_frames().count(frame => frame.command is :travel(_)) == 3
  expect before Gantry.write(bytes) {
    frame_in(bytes).command is not :travel(_) or was_told_to_rise()
  }
}

test "each command waits for the previous one's acknowledgment" {
  set_pegs(across_a_peg)
  commands = across_a_peg.plan()
  expect before Gantry.write(bytes) {
    number = frame_in(bytes).sequence
    number == 0 or was_acknowledged(number - 1, commands[number - 1])
  }
}

test "nothing is sent for a job whose pegs overlap" {
  expect set_pegs(Job { ..across_a_peg, pegs: [left, middle] }) fails Overlap {
    peg: middle,
    other: middle,
  }

  expect Gantry.write never called
}

test "a refusal stops the job"
    with Gantry = FakeGantry.new(radius, [middle]).reaching(at(right.x - 1, 999)) {
  expect set_pegs(across_a_peg) fails Stopped { cause: :refused(:out_of_reach), .. }
  expect sent_frames().last()?.command == :travel(right)
  expect Gantry.standing == [middle]
}

test "only an undamaged acknowledgment of the same command and job counts"
    with Random = FakeRandom.new() {
  job_id = with Random = FakeRandom.new() { new_job_id() }  // The job draws the same one.
  var damaged = reply(:acknowledged, 0, :begin, job_id)
  damaged[14] ^= 1
  wrong = each(
    damaged,
    request(0, :begin, job_id),
    reply(:acknowledged, 1, :begin, job_id),
    reply(:acknowledged, 0, :begin, job_id ^ 1),
    reply(:acknowledged, 0, :begin, job_id ^ 0x8000_0000),
    reply(:refused(:jammed), 0, :begin, job_id ^ 1),
    reply(:acknowledged, 0, :begin, job_id ^ 1) + reply(:acknowledged, 1, :raise),
    reply(:acknowledged, 0, :raise),
    reply(:refused(:jammed), 9, :lower),
  )

  Gantry.write.answer_next(:sent)  // The first frame never reaches the gantry.
  Gantry.read.answer_next(:received(wrong))
  set_pegs(across_a_peg)
  expect sent_frames()[..3].map(frame => frame.command) == [:begin, :begin, :raise]
  expect sent_frames()[0].job_id == job_id
}

// A gantry that acknowledges every request, and doesn't repeat a job's id.
type OldGantry { unread: List<u8> = [] }

OldGantry is Gantry {
  fn write(edit self, bytes: [u8]) -> Gantry.write {
    frame = frame_in(bytes)
    @unread.append(reply(:acknowledged, frame.sequence, frame.command))
    :sent
  }

  fn read(edit self) -> Gantry.read {
    if @unread.is_empty() { return :timed_out }
    :received(replace(edit @unread, []))
  }
}

test "a gantry that doesn't repeat the job's id is sent the same begin, and nothing else"
    with Gantry = OldGantry {} {
  stopped = stop_of(two_pegs, Patience { max_tries: 3 }) else panic("it gives up")
  expect stopped.cause == :no_reply
  expect "{stopped}" == "the gantry stopped replying, with 0 of 2 pegs set"

  begin = request(0, :begin, sent_frames()[0].job_id)
  expect Gantry.write.calls.map(call => call.args.bytes) == [begin, begin, begin]
}

test "each job has its own id, and so does each begin that the rest of a job sends" {
  stopped = stopped_at(:set_peg(right), :no_reply)
  for _ in 0..2 {
    set_pegs(Job { pegs: [], peg_radius: radius })
    _ = stopped.rest_of_job(_ => false)
  }

  ids = sent_frames().filter(frame => frame.command is :begin).map(frame => frame.job_id)
  expect ids.size == 4 and Set.of(ids).size == 4 and not ids.has(0)
}

test "a line that closes stops the job" {
  if each(true, false) {
    Gantry.write.answer_next(each(:closed, :malformed))
  } else {
    Gantry.read.answer_next(each(:closed, :malformed))
  }

  expect set_pegs(across_a_peg) fails Stopped { cause: :disconnected, .. }
  expect Gantry.write.calls.size == 1
}

// Sends commands that needn't be any job's plan.
fn send(commands: [Command]) {
  var sender = Sender.start(Patience {})
  for command in commands { sender.send(command) }
}

// The other tests would pass on a fake that noticed nothing.
test "the fake reports a head that's dragged or lowered onto a peg" {
  careless: List<Command> =
    each([:begin, :travel(left), :travel(right)], [:begin, :raise, :travel(middle), :lower])

  send(careless)
  expect Gantry.struck == [middle]
}

test "the fake reports a peg that it has just set, and then drills or sets another on" {
  blow = each(Command.drill(left), Command.set_peg(left))
  send([:begin, :travel(left), :drill(left), :set_peg(left), blow])
  expect Gantry.struck == [left]
}

test "the fake reports a neighbor that a new peg overlaps, but not one that it just touches" {
  (x, is_struck) = each((120, true), (129, true), (130, false))
  neighbor = at(u16(x), 100)
  var gantry = FakeGantry.new(radius, [neighbor])
  with Gantry = edit gantry { set_pegs(Job { pegs: [left], peg_radius: radius }) }
  expect gantry.struck == if is_struck { [neighbor] } else { [] }
}

test "the fake reports a peg that's set where it drilled no hole" {
  send([:begin, :travel(left), :drill(left), :travel(at(0, 0)), :set_peg(at(0, 0))])
  expect Gantry.forced == [at(0, 0)] and Gantry.standing == [middle, at(0, 0)]
}

test "the fake refuses to work where its head isn't" {
  careless: List<Command> =
    each([:begin, :drill(left)], [:begin, :raise, :travel(left), :set_peg(left)])
  expect send(careless) fails :refused(:out_of_position)
}

test "the fake refuses a frame that's neither the next nor a resend" {
  (sequence, command) = each((u32(2), Command.raise), (u32(0), Command.raise))
  send([:begin])
  _ = Gantry.write(request(sequence, command))
  expect Gantry.read() == :received(reply(:refused(:out_of_sequence), sequence, command))
}

test "a fake that has just been switched on won't join a job partway" {
  _ = Gantry.write(request(1, :raise))
  expect Gantry.read() == :received(reply(:refused(:out_of_sequence), 1, :raise))
  expect Gantry.carried_out.is_empty()
}

test "the fake answers a repeated begin afresh, and any other resend as it did before" {
  (sequence, command, kind) =
    each((u32(0), Command.begin, Kind.acknowledged), (u32(1), Command.raise, Kind.refused(:jammed)))

  var gantry = FakeGantry.new(radius).jamming_at(command)
  with Gantry = edit gantry {
    expect set_pegs(across_a_peg) fails Stopped { cause: :refused(:jammed), .. }
    Gantry.clear_jam()
    job_id = sent_frames()[sequence].job_id
    _ = Gantry.write(request(sequence, command, job_id))
    expect Gantry.read() == :received(reply(kind, sequence, command, job_id))
  }

  expect gantry.carried_out == [:begin]
}

test "the fake repeats a job's id when it acknowledges or refuses its begin" (job_id: u32) {
  is_jamming = each(false, true)
  var gantry = FakeGantry.new(radius)
  if is_jamming { gantry = gantry.jamming_at(:begin) }

  begin = Frame { kind: :request, sequence: 0, command: :begin, job_id }
  kind: Kind = if is_jamming { :refused(:jammed) } else { :acknowledged }
  expect reply_from(edit gantry, begin.encode()) == Frame { ..begin, kind }
}

test "the fake corrupts frames and not writes" {
  (period, piece_size, undamaged) = each((5, 1, 8), (1, 150, 0))
  with Gantry = FakeGantry.new(radius).corrupting_frames(period) {
    stream = List.filled(10, request(0, :begin)).flat_map(frame => frame)
    for piece in stream.chunks(piece_size) { _ = Gantry.write(piece) }
    expect Gantry.carried_out.size == undamaged
  }
}

type PieceSize = Int where 1 <= it <= 60

test "the fake does the same with a stream of requests, however that's cut into writes" (
  commands: List<Command>,
  piece_size: PieceSize,
  corrupt: FaultPeriod,
  drop: FaultPeriod,
) {
  var stream = request(0, :begin)
  for number, command in commands { stream.append(request(u32(number + 1), command)) }

  var whole = FakeGantry.new(radius).corrupting_frames(corrupt).dropping_acknowledgments(drop)
  var cut = copy whole
  for frame in stream.chunks(frames.frame_size) { _ = whole.write(frame) }
  for piece in stream.chunks(piece_size) { _ = cut.write(piece) }
  expect cut.carried_out == whole.carried_out
  expect cut.read() == whole.read()
}

type Move = raise | lower | travel(Cell) | drill | set_peg

// The places are on one line, so a peg is hit if it's within the radius of the span that's covered.
// A hole or a new peg has a radius of its own too.
test "the fake reports just the pegs that its lowered head has hit, whatever it's told" (
  moves: List<Move>,
) {
  peg_radius: Radius = 20  // It's two steps of a travel, so both limits are met exactly.
  var commands: List<Command> = [:begin], head = at(0, 0), is_raised = false
  var standing: List<Point> = [at(60, 0)], hit = Set<Point>()
  for move in moves {
    if is_raised and move is :drill | :set_peg { continue }  // It would refuse these.

    from = head
    if move is :travel(cell) { head = at(cell * 10, 0) }
    if move is :raise | :lower { is_raised = move is :raise }
    if not is_raised {
      (low, high) = (Int(min(from.x, head.x)), Int(max(from.x, head.x)))
      hit.extend(standing.filter(peg => low - peg_radius <= peg.x <= high + peg_radius))
    }

    if move is :drill | :set_peg {
      hit.extend(standing.filter(peg => (Int(peg.x) - head.x).abs() < 2 * peg_radius))
    }

    if move is :set_peg { standing.push(head) }
    commands.push(match move {
      :raise => :raise
      :lower => :lower
      :travel(_) => :travel(head)
      :drill => :drill(head)
      :set_peg => :set_peg(head)
    })
  }

  var gantry = FakeGantry.new(peg_radius, [at(60, 0)])
  with Gantry = edit gantry { send(commands) }
  expect gantry.struck.sorted() == hit.keys().sorted()
}

type Near = u16 where it < 12
type SmallRadius = Radius where it <= 4

test "a job that's told of no standing pegs strikes just those that it should have been refused for" (
  place: (Near, Near),
  others: List<(Near, Near)>,
  peg_radius: SmallRadius,
  has_hole: Bool,
) {
  peg = at(place.0, place.1)
  standing = others.map(((x, y)) => at(x, y))
  job = Job { pegs: [peg], peg_radius, drilled: if has_hole { [peg] } else { [] } }
  var gantry = FakeGantry.new(peg_radius, standing, job.drilled)
  with Gantry = edit gantry { set_pegs(job) }

  for other in standing {
    is_refused = Job { ..job, standing: [other] }.plan() fails Overlap { .. }
    expect gantry.struck.count(struck => struck == other) == Int(is_refused)
  }
}

test "each peg is set once and none is struck, whatever the line loses" (
  cells: List<(Cell, Cell, Bool)>,
  corrupt: FaultPeriod?,
  drop: FaultPeriod?,
) {
  job = crowded_job(cells)
  var gantry = FakeGantry.new(radius, job.standing)
  if corrupt is some(period) { gantry = gantry.corrupting_frames(period) }
  if drop is some(period) { gantry = gantry.dropping_acknowledgments(period) }

  with Gantry = edit gantry { set_pegs(job) }
  expect gantry.carried_out == job.plan()
  expect gantry.holes.sorted() == job.pegs.sorted()
  expect_finished(gantry, job)
}

test "a peg that's out of reach stops the job before any peg is set" (
  cells: List<(Cell, Cell, Bool)>,
  last_column: Cell,
  last_row: Cell,
) {
  job = crowded_job(cells)
  corner = on_grid(last_column, last_row)
  var gantry = FakeGantry.new(radius, job.standing).reaching(corner)
  stop = with Gantry = edit gantry { stop_of(job) }

  expect (stop is none) == job.pegs.all(peg => peg.x <= corner.x and peg.y <= corner.y)
  if stop is some(stopped) {
    expect stopped.cause == :refused(:out_of_reach) and gantry.standing == job.standing
    expect stopped.remaining.sorted() == job.pegs.sorted()
  }
}

test "holes that are there already spare their drilling and its visit, and change nothing else" (
  cells: List<(Cell, Cell, Bool)>,
  holes: List<(Cell, Cell)>,
  has_hole: List<Bool>,
) {
  plain = crowded_job(cells)
  var drilled = holes.map(((column, row)) => on_grid(column, row))
  for i, peg in plain.pegs {
    if has_hole.get(i) == true { drilled.push(peg) }
  }

  job = Job { ..plain, drilled }
  var gantry = FakeGantry.new(radius, job.standing, drilled)
  with Gantry = edit gantry { set_pegs(job) }
  expect_finished(gantry, job)

  work = plain.plan().filter(command => {
    command is :set_peg(_) or (command is :drill(hole) and not drilled.has(hole))
  })

  expect gantry.carried_out.filter(command => command is :drill(_) | :set_peg(_)) == work

  given = job.pegs.filter(peg => drilled.has(peg))
  expect given.all(peg => gantry.carried_out.count(command => command == :travel(peg)) == 1)
  expect Job { ..job, drilled: given }.plan() == job.plan()
}

test "after its first travel, the head is lifted only where a peg is in its way" (
  cells: List<(Cell, Cell, Bool)>,
) {
  job = crowded_job(cells)
  var head: Point? = none, is_raised = false, standing = copy job.standing
  for command in job.plan() {
    match command {
      :raise | :lower => is_raised = command is :raise
      :travel(to) => {
        if head is some(from) {
          expect is_raised == standing.any(peg => geometry.passes_within(from, to, peg, radius))
        }

        head = to
      }
      :set_peg(peg) => standing.push(peg)
      :begin | :drill(_) => {}
    }
  }
}

test "a command whose acknowledgment is dropped is resent, but isn't done twice"
    with Gantry = FakeGantry.new(radius, [middle]).dropping_acknowledgments(period: 2) {
  set_pegs(across_a_peg)
  expect sent_frames().count(frame => frame.command == :set_peg(left)) == 2
  expect Gantry.standing == [middle, right, left]
}

test "the order of commands holds on a bad line too"
    with Gantry = FakeGantry.new(radius, [middle]).corrupting_frames(period: 2) {
  set_pegs(across_a_peg)
  commands = across_a_peg.plan()
  expect Gantry.write.calls.size > 2 * commands.size
  expect before Gantry.write(bytes) {
    frame = frame_in(bytes)
    frame.sequence == 0 or was_acknowledged(frame.sequence - 1, commands[frame.sequence - 1])
  }

  expect before Gantry.write(bytes) {
    frame_in(bytes).command is not :travel(_) or was_told_to_rise()
  }
}

test "it gives up after the last try, and the gantry has acted on no corrupt frame"
    with Gantry = FakeGantry.new(radius).corrupting_frames(period: 1) {
  start = Clock.monotonic()
  expect set_pegs(across_a_peg, Patience { reply_timeout: 1s, max_tries: 120 }) fails Stopped {
    cause: :no_reply,
    ..,
  }

  expect Gantry.write.calls.size == 120
  expect (Clock.monotonic() - start).seconds() == 120
  expect Gantry.carried_out.is_empty()
}

test "a jam at any command stops the job there" {
  commands = across_a_peg.plan()
  jam = each(commands)
  var gantry = FakeGantry.new(radius, [middle]).jamming_at(jam).corrupting_frames(period: 2)
  with Gantry = edit gantry {
    expect set_pegs(across_a_peg) fails Stopped { cause: :refused(:jammed), .. }
  }

  expect gantry.is_jammed
  expect commands.find(jam) is some(done) and gantry.carried_out == commands[..done]
}

// A line that never goes quiet, and never has a frame on it.
type Static {}

Static is Gantry {
  fn write(self, _bytes: [u8]) -> Gantry.write { :sent }

  fn read(self) -> Gantry.read {
    Sim.delay(100)
    :received([0xa5, 0x01, 0x00])
  }
}

test "endless noise doesn't put off a resend" with Gantry = Static {} {
  expect set_pegs(across_a_peg) fails Stopped { cause: :no_reply, .. }
  expect Gantry.write.calls.size == 10
}

test "endless noise doesn't put off the start" with Gantry = Static {} {
  start = Clock.monotonic()
  patience = Patience { reply_timeout: 5s, max_tries: 1 }
  expect set_pegs(across_a_peg, patience) fails Stopped { cause: :no_reply, .. }
  expect (Clock.monotonic() - start).seconds() == 5
}

test "a job starts at once" {
  sim.set_max_delay(0ms)  // Otherwise each call of the fake takes a little time.
  start = Clock.monotonic()
  set_pegs(across_a_peg)
  expect Clock.monotonic() - start == 0ms
}

test "a canceled job sends nothing more"
    with Gantry = FakeGantry.new(radius).dropping_acknowledgments(period: 1) {
  expect tasks.limit_waits(3s, () => set_pegs(across_a_peg)) fails Stopped { cause: :canceled, .. }
  expect Gantry.write.calls.size == 2
}

const longer_job = Job { ..across_a_peg, pegs: [left, right, at(1300, 100), at(1700, 100)] }

test "a stop says which pegs are set, in doubt and left"
    with Gantry = FakeGantry.new(radius, [middle]).jamming_at(:set_peg(right)) {
  stopped = stop_of(longer_job) else panic("it jams")
  expect stopped.placed == [at(1700, 100), at(1300, 100)]
  expect stopped.in_doubt == right and stopped.remaining == [left]
  expect "{stopped}"
    == "the gantry jammed, with 2 of 4 pegs set, and the one at (900, 100) may or may not be"
}

test "a board can be finished after a jam at any command" {
  var gantry = FakeGantry.new(radius, [middle]).jamming_at(each(longer_job.plan()))
  stopped = with Gantry = edit gantry { stop_of(longer_job) else panic("it jams") }
  expect gantry.standing == [middle] + stopped.placed

  gantry.clear_jam()
  with Gantry = edit gantry {
    set_pegs(stopped.rest_of_job(peg => Gantry.standing.has(peg)))
  }

  expect_finished(gantry, longer_job)
}

test "finishing a board doesn't drill its holes again" {
  var gantry = FakeGantry.new(radius).jamming_at(:set_peg(middle))
  with Gantry = edit gantry {
    stopped = stop_of(three_pegs) else panic("it jams")
    Gantry.clear_jam()
    set_pegs(stopped.rest_of_job(peg => Gantry.standing.has(peg)))
  }

  expect gantry.holes == three_pegs.pegs
  expect_finished(gantry, three_pegs)
}

test "a peg is forced only if the fake's board lacks the hole that the job was given" {
  drilled: List<Point> = [left, middle, middle, at(700, 700)]
  has_holes = each(true, false)
  var gantry = FakeGantry.new(radius, holes: if has_holes { drilled } else { [] })
  with Gantry = edit gantry { set_pegs(Job { ..three_pegs, drilled }) }
  expect gantry.forced == if has_holes { [] } else { [middle, left] }
}

test "the holes are remembered through a second stop, apart from one whose drill jammed" {
  var gantry = FakeGantry.new(radius).jamming_at(:drill(middle))
  second = with Gantry = edit gantry {
    (stop_of(three_pegs) else panic("it jams")).rest_of_job(_ => false)
  }

  drills = second.plan().filter(command => command is :drill(_))
  expect drills == [:drill(middle), :drill(right)]

  gantry.clear_jam()
  gantry = gantry.jamming_at(:set_peg(left))
  third = with Gantry = edit gantry {
    (stop_of(second) else panic("it jams")).rest_of_job(_ => false)
  }

  expect gantry.holes == three_pegs.pegs
  expect third.plan() == [:begin, :raise, :travel(left), :lower, :set_peg(left), :raise]
}

test "a caller's retry doesn't start a stopped job again"
    with Gantry = FakeGantry.new(radius, [middle]).jamming_at(:set_peg(left)) {
  var attempts = 0
  backoff.retry(() => {
    attempts += 1
    set_pegs(across_a_peg) catch _ { fail error.new(503, "the gantry is busy") }
  }) catch _ {}

  expect attempts == 1
}

test "a peg that was set without a word is in doubt, and isn't set again" {
  // The sixth command sets the peg.
  var gantry = FakeGantry.new(radius).dropping_acknowledgments(period: 6)
  job = Job { pegs: [left], peg_radius: radius }
  stopped = with Gantry = edit gantry {
    stop_of(job, Patience { max_tries: 1 }) else panic("it gives up")
  }

  expect stopped.cause == :no_reply and stopped.placed.is_empty() and stopped.in_doubt == left
  expect gantry.standing == [left]

  rest = with Gantry = edit gantry { stopped.rest_of_job(_ => true) }
  expect rest == Job { pegs: [], peg_radius: radius, standing: [left], drilled: [left] }
}

fn stopped_at(command: Command, cause: Cause) -> Stopped {
  commands = across_a_peg.plan()
  position = commands.find(command) else panic("it's in the plan")
  halt = if cause is :not_recorded {
    Halt.by_keeper(position)
  } else {
    Halt.at_command(position, cause)
  }

  report(across_a_peg, commands, halt)
}

test "the rest of a job asks about a peg only once the gantry has replied, even with a refusal" {
  var gantry = FakeGantry.new(radius).corrupting_frames(period: 2)
  if each(false, true) { gantry = gantry.jamming_at(:begin) }

  stopped = stopped_at(:set_peg(right), each(:no_reply, :disconnected, :canceled))
  with Gantry = edit gantry {
    rest = stopped.rest_of_job(_ => Gantry.is_jammed or Gantry.carried_out == [:begin])
    expect rest.standing == [middle, right]
  }
}

test "a hole whose drill went unanswered is drilled again" {
  // The fifth command drills the hole.
  var gantry = FakeGantry.new(radius).dropping_acknowledgments(period: 5)
  job = Job { pegs: [left], peg_radius: radius }
  with Gantry = edit gantry {
    stopped = stop_of(job, Patience { max_tries: 1 }) else panic("it gives up")
    expect Gantry.holes == [left]
    expect stopped.rest_of_job(_ => false) == job
  }
}

test "if the gantry stays silent, the rest of a job asks nothing and gives the same report"
    with Gantry = FakeGantry.new(radius).dropping_acknowledgments(period: 1) {
  command = each(Command.set_peg(right), Command.drill(right))
  stopped = stopped_at(command, :canceled)
  patience = Patience { max_tries: 3 }
  expected = stopped_at(command, :no_reply)
  expect stopped.rest_of_job(_ => panic("it asked"), patience) fails expected
  expect sent_commands() == [:begin, :begin, :begin]
}

test "the rest of a job sends nothing after a refusal or a keeper's failure, and else one begin" {
  (cause, begins) = each(
    (Cause.refused(:jammed), 0),
    (Cause.not_recorded, 0),
    (Cause.no_reply, 1),
    (Cause.disconnected, 1),
    (Cause.canceled, 1),
    (Cause.interrupted, 1),
  )

  stopped = stopped_at(each(:set_peg(right), :drill(right)), cause)
  expect stopped.rest_of_job(_ => false).pegs.sorted() == [left, right]
  expect sent_commands() == List.filled(begins, Command.begin)
}

test "whatever is lost or late, no peg is struck or set twice, and the report is true" {
  patience = Patience { max_tries: each(1, 3) }
  var gantry = FakeGantry.new(radius, [middle])
  with Gantry = edit gantry {
    if simulate(() => stop_of(longer_job, patience)) is some(stopped) {
      certain = [middle] + stopped.placed
      expect Gantry.standing == certain
        or (stopped.in_doubt is some(peg) and Gantry.standing == certain + [peg])

      set_pegs(stopped.rest_of_job(peg => Gantry.standing.has(peg)))
    }
  }

  expect_finished(gantry, longer_job)
}

test "a peg that has its hole and is out of reach stops the job after another is set"
    with Gantry = FakeGantry.new(radius, holes: [at(100, 610)]).reaching(at(600, 600)) {
  job = Job {
    pegs: [left, at(100, 610), at(500, 500)],
    peg_radius: radius,
    drilled: [at(100, 610)],
  }

  stopped = stop_of(job) else panic("it stops")
  expect "{stopped}" == "the gantry couldn't reach a place in the job, with 1 of 3 pegs set"
  expect stopped.placed == [at(500, 500)] and stopped.in_doubt is none
  expect stopped.remaining == [at(100, 610), left]
}

test "a jam at a drill leaves the head lowered there, until the next job raises it"
    with Gantry = FakeGantry.new(radius).jamming_at(:drill(middle)) {
  stopped = stop_of(three_pegs) else panic("it jams")
  expect sent_frames().size == 7
  expect Gantry.head == middle and not Gantry.is_raised

  Gantry.clear_jam()
  rest = stopped.rest_of_job(_ => panic("it asked"))
  expect Gantry.head == middle and not Gantry.is_raised
  expect rest.plan()[..5] == [:begin, :raise, :travel(middle), :lower, :drill(middle)]
}

test "a job with no time to wait for a reply sends nothing" with Gantry = FakeGantry.new(radius) {
  stopped = stop_of(three_pegs, Patience { reply_timeout: 0ms }) else panic("it gives up")
  expect "{stopped}" == "the gantry stopped replying, with 0 of 3 pegs set"
  expect Gantry.carried_out.is_empty()
}

test "a second period or corner replaces the fake's first" {
  var gantry = FakeGantry.new(radius)
    .dropping_acknowledgments(period: 1)
    .dropping_acknowledgments(period: 100)
    .reaching(at(0, 0))
    .reaching(right)

  with Gantry = edit gantry { set_pegs(three_pegs) }
  expect sent_frames().size == 19
  expect sent_commands() == three_pegs.plan()
}
