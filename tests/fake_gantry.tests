// The fake gantry itself: what it notices on the board, what it refuses, and its faults.

import ../core/frames { frame_size }
import ../peg_gantry {
  Command, FakeGantry, Frame, Gantry, Job, Kind, Overlap, Point, Radius, Refusal, Stopped,
  reply_from, set_pegs,
}
import ./helpers/jobs { Cell, across_a_peg, at, left, middle, radius, right, three_pegs }
import ./helpers/outcomes { expect_finished, stop_of }
import ./helpers/traffic { FaultPeriod, frame_in, reply, request, sent_commands, sent_frames }

with Gantry = FakeGantry.new(radius, [middle])

// Sends commands that needn't be any job's plan, and fails at the first that's refused.
fn send(commands: [Command]) fails Refusal {
  for number, command in commands {
    _ = Gantry.write(request(u32(number), command))
    :received(bytes) = Gantry.read() else panic("the fake answers every request")
    if frame_in(bytes).kind is :refused(refusal) { fail refusal }
    expect bytes == reply(:acknowledged, u32(number), command)
  }
}

// The other tests would pass on a fake that noticed nothing.
test "the fake reports a head that's dragged or lowered onto a peg" {
  careless: List<Command> =
    each([:begin, :travel(left), :travel(right)], [:begin, :raise, :travel(middle), :lower])

  send(careless)
  expect Gantry.struck == [middle]
}

test "the fake reports a peg that it has just set, and then drills or sets another on" {
  blow = each(Command.drill(left), Command.set_peg(left))
  send([:begin, :travel(left), :drill(left), :set_peg(left), blow])
  expect Gantry.struck == [left]
}

test "the fake reports a neighbor that a new peg overlaps, but not one that it just touches" {
  (x, is_struck) = each((120, true), (129, true), (130, false))
  neighbor = at(u16(x), 100)
  var gantry = FakeGantry.new(radius, [neighbor])
  with Gantry = edit gantry { set_pegs(Job { pegs: [left], peg_radius: radius }) }
  expect gantry.struck == if is_struck { [neighbor] } else { [] }
}

test "the fake reports a peg that's set where it drilled no hole" {
  send([:begin, :travel(left), :drill(left), :travel(at(0, 0)), :set_peg(at(0, 0))])
  expect Gantry.forced == [at(0, 0)] and Gantry.standing == [middle, at(0, 0)]
}

test "a peg is forced only if the fake's board lacks the hole that the job was given" {
  drilled: List<Point> = [left, middle, middle, at(700, 700)]
  has_holes = each(true, false)
  var gantry = FakeGantry.new(radius, holes: if has_holes { drilled } else { [] })
  with Gantry = edit gantry { set_pegs(Job { ..three_pegs, drilled }) }
  expect gantry.forced == if has_holes { [] } else { [middle, left] }
}

type Move = raise | lower | travel(Cell) | drill | set_peg

// The places are on one line, so a peg is hit if it's within the radius of the span that's covered.
// A hole or a new peg has a radius of its own too.
test "the fake reports just the pegs that its lowered head has hit, whatever it's told" (
  moves: List<Move>,
) {
  peg_radius: Radius = 20  // It's two steps of a travel, so both limits are met exactly.
  var commands: List<Command> = [:begin], head = at(0, 0), is_raised = false
  var standing: List<Point> = [at(60, 0)], hit = Set<Point>()
  for move in moves {
    if is_raised and move is :drill | :set_peg { continue }  // It would refuse these.

    from = head
    if move is :travel(cell) { head = at(cell * 10, 0) }
    if move is :raise | :lower { is_raised = move is :raise }
    if not is_raised {
      (low, high) = (Int(min(from.x, head.x)), Int(max(from.x, head.x)))
      hit.extend(standing.filter(peg => low - peg_radius <= peg.x <= high + peg_radius))
    }

    if move is :drill | :set_peg {
      hit.extend(standing.filter(peg => (Int(peg.x) - head.x).abs() < 2 * peg_radius))
    }

    if move is :set_peg { standing.push(head) }
    commands.push(match move {
      :raise => :raise
      :lower => :lower
      :travel(_) => :travel(head)
      :drill => :drill(head)
      :set_peg => :set_peg(head)
    })
  }

  var gantry = FakeGantry.new(peg_radius, [at(60, 0)])
  with Gantry = edit gantry { send(commands) }
  expect gantry.struck.sorted() == hit.keys().sorted()
}

type Near = u16 where it < 12
type SmallRadius = Radius where it <= 4

test "a job that's told of no standing pegs strikes just those that it should have been refused for" (
  place: (Near, Near),
  others: List<(Near, Near)>,
  peg_radius: SmallRadius,
  has_hole: Bool,
) {
  peg = at(place.0, place.1)
  standing = others.map(((x, y)) => at(x, y))
  job = Job { pegs: [peg], peg_radius, drilled: if has_hole { [peg] } else { [] } }
  var gantry = FakeGantry.new(peg_radius, standing, job.drilled)
  with Gantry = edit gantry { set_pegs(job) }

  for other in standing {
    is_refused = Job { ..job, standing: [other] }.plan() fails Overlap { .. }
    expect gantry.struck.count(struck => struck == other) == Int(is_refused)
  }
}

test "the fake refuses to work where its head isn't" {
  careless: List<Command> =
    each([:begin, :drill(left)], [:begin, :raise, :travel(left), :set_peg(left)])
  expect send(careless) fails :out_of_position
}

test "the fake refuses a frame that's neither the next nor a resend" {
  (sequence, command) = each((u32(2), Command.raise), (u32(0), Command.raise))
  send([:begin])
  _ = Gantry.write(request(sequence, command))
  expect Gantry.read() == :received(reply(:refused(:out_of_sequence), sequence, command))
}

test "a fake that has just been switched on won't join a job partway" {
  _ = Gantry.write(request(1, :raise))
  expect Gantry.read() == :received(reply(:refused(:out_of_sequence), 1, :raise))
  expect Gantry.carried_out.is_empty()
}

test "the fake answers a repeated begin afresh, and any other resend as it did before" {
  (sequence, command, kind) =
    each((u32(0), Command.begin, Kind.acknowledged), (u32(1), Command.raise, Kind.refused(:jammed)))

  var gantry = FakeGantry.new(radius).jamming_at(command)
  with Gantry = edit gantry {
    expect set_pegs(across_a_peg) fails Stopped { cause: :refused(:jammed), .. }
    Gantry.clear_jam()
    job_id = sent_frames()[sequence].job_id
    _ = Gantry.write(request(sequence, command, job_id))
    expect Gantry.read() == :received(reply(kind, sequence, command, job_id))
  }

  expect gantry.carried_out == [:begin]
}

test "the fake repeats a job's id when it acknowledges or refuses its begin" (job_id: u32) {
  is_jamming = each(false, true)
  var gantry = FakeGantry.new(radius)
  if is_jamming { gantry = gantry.jamming_at(:begin) }

  begin = Frame { kind: :request, sequence: 0, command: :begin, job_id }
  kind: Kind = if is_jamming { :refused(:jammed) } else { :acknowledged }
  expect reply_from(edit gantry, begin.encode()) == Frame { ..begin, kind }
}

test "the fake corrupts frames and not writes" {
  (period, piece_size, undamaged) = each((5, 1, 8), (1, 150, 0))
  with Gantry = FakeGantry.new(radius).corrupting_frames(period) {
    stream = List.filled(10, request(0, :begin)).flat_map(frame => frame)
    for piece in stream.chunks(piece_size) { _ = Gantry.write(piece) }
    expect Gantry.carried_out.size == undamaged
  }
}

type WriteSize = Int where 1 <= it <= 60

fn replies_to(stream: [u8], piece_size: WriteSize, edit gantry: FakeGantry) -> Gantry.read {
  with Gantry = edit gantry {
    for piece in stream.chunks(piece_size) { _ = Gantry.write(piece) }
    Gantry.read()
  }
}

test "the fake does the same with a stream of requests, however that's cut into writes" (
  commands: List<Command>,
  piece_size: WriteSize,
  corrupt: FaultPeriod,
  drop: FaultPeriod,
) {
  var stream = request(0, :begin)
  for number, command in commands { stream.append(request(u32(number + 1), command)) }

  var whole = FakeGantry.new(radius).corrupting_frames(corrupt).dropping_acknowledgments(drop)
  var cut = copy whole
  expect replies_to(stream, piece_size, edit cut) == replies_to(stream, frame_size, edit whole)
  expect cut.carried_out == whole.carried_out
}

test "a second period or corner replaces the fake's first" {
  var gantry = FakeGantry.new(radius)
    .dropping_acknowledgments(period: 1)
    .dropping_acknowledgments(period: 100)
    .reaching(at(0, 0))
    .reaching(right)

  with Gantry = edit gantry { set_pegs(three_pegs) }
  expect sent_frames().size == 19
  expect sent_commands() == three_pegs.plan()
}

// Finishes the board, clearing each jam, and returns the message of each stop on the way.
fn finish_through_jams(edit gantry: FakeGantry, job: Job) -> List<Text> {
  var rest = copy job, stops = List<Text>()
  with Gantry = edit gantry {
    while stop_of(rest) is some(stopped) {
      stops.push("{stopped}")
      Gantry.clear_jam()
      rest = stopped.rest_of_job(peg => Gantry.standing.has(peg))
    }
  }

  stops
}

test "two jams both happen, in whichever order they were named" {
  (at_peg, at_hole) = (Command.set_peg(left), Command.drill(middle))
  (first, second) = each((at_peg, at_hole), (at_hole, at_peg))
  var gantry = FakeGantry.new(radius).jamming_at(first).jamming_at(second)
  expect finish_through_jams(edit gantry, three_pegs) == [
    "the gantry jammed, with 0 of 3 pegs set",
    "the gantry jammed, with 2 of 3 pegs set, and the one at (100, 100) may or may not be",
  ]

  expect_finished(gantry, three_pegs)
}

test "a jam that's named twice happens twice" {
  var gantry = FakeGantry.new(radius).jamming_at(:drill(middle)).jamming_at(:drill(middle))
  expect finish_through_jams(edit gantry, three_pegs)
    == ["the gantry jammed, with 0 of 3 pegs set", "the gantry jammed, with 0 of 3 pegs set"]

  expect gantry.holes == three_pegs.pegs
  expect_finished(gantry, three_pegs)
}

// With so few commands, a step often sends one that was named.
type Few = Int where 0 <= it < 3
const few_commands: List<Command> = [:begin, :raise, :travel(left)]

type Step = name(Few) | send(Few) | resend | clear

test "each jam happens once, when its command reaches a gantry that isn't jammed" (
  named_first: List<Few>,
  steps: List<Step>,
) {
  var gantry = FakeGantry.new(radius), last = Frame { kind: :request, sequence: 0, command: :begin }
  var last_reply = reply_from(edit gantry, last.encode())
  var waiting = [0, 0, 0], is_jammed = false
  for step in named_first.map(which => Step.name(which)) + steps {
    match step {
      :name(which) => {
        gantry = gantry.jamming_at(few_commands[which])
        waiting[which] += 1
      }
      :send(which) => {
        if not is_jammed and waiting[which] > 0 {
          waiting[which] -= 1
          is_jammed = true
        }

        sequence: u32 = if few_commands[which] is :begin { 0 } else { last.sequence + 1 }
        last = Frame { kind: :request, sequence, command: few_commands[which] }
        last_reply = reply_from(edit gantry, last.encode())
        expect last_reply.kind == if is_jammed { :refused(:jammed) } else { :acknowledged }
      }
      // A `:begin` is never a resend.
      :resend => if last.command is not :begin {
        expect reply_from(edit gantry, last.encode()) == last_reply
      }
      :clear => {
        gantry.clear_jam()
        is_jammed = false
      }
    }

    expect gantry.is_jammed == is_jammed
  }
}
