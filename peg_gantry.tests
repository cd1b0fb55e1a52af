// Whole jobs that finish on the fake gantry.

import ./tests/helpers/jobs {
  Cell, across_a_peg, crowded_job, four_across_a_peg, left, middle, on_grid, radius, right,
  three_pegs,
}
import ./tests/helpers/outcomes { expect_finished, stop_of }
import ./tests/helpers/traffic { FaultPeriod, frame_in, reply, sent_commands, sent_frames }

with Gantry = FakeGantry.new(radius, [middle])

// This doesn't go through the port, where each call would count against a client's timeout. It
// can't be in tests/helpers/, since only this module may call the fake's methods directly.
pub fn reply_from(edit gantry: FakeGantry, bytes: [u8]) -> Frame {
  _ = gantry.write(bytes)
  :received(answer) = gantry.read() else panic("the fake answers every request")
  frame_in(answer)
}

// Whether the head has been told to rise since it was last told to come down.
fn was_told_to_rise() -> Bool {
  sent_frames().last_where(frame => frame.command is :raise | :lower)?.command == :raise
}

fn was_acknowledged(sequence: u32, command: Command) -> Bool {
  job_id = if command is :begin { sent_frames()[0].job_id } else { 0 }
  frame = reply(:acknowledged, sequence, command, job_id)
  Gantry.read.calls.any(call => call.result is some(:received(bytes)) and bytes.contains(frame))
}

test "a job drills its holes, sets its pegs and leaves the head raised" {
  var gantry = FakeGantry.new(radius, [middle])
  with Gantry = edit gantry { set_pegs(across_a_peg) }
  expect_finished(gantry, across_a_peg)
  expect gantry.holes == [left, right] and gantry.standing == [middle, right, left]
  expect gantry.is_raised and gantry.carried_out == across_a_peg.plan()
}

test "the head is raised before each traverse across the standing peg" {
  set_pegs(across_a_peg)
  expect sent_frames().count(frame => frame.command is :travel(_)) == 3
  expect before Gantry.write(bytes) {
    frame_in(bytes).command is not :travel(_) or was_told_to_rise()
  }
}

test "each command waits for the previous one's acknowledgment" {
  set_pegs(across_a_peg)
  commands = across_a_peg.plan()
  expect before Gantry.write(bytes) {
    number = frame_in(bytes).sequence
    number == 0 or was_acknowledged(number - 1, commands[number - 1])
  }
}

test "nothing is sent for a job whose pegs overlap" {
  expect set_pegs(Job { ..across_a_peg, pegs: [left, middle] }) fails Overlap {
    peg: middle,
    other: middle,
  }

  expect Gantry.write never called
}

test "each job has its own id, and so does each begin that the rest of a job sends" {
  stopped = stopped_at(:set_peg(right), :no_reply)
  for _ in 0..2 {
    set_pegs(Job { pegs: [], peg_radius: radius })
    _ = stopped.rest_of_job(_ => false)
  }

  ids = sent_frames().filter(frame => frame.command is :begin).map(frame => frame.job_id)
  expect ids.size == 4 and Set.of(ids).size == 4 and not ids.has(0)
}

test "each peg is set once and none is struck, whatever the line loses" (
  cells: List<(Cell, Cell, Bool)>,
  corrupt: FaultPeriod?,
  drop: FaultPeriod?,
) {
  job = crowded_job(cells)
  var gantry = FakeGantry.new(radius, job.standing)
  if corrupt is some(period) { gantry = gantry.corrupting_frames(period) }
  if drop is some(period) { gantry = gantry.dropping_acknowledgments(period) }

  with Gantry = edit gantry { set_pegs(job) }
  expect gantry.carried_out == job.plan()
  expect gantry.holes.sorted() == job.pegs.sorted()
  expect_finished(gantry, job)
}

test "holes that are there already spare their drilling and its visit, and change nothing else" (
  cells: List<(Cell, Cell, Bool)>,
  holes: List<(Cell, Cell)>,
  has_hole: List<Bool>,
) {
  plain = crowded_job(cells)
  var drilled = holes.map(((column, row)) => on_grid(column, row))
  for i, peg in plain.pegs {
    if has_hole.get(i) == true { drilled.push(peg) }
  }

  job = Job { ..plain, drilled }
  var gantry = FakeGantry.new(radius, job.standing, drilled)
  with Gantry = edit gantry { set_pegs(job) }
  expect_finished(gantry, job)

  work = plain.plan().filter(command => {
    command is :set_peg(_) or (command is :drill(hole) and not drilled.has(hole))
  })

  expect gantry.carried_out.filter(command => command is :drill(_) | :set_peg(_)) == work

  given = job.pegs.filter(peg => drilled.has(peg))
  expect given.all(peg => gantry.carried_out.count(command => command == :travel(peg)) == 1)
  expect Job { ..job, drilled: given }.plan() == job.plan()
}

test "the order of commands holds on a bad line too"
    with Gantry = FakeGantry.new(radius, [middle]).corrupting_frames(period: 2) {
  set_pegs(across_a_peg)
  commands = across_a_peg.plan()
  expect Gantry.write.calls.size > 2 * commands.size
  expect before Gantry.write(bytes) {
    frame = frame_in(bytes)
    frame.sequence == 0 or was_acknowledged(frame.sequence - 1, commands[frame.sequence - 1])
  }

  expect before Gantry.write(bytes) {
    frame_in(bytes).command is not :travel(_) or was_told_to_rise()
  }
}

test "a board can be finished after a jam at any command" {
  var gantry = FakeGantry.new(radius, [middle]).jamming_at(each(four_across_a_peg.plan()))
  stopped = with Gantry = edit gantry { stop_of(four_across_a_peg) else panic("it jams") }
  expect gantry.standing == [middle] + stopped.placed

  gantry.clear_jam()
  with Gantry = edit gantry {
    set_pegs(stopped.rest_of_job(peg => Gantry.standing.has(peg)))
  }

  expect_finished(gantry, four_across_a_peg)
}

test "finishing a board doesn't drill its holes again" {
  var gantry = FakeGantry.new(radius).jamming_at(:set_peg(middle))
  with Gantry = edit gantry {
    stopped = stop_of(three_pegs) else panic("it jams")
    Gantry.clear_jam()
    set_pegs(stopped.rest_of_job(peg => Gantry.standing.has(peg)))
  }

  expect gantry.holes == three_pegs.pegs
  expect_finished(gantry, three_pegs)
}

test "the holes are remembered through a second stop, apart from one whose drill jammed" {
  var gantry = FakeGantry.new(radius).jamming_at(:drill(middle))
  second = with Gantry = edit gantry {
    (stop_of(three_pegs) else panic("it jams")).rest_of_job(_ => false)
  }

  drills = second.plan().filter(command => command is :drill(_))
  expect drills == [:drill(middle), :drill(right)]

  gantry.clear_jam()
  gantry = gantry.jamming_at(:set_peg(left))
  third = with Gantry = edit gantry {
    (stop_of(second) else panic("it jams")).rest_of_job(_ => false)
  }

  expect gantry.holes == three_pegs.pegs
  expect third.plan() == [:begin, :raise, :travel(left), :lower, :set_peg(left), :raise]
}

test "a peg that was set without a word is in doubt, and isn't set again" {
  // The sixth command sets the peg.
  var gantry = FakeGantry.new(radius).dropping_acknowledgments(period: 6)
  job = Job { pegs: [left], peg_radius: radius }
  stopped = with Gantry = edit gantry {
    stop_of(job, Patience { max_tries: 1 }) else panic("it gives up")
  }

  expect stopped.cause == :no_reply and stopped.placed.is_empty() and stopped.in_doubt == left
  expect gantry.standing == [left]

  rest = with Gantry = edit gantry { stopped.rest_of_job(_ => true) }
  expect rest == Job { pegs: [], peg_radius: radius, standing: [left], drilled: [left] }
}

fn stopped_at(command: Command, cause: Cause) -> Stopped {
  commands = across_a_peg.plan()
  position = commands.find(command) else panic("it's in the plan")
  halt = if cause is :not_recorded {
    Halt.by_keeper(position)
  } else {
    Halt.at_command(position, cause)
  }

  report(across_a_peg, commands, halt)
}

test "the rest of a job asks about a peg only once the gantry has replied, even with a refusal" {
  var gantry = FakeGantry.new(radius).corrupting_frames(period: 2)
  if each(false, true) { gantry = gantry.jamming_at(:begin) }

  stopped = stopped_at(:set_peg(right), each(:no_reply, :disconnected, :canceled))
  with Gantry = edit gantry {
    rest = stopped.rest_of_job(_ => Gantry.is_jammed or Gantry.carried_out == [:begin])
    expect rest.standing == [middle, right]
  }
}

test "a hole whose drill went unanswered is drilled again" {
  // The fifth command drills the hole.
  var gantry = FakeGantry.new(radius).dropping_acknowledgments(period: 5)
  job = Job { pegs: [left], peg_radius: radius }
  with Gantry = edit gantry {
    stopped = stop_of(job, Patience { max_tries: 1 }) else panic("it gives up")
    expect Gantry.holes == [left]
    expect stopped.rest_of_job(_ => false) == job
  }
}

test "if the gantry stays silent, the rest of a job asks nothing and gives the same report"
    with Gantry = FakeGantry.new(radius).dropping_acknowledgments(period: 1) {
  command = each(Command.set_peg(right), Command.drill(right))
  stopped = stopped_at(command, :canceled)
  patience = Patience { max_tries: 3 }
  expected = stopped_at(command, :no_reply)
  expect stopped.rest_of_job(_ => panic("it asked"), patience) fails expected
  expect sent_commands() == [:begin, :begin, :begin]
}

test "the rest of a job sends nothing after a refusal or a keeper's failure, and else one begin" {
  (cause, begins) = each(
    (Cause.refused(:jammed), 0),
    (Cause.not_recorded, 0),
    (Cause.no_reply, 1),
    (Cause.disconnected, 1),
    (Cause.canceled, 1),
    (Cause.interrupted, 1),
  )

  stopped = stopped_at(each(:set_peg(right), :drill(right)), cause)
  expect stopped.rest_of_job(_ => false).pegs.sorted() == [left, right]
  expect sent_commands() == List.filled(begins, Command.begin)
}
