// Whole jobs that finish on the fake gantry.

import ./tests/helpers/jobs {
  Cell, across_a_peg, crowded_job, left, middle, on_grid, radius, right,
}
import ./tests/helpers/outcomes { expect_finished }
import ./tests/helpers/traffic { FaultPeriod, frame_in, reply, sent_frames }

with Gantry = FakeGantry.new(radius, [middle])

// This doesn't go through the port, where each call would count against a client's timeout. It
// can't be in tests/helpers/, since only this module may call the fake's methods directly.
pub fn reply_from(edit gantry: FakeGantry, bytes: [u8]) -> Frame {
  _ = gantry.write(bytes)
  :received(answer) = gantry.read() else panic("the fake answers every request")
  frame_in(answer)
}

// Whether the head has been told to rise since it was last told to come down.
fn was_told_to_rise() -> Bool {
  sent_frames().last_where(frame => frame.command is :raise | :lower)?.command == :raise
}

fn was_acknowledged(sequence: u32, command: Command) -> Bool {
  job_id = if command is :begin { sent_frames()[0].job_id } else { 0 }
  frame = reply(:acknowledged, sequence, command, job_id)
  Gantry.read.calls.any(call => call.result is some(:received(bytes)) and bytes.contains(frame))
}

test "a job drills its holes, sets its pegs and leaves the head raised" {
  var gantry = FakeGantry.new(radius, [middle])
  with Gantry = edit gantry { set_pegs(across_a_peg) }
  expect_finished(gantry, across_a_peg)
  expect gantry.holes == [left, right] and gantry.standing == [middle, right, left]
  expect gantry.is_raised and gantry.carried_out == across_a_peg.plan()
}

test "the head is raised before each traverse across the standing peg" {
  set_pegs(across_a_peg)
  expect sent_frames().count(frame => frame.command is :travel(_)) == 3
  expect before Gantry.write(bytes) {
    frame_in(bytes).command is not :travel(_) or was_told_to_rise()
  }
}

test "each command waits for the previous one's acknowledgment" {
  set_pegs(across_a_peg)
  commands = across_a_peg.plan()
  expect before Gantry.write(bytes) {
    number = frame_in(bytes).sequence
    number == 0 or was_acknowledged(number - 1, commands[number - 1])
  }
}

test "nothing is sent for a job whose pegs overlap" {
  expect set_pegs(Job { ..across_a_peg, pegs: [left, middle] }) fails Overlap {
    peg: middle,
    other: middle,
  }

  expect Gantry.write never called
}

test "each peg is set once and none is struck, whatever the line loses" (
  cells: List<(Cell, Cell, Bool)>,
  corrupt: FaultPeriod?,
  drop: FaultPeriod?,
) {
  job = crowded_job(cells)
  var gantry = FakeGantry.new(radius, job.standing)
  if corrupt is some(period) { gantry = gantry.corrupting_frames(period) }
  if drop is some(period) { gantry = gantry.dropping_acknowledgments(period) }

  with Gantry = edit gantry { set_pegs(job) }
  expect gantry.carried_out == job.plan()
  expect gantry.holes.sorted() == job.pegs.sorted()
  expect_finished(gantry, job)
}

test "holes that are there already spare their drilling and its visit, and change nothing else" (
  cells: List<(Cell, Cell, Bool)>,
  holes: List<(Cell, Cell)>,
  has_hole: List<Bool>,
) {
  plain = crowded_job(cells)
  var drilled = holes.map(((column, row)) => on_grid(column, row))
  for i, peg in plain.pegs {
    if has_hole.get(i) == true { drilled.push(peg) }
  }

  job = Job { ..plain, drilled }
  var gantry = FakeGantry.new(radius, job.standing, drilled)
  with Gantry = edit gantry { set_pegs(job) }
  expect_finished(gantry, job)

  work = plain.plan().filter(command => {
    command is :set_peg(_) or (command is :drill(hole) and not drilled.has(hole))
  })

  expect gantry.carried_out.filter(command => command is :drill(_) | :set_peg(_)) == work

  given = job.pegs.filter(peg => drilled.has(peg))
  expect given.all(peg => gantry.carried_out.count(command => command == :travel(peg)) == 1)
  expect Job { ..job, drilled: given }.plan() == job.plan()
}

test "the order of commands holds on a bad line too"
    with Gantry = FakeGantry.new(radius, [middle]).corrupting_frames(period: 2) {
  set_pegs(across_a_peg)
  commands = across_a_peg.plan()
  expect Gantry.write.calls.size > 2 * commands.size
  expect before Gantry.write(bytes) {
    frame = frame_in(bytes)
    frame.sequence == 0 or was_acknowledged(frame.sequence - 1, commands[frame.sequence - 1])
  }

  expect before Gantry.write(bytes) {
    frame_in(bytes).command is not :travel(_) or was_told_to_rise()
  }
}
