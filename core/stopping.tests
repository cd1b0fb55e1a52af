import ../tests/helpers/jobs {
  Cell, across_a_peg, at, crowded_job, four_across_a_peg, left, middle, on_grid, radius, right,
  three_pegs,
}
import ../tests/helpers/outcomes { expect_finished, stop_of }
import ../tests/helpers/traffic { sent_frames }

with Gantry = FakeGantry.new(radius, [middle])

test "a refusal stops the job"
    with Gantry = FakeGantry.new(radius, [middle]).reaching(at(right.x - 1, 999)) {
  expect set_pegs(across_a_peg) fails Stopped { cause: :refused(:out_of_reach), .. }
  expect sent_frames().last()?.command == :travel(right)
  expect Gantry.standing == [middle]
}

test "a jam at any command stops the job there" {
  commands = across_a_peg.plan()
  jam = each(commands)
  var gantry = FakeGantry.new(radius, [middle]).jamming_at(jam).corrupting_frames(period: 2)
  with Gantry = edit gantry {
    expect set_pegs(across_a_peg) fails Stopped { cause: :refused(:jammed), .. }
  }

  expect gantry.is_jammed
  expect commands.find(jam) is some(done) and gantry.carried_out == commands[..done]
}

test "a stop says which pegs are set, in doubt and left"
    with Gantry = FakeGantry.new(radius, [middle]).jamming_at(:set_peg(right)) {
  stopped = stop_of(four_across_a_peg) else panic("it jams")
  expect stopped.placed == [at(1700, 100), at(1300, 100)]
  expect stopped.in_doubt == right and stopped.remaining == [left]
  expect "{stopped}"
    == "the gantry jammed, with 2 of 4 pegs set, and the one at (900, 100) may or may not be"
}

test "a jam at a drill leaves the head lowered there, until the next job raises it"
    with Gantry = FakeGantry.new(radius).jamming_at(:drill(middle)) {
  stopped = stop_of(three_pegs) else panic("it jams")
  expect sent_frames().size == 7
  expect Gantry.head == middle and not Gantry.is_raised

  Gantry.clear_jam()
  rest = stopped.rest_of_job(_ => panic("it asked"))
  expect Gantry.head == middle and not Gantry.is_raised
  expect rest.plan()[..5] == [:begin, :raise, :travel(middle), :lower, :drill(middle)]
}

test "a peg that's out of reach stops the job before any peg is set" (
  cells: List<(Cell, Cell, Bool)>,
  last_column: Cell,
  last_row: Cell,
) {
  job = crowded_job(cells)
  corner = on_grid(last_column, last_row)
  var gantry = FakeGantry.new(radius, job.standing).reaching(corner)
  stop = with Gantry = edit gantry { stop_of(job) }

  expect (stop is none) == job.pegs.all(peg => peg.x <= corner.x and peg.y <= corner.y)
  if stop is some(stopped) {
    expect stopped.cause == :refused(:out_of_reach) and gantry.standing == job.standing
    expect stopped.remaining.sorted() == job.pegs.sorted()
  }
}

test "a peg that has its hole and is out of reach stops the job after another is set"
    with Gantry = FakeGantry.new(radius, holes: [at(100, 610)]).reaching(at(600, 600)) {
  job = Job {
    pegs: [left, at(100, 610), at(500, 500)],
    peg_radius: radius,
    drilled: [at(100, 610)],
  }

  stopped = stop_of(job) else panic("it stops")
  expect "{stopped}" == "the gantry couldn't reach a place in the job, with 1 of 3 pegs set"
  expect stopped.placed == [at(500, 500)] and stopped.in_doubt is none
  expect stopped.remaining == [at(100, 610), left]
}

test "whatever is lost or late, no peg is struck or set twice, and the report is true" {
  patience = Patience { max_tries: each(1, 3) }
  var gantry = FakeGantry.new(radius, [middle])
  with Gantry = edit gantry {
    if simulate(() => stop_of(four_across_a_peg, patience)) is some(stopped) {
      certain = [middle] + stopped.placed
      expect Gantry.standing == certain
        or (stopped.in_doubt is some(peg) and Gantry.standing == certain + [peg])

      set_pegs(stopped.rest_of_job(peg => Gantry.standing.has(peg)))
    }
  }

  expect_finished(gantry, four_across_a_peg)
}

test "a stop's message gives its cause" {
  (cause, words) = each(
    (Cause.refused(:jammed), "the gantry jammed"),
    (Cause.refused(:out_of_reach), "the gantry couldn't reach a place in the job"),
    (Cause.refused(:out_of_position), "the gantry's head wasn't where it should be"),
    (Cause.refused(:out_of_sequence), "the gantry lost its place in the job"),
    (Cause.no_reply, "the gantry stopped replying"),
    (Cause.disconnected, "the line to the gantry closed"),
    (Cause.canceled, "the job was canceled"),
    (Cause.not_recorded, "the record couldn't be kept"),
    (Cause.interrupted, "the job was interrupted"),
  )

  job = Job { pegs: [Point { x: 100, y: 100 }], peg_radius: 20 }
  halt = Halt { acknowledged: 0, tried: 0, cause }
  expect "{report(job, job.plan(), halt)}" == "{words}, with 0 of 1 peg set"
}
