// Boards that are finished from a job's record.

import ./peg_gantry { FakeGantry, FakeKeeper, Gantry, Progress, Stopped, read_record, set_pegs }
import ./tests/helpers/jobs { left, middle, radius, right, three_pegs }
import ./tests/helpers/outcomes { stop_of }
import ./tests/helpers/records { first_lines, report_in, three_pegs_lines }
import ./tests/helpers/traffic { sent_commands }

with Gantry = FakeGantry.new(radius)

test "finishing asks about the peg in doubt once a begin has its reply"
    with Gantry = FakeGantry.new(radius, [right, middle], three_pegs.pegs) {
  rest = report_in(first_lines(7)).rest_of_job(peg => {
    expect peg == middle and sent_commands() == [:begin] and Gantry.read returned :received(_)
    true
  })

  set_pegs(rest)
  expect sent_commands()[1..] == [:begin, :raise, :travel(left), :lower, :set_peg(left), :raise]
}

test "finishing waits for a begin's acknowledgment or refusal, even with no peg in doubt" {
  with Gantry = each(FakeGantry.new(radius), FakeGantry.new(radius).jamming_at(:begin)) {
    _ = report_in(first_lines(2)).rest_of_job(_ => panic("it asked"))
    expect sent_commands() == [:begin] and Gantry.read returned :received(_)
  }
}

test "finishing sends nothing after a jam or a keeper's failure"
    with Gantry = FakeGantry.new(radius).jamming_at(:drill(middle)) {
  var keeper = each(FakeKeeper.new(), FakeKeeper.new().failing_at(2))
  stopped = stop_of(three_pegs, keeper: entry => keeper.store(entry)) else panic("it stops")
  sent = sent_commands()
  expect stopped.rest_of_job(_ => panic("it asked")).drilled == [left]
  expect sent_commands() == sent
}

test "finishing asks nothing while the gantry is silent"
    with Gantry = FakeGantry.new(radius).dropping_acknowledgments(period: 1) {
  stopped = report_in(first_lines(7))
  expect stopped.rest_of_job(_ => panic("it asked")) fails Stopped { cause: :no_reply, .. }
}

test "the job that finishes a board starts its own record, which is enough to go on from"
    with Gantry = FakeGantry.new(radius, [right], three_pegs.pegs) {
  var keeper = FakeKeeper.new(first_lines(7)).failing_at(4)
  second = report_in(keeper.record).rest_of_job(_ => false)
  _ = stop_of(second, keeper: entry => keeper.store(entry))
  expect keeper.entries[0].event == :job(second) and keeper.entries[2].event == :set(middle)
  expect keeper.entries[0].progress == Progress { pegs_planned: 2 }
  expect keeper.record == keeper.entries[..3].flat_map(entry => copy entry.line.bytes)

  third = report_in(keeper.record).rest_of_job(_ => panic("it asked"))
  expect third.standing == [right, middle]
  expect third.plan().filter(command => command is :drill(_) | :set_peg(_)) == [:set_peg(left)]
}

test "a board whose record lacks only its end is finished by a job with no pegs" {
  var keeper = FakeKeeper.new().failing_at(11)
  stopped = stop_of(three_pegs, keeper: entry => keeper.store(entry)) else panic("the keeper fails")
  expect "{stopped}" == "the record couldn't be kept, with 3 of 3 pegs set"
  expect "{report_in(keeper.record)}" == "the job was interrupted, with 3 of 3 pegs set"

  rest = report_in(keeper.record).rest_of_job(_ => panic("it asked"))
  expect rest.plan() == [:begin, :raise]
  expect stop_of(rest, keeper: entry => keeper.store(entry)) is none
  expect keeper.record.count(byte => byte == '\n') == 2 and read_record(keeper.record) == :finished
}

test "a hole whose entry was cut short is drilled again" {
  stopped = report_in(
    three_pegs_lines[0] + three_pegs_lines[1] + three_pegs_lines[2][..three_pegs_lines[2].size / 2]
  )
  expect stopped.cause == :interrupted and stopped.placed.is_empty() and stopped.in_doubt is none

  rest = stopped.rest_of_job(_ => panic("it asked"))
  expect sent_commands() == [:begin]
  expect rest.plan().filter(command => command is :drill(_) | :set_peg(_))
    == [:drill(middle), :drill(right), :set_peg(right), :set_peg(middle), :set_peg(left)]
}
