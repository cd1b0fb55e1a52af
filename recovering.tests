// Boards that are finished from a job's record.

import ./peg_gantry { FakeGantry, FakeKeeper, Gantry, Progress, read_record }
import ./tests/helpers/jobs { left, middle, radius, right, three_pegs }
import ./tests/helpers/outcomes { stop_of }
import ./tests/helpers/records { first_lines, report_in, three_pegs_lines }
import ./tests/helpers/traffic { sent_commands }

with Gantry = FakeGantry.new(radius)

test "the job that finishes a board starts its own record, which is enough to go on from"
    with Gantry = FakeGantry.new(radius, [right], three_pegs.pegs) {
  var keeper = FakeKeeper.new(first_lines(7)).failing_at(4)
  second = report_in(keeper.record).rest_of_job(_ => false)
  _ = stop_of(second, keeper: entry => keeper.store(entry))
  expect keeper.entries[0].event == :job(second) and keeper.entries[2].event == :set(middle)
  expect keeper.entries[0].progress == Progress { pegs_planned: 2 }
  expect keeper.record == keeper.entries[..3].flat_map(entry => copy entry.line.bytes)

  third = report_in(keeper.record).rest_of_job(_ => panic("it asked"))
  expect third.standing == [right, middle]
  expect third.plan().filter(command => command is :drill(_) | :set_peg(_)) == [:set_peg(left)]
}

test "a board whose record lacks only its end is finished by a job with no pegs" {
  var keeper = FakeKeeper.new().failing_at(11)
  stopped = stop_of(three_pegs, keeper: entry => keeper.store(entry)) else panic("the keeper fails")
  expect "{stopped}" == "the record couldn't be kept, with 3 of 3 pegs set"
  expect "{report_in(keeper.record)}" == "the job was interrupted, with 3 of 3 pegs set"

  rest = report_in(keeper.record).rest_of_job(_ => panic("it asked"))
  expect rest.plan() == [:begin, :raise]
  expect stop_of(rest, keeper: entry => keeper.store(entry)) is none
  expect keeper.record.count(byte => byte == '\n') == 2 and read_record(keeper.record) == :finished
}

test "a hole whose entry was cut short is drilled again" {
  stopped = report_in(
    three_pegs_lines[0] + three_pegs_lines[1] + three_pegs_lines[2][..three_pegs_lines[2].size / 2]
  )
  expect stopped.cause == :interrupted and stopped.placed.is_empty() and stopped.in_doubt is none

  rest = stopped.rest_of_job(_ => panic("it asked"))
  expect sent_commands() == [:begin]
  expect rest.plan().filter(command => command is :drill(_) | :set_peg(_))
    == [:drill(middle), :drill(right), :set_peg(right), :set_peg(middle), :set_peg(left)]
}
