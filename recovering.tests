// Boards that are finished from a job's record.

import ./peg_gantry {
  FakeGantry, FakeKeeper, Gantry, Job, Progress, Stopped, read_record, set_pegs,
}
import ./tests/helpers/jobs { left, middle, radius, right, three_pegs }
import ./tests/helpers/outcomes { report_in, stop_of }
import ./tests/helpers/traffic { sent_commands }

with Gantry = FakeGantry.new(radius)

const lines: List<Text> = [
  "job pegs=100,100;500,100;900,100 radius=15 standing= drilled= 8a3ee804\n",
  "drilled 100,100 792e29b6\n",
  "drilled 500,100 7f168e05\n",
  "drilled 900,100 b276793a\n",
  "setting 900,100 7369de9e\n",
  "set 900,100 d964b855\n",
  "setting 500,100 70211066\n",
  "set 500,100 a077cce6\n",
  "setting 100,100 54de4249\n",
  "set 100,100 c8cea576\n",
  "finished 2b64133c\n",
]

test "those lines are what the job stores" {
  var keeper = FakeKeeper.new()
  expect stop_of(three_pegs, keeper: entry => keeper.store(entry)) is none
  expect keeper.record == lines.join("").bytes
}

test "their first two give a job with no brush" {
  expect report_in(lines[..2].join("")).rest_of_job(_ => panic("it asked"))
    == Job { ..three_pegs, drilled: [left], brush: none }
}

test "a whole record reads as finished, even with the start of another line after it" {
  expect read_record(lines.join("") + each("", "set 1")) == :finished
}

test "a peg with only setting is in doubt, and so is one whose set was cut short" {
  stopped = report_in(each(cut(7, 0), cut(8, 2)))
  expect stopped.cause == :interrupted
  expect stopped.placed == [right] and stopped.in_doubt == middle and stopped.remaining == [left]
  expect "{stopped}"
    == "the job was interrupted, with 1 of 3 pegs set, and the one at (500, 100) may or may not be"
}

// The record's first lines, without their last bytes.
fn cut(line_count: Size, lost_bytes: Size) -> Text {
  whole = lines[..line_count].join("")
  whole[..whole.size - lost_bytes]
}

test "a last line that lacks only its newline counts, even if it's the first" {
  expect report_in(cut(5, 1)).in_doubt == right
  expect report_in(cut(6, 1)).placed == [right] and report_in(cut(6, 1)).in_doubt is none
  expect report_in(cut(1, 1)).remaining == three_pegs.pegs
  expect read_record(cut(11, 1)) == :finished
}

test "a last line that lacks more than its newline doesn't count" {
  expect report_in(cut(5, 2)).in_doubt is none
  expect report_in(cut(5, 2)).rest_of_job(_ => panic("it asked")).drilled == three_pegs.pegs
  expect read_record(cut(1, 2)) == :damaged(1)
}

test "a job that jammed reads as interrupted too"
    with Gantry = FakeGantry.new(radius).jamming_at(:travel(middle)) {
  var keeper = FakeKeeper.new()
  expect stop_of(three_pegs, keeper: entry => keeper.store(entry))?.cause == :refused(:jammed)
  expect "{report_in(keeper.record)}" == "the job was interrupted, with 0 of 3 pegs set"
}

test "finishing asks about the peg in doubt once a begin has its reply"
    with Gantry = FakeGantry.new(radius, [right, middle], three_pegs.pegs) {
  rest = report_in(lines[..7].join("")).rest_of_job(peg => {
    expect peg == middle and sent_commands() == [:begin] and Gantry.read returned :received(_)
    true
  })

  set_pegs(rest)
  expect sent_commands()[1..] == [:begin, :raise, :travel(left), :lower, :set_peg(left), :raise]
}

test "finishing waits for a begin's acknowledgment or refusal, even with no peg in doubt" {
  with Gantry = each(FakeGantry.new(radius), FakeGantry.new(radius).jamming_at(:begin)) {
    _ = report_in(lines[..2].join("")).rest_of_job(_ => panic("it asked"))
    expect sent_commands() == [:begin] and Gantry.read returned :received(_)
  }
}

test "finishing sends nothing after a jam or a keeper's failure"
    with Gantry = FakeGantry.new(radius).jamming_at(:drill(middle)) {
  var keeper = each(FakeKeeper.new(), FakeKeeper.new().failing_at(2))
  stopped = stop_of(three_pegs, keeper: entry => keeper.store(entry)) else panic("it stops")
  sent = sent_commands()
  expect stopped.rest_of_job(_ => panic("it asked")).drilled == [left]
  expect sent_commands() == sent
}

test "finishing asks nothing while the gantry is silent"
    with Gantry = FakeGantry.new(radius).dropping_acknowledgments(period: 1) {
  stopped = report_in(lines[..7].join(""))
  expect stopped.rest_of_job(_ => panic("it asked")) fails Stopped { cause: :no_reply, .. }
}

test "the job that finishes a board starts its own record, which is enough to go on from"
    with Gantry = FakeGantry.new(radius, [right], three_pegs.pegs) {
  var keeper = FakeKeeper.new(lines[..7].join("")).failing_at(4)
  second = report_in(keeper.record).rest_of_job(_ => false)
  _ = stop_of(second, keeper: entry => keeper.store(entry))
  expect keeper.entries[0].event == :job(second) and keeper.entries[2].event == :set(middle)
  expect keeper.entries[0].progress == Progress { pegs_planned: 2 }
  expect keeper.record == keeper.entries[..3].flat_map(entry => copy entry.line.bytes)

  third = report_in(keeper.record).rest_of_job(_ => panic("it asked"))
  expect third.standing == [right, middle]
  expect third.plan().filter(command => command is :drill(_) | :set_peg(_)) == [:set_peg(left)]
}

test "a board whose record lacks only its end is finished by a job with no pegs" {
  var keeper = FakeKeeper.new().failing_at(11)
  stopped = stop_of(three_pegs, keeper: entry => keeper.store(entry)) else panic("the keeper fails")
  expect "{stopped}" == "the record couldn't be kept, with 3 of 3 pegs set"
  expect "{report_in(keeper.record)}" == "the job was interrupted, with 3 of 3 pegs set"

  rest = report_in(keeper.record).rest_of_job(_ => panic("it asked"))
  expect rest.plan() == [:begin, :raise]
  expect stop_of(rest, keeper: entry => keeper.store(entry)) is none
  expect keeper.record.count(byte => byte == '\n') == 2 and read_record(keeper.record) == :finished
}

test "a hole whose entry was cut short is drilled again" {
  stopped = report_in(lines[0] + lines[1] + lines[2][..lines[2].size / 2])
  expect stopped.cause == :interrupted and stopped.placed.is_empty() and stopped.in_doubt is none

  rest = stopped.rest_of_job(_ => panic("it asked"))
  expect sent_commands() == [:begin]
  expect rest.plan().filter(command => command is :drill(_) | :set_peg(_))
    == [:drill(middle), :drill(right), :set_peg(right), :set_peg(middle), :set_peg(left)]
}

test "a record is damaged at a line that has a digit changed" {
  var changed = copy lines
  changed[5] = lines[5].replace("900,", each("500,", "901,"))
  expect read_record(changed.join("")) == :damaged(6)
}

test "a record is damaged where a line is missing" {
  number = each(1..11)
  expect read_record((lines[..number - 1] + lines[number..]).join("")) == :damaged(number)
}

test "a record is damaged at the first of two lines that are swapped" {
  var swapped = copy lines
  first = each(1..11)
  swapped.swap(first - 1, each(first..11))
  expect read_record(swapped.join("")) == :damaged(first)
}

test "a record is damaged at the second copy of a line that's repeated" {
  number = each(1..=11)
  expect read_record((lines[..number] + lines[number - 1..]).join("")) == :damaged(number + 1)
}

test "a record without a whole first line is damaged there" {
  first = lines[0]
  expect read_record(first[..each(0, first.size / 2, first.size - 2)]) == :damaged(1)
}
