import crc
import ../tests/helpers/jobs {
  Cell, across_a_peg, crowded_job, left, middle, one_peg, radius, right, three_pegs,
}
import ../tests/helpers/outcomes { stop_of }
import ../tests/helpers/records { first_lines, record_of, report_in, three_pegs_lines }

with Gantry = FakeGantry.new(radius)

test "a whole record reads as finished, even with the start of another line after it" {
  expect read_record(three_pegs_lines.join("") + each("", "set 1")) == :finished
}

test "a record with no brush gives a job with no brush" {
  expect report_in(first_lines(2)).rest_of_job(_ => panic("it asked"))
    == Job { ..three_pegs, drilled: [left], brush: none }
}

test "a peg with only setting is in doubt, and so is one whose set was cut short" {
  stopped = report_in(each(first_lines(7), first_lines(8, 2)))
  expect stopped.cause == :interrupted
  expect stopped.placed == [right] and stopped.in_doubt == middle and stopped.remaining == [left]
  expect "{stopped}"
    == "the job was interrupted, with 1 of 3 pegs set, and the one at (500, 100) may or may not be"
}

test "a job that jammed reads as interrupted too"
    with Gantry = FakeGantry.new(radius).jamming_at(:travel(middle)) {
  var keeper = FakeKeeper.new()
  expect stop_of(three_pegs, keeper: entry => keeper.store(entry))?.cause == :refused(:jammed)
  expect "{report_in(keeper.record)}" == "the job was interrupted, with 0 of 3 pegs set"
}

test "a last line that lacks only its newline counts, even if it's the first" {
  expect report_in(first_lines(5, 1)).in_doubt == right
  expect report_in(first_lines(6, 1)).placed == [right]
    and report_in(first_lines(6, 1)).in_doubt is none
  expect report_in(first_lines(1, 1)).remaining == three_pegs.pegs
  expect read_record(first_lines(11, 1)) == :finished
}

test "a last line that lacks more than its newline doesn't count" {
  expect report_in(first_lines(5, 2)).in_doubt is none
  expect report_in(first_lines(5, 2)).rest_of_job(_ => panic("it asked")).drilled == three_pegs.pegs
  expect read_record(first_lines(1, 2)) == :damaged(1)
}

test "a record is damaged at a line that has a digit changed" {
  var changed = copy three_pegs_lines
  changed[5] = three_pegs_lines[5].replace("900,", each("500,", "901,"))
  expect read_record(changed.join("")) == :damaged(6)
}

test "a record is damaged where a line is missing" {
  number = each(1..11)
  expect read_record((three_pegs_lines[..number - 1] + three_pegs_lines[number..]).join(""))
    == :damaged(number)
}

test "a record is damaged at the first of two lines that are swapped" {
  var swapped = copy three_pegs_lines
  first = each(1..11)
  swapped.swap(first - 1, each(first..11))
  expect read_record(swapped.join("")) == :damaged(first)
}

test "a record is damaged at the second copy of a line that's repeated" {
  number = each(1..=11)
  expect read_record((three_pegs_lines[..number] + three_pegs_lines[number - 1..]).join(""))
    == :damaged(number + 1)
}

test "a record without a whole first line is damaged there" {
  first = three_pegs_lines[0]
  expect read_record(first[..each(0, first.size / 2, first.size - 2)]) == :damaged(1)
}

const beside_a_peg = Job { ..one_peg, standing: [middle] }

// These records have good checksums, so only their meaning gives them away.
test "an entry that contradicts those before it is damage" {
  start = Event.job(beside_a_peg)
  events: List<Event> = each(
    [:drilled(left)],
    [:finished],
    [:job(Job { ..beside_a_peg, pegs: [left, left] })],
    [:job(Job { ..beside_a_peg, pegs: [middle] })],
    [start, start],
    [start, :drilled(middle)],
    [start, :drilled(left), :drilled(left)],
    [:job(Job { ..beside_a_peg, drilled: [left] }), :drilled(left)],
    [start, :setting(left)],
    [start, :drilled(left), :set(left)],
    [start, :drilled(left), :finished],
    [start, :drilled(left), :setting(left), :set(right)],
    [start, :drilled(left), :setting(left), :finished],
    [start, :drilled(left), :setting(left), :set(left), :setting(left)],
    [start, :drilled(left), :setting(left), :set(left), :finished, :finished],
  )

  expect read_record(record_of(events)) == :damaged(events.size)
}

test "a record is read whatever order its pegs were set in" {
  (first, second) = each((left, right), (right, left))
  events: List<Event> = [
    :job(across_a_peg),
    :drilled(first),
    :setting(first),
    :set(first),
    :drilled(second),
  ]

  :interrupted(stopped) = read_record(record_of(events)) else panic("it's unfinished")
  expect stopped.placed == [first] and stopped.remaining == [second]
  expect stopped.drilled == [first, second]
}

test "losing its last newline never changes what a record says" (
  cells: List<(Cell, Cell, Bool)>,
  brush: Brush?,
) {
  job = Job { ..crowded_job(cells), brush }
  var stored = ""
  with Gantry = FakeGantry.new(radius, job.standing) {
    set_pegs(job, keeper: entry => {
      stored.add(entry.line)
      expect read_record(stored.trim_suffix("\n")) == read_record(stored)
      true
    }) catch BlockedBrush(_) {}
  }
}

// Its checksum is right, whatever it says.
fn line_after(earlier: [Event], text: [u8]) -> List<u8> {
  texts = record_of(earlier).lines().map(line => line.cut_last(' ').0)
  concat([text, " {Int(crc.crc32(crc.crc32(0, texts.join("")), text)).hex(8)}"])
}

test "a last line with the right checksum says the same without its newline, even if it's damage" (
  event: Event,
  noise: List<u8>,
) {
  events: List<Event> = [:job(beside_a_peg), :drilled(left), :setting(left), :set(left), :finished]
  earlier = events[..each(0..=events.size)]
  texts: List<List<u8>> = [
    copy record_of([event]).bytes.cut_last(' ').0,
    noise.filter(byte => byte != '\n'),
    copy "drilled 0100,100".bytes,
  ]

  for text in texts {
    trimmed = concat([record_of(earlier), line_after(earlier, text)])
    expect read_record(trimmed) == read_record(concat([trimmed, "\n"]))
  }
}
