import crc
import ../tests/helpers/jobs { Cell, across_a_peg, crowded_job, left, middle, radius, right }
import ./record { record_of }

const one_peg = Job { pegs: [left], peg_radius: radius, standing: [middle] }

// These records have good checksums, so only their meaning gives them away.
test "an entry that contradicts those before it is damage" {
  start = Event.job(one_peg)
  events: List<Event> = each(
    [:drilled(left)],
    [:finished],
    [:job(Job { ..one_peg, pegs: [left, left] })],
    [:job(Job { ..one_peg, pegs: [middle] })],
    [start, start],
    [start, :drilled(middle)],
    [start, :drilled(left), :drilled(left)],
    [:job(Job { ..one_peg, drilled: [left] }), :drilled(left)],
    [start, :setting(left)],
    [start, :drilled(left), :set(left)],
    [start, :drilled(left), :finished],
    [start, :drilled(left), :setting(left), :set(right)],
    [start, :drilled(left), :setting(left), :finished],
    [start, :drilled(left), :setting(left), :set(left), :setting(left)],
    [start, :drilled(left), :setting(left), :set(left), :finished, :finished],
  )

  expect read_record(record_of(events)) == :damaged(events.size)
}

test "a record is read whatever order its pegs were set in" {
  (first, second) = each((left, right), (right, left))
  events: List<Event> = [
    :job(across_a_peg),
    :drilled(first),
    :setting(first),
    :set(first),
    :drilled(second),
  ]

  :interrupted(stopped) = read_record(record_of(events)) else panic("it's unfinished")
  expect stopped.placed == [first] and stopped.remaining == [second]
  expect stopped.drilled == [first, second]
}

test "losing its last newline never changes what a record says" (
  cells: List<(Cell, Cell, Bool)>,
  brush: Brush?,
) {
  job = Job { ..crowded_job(cells), brush }
  var stored = ""
  with Gantry = FakeGantry.new(radius, job.standing) {
    set_pegs(job, keeper: entry => {
      stored.add(entry.line)
      expect read_record(stored.trim_suffix("\n")) == read_record(stored)
      true
    }) catch BlockedBrush(_) {}
  }
}

// Its checksum is right, whatever it says.
fn line_after(earlier: [Event], text: [u8]) -> List<u8> {
  texts = record_of(earlier).lines().map(line => line.cut_last(' ').0)
  concat([text, " {Int(crc.crc32(crc.crc32(0, texts.join("")), text)).hex(8)}"])
}

test "a last line with the right checksum says the same without its newline, even if it's damage" (
  event: Event,
  noise: List<u8>,
) {
  events: List<Event> = [:job(one_peg), :drilled(left), :setting(left), :set(left), :finished]
  earlier = events[..each(0..=events.size)]
  texts: List<List<u8>> = [
    copy record_of([event]).bytes.cut_last(' ').0,
    noise.filter(byte => byte != '\n'),
    copy "drilled 0100,100".bytes,
  ]

  for text in texts {
    trimmed = concat([record_of(earlier), line_after(earlier, text)])
    expect read_record(trimmed) == read_record(concat([trimmed, "\n"]))
  }
}
