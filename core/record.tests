import ../tests/helpers/jobs { at, radius }
import ../tests/helpers/records { entries_for, record_of }

const sample_events: List<Event> = [
  :job(Job {
    pegs: [at(100, 100), at(500, 100)],
    peg_radius: 15,
    standing: [at(900, 100)],
    drilled: [at(500, 100), at(0, 65535)],
  }),
  :drilled(at(100, 100)),
  :setting(at(500, 100)),
  :set(at(500, 100)),
  :setting(at(100, 100)),
  :set(at(100, 100)),
  :finished,
]

// The checksums are from Python's zlib.
const sample_record = """
  job pegs=100,100;500,100 radius=15 standing=900,100 drilled=500,100;0,65535 a4a904cc
  drilled 100,100 8f9e1262
  setting 500,100 48203355
  set 500,100 f4c605a3
  setting 100,100 84c61022
  set 100,100 17df740a
  finished 1e00a6a4

  """

test "a record has the form that README.md gives" {
  expect record_of(sample_events) == sample_record
}

test "progress counts the job's own holes and pegs, up to and including each entry" {
  expect entries_for(sample_events).map(entry => "{entry.progress}") == [
    "0 of 1 hole and 0 of 2 pegs",
    "1 of 1 hole and 0 of 2 pegs",
    "1 of 1 hole and 0 of 2 pegs",
    "1 of 1 hole and 1 of 2 pegs",
    "1 of 1 hole and 1 of 2 pegs",
    "1 of 1 hole and 2 of 2 pegs",
    "1 of 1 hole and 2 of 2 pegs",
  ]
}

test "the sample reads back" {
  expect events_in(sample_record) == sample_events.map(event => some(event))
}

test "any events read back as they were written" (events: List<Event>) {
  expect events_in(record_of(events)) == events.map(event => some(event))
}

test "a record that's cut anywhere has the events of the lines whose checksums are whole" {
  for size in 0..=sample_record.size {
    kept = sample_record.bytes[..size]
    whole_lines = sample_record.bytes.first_items(size + 1).count(byte => byte == '\n')
    expect events_in(kept) == sample_events[..whole_lines].map(event => some(event))
  }
}

// The last newline is left alone, since a line that ends in another byte counts as cut short.
test "any bit that's flipped spoils its own line, and none before it" {
  for position in 0..sample_record.size - 1 {
    line = sample_record.bytes[..position].count(byte => byte == '\n')
    for bit in 0..8 {
      var bytes = copy sample_record.bytes
      bytes[position] ^= u8(1 << bit)
      expect events_in(bytes).find_where(event => event is none) == line
    }
  }
}

test "a last line with no newline is left out if any bit of it is flipped" {
  trimmed = sample_record.trim_end()
  for position in trimmed.size - "finished 1e00a6a4".size..trimmed.size {
    for bit in 0..8 {
      var bytes = copy trimmed.bytes
      bytes[position] ^= u8(1 << bit)
      expect events_in(bytes) == sample_events[..6].map(event => some(event))
    }
  }
}
