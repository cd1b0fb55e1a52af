fn at(x: u16, y: u16) -> Point { Point { x, y } }

const sample_events: List<Event> = [
  :job(Job {
    pegs: [at(100, 100), at(500, 100)],
    peg_radius: 15,
    standing: [at(900, 100)],
    drilled: [at(500, 100), at(0, 65535)],
  }),
  :drilled(at(100, 100)),
  :setting(at(500, 100)),
  :set(at(500, 100)),
  :setting(at(100, 100)),
  :set(at(100, 100)),
  :finished,
]

// The checksums are from Python's zlib.
const sample_record = """
  job pegs=100,100;500,100 radius=15 standing=900,100 drilled=500,100;0,65535 a4a904cc
  drilled 100,100 8f9e1262
  setting 500,100 48203355
  set 500,100 f4c605a3
  setting 100,100 84c61022
  set 100,100 17df740a
  finished 1e00a6a4

  """

fn entries_for(events: [Event]) -> List<Entry> {
  var writer = RecordWriter.new(), entries = List<Entry>()
  for event in events { entries.push(writer.entry_for(event)) }
  entries
}

pub fn record_of(events: [Event]) -> Text { entries_for(events).map(entry => entry.line).join("") }

test "a record has the form that README.md gives" {
  expect record_of(sample_events) == sample_record
}

test "progress counts the job's own holes and pegs, up to and including each entry" {
  expect entries_for(sample_events).map(entry => "{entry.progress}") == [
    "0 of 1 hole and 0 of 2 pegs",
    "1 of 1 hole and 0 of 2 pegs",
    "1 of 1 hole and 0 of 2 pegs",
    "1 of 1 hole and 1 of 2 pegs",
    "1 of 1 hole and 1 of 2 pegs",
    "1 of 1 hole and 2 of 2 pegs",
    "1 of 1 hole and 2 of 2 pegs",
  ]
}
