// Makes records, and reads the reports that they give.

import ../../core/record { RecordWriter }
import ../../peg_gantry { Entry, Event, Stopped, read_record }

// The record that `three_pegs` makes, as README.md shows it.
pub const three_pegs_lines: List<Text> = [
  "job pegs=100,100;500,100;900,100 radius=15 standing= drilled= 8a3ee804\n",
  "drilled 100,100 792e29b6\n",
  "drilled 500,100 7f168e05\n",
  "drilled 900,100 b276793a\n",
  "setting 900,100 7369de9e\n",
  "set 900,100 d964b855\n",
  "setting 500,100 70211066\n",
  "set 500,100 a077cce6\n",
  "setting 100,100 54de4249\n",
  "set 100,100 c8cea576\n",
  "finished 2b64133c\n",
]

// Its first lines, without their last bytes.
pub fn first_lines(line_count: Size, lost_bytes: Size = 0) -> Text {
  whole = three_pegs_lines[..line_count].join("")
  whole[..whole.size - lost_bytes]
}

pub fn report_in(record: [u8]) -> Stopped {
  :interrupted(stopped) = read_record(record) else panic("the record is unfinished")
  stopped
}

pub fn entries_for(events: [Event]) -> List<Entry> {
  var writer = RecordWriter.new(), entries = List<Entry>()
  for event in events { entries.push(writer.entry_for(event)) }
  entries
}

pub fn record_of(events: [Event]) -> Text { entries_for(events).map(entry => entry.line).join("") }
