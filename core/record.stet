// The entries of a job's record, and the lines that hold them. README.md has their form.

import crc
import ./geometry { Point, Radius }
import ./planning { Brush, HolesPerVisit, Job }

pub type Event =
  | job(Job)        // Nothing has been sent yet. This entry replaces any earlier record.
  | drilled(Point)  // The gantry said that it had drilled this hole.
  | setting(Point)  // The gantry is about to be told to set this peg.
  | set(Point)      // It said that it had.
  | finished        // It acknowledged the last command.

// These count one job's own work, and not what was in the board before it.
pub data Progress {
  holes_drilled: Size = 0,
  holes_planned: Size = 0,
  pegs_set: Size = 0,
  pegs_planned: Size = 0,
}

pub Progress is Shown {
  fn text(self) -> Text {
    holes = "{@holes_drilled.with_commas()} of {@holes_planned.with_noun("hole", "holes")}"
    "{holes} and {@pegs_set.with_commas()} of {@pegs_planned.with_noun("peg", "pegs")}"
  }
}

pub data Entry {
  event: Event,
  line: Text,          // What to store, including its newline.
  progress: Progress,  // It includes this entry's hole or peg.
}

// Makes the entries of one job's record, in order.
pub type RecordWriter { checksum: u32 = 0, progress: Progress = Progress {} }

pub fn RecordWriter.new() -> RecordWriter { RecordWriter {} }

pub fn RecordWriter.entry_for(edit self, event: Event) -> Entry {
  match event {
    :job(job) => @progress = progress_at_start(job)
    :drilled(_) => @progress.holes_drilled += 1
    :set(_) => @progress.pegs_set += 1
    :setting(_) | :finished => {}
  }

  // The checksum covers the earlier lines too, so a line is only good in its own place.
  text = text_of(event)
  @checksum = crc.crc32(@checksum, text)
  Entry { event, line: "{text} {checksum_text(@checksum)}\n", progress: @progress }
}

fn checksum_text(checksum: u32) -> Text { Int(checksum).hex(8) }

fn progress_at_start(job: Job) -> Progress {
  drilled = Set.of(job.drilled)
  Progress {
    holes_planned: job.pegs.count(peg => not drilled.has(peg)),
    pegs_planned: job.pegs.size,
  }
}

fn text_of(event: Event) -> Text {
  match event {
    :job(job) => {
      board = "standing={places_text(job.standing)} drilled={places_text(job.drilled)}"
      "job pegs={places_text(job.pegs)} radius={job.peg_radius} {board}{brush_text(job.brush)}"
    }
    :drilled(hole) => "drilled {place_text(hole)}"
    :setting(peg) => "setting {place_text(peg)}"
    :set(peg) => "set {place_text(peg)}"
    :finished => "finished"
  }
}

// It's empty for a job with no brush, so that earlier records keep their form.
fn brush_text(brush: Brush?) -> Text {
  Brush { place, holes_per_visit } = brush else return ""
  " brush={place_text(place)} every={holes_per_visit}"
}

fn places_text(places: [Point]) -> Text { places.map(place_text).join(";") }

fn place_text(place: Point) -> Text { "{place.x},{place.y}" }

// Returns each line's event, or none for a line that isn't as it would have been written after
// those before it. A last line that lacks its newline is left out, unless its checksum is right.
pub fn events_in(bytes: [u8]) -> List<Event?> {
  var writer = RecordWriter.new(), events = List<Event?>(), rest = bytes[..]
  while rest.find('\n') is some(end) {
    events.push(event_in(rest[..end + 1], edit writer))
    rest = rest[end + 1..]
  }

  (text, checksum) = rest.cut_last(' ')
  if checksum == checksum_text(crc.crc32(writer.checksum, text)).bytes {
    events.push(event_in(concat([rest, "\n"]), edit writer))
  }

  events
}

// Writing the line again checks its checksum, and all else that parsing it passed over.
fn event_in(line: [u8], edit writer: RecordWriter) -> Event? {
  event = try parse_event(line)
  if writer.entry_for(event).line.bytes == line { event } else { none }
}

fn parse_event(line: [u8]) -> Event? {
  words = (try line.utf8()).split(' ').list()
  match words {
    ["job", pegs, radius, standing, drilled, .., _] => :job(Job {
      pegs: try parse_places(try pegs.strip_prefix("pegs=")),
      peg_radius: try Radius.of(try parse_length(try radius.strip_prefix("radius="))),
      standing: try parse_places(try standing.strip_prefix("standing=")),
      drilled: try parse_places(try drilled.strip_prefix("drilled=")),
      brush: if words.size == 6 { none } else { try parse_brush(words) },
    })
    ["drilled", hole, _] => :drilled(try parse_place(hole))
    ["setting", peg, _] => :setting(try parse_place(peg))
    ["set", peg, _] => :set(try parse_place(peg))
    ["finished", _] => :finished
    else => none
  }
}

fn parse_brush(words: [Str]) -> Brush? {
  [.., place, holes, _checksum] = words else return none
  Brush {
    place: try parse_place(try place.strip_prefix("brush=")),
    holes_per_visit: try HolesPerVisit.of(try (try holes.strip_prefix("every=")).to_int()),
  }
}

fn parse_places(text: Str) -> List<Point>? {
  var places = List<Point>()
  if text.is_empty() { return places }

  for place in text.split(';') { places.push(try parse_place(place)) }

  places
}

fn parse_place(text: Str) -> Point? {
  (x, y) = text.cut(',')
  Point { x: try parse_length(x), y: try parse_length(try y) }
}

fn parse_length(text: Str) -> u16? { u16.of(try text.to_int()) }
