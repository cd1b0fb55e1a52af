// The entries of a job's record, and the lines that hold them. README.md has their form.

import crc
import ./geometry { Point, Radius }
import ./planning { Brush, HolesPerVisit, Job }

pub type Event =
  | job(Job)        // Nothing has been sent yet. This entry replaces any earlier record.
  | drilled(Point)  // The gantry said that it had drilled this hole.
  | setting(Point)  // The gantry is about to be told to set this peg.
  | set(Point)      // It said that it had.
  | finished        // It acknowledged the last command.

// These count one job's own work, and not what was in the board before it.
pub data Progress {
  holes_drilled: Size = 0,
  holes_planned: Size = 0,
  pegs_set: Size = 0,
  pegs_planned: Size = 0,
}

pub Progress is Shown {
  fn text(self) -> Text {
    holes = "{@holes_drilled.with_commas()} of {@holes_planned.with_noun("hole", "holes")}"
    "{holes} and {@pegs_set.with_commas()} of {@pegs_planned.with_noun("peg", "pegs")}"
  }
}

pub data Entry {
  event: Event,
  line: Text,          // What to store, including its newline.
  progress: Progress,  // It includes this entry's hole or peg.
}

// A line's checksum covers the texts of the earlier lines too, so it's only good in its own place.
type Chain { crc32: u32 = 0 }

// Returns the checksum for the next line, which has this text.
fn Chain.add(edit self, text: [u8]) -> Text {
  @crc32 = crc.crc32(@crc32, text)
  Int(@crc32).hex(8)
}

// Makes the entries of one job's record, in order.
pub type RecordWriter { chain: Chain = Chain {}, progress: Progress = Progress {} }

pub fn RecordWriter.new() -> RecordWriter { RecordWriter {} }

pub fn RecordWriter.entry_for(edit self, event: Event) -> Entry {
  match event {
    :job(job) => @progress = progress_at_start(job)
    :drilled(_) => @progress.holes_drilled += 1
    :set(_) => @progress.pegs_set += 1
    :setting(_) | :finished => {}
  }

  text = text_of(event)
  checksum = @chain.add(text)
  Entry { event, line: "{text} {checksum}\n", progress: @progress }
}

fn progress_at_start(job: Job) -> Progress {
  drilled = Set.of(job.drilled)
  Progress {
    holes_planned: job.pegs.count(peg => not drilled.has(peg)),
    pegs_planned: job.pegs.size,
  }
}

fn text_of(event: Event) -> Text {
  match event {
    :job(job) => {
      board = "standing={places_text(job.standing)} drilled={places_text(job.drilled)}"
      "job pegs={places_text(job.pegs)} radius={job.peg_radius} {board}{brush_text(job.brush)}"
    }
    :drilled(hole) => "drilled {place_text(hole)}"
    :setting(peg) => "setting {place_text(peg)}"
    :set(peg) => "set {place_text(peg)}"
    :finished => "finished"
  }
}

// It's empty for a job with no brush, so that earlier records keep their form.
fn brush_text(brush: Brush?) -> Text {
  Brush { place, holes_per_visit } = brush else return ""
  " brush={place_text(place)} every={holes_per_visit}"
}

fn places_text(places: [Point]) -> Text { places.map(place_text).join(";") }

fn place_text(place: Point) -> Text { "{place.x},{place.y}" }

// Returns each line's event, or none for a line that isn't as it would have been written after
// those before it. A last line that lacks its newline is left out, unless its checksum is right.
pub fn events_in(bytes: [u8]) -> List<Event?> {
  var chain = Chain {}, events = List<Event?>(), rest = bytes[..]
  while rest.find('\n') is some(end) {
    events.push(
      if checked_text(rest[..end], edit chain) is some(text) { event_in(text) } else { none }
    )
    rest = rest[end + 1..]
  }

  if checked_text(rest, edit chain) is some(text) { events.push(event_in(text)) }
  events
}

// Returns the text of the next line, if its checksum is right. The line has no newline.
fn checked_text(line: [u8], edit chain: Chain) -> [u8]? {
  (text, checksum) = line.cut_last(' ')
  if checksum == chain.add(text).bytes { text } else { none }
}

// Writing the text again checks all that parsing it passed over, such as a leading zero.
fn event_in(text: [u8]) -> Event? {
  event = try parse_event(try text.utf8())
  if text_of(event).bytes == text { event } else { none }
}

fn parse_event(text: Str) -> Event? {
  match text.split(' ').list() {
    ["job", pegs, radius, standing, drilled] => :job(try parse_job(pegs, radius, standing, drilled))
    ["job", pegs, radius, standing, drilled, brush, holes_per_visit] => :job(Job {
      ..try parse_job(pegs, radius, standing, drilled),
      brush: try parse_brush(brush, holes_per_visit),
    })
    ["drilled", hole] => :drilled(try parse_place(hole))
    ["setting", peg] => :setting(try parse_place(peg))
    ["set", peg] => :set(try parse_place(peg))
    ["finished"] => :finished
    else => none
  }
}

fn parse_job(pegs: Str, radius: Str, standing: Str, drilled: Str) -> Job? {
  Job {
    pegs: try parse_places(try pegs.strip_prefix("pegs=")),
    peg_radius: try Radius.of(try parse_length(try radius.strip_prefix("radius="))),
    standing: try parse_places(try standing.strip_prefix("standing=")),
    drilled: try parse_places(try drilled.strip_prefix("drilled=")),
  }
}

fn parse_brush(place: Str, holes: Str) -> Brush? {
  Brush {
    place: try parse_place(try place.strip_prefix("brush=")),
    holes_per_visit: try HolesPerVisit.of(try (try holes.strip_prefix("every=")).to_int()),
  }
}

fn parse_places(text: Str) -> List<Point>? {
  var places = List<Point>()
  if text.is_empty() { return places }

  for place in text.split(';') { places.push(try parse_place(place)) }

  places
}

fn parse_place(text: Str) -> Point? {
  (x, y) = text.cut(',')
  Point { x: try parse_length(x), y: try parse_length(try y) }
}

fn parse_length(text: Str) -> u16? { u16.of(try text.to_int()) }
