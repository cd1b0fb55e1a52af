// Jobs that have a brush.

import crc
import ./peg_gantry {
  Brush, FakeGantry, FakeKeeper, Gantry, HolesPerVisit, Job, Point, read_record,
}
import ./recording { left, run_with, three_pegs }
import ./recovering { report_in }

const brush_place = Point { x: 0, y: 500 }

with Gantry = FakeGantry.new(15)

fn with_brush(job: Job, holes_per_visit: HolesPerVisit, place: Point = brush_place) -> Job {
  Job { ..job, brush: Brush { place, holes_per_visit } }
}

fn lines_kept_by(job: Job) -> List<Text> {
  var keeper = FakeKeeper.new()
  expect run_with(edit keeper, job) is none
  keeper.entries.map(entry => entry.line)
}

// The checksum is from Python's zlib.
test "a job entry has the brush in the form that README.md gives" {
  expect lines_kept_by(with_brush(three_pegs, 1))[0]
    == "job pegs=100,100;500,100;900,100 radius=15 standing= drilled= brush=0,500 every=1 6df7dce4\n"
}

test "the job that finishes a board from its record has the same brush" {
  job = with_brush(three_pegs, each(1, 1000, Int.max_value()))
  rest = report_in(lines_kept_by(job)[..2].join("")).rest_of_job(_ => panic("it asked"))
  expect rest == Job { ..job, drilled: [left] }
}

test "a record is damaged at line 1 if its brush is changed or removed" {
  record = lines_kept_by(with_brush(three_pegs, 1)).join("")
  changed = each(" brush=1,500 every=1", " brush=0,501 every=1", " brush=0,500 every=2", "")
  expect read_record(record) == :finished
  expect read_record(record.replace(" brush=0,500 every=1", changed)) == :damaged(1)
}

fn first_line_with(brush: Str) -> Text {
  text = "job pegs=100,100 radius=15 standing= drilled= {brush}"
  "{text} {Int(crc.crc32(0, text)).hex(8)}\n"
}

test "a brush that no job could have is damage, even with a good checksum" {
  brush = each(
    "brush=0,500 every=0",
    "brush=0,500 every=-1",
    "brush=0,500 every=01",
    "brush=0,65536 every=1",
    "brush=0,500",
    "brush=0,500 every=1 every=1",
    "",
  )

  expect read_record(first_line_with("brush=0,500 every=1")) is :interrupted(_)
  expect read_record(first_line_with(brush)) == :damaged(1)
}

test "a brush can't be visited every 0 holes" {
  expect HolesPerVisit.of(0) is none and HolesPerVisit.of(1) == 1
}
