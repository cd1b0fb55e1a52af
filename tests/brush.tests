// Jobs that have a brush.

import crc
import ../core/geometry
import ../peg_gantry {
  BlockedBrush, Brush, Command, FakeGantry, FakeKeeper, Frame, Gantry, HolesPerVisit, Job, Overlap,
  Point, read_record, reply_from, set_pegs,
}
import ./helpers/jobs {
  Cell, FewHoles, at, brush_place, crowded_job, left, lifting_to, middle, radius, right, three_pegs,
  with_brush,
}
import ./helpers/outcomes { expect_finished, stop_of }
import ./helpers/records { report_in }
import ./helpers/traffic { sent_commands }

with Gantry = FakeGantry.new(radius)

fn lines_kept_by(job: Job) -> List<Text> {
  var keeper = FakeKeeper.new()
  expect stop_of(job, keeper: entry => keeper.store(entry)) is none
  keeper.entries.map(entry => entry.line)
}

// The checksum is from Python's zlib.
test "a job entry has the brush in the form that README.md gives" {
  expect lines_kept_by(with_brush(three_pegs, 1))[0]
    == "job pegs=100,100;500,100;900,100 radius=15 standing= drilled= brush=0,500 every=1 6df7dce4\n"
}

test "the job that finishes a board from its record has the same brush" {
  job = with_brush(three_pegs, each(1, 1000, Int.max_value()))
  rest = report_in(lines_kept_by(job)[..2].join("")).rest_of_job(_ => panic("it asked"))
  expect rest == Job { ..job, drilled: [left] }
}

test "a record is damaged at line 1 if its brush is changed or removed" {
  record = lines_kept_by(with_brush(three_pegs, 1)).join("")
  changed = each(" brush=1,500 every=1", " brush=0,501 every=1", " brush=0,500 every=2", "")
  expect read_record(record) == :finished
  expect read_record(record.replace(" brush=0,500 every=1", changed)) == :damaged(1)
}

fn first_line_with(brush: Str) -> Text {
  text = "job pegs=100,100 radius=15 standing= drilled= {brush}"
  "{text} {Int(crc.crc32(0, text)).hex(8)}\n"
}

test "a brush that no job could have is damage, even with a good checksum" {
  brush = each(
    "brush=0,500 every=0",
    "brush=0,500 every=-1",
    "brush=0,500 every=01",
    "brush=0,65536 every=1",
    "brush=0,500",
    "brush=0,500 every=1 every=1",
    "",
  )

  expect read_record(first_line_with("brush=0,500 every=1")) is :interrupted(_)
  expect read_record(first_line_with(brush)) == :damaged(1)
}

test "a brush can't be visited every 0 holes" {
  expect HolesPerVisit.of(0) is none and HolesPerVisit.of(1) == 1
}

fn starting_at(hole: Point) -> List<Command> { [Command.begin] + lifting_to(hole) + [:drill(hole)] }

fn drilling(hole: Point) -> List<Command> { [:travel(hole), :drill(hole)] }

const visit: List<Command> = [:travel(brush_place)]

const setting_three: List<Command> = [
  :set_peg(right),
  :raise,
  :travel(middle),
  :lower,
  :set_peg(middle),
  :raise,
  :travel(left),
  :lower,
  :set_peg(left),
  :raise,
]

test "the head visits the brush after each hole but the last, once even with resends"
    with Gantry = FakeGantry.new(radius).dropping_acknowledgments(period: 2) {
  job = with_brush(three_pegs, 1)
  expected = starting_at(left) + visit + drilling(middle) + visit + drilling(right) + setting_three
  expect job.plan() == expected

  set_pegs(job)
  expect Gantry.carried_out == expected
}

test "with two holes for each visit, three holes have one" {
  expect with_brush(three_pegs, 2).plan()
    == starting_at(left) + drilling(middle) + visit + drilling(right) + setting_three
}

test "a job that drills no more holes than a visit allows has the plan of one with no brush" {
  expect with_brush(three_pegs, each(3, 1000, Int.max_value())).plan() == three_pegs.plan()
}

test "holes that were drilled already don't count" {
  job = Job { ..three_pegs, drilled: [left] }
  expect with_brush(job, 1).plan() == starting_at(middle) + visit + drilling(right) + setting_three
  expect with_brush(job, 2).plan() == starting_at(middle) + drilling(right) + setting_three
}

test "a brush at a hole's place gets no second travel there" {
  expect with_brush(three_pegs, 1, middle).plan() == three_pegs.plan()
}

test "the head is lifted over a peg on its way to the brush, and lowered there" {
  job = with_brush(Job { ..three_pegs, standing: [at(250, 300)] }, 2)
  expect job.plan()
    == starting_at(left)
      + drilling(middle)
      + lifting_to(brush_place)
      + drilling(right)
      + setting_three
}

test "the head is lifted over a peg on its way back from the brush" {
  job = with_brush(Job { ..three_pegs, standing: [at(450, 300)] }, 2)
  expect job.plan()
    == starting_at(left)
      + drilling(middle)
      + visit
      + lifting_to(right)
      + [Command.drill(right)]
      + setting_three
}

test "a job whose brush is blocked sends nothing, and leaves the earlier record alone" {
  peg = each(brush_place, at(0, 515), at(9, 488))
  job = with_brush(Job { ..three_pegs, standing: [at(2000, 2000), peg] }, each(1, 2))
  var keeper = FakeKeeper.new("an earlier record\n")
  expect stop_of(job, keeper: entry => keeper.store(entry)) fails BlockedBrush {
    brush: brush_place,
    peg,
  }

  expect Gantry.write never called
  expect keeper.entries.is_empty()
}

test "a peg that's just over a radius away doesn't block the brush"
    with Gantry = FakeGantry.new(radius, [at(0, 516)]) {
  set_pegs(with_brush(Job { ..three_pegs, standing: [at(0, 516)] }, 1))
  expect Gantry.carried_out.count(command => command == :travel(brush_place)) == 2
  expect Gantry.struck.is_empty()
}

test "a blocked brush doesn't matter to a job that makes no visit" {
  job = Job { ..three_pegs, standing: [brush_place], drilled: [left] }
  expect with_brush(job, 2).plan() == job.plan()
}

test "an overlap is reported before a blocked brush" {
  job = with_brush(Job { ..three_pegs, standing: [brush_place, left] }, 1)
  expect job.plan() fails Overlap { peg: left, other: left }
}

test "a blocked brush's message names both places" {
  expect "{BlockedBrush { brush: brush_place, peg: at(0, 510) }}"
    == "the peg at (0, 510) blocks the brush at (0, 500)"
}

test "the job that finishes a board after a jam counts its own holes"
    with Gantry = FakeGantry.new(radius).jamming_at(:drill(middle)) {
  (fourth, fifth) = (at(1300, 100), at(1700, 100))
  job = with_brush(Job { ..three_pegs, pegs: three_pegs.pegs + [fourth, fifth] }, 2)
  stopped = stop_of(job) else panic("it jams")
  rest = stopped.rest_of_job(_ => panic("it asked"))
  Gantry.clear_jam()
  before = Gantry.carried_out.size
  set_pegs(rest)

  work = Gantry.carried_out[before..]
  expect work.starts_with(
    starting_at(middle) + drilling(right) + visit + drilling(fourth) + drilling(fifth)
  )
  expect work.count(command => command == :travel(brush_place)) == 1
  expect Gantry.standing == job.pegs.reversed()
}

test "stops that come often enough keep the head from ever visiting the brush" {
  pegs = List.filled_by(8, i => at(u16(100 + 100 * i), 100))
  var job = with_brush(Job { pegs, peg_radius: radius }, 3), gantry = FakeGantry.new(radius)
  expect job.plan().count(command => command == :travel(brush_place)) == 2

  jams = [at(300, 100), at(500, 100), at(700, 100)]
  for hole in jams { gantry = gantry.jamming_at(:drill(hole)) }
  with Gantry = edit gantry {
    for _ in jams {
      stopped = stop_of(job) else panic("it jams")
      Gantry.clear_jam()
      job = stopped.rest_of_job(_ => panic("it asked"))
    }

    set_pegs(job)
  }

  expect gantry.holes == pegs
  expect_finished(gantry, Job { pegs, peg_radius: radius })
  expect not gantry.carried_out.has(:travel(brush_place))
}

test "the job that finishes a board from its record counts its own holes" {
  lines = lines_kept_by(with_brush(three_pegs, 1))
  expect report_in(lines[..2].join("")).rest_of_job(_ => panic("it asked")).plan()
    == starting_at(middle) + visit + drilling(right) + setting_three
}

test "a visit makes no entry, and doesn't count in the progress" {
  var brushed = FakeKeeper.new(), plain = FakeKeeper.new()
  expect stop_of(with_brush(three_pegs, 1), keeper: entry => brushed.store(entry)) is none
  expect stop_of(three_pegs, keeper: entry => plain.store(entry)) is none
  expect brushed.entries.size == 11
  expect brushed.entries[1..].map(entry => entry.event)
    == plain.entries[1..].map(entry => entry.event)
  expect brushed.entries.map(entry => entry.progress) == plain.entries.map(entry => entry.progress)
}

test "a brush that's out of reach stops the job at its first visit"
    with Gantry = FakeGantry.new(radius).reaching(at(1000, 400)) {
  job = with_brush(three_pegs, 1)
  stopped = stop_of(job) else panic("it stops")
  expect sent_commands().last() == :travel(brush_place)
  expect "{stopped}" == "the gantry couldn't reach a place in the job, with 0 of 3 pegs set"
  expect stopped.rest_of_job(_ => panic("it asked"))
    == Job { ..job, pegs: [right, middle, left], drilled: [left] }
}

test "a board whose brush is at one of its own pegs is finished, wherever it jams" {
  job = with_brush(three_pegs, 1, each(three_pegs.pegs))
  var gantry = FakeGantry.new(radius).jamming_at(each(job.plan()))
  with Gantry = edit gantry {
    stopped = stop_of(job) else panic("it jams")
    rest = stopped.rest_of_job(peg => Gantry.standing.has(peg))
    Gantry.clear_jam()
    set_pegs(rest)
  }

  expect gantry.standing == [right, middle, left]
  expect_finished(gantry, job)
}

// A plain model, which adds the visits to the work of a job with no brush.
fn slow_plan(plain: Job, brush: Brush) -> List<Command> {
  work = plain.plan().filter(command => command is :drill(_) | :set_peg(_))
  hole_count = work.count(command => command is :drill(_))
  var steps = List<(Point, Command?)>(), since_visit = 0
  for index, command in work {
    :drill(place) | :set_peg(place) = command else panic("it's only the work")
    steps.push((place, command))
    since_visit += 1
    if since_visit == brush.holes_per_visit and index + 1 < hole_count {
      steps.push((brush.place, none))
      since_visit = 0
    }
  }

  var commands: List<Command> = [:begin], head: Point? = none, standing = copy plain.standing
  for (place, action) in steps {
    is_clear = head is some(from)
      and not standing.any(peg => geometry.passes_within(from, place, peg, plain.peg_radius))
    if head != place {
      commands += if is_clear { [Command.travel(place)] } else { lifting_to(place) }
    }

    head = place
    if action is some(command) { commands.push(command) }
    if action is some(:set_peg(peg)) { standing.push(peg) }
  }

  commands + [:raise]
}

// In a crowded job, this puts the brush on a peg, or one radius from it, or between four of them.
type HalfCell = u16 where it < 16

test "a job has the model's plan, and is refused just when that would strike a peg" (
  cells: List<(Cell, Cell, Bool)>,
  holes: Cell,
  place: (HalfCell, HalfCell),
  holes_per_visit: FewHoles,
) {
  crowded = crowded_job(cells)
  plain = Job { ..crowded, drilled: crowded.pegs.first_items(holes / 2) }
  brush = Brush { place: at(place.0 * radius, place.1 * radius), holes_per_visit }
  expected = slow_plan(plain, brush)

  var gantry = FakeGantry.new(radius, plain.standing, plain.drilled)
  for number, command in expected {
    _ = reply_from(edit gantry, Frame { kind: :request, sequence: u32(number), command }.encode())
  }

  expect gantry.carried_out == expected
  job = Job { ..plain, brush }
  if gantry.struck.first() is some(peg) {
    expect job.plan() fails BlockedBrush { brush: brush.place, peg }
  } else {
    expect job.plan() == expected
  }
}
