// Programs that die at any moment, and leave only the record, the board and what's on the line.

import ../peg_gantry {
  FakeGantry, FakeKeeper, Gantry, Job, Point, Progress, Stopped, read_record, reply_from, set_pegs,
}
import ./helpers/jobs {
  Cell, FewHoles, Percent, brush_place, crowded_job, left, middle, radius, right, three_pegs,
  with_brush,
}
import ./helpers/outcomes { expect_finished, stop_of }
import ./helpers/records { first_lines, report_in, three_pegs_lines }
import ./helpers/traffic { FaultPeriod, sent_commands }

with Gantry = FakeGantry.new(radius)

test "the job that finishes a board starts its own record, which is enough to go on from"
    with Gantry = FakeGantry.new(radius, [right], three_pegs.pegs) {
  var keeper = FakeKeeper.new(first_lines(7)).failing_at(4)
  second = report_in(keeper.record).rest_of_job(_ => false)
  _ = stop_of(second, keeper: entry => keeper.store(entry))
  expect keeper.entries[0].event == :job(second) and keeper.entries[2].event == :set(middle)
  expect keeper.entries[0].progress == Progress { pegs_planned: 2 }
  expect keeper.record == keeper.entries[..3].flat_map(entry => copy entry.line.bytes)

  third = report_in(keeper.record).rest_of_job(_ => panic("it asked"))
  expect third.standing == [right, middle]
  expect third.plan().filter(command => command is :drill(_) | :set_peg(_)) == [:set_peg(left)]
}

test "a board whose record lacks only its end is finished by a job with no pegs" {
  var keeper = FakeKeeper.new().failing_at(11)
  stopped = stop_of(three_pegs, keeper: entry => keeper.store(entry)) else panic("the keeper fails")
  expect "{stopped}" == "the record couldn't be kept, with 3 of 3 pegs set"
  expect "{report_in(keeper.record)}" == "the job was interrupted, with 3 of 3 pegs set"

  rest = report_in(keeper.record).rest_of_job(_ => panic("it asked"))
  expect rest.plan() == [:begin, :raise]
  expect stop_of(rest, keeper: entry => keeper.store(entry)) is none
  expect keeper.record.count(byte => byte == '\n') == 2 and read_record(keeper.record) == :finished
}

test "a hole whose entry was cut short is drilled again" {
  stopped = report_in(
    three_pegs_lines[0] + three_pegs_lines[1] + three_pegs_lines[2][..three_pegs_lines[2].size / 2]
  )
  expect stopped.cause == :interrupted and stopped.placed.is_empty() and stopped.in_doubt is none

  rest = stopped.rest_of_job(_ => panic("it asked"))
  expect sent_commands() == [:begin]
  expect rest.plan().filter(command => command is :drill(_) | :set_peg(_))
    == [:drill(middle), :drill(right), :set_peg(right), :set_peg(middle), :set_peg(left)]
}

// A run has few enough steps that a board takes several.
type Step = Int where 1 <= it <= 24

type Death =
  | in_entry(number: Step, stored: Percent)
  | at_frame(number: Step, is_late: Bool)  // A late one reaches the gantry just before the next.

// A line to the fake, which a program can't use once it has died.
type DyingLine {
  gantry: FakeGantry,
  loses_every: FaultPeriod?,  // With 3, every third reply is lost.
  on_the_way: List<u8>? = none,
  unread: List<u8> = [],

  // These are about the current run alone.
  death: Death? = none,
  frames: Size = 0,
  is_dead: Bool = false,
}

DyingLine is Gantry {
  fn write(edit self, bytes: [u8]) -> Gantry.write {
    if @is_dead { return :closed }
    if @on_the_way.take() is some(late) { @deliver(late) }

    @frames += 1
    @is_dead = @death is some(:at_frame(number, _)) and number == @frames
    if @is_dead and @death is some(:at_frame(_, true)) {
      @on_the_way = copy bytes
    } else {
      @deliver(bytes)
    }

    :sent
  }

  fn read(edit self) -> Gantry.read {
    if @is_dead { return :closed }
    if @unread.is_empty() { return :timed_out }
    :received(replace(edit @unread, []))
  }
}

fn DyingLine.deliver(edit self, request: [u8]) {
  reply = reply_from(edit @gantry, request)
  if @loses_every is some(period) and @frames % period == 0 { return }
  @unread.append(reply.encode())
}

// One run of a program, which starts the job if there's no record yet. Returns how many questions
// it asked.
fn run_program(
  edit line: DyingLine,
  edit keeper: FakeKeeper,
  first_job: Job,
  death: Death?,
) -> Int {
  line = DyingLine { ..line, death, frames: 0, is_dead: false }
  keeper = FakeKeeper.new(keeper.record)
  var questions = 0
  with Gantry = edit line {
    job = match read_record(keeper.record) {
      _ if keeper.record.is_empty() => first_job
      :finished => return 0
      :damaged(number) => panic("a death damaged line {number}")
      :interrupted(stopped) => stopped.rest_of_job(peg => {
        questions += 1
        Gantry.gantry.standing.has(peg)
      }) catch Stopped(_) {
        return questions
      }
    }

    set_pegs(job, keeper: entry => {
      if death is some(:in_entry(number, stored)) and number == keeper.entries.size + 1 {
        keeper = keeper.failing_at(1, after_bytes: entry.line.size * stored / 100)
      }

      keeper.store(entry)
    }) catch Stopped(_) {}
  }

  questions
}

// The holes that have a line in the record, with all eight digits of its checksum. This doesn't
// trust the package's reader.
fn holes_listed(job: Job, record: [u8]) -> List<Point> {
  job.pegs.filter(peg => {
    record.cut_bytes("\ndrilled {peg.x},{peg.y} ").1 is some(after) and after.size >= 8
  })
}

fn expect_to_finish(job: Job, deaths: [Death], loses_every: FaultPeriod? = none) {
  var line = DyingLine {
    gantry: FakeGantry.new(job.peg_radius, job.standing, job.drilled),
    loses_every,
  }

  var keeper = FakeKeeper.new(), listed = copy job.drilled
  for earlier_deaths in 0..=deaths.size {
    holes_before = line.gantry.holes.size
    questions = run_program(edit line, edit keeper, job, deaths.get(earlier_deaths))
    expect questions <= min(earlier_deaths, 1)
    expect line.gantry.holes[holes_before..].all(hole => not listed.has(hole))
    expect line.gantry.holes.size - Set.of(line.gantry.holes).size <= earlier_deaths
    listed.append(holes_listed(job, keeper.record))
  }

  expect read_record(keeper.record) == :finished
  expect_finished(line.gantry, job)
}

fn deaths_of_three_pegs() -> List<Death> {
  var deaths = List<Death>()
  for number in 1..=11 {
    // With 99, the entry lacks only its newline.
    for stored in [0, 90, 99, 100] { deaths.push(:in_entry(number, stored)) }
  }

  for number in 1..=three_pegs.plan().size {
    for is_late in [false, true] { deaths.push(:at_frame(number, is_late)) }
  }

  deaths
}

test "a board is finished from its record after any two deaths" {
  set_time_limit(120s)
  deaths = deaths_of_three_pegs()
  first = each(deaths)
  for second in deaths { expect_to_finish(three_pegs, [first, second]) }
}

test "a board is finished from its record however often the program dies, on a bad line too" (
  cells: List<(Cell, Cell, Bool)>,
  holes: Cell,
  deaths: List<Death>,
  loses_every: FaultPeriod?,
) {
  job = crowded_job(cells)
  expect_to_finish(Job { ..job, drilled: job.pegs.first_items(holes) }, deaths, loses_every)
}

// The brush is at a peg's place, so a visit after that peg is set would strike it.
test "a board with a brush is finished from its record however often the program dies" (
  cells: List<(Cell, Cell, Bool)>,
  holes_per_visit: FewHoles,
  deaths: List<Death>,
  loses_every: FaultPeriod?,
) {
  job = crowded_job(cells)
  place = job.pegs.last() else brush_place
  expect_to_finish(with_brush(job, holes_per_visit, place), deaths, loses_every)
}
