// Jobs that keep a record.

import tasks
import ../peg_gantry {
  Event, FakeGantry, FakeKeeper, Gantry, Job, Overlap, Progress, Stopped, set_pegs,
}
import ./helpers/jobs { Cell, crowded_job, left, middle, radius, right, three_pegs }
import ./helpers/outcomes { expect_finished, stop_of }
import ./helpers/records { three_pegs_lines }
import ./helpers/traffic { sent_commands }

const three_pegs_events: List<Event> = [
  :job(three_pegs),
  :drilled(left),
  :drilled(middle),
  :drilled(right),
  :setting(right),
  :set(right),
  :setting(middle),
  :set(middle),
  :setting(left),
  :set(left),
  :finished,
]

with Gantry = FakeGantry.new(radius)

fn events_of(keeper: FakeKeeper) -> List<Event> { keeper.entries.map(entry => entry.event) }

test "a record has a line for the job, each hole, each peg before and after, and the end" {
  var keeper = FakeKeeper.new("an earlier record\n")
  expect stop_of(three_pegs, keeper: entry => keeper.store(entry)) is none
  expect events_of(keeper) == three_pegs_events
  expect keeper.record == keeper.entries.flat_map(entry => copy entry.line.bytes)
  expect keeper.record.count(byte => byte == '\n') == 11
  expect keeper.entries[5].progress
    == Progress { holes_drilled: 3, holes_planned: 3, pegs_set: 1, pegs_planned: 3 }
}

test "a job stores the lines that README.md shows" {
  var keeper = FakeKeeper.new()
  expect stop_of(three_pegs, keeper: entry => keeper.store(entry)) is none
  expect keeper.record == three_pegs_lines.join("").bytes
}

test "resends add no entries"
    with Gantry = FakeGantry.new(radius).dropping_acknowledgments(period: 2) {
  var keeper = FakeKeeper.new()
  expect stop_of(three_pegs, keeper: entry => keeper.store(entry)) is none
  expect sent_commands().size > three_pegs.plan().size
  expect events_of(keeper) == three_pegs_events
}

test "a keeper that takes a minute for each entry causes no resend" {
  start = Clock.monotonic()
  set_pegs(three_pegs, keeper: _ => tasks.sleep(1m) is :woke)
  expect (Clock.monotonic() - start).seconds() == 11 * 60
  expect sent_commands() == three_pegs.plan()
}

test "each entry is stored before another frame is sent" {
  plan = three_pegs.plan()
  set_pegs(three_pegs, keeper: entry => {
    sent = sent_commands()
    match entry.event {
      :job(_) => expect sent.is_empty()
      :drilled(hole) => expect sent.last() == :drill(hole)
      :setting(peg) => expect plan[sent.size] == :set_peg(peg)
      :set(peg) => expect sent.last() == :set_peg(peg)
      :finished => expect sent == plan
    }

    true
  })
}

test "a keeper that works changes none of the commands, and is told what the gantry did" (
  cells: List<(Cell, Cell, Bool)>,
  holes: Cell,
) {
  plain = crowded_job(cells)
  job = Job { ..plain, drilled: plain.pegs.first_items(holes) }
  var keeper = FakeKeeper.new()
  with Gantry = FakeGantry.new(job.peg_radius, job.standing).corrupting_frames(period: 5) {
    set_pegs(job, keeper: entry => {
      expect entry.progress == Progress {
        holes_drilled: Gantry.holes.size,
        holes_planned: job.pegs.size - job.drilled.size,
        pegs_set: Gantry.standing.size - job.standing.size,
        pegs_planned: job.pegs.size,
      }

      keeper.store(entry)
    })

    expect Gantry.carried_out == job.plan()
  }

  expect keeper.entries.size == 2 + 3 * job.pegs.size - job.drilled.size
}

test "a job that's refused for an overlap leaves the earlier record alone" {
  var keeper = FakeKeeper.new("an earlier record\n")
  job = Job { ..three_pegs, pegs: [left, middle, left] }
  expect stop_of(job, keeper: entry => keeper.store(entry)) fails Overlap { .. }
  expect keeper.entries.is_empty() and keeper.record == "an earlier record\n".bytes
}

test "a job with no pegs makes two entries" {
  var keeper = FakeKeeper.new()
  job = Job { pegs: [], peg_radius: radius }
  expect stop_of(job, keeper: entry => keeper.store(entry)) is none
  expect events_of(keeper) == [:job(job), :finished]
}

test "a refused command gets no entry of its own"
    with Gantry = FakeGantry.new(radius).jamming_at(:set_peg(middle)) {
  var keeper = FakeKeeper.new()
  expect stop_of(three_pegs, keeper: entry => keeper.store(entry))?.cause == :refused(:jammed)
  expect events_of(keeper) == three_pegs_events[..7]
}

fn stop_at_entry(number: Int) -> Stopped {
  var keeper = FakeKeeper.new().failing_at(number)
  stopped = stop_of(three_pegs, keeper: entry => keeper.store(entry)) else panic("the keeper fails")
  expect events_of(keeper) == three_pegs_events[..number]
  stopped
}

test "a peg whose setting wasn't stored is remaining" {
  stopped = stop_at_entry(7)
  expect sent_commands().last_items(2) == [:travel(middle), :lower]
  expect "{stopped}" == "the record couldn't be kept, with 1 of 3 pegs set"
  expect stopped.placed == [right] and stopped.remaining == [middle, left]
}

test "a peg that was acknowledged is placed, though its entry wasn't stored" {
  stopped = stop_at_entry(8)
  expect sent_commands().last() == :set_peg(middle)
  expect "{stopped}" == "the record couldn't be kept, with 2 of 3 pegs set"
  expect stopped.in_doubt is none and stopped.remaining == [left]
}

test "nothing is sent if the first entry isn't stored" {
  expect "{stop_at_entry(1)}" == "the record couldn't be kept, with 0 of 3 pegs set"
  expect Gantry.write never called
}

test "wherever the keeper fails, the report is true and the board can be finished from it" {
  var gantry = FakeGantry.new(radius)
  with Gantry = edit gantry {
    stopped = stop_at_entry(each(1..=11))
    expect stopped.cause == :not_recorded and stopped.in_doubt is none
    expect stopped.placed == Gantry.standing
    set_pegs(stopped.rest_of_job(_ => panic("it asked")))
  }

  expect gantry.holes == three_pegs.pegs
  expect_finished(gantry, three_pegs)
}
