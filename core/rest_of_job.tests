import ../tests/helpers/bad_line { BadLine, Fate, FewTries, line_for }
import ../tests/helpers/jobs {
  across_a_peg, at, four_across_a_peg, left, middle, one_peg, radius, right, three_pegs, two_pegs,
}
import ../tests/helpers/outcomes { expect_finished, stop_of }
import ../tests/helpers/records { first_lines, report_in }
import ../tests/helpers/traffic { sent_commands, sent_frames }

with Gantry = FakeGantry.new(radius, [middle])

test "a board can be finished after a jam at any command" {
  var gantry = FakeGantry.new(radius, [middle]).jamming_at(each(four_across_a_peg.plan()))
  stopped = with Gantry = edit gantry { stop_of(four_across_a_peg) else panic("it jams") }
  expect gantry.standing == [middle] + stopped.placed

  gantry.clear_jam()
  with Gantry = edit gantry {
    set_pegs(stopped.rest_of_job(peg => Gantry.standing.has(peg)))
  }

  expect_finished(gantry, four_across_a_peg)
}

test "finishing a board doesn't drill its holes again" {
  var gantry = FakeGantry.new(radius).jamming_at(:set_peg(middle))
  with Gantry = edit gantry {
    stopped = stop_of(three_pegs) else panic("it jams")
    Gantry.clear_jam()
    set_pegs(stopped.rest_of_job(peg => Gantry.standing.has(peg)))
  }

  expect gantry.holes == three_pegs.pegs
  expect_finished(gantry, three_pegs)
}

test "the holes are remembered through a second stop, apart from one whose drill jammed" {
  var gantry = FakeGantry.new(radius).jamming_at(:drill(middle))
  second = with Gantry = edit gantry {
    (stop_of(three_pegs) else panic("it jams")).rest_of_job(_ => false)
  }

  drills = second.plan().filter(command => command is :drill(_))
  expect drills == [:drill(middle), :drill(right)]

  gantry.clear_jam()
  gantry = gantry.jamming_at(:set_peg(left))
  third = with Gantry = edit gantry {
    (stop_of(second) else panic("it jams")).rest_of_job(_ => false)
  }

  expect gantry.holes == three_pegs.pegs
  expect third.plan() == [:begin, :raise, :travel(left), :lower, :set_peg(left), :raise]
}

test "a hole whose drill went unanswered is drilled again" {
  // The fifth command drills the hole.
  var gantry = FakeGantry.new(radius).dropping_acknowledgments(period: 5)
  with Gantry = edit gantry {
    stopped = stop_of(one_peg, Patience { max_tries: 1 }) else panic("it gives up")
    expect Gantry.holes == [left]
    expect stopped.rest_of_job(_ => false) == one_peg
  }
}

test "a peg that was set without a word is in doubt, and isn't set again" {
  // The sixth command sets the peg.
  var gantry = FakeGantry.new(radius).dropping_acknowledgments(period: 6)
  stopped = with Gantry = edit gantry {
    stop_of(one_peg, Patience { max_tries: 1 }) else panic("it gives up")
  }

  expect stopped.cause == :no_reply and stopped.placed.is_empty() and stopped.in_doubt == left
  expect gantry.standing == [left]

  rest = with Gantry = edit gantry { stopped.rest_of_job(_ => true) }
  expect rest == Job { pegs: [], peg_radius: radius, standing: [left], drilled: [left] }
}

fn stopped_at(command: Command, cause: Cause) -> Stopped {
  commands = across_a_peg.plan()
  position = commands.find(command) else panic("it's in the plan")
  halt = if cause is :not_recorded {
    Halt.by_keeper(position)
  } else {
    Halt.at_command(position, cause)
  }

  report(across_a_peg, commands, halt)
}

test "the rest of a job sends nothing after a refusal or a keeper's failure, and else one begin" {
  (cause, begins) = each(
    (Cause.refused(:jammed), 0),
    (Cause.not_recorded, 0),
    (Cause.no_reply, 1),
    (Cause.disconnected, 1),
    (Cause.canceled, 1),
    (Cause.interrupted, 1),
  )

  stopped = stopped_at(each(:set_peg(right), :drill(right)), cause)
  expect stopped.rest_of_job(_ => false).pegs.sorted() == [left, right]
  expect sent_commands() == List.filled(begins, Command.begin)
}

test "each job has its own id, and so does each begin that the rest of a job sends" {
  stopped = stopped_at(:set_peg(right), :no_reply)
  for _ in 0..2 {
    set_pegs(Job { pegs: [], peg_radius: radius })
    _ = stopped.rest_of_job(_ => false)
  }

  ids = sent_frames().filter(frame => frame.command is :begin).map(frame => frame.job_id)
  expect ids.size == 4 and Set.of(ids).size == 4 and not ids.has(0)
}

test "the rest of a job asks about a peg only once the gantry has replied, even with a refusal" {
  var gantry = FakeGantry.new(radius).corrupting_frames(period: 2)
  if each(false, true) { gantry = gantry.jamming_at(:begin) }

  stopped = stopped_at(:set_peg(right), each(:no_reply, :disconnected, :canceled))
  with Gantry = edit gantry {
    rest = stopped.rest_of_job(_ => Gantry.is_jammed or Gantry.carried_out == [:begin])
    expect rest.standing == [middle, right]
  }
}

test "if the gantry stays silent, the rest of a job asks nothing and gives the same report"
    with Gantry = FakeGantry.new(radius).dropping_acknowledgments(period: 1) {
  command = each(Command.set_peg(right), Command.drill(right))
  stopped = stopped_at(command, :canceled)
  patience = Patience { max_tries: 3 }
  expected = stopped_at(command, :no_reply)
  expect stopped.rest_of_job(_ => panic("it asked"), patience) fails expected
  expect sent_commands() == [:begin, :begin, :begin]
}

test "finishing asks about the peg in doubt once a begin has its reply"
    with Gantry = FakeGantry.new(radius, [right, middle], three_pegs.pegs) {
  rest = report_in(first_lines(7)).rest_of_job(peg => {
    expect peg == middle and sent_commands() == [:begin] and Gantry.read returned :received(_)
    true
  })

  set_pegs(rest)
  expect sent_commands()[1..] == [:begin, :raise, :travel(left), :lower, :set_peg(left), :raise]
}

test "finishing waits for a begin's acknowledgment or refusal, even with no peg in doubt" {
  with Gantry = each(FakeGantry.new(radius), FakeGantry.new(radius).jamming_at(:begin)) {
    _ = report_in(first_lines(2)).rest_of_job(_ => panic("it asked"))
    expect sent_commands() == [:begin] and Gantry.read returned :received(_)
  }
}

test "finishing sends nothing after a jam or a keeper's failure"
    with Gantry = FakeGantry.new(radius).jamming_at(:drill(middle)) {
  var keeper = each(FakeKeeper.new(), FakeKeeper.new().failing_at(2))
  stopped = stop_of(three_pegs, keeper: entry => keeper.store(entry)) else panic("it stops")
  sent = sent_commands()
  expect stopped.rest_of_job(_ => panic("it asked")).drilled == [left]
  expect sent_commands() == sent
}

test "finishing asks nothing while the gantry is silent"
    with Gantry = FakeGantry.new(radius).dropping_acknowledgments(period: 1) {
  stopped = report_in(first_lines(7))
  expect stopped.rest_of_job(_ => panic("it asked")) fails Stopped { cause: :no_reply, .. }
}

// The job has one peg, so its sixth command sets that.
fn stop_at_the_peg(edit line: BadLine, job: Job, trouble: [Fate]) -> Stopped {
  line.stop_of(job, List.filled(5, Fate.answered) + trouble) else panic("it stops")
}

test "a peg isn't set twice if its command reaches the gantry after the job gave up" {
  var line = line_for(one_peg)
  stopped = stop_at_the_peg(edit line, one_peg, [:held_up, :held_up])

  rest = line.rest_of(stopped)
  expect line.stop_of(rest, []) is none
  line.expect_finished(one_peg)
}

test "a peg isn't set twice if the next frame completes its command, which was cut short" {
  // The command that sets this peg has a checksum that ends in 0xA5, the byte that starts a frame.
  job = Job { pegs: [at(238, 100)], peg_radius: radius }
  var line = line_for(job)
  stopped = stop_at_the_peg(edit line, job, [:unplugged])
  bytes = line.sent[5].encode()
  expect bytes[14] == bytes[0]
  with Gantry = edit line.gantry { _ = Gantry.write(bytes[..14]) }

  rest = line.rest_of(stopped)
  expect line.stop_of(rest, []) is none
  line.expect_finished(job)
}

fn failure_of_rest(stopped: Stopped) -> Stopped? {
  _ = stopped.rest_of_job(_ => panic("it asked"), Patience { max_tries: 1 }) catch again {
    return again
  }

  none
}

test "the rest of a job waits for a drill that's still on its way" {
  var line = line_for(three_pegs)
  good = List.filled(three_pegs.plan().find(:drill(middle)) else panic("it drills"), Fate.answered)
  stopped = line.stop_of(three_pegs, good + [:held_up, :held_up]) else panic("it gives up")
  expect stopped.cause == :no_reply and stopped.in_doubt is none

  line.start_job([:held_up])
  with Gantry = edit line {
    again = failure_of_rest(stopped) else panic("it didn't wait for the gantry")
    expect again.cause == :no_reply and again.remaining.sorted() == three_pegs.pegs
    expect Gantry.gantry.holes == [left]

    rest = again.rest_of_job(_ => panic("it asked"))
    expect rest.pegs.sorted() == three_pegs.pegs and rest.drilled == [left]
  }

  expect line.sent.map(frame => frame.command) == [:begin, :begin]
  expect line.gantry.holes == [left, middle]
  expect line.heard.last() == Frame { ..line.sent[1], kind: :acknowledged }
}

type ShortTrouble = List<Fate> where it.size <= 3

test "whatever happens to a peg's command, the rest of the job starts from the real board" (
  trouble: ShortTrouble,
  max_tries: FewTries,
  later_trouble: List<Fate>,
) {
  commands = two_pegs.plan()
  at = commands.find(:set_peg(each(two_pegs.pegs))) else panic("the plan sets each peg")
  var line = line_for(two_pegs)
  fates = List.filled(at, Fate.answered) + trouble
  stopped = line.stop_of(two_pegs, fates, max_tries) else return line.expect_finished(two_pegs)

  rest = line.rest_of(stopped, later_trouble)
  line.let_requests_arrive()
  expect rest.standing == line.gantry.standing
}

type EntryOfTwoPegs = Int where 2 <= it <= 8

test "once the rest of a job is returned, nothing on the line can still move the gantry" (
  trouble: ShortTrouble,
  max_tries: FewTries,
  failing_entry: EntryOfTwoPegs?,
  is_from_record: Bool,
  later_trouble: ShortTrouble,
) {
  for good in 0..two_pegs.plan().size {
    var line = line_for(two_pegs), keeper = FakeKeeper.new()
    if failing_entry is some(number) { keeper = keeper.failing_at(number) }
    line.start_job(List.filled(good, Fate.answered) + trouble)
    stop = with Gantry = edit line {
      stop_of(two_pegs, Patience { max_tries }, entry => keeper.store(entry))
    }

    if stop is some(stopped) {
      report = if is_from_record { report_in(keeper.record) } else { stopped }
      _ = line.rest_of(report, later_trouble)

      done = line.gantry.carried_out.size
      line.gantry.clear_jam()
      line.let_requests_arrive()
      expect line.gantry.carried_out[done..].all(command => command is :begin)
    }
  }
}
