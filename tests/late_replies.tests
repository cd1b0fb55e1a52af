// Jobs that follow a stopped one on the same line, which may still hold its frames.

import ../peg_gantry { Cause, Frame, Job, Kind, Stopped }
import ./helpers/bad_line { BadLine, Fate, FewTries, InFlight, line_for }
import ./helpers/jobs { Cell, Percent, crowded_job, one_peg, two_pegs }

test "the first job's late refusal doesn't stop the second" {
  var line = line_for(two_pegs)
  expect line.stop_of(two_pegs, [:jams_slowly, :answered])?.cause == :refused(:jammed)
  expect line.arrived.map(reply => reply.frame.kind) == [:refused(:jammed)]

  expect line.stop_of(two_pegs, []) is none
  expect line.gantry.standing.sorted() == two_pegs.pegs
}

test "a long queue of old replies doesn't stop a job" {
  var line = line_for(two_pegs)
  fates = List.filled(200, Fate.jams_slowly)
  expect line.stop_of(two_pegs, fates, max_tries: 200)?.cause == :no_reply
  line.let_replies_arrive()
  expect line.stop_of(two_pegs, []) is none
}

// The first job hears one of the two replies to its `:begin`, and neither of those to its `:raise`.
const slow_start: List<Fate> = [:reply_late, :reply_one_behind, :reply_late, :reply_late]

test "the first job's late acknowledgments don't count for the second" {
  var line = line_for(two_pegs)
  expect line.stop_of(two_pegs, slow_start)?.cause == :no_reply
  line.let_replies_arrive()
  expect line.arrived.map(reply => reply.frame.command) == [:begin, :raise, :raise]

  expect line.stop_of(two_pegs, [:lost, :lost])?.cause == :no_reply
  expect line.sent.map(frame => frame.command) == [:begin, :begin]
}

test "the first job's refusal doesn't stop the second, even if it arrives after that has begun" {
  var line = line_for(two_pegs)
  expect line.stop_of(two_pegs, [:jams_slowly], max_tries: 1)?.cause == :no_reply
  expect line.on_the_way.map(reply => reply.frame.kind) == [:refused(:jammed)]

  expect line.stop_of(two_pegs, []) is none
  line.expect_finished(two_pegs)
}

test "the first job's acknowledgments don't hurry the second, even once that has begun" {
  var line = line_for(two_pegs)
  expect line.stop_of(two_pegs, slow_start)?.cause == :no_reply
  expect line.on_the_way.map(reply => reply.frame.command) == [:begin, :raise, :raise]

  fates = List.filled(3, Fate.held_up_one_behind)
  expect line.stop_of(two_pegs, fates, max_tries: 4) is none
  expect line.sent_early.is_empty()
  line.expect_finished(two_pegs)
}

test "a board is finished on a line that holds late replies, wherever the first job stopped" {
  good = List.filled(each(0..two_pegs.plan().size), Fate.answered)
  var line = line_for(two_pegs)
  stopped = line.stop_of(two_pegs, good + [:reply_late, :reply_late]) else panic("it gives up")
  line.let_replies_arrive()

  rest = line.rest_of(stopped)
  expect line.stop_of(rest, [:lost]) is none
  expect line.sent_early.is_empty()
  line.expect_finished(two_pegs)
}

// A job that took these replies for its own would get one command further than the job before it.
test "a peg isn't set twice after six jobs that each hear only the one before" {
  var line = line_for(one_peg), job = copy one_peg
  for heard in 0..6 {
    last: Fate = if heard < 5 { :reply_late } else { :held_up }
    fates = List.filled(heard, Fate.reply_one_behind) + [last]
    stopped = line.stop_of(job, fates, max_tries: 1) else panic("it gives up")
    job = line.rest_of(stopped, [:held_up_one_behind])
  }

  line.let_requests_arrive()
  line.let_replies_arrive()
  expect line.stop_of(job, []) is none
  line.expect_finished(one_peg)
}

// Compares a report with the frames that the line saw, and with the board.
fn expect_true_report(stopped: Stopped, job: Job, line: BadLine) {
  last = line.sent.last() else panic("a job that stops has sent something")
  acknowledged = line.heard.filter(reply => reply.kind is :acknowledged).map(reply => reply.command)
  sent = line.sent.map(request => request.command)

  expect stopped.placed.sorted() == job.pegs.filter(peg => acknowledged.has(:set_peg(peg))).sorted()
  expect stopped.in_doubt == job.pegs.first_where(peg => last.command == :set_peg(peg))
  expect stopped.remaining.sorted() == job.pegs.filter(peg => not sent.has(:set_peg(peg))).sorted()

  certain = job.standing + stopped.placed
  expect line.gantry.standing == certain
    or (stopped.in_doubt is some(peg) and line.gantry.standing == certain + [peg])

  is_jammed = line.heard.has(Frame { ..last, kind: :refused(:jammed) })
  cause: Cause = if line.is_unplugged {
    :disconnected
  } else if is_jammed {
    :refused(:jammed)
  } else {
    :no_reply
  }

  expect stopped.cause == cause
}

// A job whose trouble starts when it has `percent_left` of its commands to go.
data Attempt {
  percent_left: Percent,
  trouble: List<Fate>,
  max_tries: FewTries,
  does_line_clear: Bool,  // All that's on the way arrives before the next job starts.
}

fn Attempt.fates_for(self, job: Job) -> List<Fate> {
  List.filled(job.plan().size * (100 - @percent_left) / 100, Fate.answered) + @trouble
}

// Each attempt goes on from the last one's report. If its trouble goes on, `rest_of_job` meets what
// the job left of it.
fn expect_to_finish_after(attempts: [Attempt], whole_job: Job, does_trouble_go_on: Bool) {
  var job = copy whole_job, line = line_for(whole_job)
  for attempt in attempts {
    stop = line.stop_of(job, attempt.fates_for(job), attempt.max_tries)
    expect line.sent_early.is_empty()
    stopped = stop else return line.expect_finished(whole_job)
    expect_true_report(stopped, job, line)

    job = line.rest_of(stopped, if does_trouble_go_on { line.fates } else { [] })
    if attempt.does_line_clear {
      line.let_requests_arrive()
      line.let_replies_arrive()
    }
  }

  expect line.stop_of(job, []) is none
  line.expect_finished(whole_job)
}

test "however often a job stops, each report is true and the board gets finished" (
  cells: List<(Cell, Cell, Bool)>,
  attempts: List<Attempt>,
) {
  expect_to_finish_after(attempts, crowded_job(cells), does_trouble_go_on: false)
}

test "replies that arrive during a later job never hurry it, stop it or falsify its report" (
  cells: List<(Cell, Cell, Bool)>,
  attempts: List<(List<Fate>, FewTries)>,
) {
  from_the_start = attempts.map(((trouble, max_tries)) => {
    Attempt { percent_left: 100, trouble, max_tries, does_line_clear: false }
  })

  expect_to_finish_after(from_the_start, crowded_job(cells), does_trouble_go_on: true)
}

type Sequence = u32 where it < 6

// An earlier job's replies to the same commands, which arrive once this job has sent something.
fn line_with_old_replies(replies: [(Kind, Sequence)]) -> BadLine {
  commands = one_peg.plan()
  on_the_way = replies.map(((kind, sequence)) => {
    InFlight { frame: Frame { kind, sequence, command: commands[sequence] }, job_number: 0 }
  })

  BadLine { ..line_for(one_peg), on_the_way }
}

test "a job does just what it would on a clear line, whatever old replies come before its own" (
  replies: List<(Kind, Sequence)>,
  fates: List<Fate>,
  max_tries: FewTries,
) {
  // These would let an old reply through in place of the job's own, and so hold that up.
  same_fates = fates.filter(fate => fate is not :reply_one_behind | :held_up_one_behind)
  var clear = line_for(one_peg), line = line_with_old_replies(replies)
  expect line.stop_of(one_peg, same_fates, max_tries)
    == clear.stop_of(one_peg, same_fates, max_tries)

  expect line.sent.map(frame => frame.command) == clear.sent.map(frame => frame.command)
  expect line.sent_early.is_empty()
}
