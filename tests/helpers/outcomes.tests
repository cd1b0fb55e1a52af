// How a job ended, and how it left the board.

import ../../peg_gantry { Entry, FakeGantry, Job, Patience, Stopped, keep_nothing, set_pegs }

// Runs the job as `set_pegs` does. Returns none if it finishes.
pub fn stop_of(
  job: Job,
  patience: Patience = Patience {},
  keeper: fn(Entry) -> Bool = keep_nothing,
) -> Stopped? {
  set_pegs(job, patience, keeper) catch Stopped(stopped) { return stopped }
  none
}

// Each of the job's pegs stands once, in a hole, and no peg was struck.
pub fn expect_finished(gantry: FakeGantry, job: Job) {
  expect gantry.standing.sorted() == (job.standing + job.pegs).sorted()
  expect gantry.struck.is_empty() and gantry.forced.is_empty()
}
