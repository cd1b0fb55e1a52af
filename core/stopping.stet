// What a caller learns when a job stops partway.

part of peg_gantry

pub type Cause =
  | refused(Refusal)
  | no_reply
  | disconnected
  | canceled
  | not_recorded  // The keeper failed.
  | interrupted   // The report was read from a record, which doesn't say what stopped the job.

pub type Stopped {
  pub readonly cause: Cause,
  pub readonly placed: List<Point>,  // The pegs that the gantry said it had set.

  // The peg that it was setting, if any. A lost reply, a jam or a restart may have left that one
  // standing or not, and only a look at the board can tell.
  pub readonly in_doubt: Point?,
  pub readonly remaining: List<Point>,  // The pegs that it was never told to set.
  drilled: List<Point>,                 // The holes that the gantry said it had drilled.
  job: Job,
}
  // Each of the job's pegs is in exactly one of the three, and nothing else is.
  claim is_permutation(@placed + as_list(@in_doubt) + @remaining, @job.pegs)
  claim has_room(@job)
  claim @cause is not :not_recorded or @in_doubt is none

spec fn as_list(peg: Point?) -> [Point] {
  if peg is some(place) { [place] } else { [] }
}

spec fn Stopped.is_about(self, job: Job) -> Bool { @job == job }

spec fn Stopped.has_drilled(self, hole: Point) -> Bool { @drilled.has(hole) }

// The report for a job whose plan was `commands`.
fn report(job: Job, commands: [Command], halt: Halt) -> Stopped {
  proved require halt.tried <= commands.size
  proved require has_room(job) and is_permutation(pegs_set_by(commands), job.pegs)
  claim result.cause == halt.cause and result.is_about(job)
  claim result.placed == pegs_set_by(commands[..halt.acknowledged])
  claim as_list(result.in_doubt) == pegs_set_by(commands[halt.acknowledged..halt.tried])
  claim result.remaining == pegs_set_by(commands[halt.tried..])
  claim every peg in result.remaining { not commands[..halt.tried].has(:set_peg(peg)) }
  claim every hole: Point {
    result.drilled.has(hole) == commands[..halt.acknowledged].has(:drill(hole))
  }

  Halt { acknowledged, tried, cause } = halt
  proof picks_pegs(commands[..acknowledged])
  proof picks_pegs(commands[tried..])
  proof pegs_split_at(commands, acknowledged, tried)
  proof planning.no_peg_is_listed_twice(job)
  Stopped {
    cause,
    placed: commands[..acknowledged].filter_map(peg_set_by),
    in_doubt: if tried > acknowledged { peg_set_by(commands[acknowledged]) } else { none },
    remaining: commands[tried..].filter_map(peg_set_by),
    drilled: commands[..acknowledged].filter_map(hole_drilled_by),
    job,
  }
}

fn peg_set_by(command: Command) -> Point? {
  if command is :set_peg(peg) { peg } else { none }
}

fn hole_drilled_by(command: Command) -> Point? {
  if command is :drill(hole) { hole } else { none }
}

pub Stopped is Shown {
  fn text(self) -> Text {
    doubt = if @in_doubt is some(peg) { ", and the one at {peg} may or may not be" } else { "" }
    pegs = "{@placed.size.with_commas()} of {@job.pegs.size.with_noun("peg", "pegs")}"
    "{describe(@cause)}, with {pegs} set{doubt}"
  }
}

table describe(cause: Cause) -> Str {
  :refused(:jammed)          => "the gantry jammed"
  :refused(:out_of_reach)    => "the gantry couldn't reach a place in the job"
  :refused(:out_of_position) => "the gantry's head wasn't where it should be"
  :refused(:out_of_sequence) => "the gantry lost its place in the job"
  :no_reply                  => "the gantry stopped replying"
  :disconnected              => "the line to the gantry closed"
  :canceled                  => "the job was canceled"
  :not_recorded              => "the record couldn't be kept"
  :interrupted               => "the job was interrupted"
}
