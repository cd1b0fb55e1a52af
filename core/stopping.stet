// What a caller learns when a job stops partway, and how it finishes the board.

part of peg_gantry

pub type Cause =
  | refused(Refusal)
  | no_reply
  | disconnected
  | canceled
  | not_recorded  // The keeper failed.
  | interrupted   // The report was read from a record, which doesn't say what stopped the job.

pub type Stopped {
  pub readonly cause: Cause,
  pub readonly placed: List<Point>,  // The pegs that the gantry said it had set.

  // The peg that it was setting, if any. A lost reply, a jam or a restart may have left that one
  // standing or not, and only a look at the board can tell.
  pub readonly in_doubt: Point?,
  pub readonly remaining: List<Point>,  // The pegs that it was never told to set.
  drilled: List<Point>,                 // The holes that the gantry said it had drilled.
  job: Job,
}
  // Each of the job's pegs is in exactly one of the three, and nothing else is.
  claim is_permutation(@placed + as_list(@in_doubt) + @remaining, @job.pegs)
  claim has_room(@job)
  claim @cause is not :not_recorded or @in_doubt is none

spec fn as_list(peg: Point?) -> [Point] {
  if peg is some(place) { [place] } else { [] }
}

spec fn Stopped.is_about(self, job: Job) -> Bool { @job == job }

spec fn Stopped.has_drilled(self, hole: Point) -> Bool { @drilled.has(hole) }

// The report for a job whose plan was `commands`.
fn report(job: Job, commands: [Command], halt: Halt) -> Stopped {
  proved require halt.tried <= commands.size
  proved require has_room(job) and is_permutation(pegs_set_by(commands), job.pegs)
  claim result.cause == halt.cause and result.is_about(job)
  claim result.placed == pegs_set_by(commands[..halt.acknowledged])
  claim as_list(result.in_doubt) == pegs_set_by(commands[halt.acknowledged..halt.tried])
  claim result.remaining == pegs_set_by(commands[halt.tried..])
  claim every peg in result.remaining { not commands[..halt.tried].has(:set_peg(peg)) }
  claim every hole: Point {
    result.drilled.has(hole) == commands[..halt.acknowledged].has(:drill(hole))
  }

  Halt { acknowledged, tried, cause } = halt
  proof picks_pegs(commands[..acknowledged])
  proof picks_pegs(commands[tried..])
  proof pegs_split_at(commands, acknowledged, tried)
  proof planning.no_peg_is_listed_twice(job)
  Stopped {
    cause,
    placed: commands[..acknowledged].filter_map(peg_set_by),
    in_doubt: if tried > acknowledged { peg_set_by(commands[acknowledged]) } else { none },
    remaining: commands[tried..].filter_map(peg_set_by),
    drilled: commands[..acknowledged].filter_map(hole_drilled_by),
    job,
  }
}

fn peg_set_by(command: Command) -> Point? {
  if command is :set_peg(peg) { peg } else { none }
}

fn hole_drilled_by(command: Command) -> Point? {
  if command is :drill(hole) { hole } else { none }
}

// Whether the job may have sent a command that the gantry hasn't dealt with yet.
table may_be_unanswered(cause: Cause) -> Bool {
  :refused(_) or :not_recorded                            => false
  :no_reply or :disconnected or :canceled or :interrupted => true
}

// Returns the job that finishes the board. If a peg is in doubt, it asks `is_standing` about that.
// A command that got no reply may still be on its way, so it first waits for the gantry to catch
// up. If that fails, it asks nothing, and gives the same report with the new cause.
pub fn Stopped.rest_of_job<E>(
  self,
  is_standing: fn(Point) -> Bool fails E,
  patience: Patience = Patience {},
) -> Job fails Stopped | E uses Gantry, Random, tasks {
  spec is_there = @in_doubt is some(peg) and is_standing(peg)

  // Once it returns, the gantry has replied to the last command that the stopped job sent, or to
  // one that came after it. A keeper stops a job only between two commands.
  claim if succeeds { @cause is :refused(_) | :not_recorded or catch_up returned _ }

  // It asks only once the gantry has replied to that peg's command, or to one that came after it.
  claim before ask(_, _) { @cause is :refused(_) or catch_up returned _ }

  // It sends nothing else, and nothing at all after a refusal or a keeper's failure.
  claim before catch_up(_) { @cause is not :refused(_) | :not_recorded }
  claim never uses Gantry except [catch_up, is_standing]

  // No peg is lost or repeated, whatever the answer about the one in doubt.
  claim if succeeds {
    is_permutation(result.standing + result.pegs, @job.standing + @job.pegs)
  }

  // The peg in doubt is set again exactly when it isn't standing.
  claim if succeeds {
    result.standing == @job.standing + @placed + if is_there { as_list(@in_doubt) } else { [] }
      and result.pegs == @remaining + if is_there { [] } else { as_list(@in_doubt) }
      and result.peg_radius == @job.peg_radius
  }

  // No hole is forgotten, however many stops came before, and none is made up.
  claim if succeeds { result.drilled == @job.drilled + @drilled }

  // It has the same brush, or none if the stopped job had none.
  claim if succeeds { result.brush == @job.brush }

  // That job is never refused for an overlap.
  claim if succeeds { has_room(result) }

  if may_be_unanswered(@cause) {
    catch_up(patience) catch cause { fail Stopped { ..self, cause } }
  }

  var rest = Job {
    ..@job,
    pegs: @remaining,
    standing: @job.standing + @placed,
    drilled: @job.drilled + @drilled,
  }

  if @in_doubt is some(peg) {
    if ask(is_standing, peg) { rest.standing.push(peg) } else { rest.pegs.push(peg) }
  }

  rest
}

// A claim can't speak of a parameter's calls, so this gives them a name.
fn ask<E>(is_standing: fn(Point) -> Bool fails E, peg: Point) -> Bool fails E { is_standing(peg) }

// Returns once the gantry has dealt with all that was sent before. It takes its frames in order, so
// any reply to a new one shows that, and `:begin` is one that moves nothing.
fn catch_up(patience: Patience) fails Cause {
  claim before Sender.send(sender, command) { sender.next_number == 0 and command is :begin }
  claim succeeds == (Sender.send returned _ or Sender.send failed :refused(_))
  claim if fails Cause(cause) { Sender.send failed cause }
  claim never uses Gantry except [Sender.send]

  var sender = Sender.start(patience)
  sender.send(:begin) catch :refused(_) {}
}

pub Stopped is Shown {
  fn text(self) -> Text {
    doubt = if @in_doubt is some(peg) { ", and the one at {peg} may or may not be" } else { "" }
    pegs = "{@placed.size.with_commas()} of {@job.pegs.size.with_noun("peg", "pegs")}"
    "{describe(@cause)}, with {pegs} set{doubt}"
  }
}

table describe(cause: Cause) -> Str {
  :refused(:jammed)          => "the gantry jammed"
  :refused(:out_of_reach)    => "the gantry couldn't reach a place in the job"
  :refused(:out_of_position) => "the gantry's head wasn't where it should be"
  :refused(:out_of_sequence) => "the gantry lost its place in the job"
  :no_reply                  => "the gantry stopped replying"
  :disconnected              => "the line to the gantry closed"
  :canceled                  => "the job was canceled"
  :not_recorded              => "the record couldn't be kept"
  :interrupted               => "the job was interrupted"
}
