// Turns a report of a stop into the job that finishes the board.

part of peg_gantry

// Whether the job may have sent a command that the gantry hasn't dealt with yet.
table may_be_unanswered(cause: Cause) -> Bool {
  :refused(_) or :not_recorded                            => false
  :no_reply or :disconnected or :canceled or :interrupted => true
}

// Returns the job that finishes the board. If a peg is in doubt, it asks `is_standing` about that.
// A command that got no reply may still be on its way, so it first waits for the gantry to catch
// up. If that fails, it asks nothing, and gives the same report with the new cause.
pub fn Stopped.rest_of_job<E>(
  self,
  is_standing: fn(Point) -> Bool fails E,
  patience: Patience = Patience {},
) -> Job fails Stopped | E uses Gantry, Random, tasks {
  spec is_there = @in_doubt is some(peg) and is_standing(peg)

  // Once it returns, the gantry has replied to the last command that the stopped job sent, or to
  // one that came after it. A keeper stops a job only between two commands.
  claim if succeeds { @cause is :refused(_) | :not_recorded or catch_up returned _ }

  // It asks only once the gantry has replied to that peg's command, or to one that came after it.
  claim before ask(_, _) { @cause is :refused(_) or catch_up returned _ }

  // It sends nothing else, and nothing at all after a refusal or a keeper's failure.
  claim before catch_up(_) { @cause is not :refused(_) | :not_recorded }
  claim never uses Gantry except [catch_up, is_standing]

  // No peg is lost or repeated, whatever the answer about the one in doubt.
  claim if succeeds {
    is_permutation(result.standing + result.pegs, @job.standing + @job.pegs)
  }

  // The peg in doubt is set again exactly when it isn't standing.
  claim if succeeds {
    result.standing == @job.standing + @placed + if is_there { as_list(@in_doubt) } else { [] }
      and result.pegs == @remaining + if is_there { [] } else { as_list(@in_doubt) }
      and result.peg_radius == @job.peg_radius
  }

  // No hole is forgotten, however many stops came before, and none is made up.
  claim if succeeds { result.drilled == @job.drilled + @drilled }

  // It has the same brush, or none if the stopped job had none.
  claim if succeeds { result.brush == @job.brush }

  // That job is never refused for an overlap.
  claim if succeeds { has_room(result) }

  if may_be_unanswered(@cause) {
    catch_up(patience) catch cause { fail Stopped { ..self, cause } }
  }

  var rest = Job {
    ..@job,
    pegs: @remaining,
    standing: @job.standing + @placed,
    drilled: @job.drilled + @drilled,
  }

  if @in_doubt is some(peg) {
    if ask(is_standing, peg) { rest.standing.push(peg) } else { rest.pegs.push(peg) }
  }

  rest
}

// A claim can't speak of a parameter's calls, so this gives them a name.
fn ask<E>(is_standing: fn(Point) -> Bool fails E, peg: Point) -> Bool fails E { is_standing(peg) }

// Returns once the gantry has dealt with all that was sent before. It takes its frames in order, so
// any reply to a new one shows that, and `:begin` is one that moves nothing.
fn catch_up(patience: Patience) fails Cause {
  claim before Sender.send(sender, command) { sender.next_number == 0 and command is :begin }
  claim succeeds == (Sender.send returned _ or Sender.send failed :refused(_))
  claim if fails Cause(cause) { Sender.send failed cause }
  claim never uses Gantry except [Sender.send]

  var sender = Sender.start(patience)
  sender.send(:begin) catch :refused(_) {}
}
