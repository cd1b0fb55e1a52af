// What a job does to a gantry that keeps to the protocol, whatever the line loses or repeats.
// Nothing calls these functions, which are here for their claims.

import ./core/frames { Command, Frame, Refusal }
import ./core/geometry { Point }
import ./core/machine { pegs_set_by }
import ./core/planning { Job, has_room, is_brush_blocked }
import ./core/responder { Responder }

// A request that reaches the gantry. One that's lost or damaged is just left out. The line keeps
// their order, and `set_pegs` waits for each acknowledgment, so a request is for the same command
// as the one before it, or for the next command if the gantry has acknowledged that one.
pub data Arrival {
  has_moved_on: Bool,  // The client had heard that acknowledgment.
  refusal: Refusal?,   // Why the machine can't do anything new at that moment, if it can't.
}

// Nothing was resent, and the machine was able to do every command.
spec fn is_smooth(arrivals: [Arrival]) -> Bool {
  every arrival in arrivals { arrival.has_moved_on and arrival.refusal is none }
}

pub data Run {
  work: List<Command> = [],  // What the gantry carried out, apart from `:begin`.
  acknowledged: Size = 0,    // How many of the commands it acknowledged, heard or not.
}

// The gantry may have been left in any state by earlier jobs.
pub fn receive(commands: [Command], at_first: Responder, arrivals: [Arrival]) -> Run {
  proved require commands.first() == :begin and not commands[1..].has(:begin)

  // It carries out the commands that it acknowledges, once each and in order, and no others.
  claim result.acknowledged <= commands.size
  claim result.work == commands[1..max(result.acknowledged, 1)]

  // It refuses nothing that the machine can do, so on a good line the job gets done.
  claim if is_smooth(arrivals) { result.acknowledged == min(arrivals.size, commands.size) }

  var gantry = copy at_first, run = Run {}, number = 0
  for at, arrival in arrivals {
    invariant 0 <= number < commands.size and number <= run.acknowledged <= number + 1

    // The work so far is just what has been acknowledged.
    invariant run.work == commands[1..max(run.acknowledged, 1)]

    // The gantry remembers whether it did the current command, so a resend can't change that.
    invariant if number > 0 or run.acknowledged > 0 {
      gantry.remembered() is some(reply)
        and reply.sequence == number
        and reply.command == commands[number]
        and (number == 0 or (reply.kind is :acknowledged) == (run.acknowledged > number))
    }

    invariant if is_smooth(arrivals[..at]) {
      run.acknowledged == min(at, commands.size) and (at == 0 or run.acknowledged == number + 1)
    }

    if arrival.has_moved_on and run.acknowledged < commands.size { number = run.acknowledged }
    sequence = u32.of(number) else panic("a plan has fewer than 2^32 commands")
    request = Frame { kind: :request, sequence, command: commands[number] }

    answer = gantry.answer(request, arrival.refusal)
    if answer.action is :carry_out and request.command is not :begin {
      run.work.push(request.command)
    }

    if answer.reply == Frame { ..request, kind: :acknowledged } { run.acknowledged = number + 1 }
  }

  run
}

// Returns what the gantry carried out, and whether it acknowledged the whole plan.
pub fn receive_job(job: Job, at_first: Responder, arrivals: [Arrival]) -> (List<Command>, Bool) {
  // No peg is ever set twice, and none that isn't the job's.
  claim if succeeds {
    every peg: Point {
      pegs_set_by(result.0).count_of(peg) <= Int(job.pegs.has(peg))
    }
  }

  // Once the plan is acknowledged, each peg has been set exactly once, even after resends.
  claim if succeeds and result.1 { is_permutation(pegs_set_by(result.0), job.pegs) }

  // A job that has room for its pegs and its visits does get that far, if nothing goes wrong.
  claim succeeds == (has_room(job) and not is_brush_blocked(job))
  claim if succeeds and is_smooth(arrivals) { result.1 == (arrivals.size >= job.plan().size) }

  plan = job.plan()
  run = receive(plan, at_first, arrivals)
  proof planning.no_peg_is_listed_twice(job)
  proof machine.pegs_of_parts(plan[..1], run.work)
  proof machine.pegs_of_parts(plan[..1] + run.work, plan[max(run.acknowledged, 1)..])
  prove plan == plan[..1] + run.work + plan[max(run.acknowledged, 1)..]
  (run.work, run.acknowledged == plan.size)
}
