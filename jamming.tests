// Fakes that are told to fail more than once.

import ./peg_gantry { Command, FakeGantry, FakeKeeper, Frame, Gantry, Job, reply_from }
import ./tests/helpers/jobs { left, middle, radius, three_pegs }
import ./tests/helpers/outcomes { expect_finished, stop_of }

// Finishes the board, clearing each jam, and returns the message of each stop on the way.
fn finish_through_jams(edit gantry: FakeGantry, job: Job) -> List<Text> {
  var rest = copy job, stops = List<Text>()
  with Gantry = edit gantry {
    while stop_of(rest) is some(stopped) {
      stops.push("{stopped}")
      Gantry.clear_jam()
      rest = stopped.rest_of_job(peg => Gantry.standing.has(peg))
    }
  }

  stops
}

test "two jams both happen, in whichever order they were named" {
  (at_peg, at_hole) = (Command.set_peg(left), Command.drill(middle))
  (first, second) = each((at_peg, at_hole), (at_hole, at_peg))
  var gantry = FakeGantry.new(radius).jamming_at(first).jamming_at(second)
  expect finish_through_jams(edit gantry, three_pegs) == [
    "the gantry jammed, with 0 of 3 pegs set",
    "the gantry jammed, with 2 of 3 pegs set, and the one at (100, 100) may or may not be",
  ]

  expect_finished(gantry, three_pegs)
}

test "a jam that's named twice happens twice" {
  var gantry = FakeGantry.new(radius).jamming_at(:drill(middle)).jamming_at(:drill(middle))
  expect finish_through_jams(edit gantry, three_pegs)
    == ["the gantry jammed, with 0 of 3 pegs set", "the gantry jammed, with 0 of 3 pegs set"]

  expect gantry.holes == three_pegs.pegs
  expect_finished(gantry, three_pegs)
}

// With so few commands, a step often sends one that was named.
type Few = Int where 0 <= it < 3
const commands: List<Command> = [:begin, :raise, :travel(left)]

type Step = name(Few) | send(Few) | resend | clear

test "each jam happens once, when its command reaches a gantry that isn't jammed" (
  named_first: List<Few>,
  steps: List<Step>,
) {
  var gantry = FakeGantry.new(radius), last = Frame { kind: :request, sequence: 0, command: :begin }
  var last_reply = reply_from(edit gantry, last.encode())
  var waiting = [0, 0, 0], is_jammed = false
  for step in named_first.map(which => Step.name(which)) + steps {
    match step {
      :name(which) => {
        gantry = gantry.jamming_at(commands[which])
        waiting[which] += 1
      }
      :send(which) => {
        if not is_jammed and waiting[which] > 0 {
          waiting[which] -= 1
          is_jammed = true
        }

        sequence: u32 = if commands[which] is :begin { 0 } else { last.sequence + 1 }
        last = Frame { kind: :request, sequence, command: commands[which] }
        last_reply = reply_from(edit gantry, last.encode())
        expect last_reply.kind == if is_jammed { :refused(:jammed) } else { :acknowledged }
      }
      // A `:begin` is never a resend.
      :resend => if last.command is not :begin {
        expect reply_from(edit gantry, last.encode()) == last_reply
      }
      :clear => {
        gantry.clear_jam()
        is_jammed = false
      }
    }

    expect gantry.is_jammed == is_jammed
  }
}

type EarlyEntry = Int where 1 <= it <= 12

test "the fake keeper fails at each entry that's named, and at no other" (named: List<EarlyEntry>) {
  var keeper = FakeKeeper.new(), failed_at = List<Int>()
  for number in named { keeper = keeper.failing_at(number) }

  while keeper.entries.size < 12 {
    stop = with Gantry = FakeGantry.new(radius) {
      stop_of(three_pegs, keeper: entry => keeper.store(entry))
    }

    if stop is not none { failed_at.push(keeper.entries.size) }
  }

  expect failed_at == Set.of(named).keys().sorted()
}
