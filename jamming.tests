// Fakes that are told to fail more than once.

import ./peg_gantry { Command, FakeGantry, Gantry, Job, stop_of }
import ./recording { left, middle, three_pegs }

// Finishes the board, clearing each jam, and returns the stops on the way.
fn stops_of(edit gantry: FakeGantry, job: Job) -> List<Text> {
  var rest = copy job, stops = List<Text>()
  with Gantry = edit gantry {
    while stop_of(rest) is some(stopped) {
      stops.push("{stopped}")
      Gantry.clear_jam()
      rest = stopped.rest_of_job(peg => Gantry.standing.has(peg))
    }
  }

  stops
}

test "two jams both happen, in whichever order they were named" {
  (at_peg, at_hole) = (Command.set_peg(left), Command.drill(middle))
  (first, second) = each((at_peg, at_hole), (at_hole, at_peg))
  var gantry = FakeGantry.new(15).jamming_at(first).jamming_at(second)
  expect stops_of(edit gantry, three_pegs) == [
    "the gantry jammed, with 0 of 3 pegs set",
    "the gantry jammed, with 2 of 3 pegs set, and the one at (100, 100) may or may not be",
  ]

  expect gantry.standing.sorted() == three_pegs.pegs
  expect gantry.struck.is_empty() and gantry.forced.is_empty()
}

test "a jam that's named twice happens twice" {
  var gantry = FakeGantry.new(15).jamming_at(:drill(middle)).jamming_at(:drill(middle))
  expect stops_of(edit gantry, three_pegs)
    == ["the gantry jammed, with 0 of 3 pegs set", "the gantry jammed, with 0 of 3 pegs set"]

  expect gantry.holes == three_pegs.pegs and gantry.standing.sorted() == three_pegs.pegs
}
