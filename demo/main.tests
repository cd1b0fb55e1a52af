// A pattern tool's tests, which see only what the package gives its users.

import peg_gantry { FakeGantry, Overlap, Stopped }

test "a ring is set in full, even over a bad line" {
  job = ring(200)
  var gantry =
    FakeGantry.new(job.peg_radius).corrupting_frames(period: 5).dropping_acknowledgments(period: 3)
  with Gantry = edit gantry { peg_gantry.set_pegs(job) }
  expect gantry.standing.sorted() == job.pegs.sorted()
  expect gantry.struck.is_empty() and gantry.forced.is_empty()
}

test "a jam is reported" with Gantry = FakeGantry.new(15).jamming_at(:lower) {
  expect peg_gantry.set_pegs(ring(3)) fails Stopped { cause: :refused(:jammed), .. }
}

test "a ring that's too crowded is refused" { expect ring(500).plan() fails Overlap { .. } }
