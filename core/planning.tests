import ../tests/helpers/jobs {
  Cell, at, crowded_job, left, lifting_to, middle, radius, right, three_pegs,
}

test "holes are drilled without lifting, and the head rises off each peg that it sets" {
  expected: List<Command> = [
    :begin,
    :raise,
    :travel(left),
    :lower,
    :drill(left),
    :travel(right),
    :drill(right),
    :set_peg(right),
    :raise,
    :travel(left),
    :lower,
    :set_peg(left),
    :raise,
  ]

  expect Job { pegs: [right, left], peg_radius: 20 }.plan() == expected
}

test "the drill is lifted over a standing peg only if that's in its way" {
  (y, way) = each(
    (100, lifting_to(right)),
    (120, lifting_to(right)),
    (121, List.filled(1, Command.travel(right))),
  )

  commands = Job { pegs: [left, right], peg_radius: 20, standing: [at(middle.x, u16(y))] }.plan()
  expect commands[4..].starts_with([Command.drill(left)] + way + [Command.drill(right)])
}

test "a peg that has a hole is set without drilling, and the drill doesn't visit it" {
  drilled: List<Point> = [left, middle, middle, at(700, 700)]
  expect Job { ..three_pegs, drilled }.plan()
    == [Command.begin]
      + lifting_to(right)
      + [Command.drill(right), :set_peg(right)]
      + lifting_to(middle)
      + [Command.set_peg(middle)]
      + lifting_to(left)
      + [Command.set_peg(left), :raise]
}

test "a hole that's only near a peg's place doesn't count" {
  job = Job { pegs: [left], peg_radius: 20 }
  expect Job { ..job, drilled: [at(101, 100), at(100, 99)] }.plan() == job.plan()
}

test "a job with no pegs only raises the head" {
  expect Job { pegs: [], peg_radius: 20, standing: [left] }.plan() == [:begin, :raise]
}

test "a peg that's listed twice, or too near another, is refused" {
  other = each(left, at(139, 100))
  expect Job { pegs: [other, right, left], peg_radius: 20 }.plan() fails Overlap {
    peg: left,
    other,
  }

  expect Job { pegs: [right, left], peg_radius: 20, standing: [other] }.plan() fails Overlap {
    peg: left,
    other,
  }
}

test "pegs may touch, and those that are standing already may even overlap" {
  expect Job {
    pegs: [left, at(140, 100)],
    peg_radius: 20,
    standing: [right, right],
  }.plan() succeeds
}

test "an overlap names both pegs" {
  expect "{Overlap { peg: left, other: at(110, 100) }}"
    == "the peg at (100, 100) would overlap the one at (110, 100)"
}

test "after its first travel, the head is lifted only where a peg is in its way" (
  cells: List<(Cell, Cell, Bool)>,
) {
  job = crowded_job(cells)
  var head: Point? = none, is_raised = false, standing = copy job.standing
  for command in job.plan() {
    match command {
      :raise | :lower => is_raised = command is :raise
      :travel(to) => {
        if head is some(from) {
          expect is_raised == standing.any(peg => geometry.passes_within(from, to, peg, radius))
        }

        head = to
      }
      :set_peg(peg) => standing.push(peg)
      :begin | :drill(_) => {}
    }
  }
}
