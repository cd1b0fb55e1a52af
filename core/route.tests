import ../tests/helpers/jobs { at }

test "a shuffled outline is followed around" {
  expect nearest_first([at(30, 40), at(10, 10), at(30, 10), at(10, 40), at(20, 10), at(20, 40)])
    == [at(10, 10), at(20, 10), at(30, 10), at(30, 40), at(20, 40), at(10, 40)]
}

test "no pegs make an empty route" { expect nearest_first([]).is_empty() }

test "each peg is the nearest of those that are left" (pegs: List<Point>) {
  route = nearest_first(pegs)
  for i, peg in route {
    head = if i == 0 { at(0, 0) } else { route[i - 1] }
    expect route[i..].all(other => distance_squared(head, peg) <= distance_squared(head, other))
  }
}

type Small = u16 where it < 4

test "the order of the list doesn't matter, even with ties" (places: List<(Small, Small)>) {
  pegs = places.map(((x, y)) => at(x, y))
  expect nearest_first(pegs) == nearest_first(pegs.reversed())
}
