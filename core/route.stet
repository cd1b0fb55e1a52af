// Chooses the order in which the head visits the pegs.

import ./geometry { Point, distance_squared }

must not panic

// Starts near the home corner, and always goes on to the nearest peg that's left. That's seldom the
// shortest route, but it follows an outline around. Of two that are equally near, the one with the
// lower x and then y comes first, so the route doesn't depend on the order of the list.
pub fn nearest_first(pegs: [Point]) -> List<Point> {
  claim is_permutation(result, pegs)

  var route = copy pegs, head = Point { x: 0, y: 0 }
  for done in 0..route.size {
    var nearest = done, least = distance_squared(head, route[done])
    for at in done + 1..route.size {
      distance = distance_squared(head, route[at])
      if distance < least or (distance == least and route[at] < route[nearest]) {
        nearest = at
        least = distance
      }
    }

    route.swap(done, nearest)
    head = route[done]
  }

  route
}
