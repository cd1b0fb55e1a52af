// Why it's enough for `passes_within` to look at the point of a travel that's nearest to the peg.

part of geometry

// The dot product of the lines from `origin` to a and to b.
spec fn dot(origin: Point, a: Point, b: Point) -> Int {
  (a.x - origin.x) * (b.x - origin.x) + (a.y - origin.y) * (b.y - origin.y)
}

spec fn cross(origin: Point, a: Point, b: Point) -> Int {
  (a.x - origin.x) * (b.y - origin.y) - (a.y - origin.y) * (b.x - origin.x)
}

// The square of the head's distance from the peg after `part / whole` of the travel, times whole².
// Here `length` is the square of the travel's length, and `start` of the distance at its start.
spec fn gap(length: Int, along: Int, start: Int, part: Int, whole: Int) -> Int {
  part * part * length - 2 * part * whole * along + whole * whole * start
}

proof fn gap_decides(from: Point, to: Point, peg: Point, radius: Int, part: Int, whole: Int) {
  claim is_clear_at(from, to, peg, radius, part, whole)
    == (gap(dot(from, to, to), dot(from, peg, to), dot(from, peg, peg), part, whole)
      > whole * whole * (radius * radius))
}

proof fn scales(low: Int, high: Int, whole: Int) {
  require whole > 0, low < high
  claim whole * whole * low < whole * whole * high
}

proof fn nearest_at_start(length: Int, along: Int, start: Int, limit: Int, part: Int, whole: Int) {
  require whole > 0, part >= 0, length >= 0, along <= 0, start > limit
  claim gap(length, along, start, part, whole) > whole * whole * limit
}

proof fn nearest_at_end(length: Int, along: Int, start: Int, limit: Int, part: Int, whole: Int) {
  require whole > 0, part <= whole, length >= 0, along >= length, length - 2 * along + start > limit
  claim gap(length, along, start, part, whole) > whole * whole * limit
}

proof fn square_nonnegative(n: Int) { claim n * n >= 0 }

proof fn nearest_between(length: Int, along: Int, start: Int, limit: Int, part: Int, whole: Int) {
  require whole > 0, length > 0, start * length - along * along > limit * length
  claim gap(length, along, start, part, whole) > whole * whole * limit

  scales(limit * length, start * length - along * along, whole)
  square_nonnegative(part * length - whole * along)
}

proof fn nearest_point_decides(from: Point, to: Point, peg: Point, radius: Int) {
  claim stays_clear(from, to, peg, radius)
    == if dot(from, peg, to) <= 0 {
      dot(from, peg, peg) > radius * radius
    } else if dot(from, peg, to) >= dot(from, to, to) {
      dot(to, peg, peg) > radius * radius
    } else {
      cross(from, peg, to) * cross(from, peg, to) > radius * radius * dot(from, to, to)
    }

  length = dot(from, to, to)
  along = dot(from, peg, to)
  start = dot(from, peg, peg)
  limit = radius * radius
  aside = cross(from, peg, to)

  // This is Lagrange's identity, which turns the code's cross product into `gap`'s terms.
  prove aside * aside == start * length - along * along

  is_far = if along <= 0 {
    start > limit
  } else if along >= length {
    length - 2 * along + start > limit
  } else {
    aside * aside > limit * length
  }

  if is_far {
    prove every whole: Int {
      every part: Int {
        if whole > 0 and 0 <= part <= whole { is_clear_at(from, to, peg, radius, part, whole) }
      }
    } by {
      if along <= 0 {
        nearest_at_start(length, along, start, limit, part, whole)
      } else if along >= length {
        nearest_at_end(length, along, start, limit, part, whole)
      } else {
        nearest_between(length, along, start, limit, part, whole)
      }
    }
  } else if along <= 0 {
    prove not is_clear_at(from, to, peg, radius, 0, 1)
  } else if along >= length {
    prove not is_clear_at(from, to, peg, radius, 1, 1)
  } else {
    // `gap` is what `is_clear_at` compares, multiplied out.
    gap_decides(from, to, peg, radius, along, length)
    mul_monotonic(start * length - along * along, limit * length, length)

    // The nearest point is `along / length` of the way.
    prove not is_clear_at(from, to, peg, radius, along, length)
  }
}
