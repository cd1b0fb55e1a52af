// Places on the board. Every length is in tenths of a millimeter.

part proofs/geometry

must not panic

// A place on the board, measured from the gantry's home corner.
pub data Point { x: u16, y: u16 }

pub Point is Ordered

pub Point is Shown {
  fn text(self) -> Text { "({@x}, {@y})" }
}

pub type Radius = u16 where it >= 1

pub fn distance_squared(a: Point, b: Point) -> Int {
  dx = Int(a.x) - b.x
  dy = Int(a.y) - b.y
  dx * dx + dy * dy
}

// Pegs that only touch don't overlap.
pub fn pegs_overlap(a: Point, b: Point, radius: Radius) -> Bool {
  claim result == ((a.x - b.x) * (a.x - b.x) + (a.y - b.y) * (a.y - b.y) < 4 * radius * radius)

  diameter = 2 * Int(radius)
  distance_squared(a, b) < diameter * diameter
}

// After `part / whole` of a travel, the head is further than `radius` from the peg's center. Both
// sides are multiplied by `whole`, to keep to whole numbers.
spec fn is_clear_at(
  from: Point,
  to: Point,
  peg: Point,
  radius: Int,
  part: Int,
  whole: Int,
) -> Bool {
  x = whole * (from.x - peg.x) + part * (to.x - from.x)
  y = whole * (from.y - peg.y) + part * (to.y - from.y)
  x * x + y * y > whole * whole * radius * radius
}

// The head is further than `radius` from the peg's center all the way, including at both ends.
pub spec fn stays_clear(from: Point, to: Point, peg: Point, radius: Int) -> Bool {
  every whole: Int {
    every part: Int {
      if whole > 0 and 0 <= part <= whole { is_clear_at(from, to, peg, radius, part, whole) }
    }
  }
}

// Returns whether a straight travel comes within `radius` of the peg's center. It doesn't round.
pub fn passes_within(from: Point, to: Point, peg: Point, radius: Radius) -> Bool {
  claim result == not stays_clear(from, to, peg, radius)

  (travel_x, travel_y) = (Int(to.x) - from.x, Int(to.y) - from.y)
  (peg_x, peg_y) = (Int(peg.x) - from.x, Int(peg.y) - from.y)
  radius_squared = Int(radius) * radius
  length_squared = distance_squared(from, to)

  // How far along the travel the peg is, and how far to its side, each times the travel's length.
  along = peg_x * travel_x + peg_y * travel_y
  aside = peg_x * travel_y - peg_y * travel_x

  proof nearest_point_decides(from, to, peg, radius)
  if along <= 0 { return distance_squared(from, peg) <= radius_squared }
  if along >= length_squared { return distance_squared(to, peg) <= radius_squared }
  i128(aside) * aside <= i128(radius_squared) * length_squared
}
