import ../tests/helpers/jobs { at }

test passes_within {
  at(0, 50), at(100, 50), at(50, 50), 10          => true  // Straight across it
  at(0, 50), at(100, 50), at(50, 60), 10          => true  // Grazing its side
  at(0, 50), at(100, 50), at(50, 61), 10          => false
  at(0, 50), at(100, 50), at(110, 50), 10         => true  // Stopping against it
  at(0, 50), at(100, 50), at(111, 50), 10         => false
  at(50, 50), at(100, 50), at(50, 50), 10         => true  // Starting on it
  at(50, 50), at(100, 50), at(39, 50), 10         => false
  at(50, 50), at(50, 50), at(53, 54), 5           => true  // Not moving at all
  at(50, 50), at(50, 50), at(53, 54), 4           => false

  // These are within the radius for only a small part of the travel, or at a single point.
  at(0, 43), at(11, 0), at(2, 2), 9               => true
  at(5, 3), at(0, 3), at(1, 12), 9                => true

  // The far corner is 46,340.2 from the board's diagonal.
  at(0, 0), at(65535, 65535), at(0, 65535), 46340 => false
  at(0, 0), at(65535, 65535), at(0, 65535), 46341 => true
}

test pegs_overlap {
  at(0, 0), at(0, 0), 1             => true
  at(0, 0), at(6, 7), 5             => true
  at(0, 0), at(6, 8), 5             => false
  at(0, 0), at(65535, 65535), 65535 => true
}
