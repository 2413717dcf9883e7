// The coarse grid, which is also the map's extent.

import ./geometry { Spot, max_coordinate, ticks_per_unit }

// A grid of squares. Lengths are whole numbers in the caller's unit, such as metres or feet.
pub data Grid {
  // The map's southwest corner.
  west: Int,
  south: Int,
  // The side of one square.
  spacing: Int,
  // How many squares there are, from west to east and from south to north.
  columns: Int,
  rows: Int,
}

pub fn Grid.is_valid(self) -> Bool {
  @spacing >= 1 and fits(@west, @columns, @spacing) and fits(@south, @rows, @spacing)
}

fn fits(start: Int, count: Int, spacing: Int) -> Bool {
  count >= 1 and start >= -max_coordinate and i128(count) * spacing + start <= max_coordinate
}

// The southwest corner of a square. One past the last column or row is the map's far edge.
internal fn Grid.corner(self, column: Int, row: Int) -> Spot {
  Spot {
    x: (@west + column * @spacing) * ticks_per_unit,
    y: (@south + row * @spacing) * ticks_per_unit,
  }
}

// Returns the column and row of a square that has the spot, or none if it's off the map.
internal fn Grid.square_at(self, spot: Spot) -> (Int, Int)? {
  (first, last) = (@corner(0, 0), @corner(@columns, @rows))
  if not (first.x <= spot.x <= last.x and first.y <= spot.y <= last.y) { return none }

  // The east and north edges belong to the last squares.
  side = @spacing * ticks_per_unit
  (min((spot.x - first.x) / side, @columns - 1), min((spot.y - first.y) / side, @rows - 1))
}
