// The coarse grid, which is also the map's extent.

import ./geometry { Point, Spot, max_coordinate, midpoint, ticks_per_unit }

// A grid of squares. Lengths are whole numbers in the caller's unit, such as metres or feet.
pub data Grid {
  // The map's southwest corner.
  west: Int,
  south: Int,
  // The side of one square.
  spacing: Int,
  // How many squares there are, from west to east and from south to north.
  columns: Int,
  rows: Int,
}

pub fn Grid.is_valid(self) -> Bool {
  @spacing >= 1 and fits(@west, @columns, @spacing) and fits(@south, @rows, @spacing)
}

fn fits(start: Int, count: Int, spacing: Int) -> Bool {
  count >= 1 and start >= -max_coordinate and i128(count) * spacing + start <= max_coordinate
}

// The southwest corner of a square. One past the last column or row is the map's far edge.
internal fn Grid.corner(self, column: Int, row: Int) -> Spot {
  Spot {
    x: (@west + column * @spacing) * ticks_per_unit,
    y: (@south + row * @spacing) * ticks_per_unit,
  }
}

// Where a line of the grid is, in ticks.
internal spec fn Grid.x_at(self, column: Int) -> Int {
  (@west + column * @spacing) * ticks_per_unit
}

internal spec fn Grid.y_at(self, row: Int) -> Int { (@south + row * @spacing) * ticks_per_unit }

internal spec fn Grid.covers(self, spot: Spot) -> Bool {
  @x_at(0) <= spot.x <= @x_at(@columns) and @y_at(0) <= spot.y <= @y_at(@rows)
}

// Both spots are on the same one of the map's four edges.
internal spec fn Grid.is_along_edge(self, a: Spot, b: Spot) -> Bool {
  @covers(a)
    and @covers(b)
    and ((a.x == b.x and (a.x == @x_at(0) or a.x == @x_at(@columns)))
      or (a.y == b.y and (a.y == @y_at(0) or a.y == @y_at(@rows))))
}

// Takes two spots of the map, and says whether one of its four edges has them both.
internal fn Grid.has_edge_through(self, a: Spot, b: Spot) -> Bool {
  [@corner(0, 0), @corner(@columns, @rows)].any(far => a.x == b.x == far.x or a.y == b.y == far.y)
}

// Returns the column and row of a square that has the point, or none if it's off the map.
internal fn Grid.square_at(self, point: Point) -> (Int, Int)? {
  (
    try square_along(point.x, @west, @columns, @spacing),
    try square_along(point.y, @south, @rows, @spacing),
  )
}

// The largest grid's count doesn't fit in a Size.
pub type PlaceCount = Int where it >= 0

// Counts the squares' corners, and perhaps their centers, apart from any that are among `except`,
// which has no place twice. A grid can be far too large to go through.
pub fn count_places(grid: Grid, has_centers: Bool, except: [Point]) -> PlaceCount {
  corners = (grid.columns + 1) * (grid.rows + 1) - except.count(point => grid.has_corner_at(point))
  if not has_centers { return corners }
  corners + grid.columns * grid.rows - except.count(point => grid.has_center_at(point))
}

fn Grid.has_corner_at(self, point: Point) -> Bool {
  (column, row) = @square_at(point) else return false
  (low, high) = (@corner(column, row).point(), @corner(column + 1, row + 1).point())
  (point.x == low.x or point.x == high.x) and (point.y == low.y or point.y == high.y)
}

fn Grid.has_center_at(self, point: Point) -> Bool {
  (column, row) = @square_at(point) else return false
  point == midpoint(@corner(column, row), @corner(column + 1, row + 1)).point()
}

fn square_along(coordinate: F64, start: Int, count: Int, spacing: Int) -> Int? {
  if not F64(start) <= coordinate <= F64(start + count * spacing) { return none }
  units = coordinate.floor().to_int() else panic("it's on the map")

  // The east and north edges belong to the last squares.
  min((units - start) / spacing, count - 1)
}
