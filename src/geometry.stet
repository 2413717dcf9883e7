// Positions on the map.

// A position in the caller's unit of length. x grows to the east, and y to the north.
pub data Point { x: F64, y: F64 }

pub fn Point.is_finite(self) -> Bool { @x.is_finite() and @y.is_finite() }

// The mesh and the outlines are worked out in whole ticks, so that nothing is rounded. With
// coordinates under 2^27 units and 2^26 ticks to a unit, every Spot is also exactly a Point.
export const max_coordinate = 100_000_000
pub const ticks_per_unit = 1 << 26
const max_ticks = max_coordinate * ticks_per_unit

pub type Ticks = Int where -max_ticks <= it <= max_ticks

// A position in ticks.
pub data Spot { x: Ticks, y: Ticks }

pub fn Spot.point(self) -> Point {
  Point { x: F64(@x) / F64(ticks_per_unit), y: F64(@y) / F64(ticks_per_unit) }
}

// Returns none for a point that's too far out to be on any map.
pub fn Spot.nearest(point: Point) -> Spot? {
  Spot { x: try nearest_ticks(point.x), y: try nearest_ticks(point.y) }
}

fn nearest_ticks(coordinate: F64) -> Ticks? {
  (coordinate * F64(ticks_per_unit)).round().to_int(-max_ticks, max_ticks)
}

pub fn midpoint(a: Spot, b: Spot) -> Spot { Spot { x: (a.x + b.x) / 2, y: (a.y + b.y) / 2 } }

// Twice the area of a triangle. It's positive if c is to the left of the line from a to b.
pub fn turn(a: Spot, b: Spot, c: Spot) -> i128 {
  i128(b.x - a.x) * (c.y - a.y) - i128(b.y - a.y) * (c.x - a.x)
}
