// Positions on the map.

// A position in the caller's unit of length. x grows to the east, and y to the north.
pub data Point { x: F64, y: F64 }

pub fn Point.is_finite(self) -> Bool { @x.is_finite() and @y.is_finite() }

// The mesh and the outlines are worked out in whole ticks, so that nothing is rounded. With
// coordinates under 2^27 units and 2^26 ticks to a unit, every Spot is also exactly a Point.
export const max_coordinate = 100_000_000
pub const ticks_per_unit = 1 << 26
const max_ticks = max_coordinate * ticks_per_unit

pub type Ticks = Int where -max_ticks <= it <= max_ticks

// A position in ticks.
pub data Spot { x: Ticks, y: Ticks }

pub fn Spot.point(self) -> Point {
  // Nothing is rounded. The prover can't show that, and the claims about outlines rest on it.
  tested claim is_exactly(result.x, @x) and is_exactly(result.y, @y)

  Point { x: F64(@x) / F64(ticks_per_unit), y: F64(@y) / F64(ticks_per_unit) }
}

// Takes a point of the map.
pub fn nearest_spot(point: Point) -> Spot {
  var x = point.x * F64(ticks_per_unit), y = point.y * F64(ticks_per_unit)
  Spot { x: take_whole_part(edit x), y: take_whole_part(edit y) }
}

spec fn is_exactly(units: F64, ticks: Ticks) -> Bool {
  scaled = units * F64(ticks_per_unit)
  scaled == scaled.floor() and scaled.to_int() == ticks
}

internal spec fn Point.is_at(self, spot: Spot) -> Bool { identical(self, spot.point()) }

// Two points in a row of the path are at these spots.
pub spec fn has_link(path: [Point], from: Spot, to: Spot) -> Bool {
  opaque
  any i in 1..path.size { path[i - 1].is_at(from) and path[i].is_at(to) }
}

pub fn midpoint(a: Spot, b: Spot) -> Spot {
  // A rounded one would bend the side that it's on. The limit on depth rules that out.
  require (a.x + b.x) % 2 == 0, (a.y + b.y) % 2 == 0

  Spot { x: (a.x + b.x) / 2, y: (a.y + b.y) / 2 }
}

// Twice the area of a triangle. It's positive if c is to the left of the line from a to b.
pub fn turn(a: Spot, b: Spot, c: Spot) -> i128 {
  i128(b.x - a.x) * (c.y - a.y) - i128(b.y - a.y) * (c.x - a.x)
}

// Returns 1 if a point of the map is to the left of the line from a to b, -1 if it's to the right,
// and 0 if it's on the line. An address can lie between ticks, and rounding it could take it
// across.
pub fn side_of(a: Spot, b: Spot, point: Point) -> Int {
  (east, north) = (b.x - a.x, b.y - a.y)
  var x = point.x * F64(ticks_per_unit), y = point.y * F64(ticks_per_unit)
  var area = i128(north) * a.x - i128(east) * a.y
  loop {
    area += i128(east) * take_whole_part(edit y) - i128(north) * take_whole_part(edit x)

    // The fractions that are left can't outweigh a larger area. Otherwise, magnify them.
    if area.abs() > east.abs() + north.abs() or (x == 0.0 and y == 0.0) { return Int(area.sign()) }
    area *= ticks_per_unit
    (x, y) = (x * F64(ticks_per_unit), y * F64(ticks_per_unit))
  }
}

// What's left is exact, which it wouldn't be after `floor` of a tiny negative number.
fn take_whole_part(edit ticks: F64) -> Int {
  whole = ticks.round()
  ticks -= whole
  whole.to_int() else panic("the point is on the map")
}

// How far the spot is from the nearest point of the straight piece from a to b, in units. Only the
// last few operations round, so it's as good far from the origin as near it.
pub fn Spot.distance_to(self, a: Spot, b: Spot) -> F64 {
  ticks = if dot(a, b, self) <= 0 {
    length(a, self)
  } else if dot(b, a, self) <= 0 {
    length(b, self)
  } else {
    F64(turn(a, b, self).abs()) / length(a, b)
  }

  ticks / F64(ticks_per_unit)
}

pub spec fn Spot.is_near(self, a: Spot, b: Spot, distance: F64) -> Bool {
  opaque
  self == a or self == b or @distance_to(a, b) <= distance
}

// The dot product of the steps from a to b and from a to c.
fn dot(a: Spot, b: Spot, c: Spot) -> i128 {
  i128(b.x - a.x) * (c.x - a.x) + i128(b.y - a.y) * (c.y - a.y)
}

fn length(a: Spot, b: Spot) -> F64 { F64(dot(a, b, b)).sqrt() }
