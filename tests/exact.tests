// Geometry for checking maps. It's slow and exact, and shares nothing with the library's.

import big { Integer }
import contours { Grid, Outline, Point, Region }

// A map's coordinates are whole numbers of ticks, and this is 2^26.
const ticks_per_unit = 67_108_864.0

// Returns a coordinate in ticks.
pub fn exact(coordinate: F64) -> i128 {
  scaled = coordinate * ticks_per_unit
  expect scaled == scaled.floor()
  scaled.to_int() else panic("a coordinate is in range")
}

// A cell's corner always is, but an address needn't be.
pub fn is_on_a_tick(point: Point) -> Bool {
  [point.x, point.y].all(
    coordinate => (coordinate * ticks_per_unit).floor() == coordinate * ticks_per_unit
  )
}

pub data Exact { x: i128, y: i128 }

pub fn path_of(points: [Point]) -> List<Exact> {
  points.map(point => Exact { x: exact(point.x), y: exact(point.y) })
}

// A straight piece of a path.
pub type Link = (Exact, Exact)

pub fn links_of(path: [Exact]) -> List<Link> {
  List.filled_by(path.size - 1, i => (path[i], path[i + 1]))
}

pub fn reach(a: Exact, b: Exact) -> i128 { max((a.x - b.x).abs(), (a.y - b.y).abs()) }

pub fn cross(a: Exact, b: Exact, c: Exact) -> i128 {
  (b.x - a.x) * (c.y - a.y) - (b.y - a.y) * (c.x - a.x)
}

pub fn is_on(a: Exact, b: Exact, p: Exact) -> Bool {
  min(a.x, b.x) <= p.x <= max(a.x, b.x)
    and min(a.y, b.y) <= p.y <= max(a.y, b.y)
    and cross(a, b, p) == 0
}

pub fn do_meet(a: Exact, b: Exact, c: Exact, d: Exact) -> Bool {
  is_on(a, b, c)
    or is_on(a, b, d)
    or is_on(c, d, a)
    or is_on(c, d, b)
    or (cross(a, b, c).sign() * cross(a, b, d).sign() < 0
      and cross(c, d, a).sign() * cross(c, d, b).sign() < 0)
}

// The pieces meet anywhere but at an end of the first.
pub fn do_clash(a: Exact, c: Exact, from: Exact, to: Exact) -> Bool {
  if is_on(from, to, a) == is_on(from, to, c) { return do_meet(a, c, from, to) }
  [from, to].any(p => p != a and p != c and is_on(a, c, p))
}

pub fn is_on_path(path: [Exact], p: Exact) -> Bool {
  for i in 1..path.size {
    if is_on(path[i - 1], path[i], p) { return true }
  }

  false
}

// Counts the edges that a ray to the east crosses.
pub fn is_in_ring(ring: [Exact], p: Exact) -> Bool {
  var is_in = false
  for i in 1..ring.size {
    (a, b) = (ring[i - 1], ring[i])
    if (a.y > p.y) != (b.y > p.y) and (cross(a, b, p) > 0) == (b.y > a.y) { is_in = not is_in }
  }

  is_in
}

pub fn signed_area(ring: [Exact]) -> F64 {
  var twice: i128 = 0
  for i in 1..ring.size { twice += cross(ring[0], ring[i - 1], ring[i]) }
  F64(twice) / 2.0 / ticks_per_unit / ticks_per_unit
}

fn distance_to_link(p: Exact, a: Exact, b: Exact) -> F64 {
  (east, north) = (b.x - a.x, b.y - a.y)
  if 0 < east * (p.x - a.x) + north * (p.y - a.y) < east * east + north * north {
    return F64(cross(a, b, p)).abs() / F64(east).hypot(F64(north))
  }

  min(F64(p.x - a.x).hypot(F64(p.y - a.y)), F64(p.x - b.x).hypot(F64(p.y - b.y)))
}

// How far the path strays from the straight piece between its ends, in units.
pub fn straying(path: [Exact]) -> F64 {
  distances = path.map(p => distance_to_link(p, path[0], path[path.size - 1]) / ticks_per_unit)
  distances.max() else panic("it has ends")
}

pub data Shape { outer: List<Exact>, holes: List<List<Exact>> }

pub fn shapes_of(regions: [Region]) -> List<Shape> {
  regions.map(region => Shape {
    outer: path_of(region.outer),
    holes: region.holes.map(hole => path_of(hole)),
  })
}

pub fn Shape.rings(self) -> List<List<Exact>> { [@outer] + @holes }

pub fn Shape.is_bounded_by(self, p: Exact) -> Bool {
  is_on_path(@outer, p) or @holes.any(hole => is_on_path(hole, p))
}

pub fn Shape.covers(self, p: Exact) -> Bool {
  @is_bounded_by(p) or (is_in_ring(@outer, p) and not @holes.any(hole => is_in_ring(hole, p)))
}

pub fn rings_of(regions: [Region]) -> List<List<Exact>> {
  shapes_of(regions).flat_map(shape => shape.rings())
}

pub fn boundary_of(regions: [Region]) -> List<Link> {
  rings_of(regions).flat_map(ring => links_of(ring))
}

pub fn lines_of(outlines: [Outline]) -> List<Link> {
  outlines.flat_map(outline => links_of(path_of(outline.points)))
}

// The ring that runs along the map's four edges.
pub fn edge_of(grid: Grid) -> List<Point> {
  (east, north) = (grid.west + grid.columns * grid.spacing, grid.south + grid.rows * grid.spacing)
  corners = [(grid.west, grid.south), (east, grid.south), (east, north), (grid.west, north)]
  (corners[..] + [corners[0]]).map(((x, y)) => Point { x: F64(x), y: F64(y) })
}

// The straight pieces of the map's edge and of the gaps' rims, which are where drawn ground stops.
pub fn borders_of(grid: Grid, gaps: [Region]) -> List<Link> {
  links_of(path_of(edge_of(grid))) + boundary_of(gaps)
}

// An address can be any double. Each of those is a multiple of 2^-1074, and this says how many.
pub fn as_integer(coordinate: F64) -> Integer {
  var scaled = coordinate, shift = 1074
  while scaled != scaled.floor() { (scaled, shift) = (scaled * 2.0, shift - 1) }
  (Integer.from_float(scaled) else panic("it's finite")).shl(shift)
}

pub fn difference(a: F64, b: F64) -> Integer { as_integer(a).sub(as_integer(b)) }

fn cross_sign(a: Point, b: Point, p: Point) -> Int {
  left = difference(b.x, a.x).mul(difference(p.y, a.y))
  left.sub(difference(b.y, a.y).mul(difference(p.x, a.x))).sign()
}

pub type Placing = inside | on_boundary | outside

pub fn placing(address: Point, regions: [Region]) -> Placing {
  placing_in_rings(address, regions.flat_map(region => [region.outer] + region.holes))
}

pub fn placing_on_map(address: Point, grid: Grid) -> Placing {
  placing_in_rings(address, [edge_of(grid)])
}

fn placing_in_rings(address: Point, rings: [List<Point>]) -> Placing {
  var is_in = false
  for ring in rings {
    for i in 1..ring.size {
      (a, b) = (ring[i - 1], ring[i])
      if not min(a.y, b.y) <= address.y <= max(a.y, b.y) { continue }
      sign = cross_sign(a, b, address)
      if sign == 0 and min(a.x, b.x) <= address.x <= max(a.x, b.x) { return :on_boundary }
      if (a.y > address.y) != (b.y > address.y) and (sign > 0) == (b.y > a.y) { is_in = not is_in }
    }
  }

  if is_in { :inside } else { :outside }
}

pub fn is_loud(address: Point, regions: [Region]) -> Bool { placing(address, regions) != :outside }
