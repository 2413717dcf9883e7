// What the tests of whole maps share: one airport, with and without seas and cliffs, and ways to
// draw maps and compare them.

import contours { Grid, NoiseMap, Outline, Point, Problem, Request, Sample }
import random

pub const airport = Request {
  grid: Grid { west: -3000, south: -3000, spacing: 500, columns: 12, rows: 12 },
  levels: [55.0, 65.0],
  depth: 10,
  tolerance: 0.1,
}

// The ring for 85 is far smaller than a square.
pub const three_rings = Request { ..airport, levels: [55.0, 65.0, 85.0] }

pub fn distance(point: Point) -> F64 { point.x.hypot(point.y) }

pub fn noise(point: Point) -> F64 { 120.0 - 20.0 * distance(point).log10() }

// The source is between the grid's samples, so that the map has no symmetry.
pub fn off_center(point: Point) -> F64 { noise(at(point.x - 130.0, point.y - 70.0)) }

pub fn with_far_sea(point: Point) -> F64 {
  if point.y < -2600.0 { F64.nan() } else { noise(point) }
}

pub fn with_near_sea(point: Point) -> F64 {
  if point.x > 300.0 { F64.nan() } else { noise(point) }
}

pub fn with_cliff(point: Point, radius: F64, beyond: F64) -> F64 {
  if distance(point) > radius { beyond } else { noise(point) }
}

pub fn at(x: F64, y: F64) -> Point { Point { x, y } }

pub fn sample(x: F64, y: F64, value: F64) -> Sample { Sample { point: at(x, y), value } }

// A point as the key of a Map or a Set.
pub type Place = (u64, u64)

// Adding 0 turns -0 into 0, which is the same place.
pub fn place_of(point: Point) -> Place { ((point.x + 0.0).bits(), (point.y + 0.0).bits()) }

pub fn places_of(samples: [Sample]) -> Set<Place> {
  Set.of(samples.map(one => place_of(one.point)))
}

// A map, what it was drawn for, and each call of the model that it took, in order.
pub data Drawing { request: Request, map: NoiseMap, calls: List<Sample> }

pub fn record(request: Request, model: fn(Point) -> F64) -> Drawing {
  var calls = List<Sample>()
  map = contours.draw(request, point => {
    value = model(point)
    calls.push(Sample { point, value })
    value
  }) catch problem {
    panic("{problem}")
  }

  Drawing { request, map, calls }
}

// Returns the points that the model is asked about, in order.
pub fn questions(request: Request, model: fn(Point) -> F64) -> List<Point> {
  record(request, model).calls.map(call => call.point)
}

pub fn outlines_of(map: NoiseMap) -> List<Outline> {
  map.contours.flat_map(contour => contour.outlines)
}

// In millions of square units.
pub fn areas(map: NoiseMap) -> List<Text> {
  map.contours.map(contour => (contour.area / 1e6).to_fixed(3))
}

// Counts the edges that a ray to the east crosses.
pub fn covers(regions: [contours.Region], point: Point) -> Bool {
  var is_in = false
  for ring in regions.flat_map(region => [region.outer] + region.holes) {
    for i in 1..ring.size {
      (a, b) = (ring[i - 1], ring[i])
      if (a.y > point.y) == (b.y > point.y) { continue }
      if point.x < a.x + (b.x - a.x) * (point.y - a.y) / (b.y - a.y) { is_in = not is_in }
    }
  }

  is_in
}

// A value may be NaN, so samples can't be compared with ==.
pub fn bits_of(samples: [Sample]) -> List<(u64, u64, u64)> {
  samples.map(one => (one.point.x.bits(), one.point.y.bits(), one.value.bits()))
}

// The maps differ in nothing but their samples.
pub fn are_drawn_alike(a: NoiseMap, b: NoiseMap) -> Bool {
  "{a.findings}" == "{b.findings}"
    and NoiseMap { ..a, findings: [], samples: 0, known: [] }
      == NoiseMap { ..b, findings: [], samples: 0, known: [] }
}

pub fn refusal(request: Request) -> Problem? {
  _ = contours.draw(
    request,
    _ => panic("a refused request doesn't reach the model"),
  ) catch problem {
    return problem
  }

  none
}

pub fn least_limit(request: Request) -> Int {
  some(:limit_too_small(least)) =
    refusal(Request { ..request, limit: -1 }) else panic("-1 never does")
  least
}

pub fn random_point(grid: Grid, edit rng: random.Rng) -> Point {
  Point {
    x: F64(grid.west) + F64(grid.columns * grid.spacing) * rng.float(),
    y: F64(grid.south) + F64(grid.rows * grid.spacing) * rng.float(),
  }
}

pub fn random_search_depth(depth: Int, edit rng: random.Rng) -> Int? {
  if rng.chance(0.5) { none } else { rng.below(depth + 1) }
}

// `spare` is how far the limit, if there is one, is over the least that would do.
pub fn with_spare_calls(request: Request, spare: Int?) -> Request {
  Request { ..request, limit: spare.map(calls => least_limit(request) + calls) }
}
