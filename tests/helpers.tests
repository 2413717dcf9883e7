// One airport, with and without seas and cliffs, and what the tests of it share.

import contours { Grid, NoiseMap, Point, Problem, Request, Sample }

pub const airport = Request {
  grid: Grid { west: -3000, south: -3000, spacing: 500, columns: 12, rows: 12 },
  levels: [55.0, 65.0],
  depth: 10,
  tolerance: 0.1,
}

pub fn distance(point: Point) -> F64 { point.x.hypot(point.y) }

pub fn noise(point: Point) -> F64 { 120.0 - 20.0 * distance(point).log10() }

// The source is between the grid's samples, so that the map has no symmetry.
pub fn off_center(point: Point) -> F64 { noise(at(point.x - 130.0, point.y - 70.0)) }

pub fn with_far_sea(point: Point) -> F64 {
  if point.y < -2600.0 { F64.nan() } else { noise(point) }
}

pub fn with_near_sea(point: Point) -> F64 {
  if point.x > 300.0 { F64.nan() } else { noise(point) }
}

pub fn with_cliff(point: Point, radius: F64, beyond: F64) -> F64 {
  if distance(point) > radius { beyond } else { noise(point) }
}

pub fn at(x: F64, y: F64) -> Point { Point { x, y } }

pub fn sample(x: F64, y: F64, value: F64) -> Sample { Sample { point: at(x, y), value } }

// In millions of square units.
pub fn areas(map: NoiseMap) -> List<Text> {
  map.contours.map(contour => (contour.area / 1e6).to_fixed(3))
}

// Counts the edges that a ray to the east crosses.
pub fn covers(regions: [contours.Region], point: Point) -> Bool {
  var is_in = false
  for ring in regions.flat_map(region => [region.outer] + region.holes) {
    for i in 1..ring.size {
      (a, b) = (ring[i - 1], ring[i])
      if (a.y > point.y) == (b.y > point.y) { continue }
      if point.x < a.x + (b.x - a.x) * (point.y - a.y) / (b.y - a.y) { is_in = not is_in }
    }
  }

  is_in
}

// A value may be NaN, so samples can't be compared with ==.
pub fn bits_of(samples: [Sample]) -> List<(u64, u64, u64)> {
  samples.map(one => (one.point.x.bits(), one.point.y.bits(), one.value.bits()))
}

// The maps differ in nothing but their samples.
pub fn are_drawn_alike(a: NoiseMap, b: NoiseMap) -> Bool {
  "{a.findings}" == "{b.findings}"
    and NoiseMap { ..a, findings: [], samples: 0, known: [] }
      == NoiseMap { ..b, findings: [], samples: 0, known: [] }
}

pub fn refusal(request: Request) -> Problem? {
  _ = contours.draw(
    request,
    _ => panic("a refused request doesn't reach the model"),
  ) catch problem {
    return problem
  }

  none
}

pub fn least_limit(request: Request) -> Int {
  some(:limit_too_small(least)) =
    refusal(Request { ..request, limit: -1 }) else panic("-1 never does")
  least
}
