// Draws maps of hostile models. A request only borrows its levels and addresses, so each function
// here hands its drawing to `check`, and doesn't return it.

import contours { Grid, Point, Request }
import random
import ./helpers { Drawing, random_search_depth, record, with_spare_calls }

// Small, lopsided and as far from the origin as a grid can be, where floats have no bits to spare.
const grids = [
  Grid { west: -1, south: -1, spacing: 1, columns: 2, rows: 2 },
  Grid { west: 500_003, south: 5_400_007, spacing: 333, columns: 3, rows: 1 },
  Grid { west: 99_999_997, south: -100_000_000, spacing: 1, columns: 3, rows: 2 },
  Grid { west: -100_000_000, south: -100_000_000, spacing: 200_000_000, columns: 1, rows: 1 },
]

pub const three_levels = [55.0, 55.0.nextafter(56.0), 65.0]

// Some are as close together as floats can be. There may be none.
pub fn random_levels(most: Size, edit rng: random.Rng) -> List<F64> {
  var level = 45.0
  List.filled_by(rng.below(most + 1), _ => {
    level =
      (level + if rng.chance(0.3) { 0.0 } else { 70.0 / F64(most) * rng.float() }).nextafter(1e9)
    level
  })
}

const odd_values = [-1e308, 1e308, F64.infinity(), -F64.infinity(), F64.nan(), F64.nan()]

// A lower `oddness` gives more ties, extremes and gaps.
pub fn random_value(levels: [F64], oddness: Int, edit rng: random.Rng) -> F64 {
  if rng.below(oddness) > 0 { return 45.0 + 25.0 * rng.float() }
  if rng.below(4) == 0 and rng.choice(levels) is some(level) { return level }
  odd_values[rng.below(odd_values.size)]
}

// Leaves a coordinate where it is, moves it by a hair, or moves it by up to a step.
pub fn nudge(coordinate: F64, step: F64, edit rng: random.Rng) -> F64 {
  match rng.below(6) {
    0 => coordinate.nextafter(if rng.chance(0.5) { -1e9 } else { 1e9 })
    1 | 2 => coordinate + step * (rng.float() - 0.5)
    else => coordinate
  }
}

// It's often on a cell's corner or side, and sometimes off the map.
fn random_address(grid: Grid, edit rng: random.Rng) -> Point {
  parts = if rng.below(2) == 0 { 2 } else { 16 }
  (east, north) = (rng.below(parts * grid.columns + 2), rng.below(parts * grid.rows + 1))
  step = F64(grid.spacing) / F64(parts)
  Point {
    x: nudge(F64(grid.west) + F64(east) * step, step, edit rng),
    y: nudge(F64(grid.south) + F64(north) * step, step, edit rng),
  }
}

// Each answer is random.
pub fn draw_noise(
  levels: [F64],
  most_depth: Size,
  edit rng: random.Rng,
  check: fn(Drawing),
  spare: Int? = none,
) {
  grid = grids[rng.below(grids.size)]
  oddness = 1 + rng.below(12)
  addresses = List.filled_by(rng.below(8), _ => random_address(grid, edit rng))
  depth = rng.below(most_depth + 1)
  request = Request {
    grid,
    levels,
    depth,
    tolerance: F64(rng.below(15)),
    addresses,
    address_depth: rng.below(depth + 1),
    margin: 1.0,
    search_depth: random_search_depth(depth, edit rng),
  }

  check(record(with_spare_calls(request, spare), _ => random_value(levels, oddness, edit rng)))
}

// Random answers all over a deep map would take billions of samples. So they're only in a patch a
// few of the finest cells across, and a slope carries the lines out through cells of every size.
pub fn draw_deep_patch(edit rng: random.Rng, check: fn(Drawing), spare: Int? = none) {
  grid = grids[rng.below(grids.size)]
  depth = if rng.chance(0.5) { 16 } else { 3 + rng.below(13) }
  finest = F64(grid.spacing) / F64(1 << depth)

  // The patch is often on a square's side or the map's edge.
  step = if rng.chance(0.3) { 1 << depth } else { 1 }
  center = Point {
    x: F64(grid.west) + F64(step * rng.below((grid.columns << depth) / step + 1)) * finest,
    y: F64(grid.south) + F64(step * rng.below((grid.rows << depth) / step + 1)) * finest,
  }

  addresses = List.filled_by(1 + rng.below(8), _ => Point {
    x: nudge(center.x + F64(rng.below(49) - 24) * finest / 16.0, finest, edit rng),
    y: nudge(center.y + F64(rng.below(49) - 24) * finest / 16.0, finest, edit rng),
  })

  levels = random_levels(5, edit rng)
  request = Request {
    grid,
    levels,
    depth,
    tolerance: 0.5,
    addresses,
    address_depth: depth,
    margin: 0.25,
    search_depth: random_search_depth(depth, edit rng),
  }

  (oddness, slope) = (1 + rng.below(12), 20.0 * rng.float() / F64(grid.spacing))
  middle = rng.choice(levels) else 55.0
  drawing = record(with_spare_calls(request, spare), point => {
    (east, north) = (point.x - center.x, point.y - center.y)
    if max(east.abs(), north.abs()) <= 2.0 * finest {
      random_value(levels, oddness, edit rng)
    } else {
      middle + slope * (east + north / 3.0)
    }
  })

  check(drawing)
}

// A round piece of ground that has one value, or none.
data Lake { center: Point, radius: F64, value: F64 }

// Lines run down a slope and into lakes. Under a small search depth, the rest of a lake's rim is in
// far larger cells than those.
pub fn draw_lakes(edit rng: random.Rng, check: fn(Drawing), spare: Int? = none) {
  grid = grids[rng.below(grids.size)]
  levels = random_levels(4, edit rng)
  lakes = List.filled_by(1 + rng.below(3), _ => Lake {
    center: random_address(grid, edit rng),
    radius: F64(grid.spacing) * rng.float() * 0.7,
    value: if rng.chance(0.6) { F64.nan() } else { random_value(levels, 2, edit rng) },
  })

  depth = 1 + rng.below(5)
  request = Request {
    grid,
    levels,
    depth,
    tolerance: rng.float(),
    addresses: List.filled_by(rng.below(4), _ => random_address(grid, edit rng)),
    address_depth: rng.below(depth + 1),
    margin: 0.25,
    search_depth: rng.below(depth),
  }

  (origin, middle) = (random_address(grid, edit rng), rng.choice(levels) else 55.0)
  slope = 20.0 * rng.float() / F64(grid.spacing)
  drawing = record(with_spare_calls(request, spare), point => {
    match lakes.first_where(
      lake => (point.x - lake.center.x).hypot(point.y - lake.center.y) < lake.radius
    ) {
      some(lake) => lake.value
      none => middle + slope * (point.x - origin.x + (point.y - origin.y) / 3.0)
    }
  })

  check(drawing)
}
