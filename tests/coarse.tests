// Checks which cells a map lists as left coarse, and what it says of them.

import contours { CoarseCell, Grid, NoiseMap, Point, Reason, Request }
import random
import ./helpers {
  Place, airport, at, noise, off_center, place_of, random_point, three_rings, with_cliff,
  with_near_sea, with_spare_calls,
}

test "the finest cells are listed if they have a line that isn't true to the tolerance" {
  (depth, listed) = each((0, 64), (1, 48), (2, 64), (3, 0))
  map = contours.draw(Request { ..airport, depth }, noise)

  expect map.is_finished and map.coarse_cells.size == listed
  for cell in map.coarse_cells {
    // The source is infinitely loud, so the centers of the squares around it can't be predicted.
    is_by_source = cell.corners.all(corner => max(corner.x.abs(), corner.y.abs()) <= 500.0)
    expect (cell.error == F64.infinity()) == (depth == 0 or (depth == 1 and is_by_source))
    expect cell.reason == :depth and cell.error >= 0.1
    expect airport.levels.any(level => 0 < cell.corners.count(corner => noise(corner) >= level) < 3)
  }
}

test "a listed cell has its corners and its error, which may equal the tolerance" {
  grid = Grid { west: 0, south: 0, spacing: 4, columns: 1, rows: 1 }
  request = Request { grid, levels: [31.0], depth: 1, tolerance: 4.0 }
  cells = contours.draw(request, p => p.x * p.x + p.y * p.y).coarse_cells

  expect cells.map(cell => cell.error) == [4.0, 4.0]
  expect cells.any(cell => cell.corners == [at(4.0, 2.0), at(4.0, 4.0), at(2.0, 2.0)])
  expect cells.any(cell => cell.corners == [at(2.0, 4.0), at(2.0, 2.0), at(4.0, 4.0)])

  looser = Request { ..request, tolerance: 4.0.nextafter(5.0) }
  expect contours.draw(looser, p => p.x * p.x + p.y * p.y).coarse_cells.is_empty()
}

test "a gap's cell isn't listed for depth, though a line runs into it" {
  expect contours.draw(Request { ..airport, depth: 3 }, with_near_sea).coarse_cells
    .all(cell => cell.corners.all(corner => corner.x <= 300.0))
}

test "each cell of a line along infinite ground is listed, with no estimate" {
  request = Request { ..airport, levels: [55.0], depth: 3 }
  map = contours.draw(request, point => with_cliff(point, 1200.0, -F64.infinity()))

  expect map.coarse_cells.size == map.contours[0].outlines[0].points.size - 1
  expect map.coarse_cells.all(cell => cell.error == F64.infinity())
}

fn area_of(cells: [CoarseCell]) -> F64 {
  cells.sum(cell => {
    [a, b, c] = cell.corners
    ((b.x - a.x) * (c.y - a.y) - (b.y - a.y) * (c.x - a.x)) / 2.0
  })
}

fn with_no_value_at_source(point: Point) -> F64 {
  if point == at(0.0, 0.0) { F64.nan() } else { noise(point) }
}

test "a gap that's coarse enough to hide a level has its cells listed" {
  (search_depth, samples, area) = each((2, 597, 62_500.0), (3, 641, 15_625.0))
  map = contours.draw(Request { ..three_rings, search_depth }, with_no_value_at_source)

  expect map.samples == samples and map.contours[2].area == 0.0 and map.is_finished
  expect map.coarse_cells.size == 8 and area_of(map.coarse_cells) == area
  expect map.coarse_cells.all(cell => cell.reason == :search_depth and cell.error == F64.infinity())
}

test "a full search uncovers the level that a coarse gap would hide, and lists nothing" {
  search_depth: Int? = each(10, none)
  map = contours.draw(Request { ..three_rings, search_depth }, with_no_value_at_source)
  expect map.samples == 1053 and map.contours[2].area.round() == 9917.0
  expect map.coarse_cells.is_empty()
}

test "a gap's cell that the limit stopped is listed for that, and not for the search depth" {
  (search_depth, for_limit, for_search) = each((0, 96, 8), (2, 136, 0))
  map = contours.draw(Request { ..three_rings, search_depth, limit: 313 }, with_no_value_at_source)

  expect not map.is_finished
  expect map.coarse_cells.map(cell => cell.reason)
    == List.filled(for_limit, Reason.limit) + List.filled(for_search, Reason.search_depth)
}

test "one map can list cells for all three reasons, and those for the search depth come last" {
  map = contours.draw(Request { ..airport, depth: 2, search_depth: 0, limit: 400 }, point => {
    if point.y < -2600.0 { F64.nan() } else { off_center(point) }
  })

  reasons = map.coarse_cells.map(cell => cell.reason)
  expect not map.is_finished
  expect reasons.count(reason => reason == :limit) == 45
  expect reasons.count(reason => reason == :depth) == 60
  expect reasons[45 + 60..] == List.filled(36, Reason.search_depth)
}

test "a search depth lists no cell until there's a gap, such as a narrow river" {
  request = Request { ..airport, search_depth: 2 }
  dry = contours.draw(request, noise)
  expect dry.samples == 597 and dry.coarse_cells.is_empty()

  map = contours.draw(request, point => {
    if (point.y - 1000.0 - 0.3 * point.x).abs() < 20.0 { F64.nan() } else { noise(point) }
  })

  expect map.samples == 637 and map.gaps.size == 3 and map.is_finished
  expect map.coarse_cells.size == 24 and area_of(map.coarse_cells) == 187_500.0
  expect map.coarse_cells.all(cell => cell.reason == :search_depth)
}

type Triangle = [Point; 3]

// Works out the cells from the samples alone: one was split if the middle of its base was sampled.
fn cells_of(grid: Grid, values: Map<Place, F64>) -> List<Triangle> {
  var pending = List<Triangle>(), cells = List<Triangle>()
  for column in 0..grid.columns {
    for row in 0..grid.rows {
      (west, south) = (F64(grid.west + column * grid.spacing), F64(grid.south + row * grid.spacing))
      (east, north) = (west + F64(grid.spacing), south + F64(grid.spacing))
      pending.push([at(east, south), at(east, north), at(west, south)])
      pending.push([at(west, north), at(west, south), at(east, north)])
    }
  }

  while pending.pop() is some([apex, left, right]) {
    middle = at((left.x + right.x) / 2.0, (left.y + right.y) / 2.0)
    if values.has(place_of(middle)) {
      pending.extend([[middle, apex, left], [middle, right, apex]])
    } else {
      cells.push([apex, left, right])
    }
  }

  cells
}

const field = Grid { west: 0, south: 0, spacing: 16, columns: 3, rows: 3 }

// Lines run down a slope, past a lake and specks of odd values. Those lines and the addresses split
// some of the gaps' cells as neighbors, long after the search depth has left them.
fn draw_field(depth: Int, spare: Int?, edit rng: random.Rng) -> NoiseMap {
  levels = List.filled_by(rng.below(3), i => 30.0 * (F64(i) + rng.float()))
  addresses = List.filled_by(rng.below(4), _ => random_point(field, edit rng))
  request = Request {
    grid: field,
    levels,
    depth,
    tolerance: F64(rng.below(2)),
    addresses,
    address_depth: rng.below(depth + 1),
    search_depth: rng.below(depth + 1),
  }

  (lake, radius) = (random_point(field, edit rng), 20.0 * rng.float())
  contours.draw(with_spare_calls(request, spare), point => {
    if (point.x - lake.x).hypot(point.y - lake.y) < radius { return F64.nan() }
    if rng.chance(0.04) {
      return [F64.nan(), F64.infinity(), -F64.infinity()][rng.below(3)]
    }

    point.x + point.y / 3.0
  })
}

test "a cell on a gap's rim is listed, once, just if it isn't of the finest size" (
  seed: u64,
  spare: u8?,
) {
  var rng = random.new(seed)
  depth = rng.below(6)
  map = draw_field(depth, spare.map(calls => Int(calls)), edit rng)
  values = Map.of(map.known, sample => (place_of(sample.point), sample.value))
  cells = cells_of(field, values)
  expect map.coarse_cells.all(listed => cells.has(listed.corners))

  for cell in cells {
    listings = map.coarse_cells.filter(listed => listed.corners == cell)
    if 0 < cell.count(corner => values[place_of(corner)].is_nan()) < 3 {
      side = (cell[1].x - cell[0].x).hypot(cell[1].y - cell[0].y)
      expect listings.size == if side > F64(field.spacing) / F64(1 << depth) { 1 } else { 0 }
      expect listings.all(listed => listed.error == F64.infinity() and listed.reason != :depth)
    } else {
      expect listings.all(listed => listed.reason != :search_depth)
    }
  }

  expect map.is_finished or spare is not none
}
