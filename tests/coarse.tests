// Checks which cells a map lists as left coarse, and what it says of them.

import contours { CoarseCell, Grid, Point, Request }
import ./helpers { airport, at, noise, with_cliff, with_near_sea }

test "the finest cells are listed if they have a line that isn't true to the tolerance" {
  (depth, listed) = each((0, 64), (1, 48), (2, 64), (3, 0))
  map = contours.draw(Request { ..airport, depth }, noise)

  expect map.is_finished and map.coarse_cells.size == listed
  for cell in map.coarse_cells {
    // The source is infinitely loud, so the centers of the squares around it can't be predicted.
    is_by_source = cell.corners.all(corner => max(corner.x.abs(), corner.y.abs()) <= 500.0)
    expect (cell.error == F64.infinity()) == (depth == 0 or (depth == 1 and is_by_source))
    expect cell.reason == :depth and cell.error >= 0.1
    expect airport.levels.any(level => 0 < cell.corners.count(corner => noise(corner) >= level) < 3)
  }
}

test "a listed cell has its corners and its error, which may equal the tolerance" {
  grid = Grid { west: 0, south: 0, spacing: 4, columns: 1, rows: 1 }
  request = Request { grid, levels: [31.0], depth: 1, tolerance: 4.0 }
  cells = contours.draw(request, p => p.x * p.x + p.y * p.y).coarse_cells

  expect cells.map(cell => cell.error) == [4.0, 4.0]
  expect cells.any(cell => cell.corners == [at(4.0, 2.0), at(4.0, 4.0), at(2.0, 2.0)])
  expect cells.any(cell => cell.corners == [at(2.0, 4.0), at(2.0, 2.0), at(4.0, 4.0)])

  looser = Request { ..request, tolerance: 4.0.nextafter(5.0) }
  expect contours.draw(looser, p => p.x * p.x + p.y * p.y).coarse_cells.is_empty()
}

test "a gap's cell isn't listed for depth, though a line runs into it" {
  expect contours.draw(Request { ..airport, depth: 3 }, with_near_sea).coarse_cells
    .all(cell => cell.corners.all(corner => corner.x <= 300.0))
}

test "each cell of a line along infinite ground is listed, with no estimate" {
  request = Request { ..airport, levels: [55.0], depth: 3 }
  map = contours.draw(request, point => with_cliff(point, 1200.0, -F64.infinity()))

  expect map.coarse_cells.size == map.contours[0].outlines[0].points.size - 1
  expect map.coarse_cells.all(cell => cell.error == F64.infinity())
}

fn area_of(cells: [CoarseCell]) -> F64 {
  cells.sum(cell => {
    [a, b, c] = cell.corners
    ((b.x - a.x) * (c.y - a.y) - (b.y - a.y) * (c.x - a.x)) / 2.0
  })
}

const three_rings = Request { ..airport, levels: [55.0, 65.0, 85.0] }

fn with_no_value_at_source(point: Point) -> F64 {
  if point == at(0.0, 0.0) { F64.nan() } else { noise(point) }
}

test "a gap that's coarse enough to hide a level has its cells listed" {
  (search_depth, samples, area) = each((2, 597, 62_500.0), (3, 641, 15_625.0))
  map = contours.draw(Request { ..three_rings, search_depth }, with_no_value_at_source)

  expect map.samples == samples and map.contours[2].area == 0.0 and map.is_finished
  expect map.coarse_cells.size == 8 and area_of(map.coarse_cells) == area
  expect map.coarse_cells.all(cell => cell.error == F64.infinity())
}

test "a full search uncovers that level, and lists nothing" {
  search_depth: Int? = each(10, none)
  map = contours.draw(Request { ..three_rings, search_depth }, with_no_value_at_source)
  expect map.samples == 1053 and map.contours[2].area.round() == 9917.0
  expect map.coarse_cells.is_empty()
}
