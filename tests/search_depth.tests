// Draws one airport with gaps and cliffs in its model, and checks what a search depth saves and
// what it costs.

import contours { Grid, NoiseMap, Point, Request }
import ./helpers { airport, at, covers, distance, noise, with_cliff, with_far_sea, with_near_sea }

// The areas are in millions of square units, to three figures.
fn expect_areas(map: NoiseMap, lower: Str, upper: Str) {
  [low, high] = map.contours.map(contour => contour.area / 1e6) else panic("there are two levels")
  expect low.to_fixed(2) == lower and high.to_fixed(3) == upper
}

fn expect_whole_circles(map: NoiseMap) {
  for contour in map.contours {
    expect contour.outlines.map(outline => outline.start) == [:closed]
  }

  expect_areas(map, "9.92", "0.994")
}

test "a sea that's far from every line is traced only to the search depth" {
  set_time_limit(120s)
  (search_depth, samples): (Int?, Int) = each((none, 61_485), (10, 61_485), (2, 732), (0, 549))
  map = contours.draw(Request { ..airport, search_depth }, with_far_sea)
  expect map.samples == samples
  expect_whole_circles(map)
}

test "a far cliff, or a far rim of infinite ground, is traced only to the search depth" {
  set_time_limit(120s)
  (search_depth, samples): (Int?, Int) = each((none, 206_609), (2, 1057))
  beyond = each(0.0, -F64.infinity())
  map = contours.draw(
    Request { ..airport, search_depth },
    point => with_cliff(point, 2700.0, beyond),
  )
  expect map.samples == samples
  expect_whole_circles(map)
}

test "a line is followed all the way to a gap, though the region beside the gap loses area" {
  set_time_limit(120s)
  (search_depth, samples, lower, upper): (Int?, Int, Str, Str) =
    each((none, 69_837, "6.02", "0.818"), (1, 935, "5.86", "0.777"))
  map = contours.draw(Request { ..airport, search_depth }, with_near_sea)
  expect map.samples == samples
  expect_areas(map, lower, upper)

  for contour in map.contours {
    [outline] = contour.outlines else panic("each level has one outline")
    expect outline.start == :gap and outline.finish == :gap
    expect [0, outline.points.size - 1].all(end => 299.0 < outline.points[end].x < 300.0)
  }
}

test "an address that a wide gap would take in gets the cells that show it" {
  home = Point { x: 290.0, y: 1100.0 }
  request = Request { ..airport, search_depth: 1, margin: 0.5 }
  expect covers(contours.draw(request, with_near_sea).gaps, home)

  map = contours.draw(Request { ..request, addresses: [home] }, with_near_sea)
  expect map.findings[0].value.to_fixed(2) == "58.88" and map.findings[0].verdict == :band(1)
  expect covers(map.contours[0].regions, home) and not covers(map.gaps, home)
  expect map.misdrawn.is_empty()
}

test "the rim of infinite ground is traced to the full depth where it's a level's line" {
  set_time_limit(120s)
  map = contours.draw(
    Request { ..airport, search_depth: 0 },
    point => with_cliff(point, 1200.0, -F64.infinity()),
  )

  [outline] = map.contours[0].outlines else panic("the rim is one outline")
  expect outline.points.all(point => (distance(point) - 1200.0).abs() < 1.0)
  expect (map.contours[0].area / 1e6).to_fixed(3) == "4.524"
}

test "a search depth of 0 still samples each square's center" {
  map = contours.draw(Request { ..airport, levels: [], search_depth: 0 }, with_far_sea)
  expect map.samples == 169 + 144
}

fn off_the_grid(point: Point) -> F64 { noise(at(point.x, point.y - 240.0)) }

test "no search depth finds a spot that no sample hints at, but a smaller spacing or an address does" {
  request = Request { ..airport, levels: [80.0], search_depth: 2 }
  missed = contours.draw(Request { ..request, search_depth: each(2, 10) }, off_the_grid)
  expect missed.samples == 313 and missed.contours[0].regions.is_empty()
  expect missed.is_finished and missed.coarse_cells.is_empty()

  grid = Grid { ..airport.grid, spacing: 200, columns: 30, rows: 30 }
  finer = contours.draw(Request { ..request, grid }, off_the_grid)
  expect finer.samples == 2057 and finer.contours[0].area.round() == 31_388.0

  lived_in = contours.draw(Request { ..request, addresses: [at(10.0, 240.0)] }, off_the_grid)
  expect lived_in.contours[0].regions.size == 1
}
