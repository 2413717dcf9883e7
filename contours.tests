import math { pi }
import ./tests/helpers { Drawing, at, questions, record }

const hundred = Grid { west: 0, south: 0, spacing: 25, columns: 4, rows: 4 }
const plain = Request { grid: hundred, levels: [55.0, 65.0] }

test "addresses are classified from their own values, and a repeat costs nothing" {
  homes = [at(10.0, 0.0), at(55.25, 0.0), at(60.0, 0.0), at(55.25, 0.0)]
  map = draw(Request { ..plain, addresses: homes, margin: 0.5 }, point => point.x)

  expect map.findings.map(finding => finding.value) == [10.0, 55.25, 60.0, 55.25]
  expect map.findings.map(finding => finding.verdict)
    == [:band(0), :too_close(0), :band(1), :too_close(0)]
  expect map.too_close == [1, 3] and map.samples == 25 + 3
}

// Crossings are moved by a few ticks to keep them apart, so areas are a little off.
fn is_about(area: F64, expected: F64) -> Bool { (area - expected).abs() < 1e-4 }

fn ends(contour: Contour) -> List<(End, End)> {
  contour.outlines.map(outline => (outline.start, outline.finish))
}

// Reads a model from a picture of its grid points, 10 apart, with north at the top. A digit is a
// value, and a question mark is none.
fn draw_picture(picture: [Str], values: [F64]) -> NoiseMap {
  (columns, rows) = (picture[0].size - 1, picture.size - 1)
  request = Request { grid: Grid { west: 0, south: 0, spacing: 10, columns, rows }, levels: values }
  draw(request, point => {
    (column, row) = (point.x.to_int_clamped() / 10, point.y.to_int_clamped() / 10)
    picture[rows - row][column].to_digit(10).map(digit => F64(digit)) else F64.nan()
  })
}

test "a slope's lines run from edge to edge, with the louder ground on their left" {
  map = draw(plain, point => point.x)
  for contour in map.contours {
    expect ends(contour) == [(:map_edge, :map_edge)]
    points = contour.outlines[0].points
    expect points.all(point => (point.x - contour.level).abs() < 1e-6)
    expect points[0].y == 100.0 and points[points.size - 1].y == 0.0
    expect is_about(contour.area, (100.0 - contour.level) * 100.0) and contour.regions[0].is_cut_off
  }

  expect map.gaps.is_empty()
}

test "a map that's all loud has a region but no lines, and one that's all quiet has neither" {
  value = each(55.0, 60.0)
  map = draw(plain, _ => value)
  expect map.contours.map(contour => (contour.outlines.size, contour.regions.size, contour.area))
    == [(0, 1, 10_000.0), (0, 0, 0.0)]
}

test "an island in a hole is a region of its own, and each peak knows the region that it's in" {
  map = draw_picture(
    [
      "000000000",
      "044444440",
      "040000040",
      "040000040",
      "040080040",
      "040000040",
      "040000040",
      "044444440",
      "000000000",
    ],
    [2.0, 6.0],
  )

  [ring, island] = map.contours[0].regions else panic("there are two")
  expect ends(map.contours[0]) == List.filled(3, (:closed, :closed))
  expect ring.holes.size == 1 and ring.parent is none and not ring.is_cut_off

  // Six cells meet at the peak. Their area is 300, and a line shrinks that by the square of its
  // reach.
  expect island.holes.is_empty() and is_about(island.area, 300.0 * 0.75 * 0.75)
  expect map.contours[1].regions.map(peak => peak.parent) == [1]
  expect is_about(map.contours[1].area, 300.0 * 0.25 * 0.25)
}

test "a line stops at a gap, and the gap isn't counted as loud" {
  map = draw_picture(["00444", "00444", "00?44", "00444", "00444"], [2.0])
  expect Set.of(ends(map.contours[0])) == Set.of([(End.map_edge, End.gap), (:gap, :map_edge)])
  expect map.gaps.map(gap => gap.area) == [300.0]
  expect is_about(map.contours[0].area, 25.0 * 40.0 - 237.5)
}

test "a gap far from the map's edge cuts off the region that it bites, and no other" {
  map = draw_picture(["00000000", "04400040", "044?0040", "04400000", "00000000"], [2.0])
  expect ends(map.contours[0]) == [(:gap, :gap), (:closed, :closed)]
  expect map.contours[0].regions.map(region => region.is_cut_off) == [true, false]
}

test "a gap that's a hole cuts off its region, though the outline closes" {
  map = draw_picture(["0000000", "0444440", "044?440", "0444440", "0000000"], [2.0])
  expect ends(map.contours[0]) == [(:closed, :closed)]
  expect map.contours[0].regions.map(region => (region.holes.size, region.is_cut_off))
    == [(1, true)]
}

test "gaps that touch at a corner are separate holes" {
  map = draw_picture(["4444444", "4444444", "44?4?44", "4444444", "4444444"], [2.0])
  expect map.gaps.size == 2 and map.contours[0].regions.map(region => region.holes.size) == [2]
  expect map.contours[0].area == 2400.0 - 600.0
}

test "a model with no answers gives one gap" {
  map = draw(plain, _ => F64.nan())
  expect map.gaps.map(gap => gap.area) == [10_000.0]
  expect map.contours.all(contour => contour.regions.is_empty() and contour.outlines.is_empty())
}

// Falls by 6 dB each time that the distance from a source doubles, from 80 dB at a distance of 1.
fn from_source(point: Point, source: Point) -> F64 {
  80.0 - 20.0 * (point.x - source.x).hypot(point.y - source.y).log10()
}

test "a point source gets circles that are true to the tolerance, from few samples" {
  source = each(at(50.0, 50.0), at(47.3, 56.1))
  request = Request { ..plain, levels: [50.0, 60.0], depth: 10, tolerance: 0.1 }
  map = draw(request, point => from_source(point, source))

  for contour in map.contours {
    expect ends(contour) == [(:closed, :closed)]
    expect contour.outlines[0].points.all(
      point => (from_source(point, source) - contour.level).abs() < 0.1
    )

    radius = 10.0.pow((80.0 - contour.level) / 20.0)
    expect (contour.area / (pi * radius * radius) - 1.0).abs() < 0.01
  }

  // The finest grid has 16 million points.
  expect map.samples < 1000
}

test "one line is stitched across cells of very different sizes" {
  // The line is straight, apart from a tight bend in the middle.
  request = Request { ..plain, levels: [40.3], depth: 6, tolerance: 0.01 }
  map = draw(request, point => point.y - (point.x - 51.0).hypot(1.0) / 2.0)

  expect ends(map.contours[0]) == [(:map_edge, :map_edge)]
  points = map.contours[0].outlines[0].points
  steps = List.filled_by(points.size - 1, i => (points[i + 1].x - points[i].x).abs())
  expect steps.any(step => step > 5.0) and steps.count(step => step < 0.5) > 5
}

test "a lobe that's far narrower than the grid is followed to its tip" {
  map = draw(Request { ..plain, levels: [55.0], depth: 6, tolerance: 0.2 }, point => {
    from_source(at(0.0, point.y - point.x / 7.0), at(0.5, 41.0)) - point.x / 3.0
  })

  // The lobe ends at 93.06. Past 91 it's narrower than the finest cell, so its tip is an island.
  expect ends(map.contours[0]) == [(:map_edge, :map_edge), (:closed, :closed)]
  [lobe, tip] = map.contours[0].outlines else panic("there are two")
  expect lobe.points.any(point => point.x > 91.0)
  expect tip.points.all(point => 91.0 < point.x < 93.06) and tip.points.any(point => point.x > 93.0)
}

test "a narrow ridge is found along either of the grid's diagonals" {
  slope = each(1.0, -1.0)
  map = draw(Request { ..plain, levels: [55.0], depth: 6, tolerance: 0.1 }, point => {
    offset = point.y - 62.5 - slope * (point.x - 50.0)
    56.0 - offset * offset / 100.0
  })

  // It runs midway between the samples, and reaches 55 dB from 2.5 to 22.5 north of a diagonal.
  expect ends(map.contours[0]) == [(:map_edge, :map_edge), (:map_edge, :map_edge)]
  expect (map.contours[0].area / 1750.0 - 1.0).abs() < 0.05
}

test "ground that's far from every level gets only its corners and centers sampled" {
  request = Request { ..plain, depth: each(1, 16) }
  expect draw(request, point => point.x / 10.0).samples == 25 + 16
  value = each(F64.infinity(), -F64.infinity())
  expect draw(request, _ => value).samples == 25 + 16
}

test "flat ground that's exactly at a level has no line, so it isn't split" {
  map = draw(Request { ..plain, depth: 3 }, _ => 55.0)
  expect map.contours[0].outlines.is_empty() and map.samples == 25 + 16
}

test "a line beside an infinite value crosses the side halfway" {
  (quiet, loud) = each((0.0, F64.infinity()), (-F64.infinity(), 70.0))
  map = draw(plain, point => if point.x < 50.0 { quiet } else { loud })
  for contour in map.contours {
    expect ends(contour) == [(:map_edge, :map_edge)] and contour.regions.size == 1
    expect contour.outlines[0].points.all(point => (point.x - 37.5).abs() < 1e-6)
  }
}

test "the rim of infinite ground is split to the full depth, even far from any level" {
  infinite = F64.infinity()
  (west, east) = each(
    (infinite, 100.0),
    (infinite, 0.0),
    (0.0, -infinite),
    (infinite, -infinite),
    (F64.nan(), 0.0),
  )
  asked = questions(Request { ..plain, depth: 4, tolerance: 1.0 }, point => {
    if point.x < 40.0 { west } else { east }
  })

  // The finest cells are 25 / 16 across, and the rim is between these two columns of their corners.
  expect asked.count(point => point.x == 39.0625) == 65
    and asked.count(point => point.x == 40.625) == 65
}

test "one infinite point has the finest cells around it" {
  (spike, ground) = each((F64.infinity(), 100.0), (-F64.infinity(), 0.0))
  corner = each(at(50.0, 50.0), at(25.0, 0.0))
  asked = questions(Request { ..plain, depth: 16, tolerance: 1.0 }, point => {
    if point == corner { spike } else { ground }
  })

  expect asked.has(at(corner.x + 25.0 / 65_536.0, corner.y))
}

test "one point with no value makes a gap of only the finest cells" {
  map = draw(Request { ..plain, depth: 16 }, point => {
    if point == at(50.0, 50.0) { F64.nan() } else { 60.0 }
  })

  side = 25.0 / 65_536.0
  expect map.gaps.map(gap => gap.area) == [4.0 * side * side]
  expect map.contours[0].regions.map(region => region.holes.size) == [1]
}

const home = Point { x: 31.3, y: 44.1 }

// It's 40 dB everywhere, apart from a cone that reaches 60 dB at `home`.
fn hot_spot(point: Point, radius: F64) -> F64 {
  max(40.0, 60.0 - 20.0 * (point.x - home.x).hypot(point.y - home.y) / radius)
}

test "an address uncovers a loud spot that the grid steps over" {
  request = Request { ..plain, depth: 10, tolerance: 0.05 }
  expect draw(request, point => hot_spot(point, 4.0)).contours[0].regions.is_empty()

  map = draw(Request { ..request, addresses: [home] }, point => hot_spot(point, 4.0))
  expect ends(map.contours[0]) == [(:closed, :closed)] and (map.contours[0].area - pi).abs() < 0.05
  expect map.findings[0].verdict == :band(1) and map.misdrawn.is_empty()
}

test "an address in a spot that's too small to draw keeps its own band, and is listed" {
  map = draw(Request { ..plain, depth: 3, addresses: [at(5.0, 5.0), home] }, p => hot_spot(p, 0.01))
  expect map.contours[0].regions.is_empty()
  expect map.findings[1].verdict == :band(1) and map.misdrawn == [1] and map.too_close.is_empty()
}

// Counts the calls that are less than a cell's side from `home`, on a grid that's halved this
// often.
fn calls_near_home(calls: [Sample], depth: Int) -> Size {
  side = 25.0 / F64(1 << depth)
  calls.count(call => (call.point.x - home.x).abs() < side and (call.point.y - home.y).abs() < side)
}

test "an address is only called misdrawn once its cell is as fine as it can be" {
  depth = each(1..=8)
  Drawing { map, calls, .. } = record(Request { ..plain, depth, addresses: [home] }, point => {
    if point == home { 60.0 } else { 40.0 }
  })

  // The address, and at least the three corners of its cell.
  expect map.misdrawn == [0] and 4 <= calls_near_home(calls, depth) <= 5
}

test "an address with no value uncovers a gap" {
  map = draw(Request { ..plain, depth: 5, addresses: [home] }, point => {
    if hot_spot(point, 2.0) > 40.0 { F64.nan() } else { 60.0 }
  })

  expect map.findings[0].verdict == :no_value and map.gaps.size == 1
}

test "the cells around an address are split to address_depth, even where the map agrees" {
  address_depth = each(1..=8)
  request = Request { ..plain, depth: 10, address_depth, addresses: [home] }

  // The address, and at least the three corners of its cell.
  expect 4 <= calls_near_home(record(request, _ => 40.0).calls, address_depth) <= 5
}

test "an address on a grid point shares its sample, and one off the map is still classified" {
  homes = [at(-0.0, 0.0), at(100.0, 100.0), at(160.0, 50.0), at(-1e300, 0.0)]
  map = draw(Request { ..plain, addresses: homes }, point => point.x)
  expect map.findings.map(finding => finding.verdict) == [:band(0), :band(2), :band(2), :band(0)]
  expect map.samples == 25 + 2 and map.misdrawn.is_empty()
}

test "an address that's a hair off the map has no cells split for it, and isn't misdrawn" {
  outside = each(at(-5e-324, 44.1), at(31.3, 100.0.nextafter(101.0)))
  request = Request { ..plain, depth: 3 }
  map = draw(Request { ..request, addresses: [outside] }, p => if p == outside {
    60.0
  } else {
    40.0
  })

  expect map.misdrawn.is_empty() and map.samples == draw(request, _ => 40.0).samples + 1
}

test "an address that's a hair outside a line is misdrawn if it's loud, and one on the line isn't" {
  x = draw(plain, point => point.x).contours[0].outlines[0].points[0].x
  homes = [at(x.nextafter(0.0), 10.0), at(x, 10.0), at(x.nextafter(100.0), 10.0)]
  map = draw(Request { ..plain, addresses: homes }, p => if homes.has(p) { 60.0 } else { p.x })
  expect map.misdrawn == [0]
}

test "an address on a gap's rim is misdrawn, whichever side the gap is on" {
  (gap_x, rim) = each((0.0, at(25.0, 10.0)), (100.0, at(75.0, 10.0)))
  map = draw(Request { ..plain, addresses: [rim] }, point => {
    if point.x == gap_x { F64.nan() } else if point == rim { 40.0 } else { 60.0 }
  })

  expect map.findings[0].verdict == :band(0) and map.misdrawn == [0]
}

test "a saddle that's flat along both of a square's diagonals is still found" {
  grid = Grid { west: -10, south: -10, spacing: 20, columns: 1, rows: 1 }
  map = draw(Request { grid, levels: [60.5], depth: 5, tolerance: 0.1 }, point => {
    60.0 + point.x / 5.0 + (point.x * point.x - point.y * point.y) / 10.0
  })

  expect ends(map.contours[0]) == [(:map_edge, :map_edge), (:map_edge, :map_edge)]
}

test describe {
  :bad_grid              => "grid must have a positive spacing, columns and rows, and stay within 100000000 of the origin"
  :bad_levels            => "levels must be finite and strictly ascending, and at most 1000 in number"
  :bad_depth             => "depth must be from 0 to 16"
  :bad_address_depth     => "address_depth must be from 0 to depth"
  :bad_tolerance         => "tolerance must be finite and not negative"
  :bad_address(3)        => "address 3 must have finite coordinates"
  :bad_search_depth      => "search_depth must be from 0 to depth"
  :bad_known_sample(3)   => "known sample 3 must have finite coordinates, and the same value as any earlier one at its place"
  :limit_too_small(313)  => "limit must be at least 313"
  :bad_thinning_distance => "thinning_distance must be finite and not negative"
}
