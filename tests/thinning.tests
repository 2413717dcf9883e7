// Thins maps whose answers are known. tests/thinning_rules.tests thins random ones.

import contours { NoiseMap, Point, Request }
import ./helpers { airport, areas, at, covers, noise, with_far_sea }

fn sizes(map: NoiseMap) -> List<Size> {
  map.contours.flat_map(contour => contour.outlines.map(outline => outline.points.size))
}

// In thousands of square units.
fn rounded_areas(map: NoiseMap) -> List<F64> {
  map.contours.map(contour => (contour.area / 1000.0).round())
}

fn is_about(points: [Point], expected: [Point]) -> Bool {
  points.size == expected.size and every i, point in points {
    (point.x - expected[i].x).hypot(point.y - expected[i].y) < 1e-3
  }
}

test "a thinning distance of 0 keeps every point, as leaving it out does" {
  map = contours.draw(Request { ..airport, thinning_distance: each(0.0, -0.0) }, noise)
  expect map.samples == 865 and sizes(map) == [113, 121] and areas(map) == ["9.918", "0.994"]
  expect map.contours == contours.draw(airport, noise).contours
}

test "circles lose points and a little area, and their regions follow them" {
  fine = contours.draw(Request { ..airport, thinning_distance: 5.0 }, noise)
  expect fine.samples == 865 and sizes(fine) is [50, 29..=40]
  expect 9913.0 <= rounded_areas(fine)[0] <= 9918.0 and 986.0 <= rounded_areas(fine)[1] <= 992.0

  rough = contours.draw(Request { ..airport, thinning_distance: 50.0 }, noise)
  expect rough.samples == 865 and sizes(rough) is [16..=24, 9..=15]
  expect 9613.0 <= rounded_areas(rough)[0] <= 9817.0 and 889.0 <= rounded_areas(rough)[1] <= 963.0

  for contour in fine.contours + rough.contours {
    expect contour.regions.map(region => region.outer) == [contour.outlines[0].points]
  }
}

test "a small region can lose most of its area, but its level's unthinned area stays" {
  request = Request { ..airport, levels: [55.0, 65.0, 95.0] }
  maps = [0.0, 20.0, 50.0].map(
    thinning_distance => contours.draw(Request { ..request, thinning_distance }, noise)
  )

  whole = [9_917_582.0, 994_077.0, 994.0]
  for map in maps {
    expect map.samples == 1025
    expect map.contours.map(contour => contour.unthinned_area.round()) == whole
  }

  expect maps[0].contours.map(contour => contour.area.round()) == whole
  expect maps[1].contours.map(contour => contour.area.round()) == [9_863_418.0, 966_328.0, 283.0]
}

test "a distance that's larger than the map leaves a triangle for each circle, still nested" {
  map = contours.draw(Request { ..airport, thinning_distance: 1e9 }, noise)
  expect map.samples == 865 and sizes(map) == [4, 4]
  for contour in map.contours {
    outline = contour.outlines[0]
    expect outline.start == :closed and outline.points[3] == outline.points[0]
  }

  expect map.contours.map(contour => (contour.area.round(), contour.unthinned_area.round()))
    == [(3_865_689.0, 9_917_582.0), (281_867.0, 994_077.0)]
  expect map.contours[1].regions.map(region => region.parent) == [0]
}

fn slope(point: Point) -> F64 { 60.0 + (point.x - 30.0) / 100.0 }

test "a straight line keeps just its ends, and its region keeps each point of the map's edge" {
  whole = contours.draw(airport, slope)
  map = contours.draw(Request { ..airport, thinning_distance: 0.01 }, slope)
  expect sizes(whole) == [49, 49] and sizes(map) == [2, 2] and areas(map) == ["20.820", "14.820"]
  expect is_about(map.contours[0].outlines[0].points, [at(-470.0, 3000.0), at(-470.0, -3000.0)])

  for rank, contour in map.contours {
    [region] = contour.regions else panic("each level has one region")
    on_edge =
      whole.contours[rank].regions[0].outer[1..].filter(p => max(p.x.abs(), p.y.abs()) == 3000.0)
    expect region.is_cut_off and region.outer.size == on_edge.size + 1
    expect on_edge.all(point => region.outer.has(point))
  }
}

fn wedge(point: Point) -> F64 { 60.0 + (point.x - 30.0 - point.y.abs() / 2.0) / 100.0 }

test "a bent line keeps its bend" {
  map = contours.draw(Request { ..airport, thinning_distance: 1.0 }, wedge)
  expect sizes(contours.draw(airport, wedge)) == [61, 61]
  expect sizes(map) == [3, 3] and areas(map) == ["16.320", "10.320"]
  expect is_about(map.contours[0].outlines[0].points, [
    at(1030.0, 3000.0),
    at(-470.0, 0.0),
    at(1030.0, -3000.0),
  ])
}

test "addresses just inside a line stay inside it" {
  addresses = List.filled_by(36, i => {
    angle = F64(10 * i).to_radians()
    at(1770.0 * angle.cos(), 1770.0 * angle.sin())
  })

  map = contours.draw(Request { ..airport, addresses, thinning_distance: 50.0 }, noise)
  expect map.samples == 901 and map.misdrawn.is_empty() and sizes(map)[0] < 113
  expect map.findings.all(finding => finding.verdict == :band(1))
  expect addresses.all(address => covers(map.contours[0].regions, address))

  backward = Request { ..airport, addresses: addresses.reversed(), thinning_distance: 50.0 }
  expect contours.draw(backward, noise).contours == map.contours
}

test "a gap isn't thinned" {
  request = Request { ..airport, search_depth: 2 }
  map = contours.draw(Request { ..request, thinning_distance: 50.0 }, with_far_sea)
  expect map.samples == 732 and sizes(map) is [_, 9..=15]
  expect map.gaps.map(gap => (gap.outer.size, gap.area)) == [(67, 3e6)]
  expect map.gaps == contours.draw(request, with_far_sea).gaps
}

test "65,000 points come down to a few hundred" {
  set_time_limit(120s)
  request = Request { ..airport, tolerance: 0.0 }
  expect sizes(contours.draw(request, noise)) == [49_737, 15_729]

  map = contours.draw(Request { ..request, thinning_distance: 1.0 }, noise)
  expect map.samples == 147_357 and sizes(map) is [4..=200, 4..=120]
}

test "a stopped map's samples thin to the same map, and another distance needs no calls" {
  request = Request { ..airport, thinning_distance: 50.0 }
  stopped = contours.draw(Request { ..request, limit: 400 }, noise)
  expect not stopped.is_finished
  expect sizes(stopped)[0] < sizes(contours.draw(Request { ..airport, limit: 400 }, noise))[0]

  map = contours.draw(Request { ..request, known: stopped.known }, noise)
  expect map.samples == 465 and map.contours == contours.draw(request, noise).contours

  finer = contours.draw(Request { ..airport, known: map.known, thinning_distance: 5.0 }, noise)
  expect finer.samples == 0 and sizes(finer)[0] == 50
}
