// Stops one airport's map at a limit, and carries on from there.

import contours { CoarseCell, Contour, Point, Reason, Request }
import ./helpers {
  airport, are_drawn_alike, areas, at, least_limit, noise, off_center, refusal, three_rings,
  with_cliff, with_far_sea, with_near_sea,
}

test "a limit that's enough gives the same map as none" {
  limit: Int? = each(none, 865, 1_000_000, Int.max_value())
  map = contours.draw(Request { ..airport, limit }, noise)

  expect map.samples == 865 and map.known.size == 865
  expect map.is_finished and map.coarse_cells.is_empty() and areas(map) == ["9.918", "0.994"]
  expect are_drawn_alike(map, contours.draw(airport, noise))
}

test "a limit changes the order of the calls, but not the map that they draw" {
  free = contours.draw(airport, off_center)
  expect free.samples == 577
  expect free.known[313..317].map(call => call.point)
    == [at(-750.0, -1500.0), at(-500.0, -1750.0), at(-250.0, -1500.0), at(0.0, -1750.0)]

  limited = contours.draw(Request { ..airport, limit: 577 }, off_center)
  expect limited.is_finished and limited.contours == free.contours
  expect limited.known[313..317].map(call => call.point)
    == [at(-250.0, 0.0), at(-500.0, -250.0), at(1000.0, -1750.0), at(500.0, -250.0)]
}

test "a limit that's one short is all spent, and the map isn't finished" {
  map = contours.draw(Request { ..airport, limit: 864 }, noise)
  expect map.samples == 864 and not map.is_finished
}

test "the least limit still gives closed outlines, and lists the cells that it left" {
  map = contours.draw(Request { ..airport, limit: 313 }, noise)
  for contour in map.contours {
    expect contour.outlines.map(outline => outline.start) == [:closed]
  }

  expect areas(map) == ["9.942", "0.956"]
  expect map.coarse_cells.size == 136 and map.coarse_cells.all(cell => cell.reason == :limit)
}

test "a limit of 0 draws a new level from the samples that are known, and -1 is refused" {
  known = contours.draw(airport, noise).known
  request = Request { ..airport, levels: [55.0, 60.0, 65.0], known, limit: 0 }
  map = contours.draw(request, noise)

  expect map.samples == 0 and not map.is_finished and areas(map) == ["9.918", "3.111", "0.994"]
  expect refusal(Request { ..request, limit: -1 }) == :limit_too_small(0)
}

test "a map that's drawn in four goes is the one that's drawn in one" {
  var maps = List.filled(1, contours.draw(Request { ..airport, limit: 400 }, noise))
  for i in 0..3 {
    maps.push(contours.draw(Request { ..airport, known: maps[i].known, limit: 200 }, noise))
  }

  expect maps.map(map => map.samples) == [400, 200, 200, 65]
  expect maps.map(map => map.is_finished) == [false, false, false, true]
  expect are_drawn_alike(maps[1], contours.draw(Request { ..airport, limit: 600 }, noise))
  expect are_drawn_alike(maps[3], contours.draw(airport, noise))
}

test "a thinned map with a gap, a search depth and addresses is stopped and carried on" {
  request = Request {
    ..airport,
    addresses: [at(-900.0, 200.0), at(-560.0, 30.0), at(1000.0, 0.0), at(-9000.0, 0.0)],
    address_depth: 3,
    margin: 0.5,
    search_depth: 2,
    thinning_distance: 20.0,
  }

  expect least_limit(request) == 316
  stopped = contours.draw(Request { ..request, limit: 500 }, with_near_sea)
  expect stopped.coarse_cells.map(cell => cell.reason)
    == List.filled(166, Reason.limit) + List.filled(33, Reason.search_depth)

  map = contours.draw(Request { ..request, known: stopped.known, limit: 1000 }, with_near_sea)
  expect map.samples == 555 and map.is_finished
  expect map.coarse_cells.map(cell => cell.reason) == List.filled(224, Reason.search_depth)
  expect map.contours.map(contour => (contour.area.round(), contour.unthinned_area.round()))
    == [(5_833_102.0, 5_861_642.0), (760_089.0, 776_365.0)]

  for rank, size in [18, 14] {
    [outline] = map.contours[rank].outlines else panic("each level has one outline")
    expect outline.start == :gap and outline.finish == :gap and outline.points.size == size
  }

  for either in [stopped, map] {
    expect either.findings.map(finding => finding.verdict)
      == [:band(1), :too_close(1), :no_value, :band(0)]
    expect either.misdrawn.is_empty()
  }
}

fn is_on_a_side(point: Point, cell: CoarseCell) -> Bool {
  [a, b, c] = cell.corners.map(corner => at(corner.x - point.x, corner.y - point.y)) else {
    panic("there are three")
  }

  [(a, b), (b, c), (c, a)].any(((p, q)) => p.x * q.y == p.y * q.x and p.x * q.x + p.y * q.y < 0.0)
}

test "where an outline meets a gap in a larger cell, that cell is listed" {
  map = contours.draw(Request { ..airport, limit: 313 }, with_near_sea)
  expect areas(map) == ["5.422", "0.608"]

  in_gap = map.coarse_cells.filter(cell => cell.corners.any(corner => corner.x > 300.0))
  expect in_gap.all(cell => cell.reason == :limit and cell.error == F64.infinity())
  for contour in map.contours {
    [outline] = contour.outlines else panic("each level has one outline")
    expect outline.start == :gap and outline.finish == :gap
    for end in [0, outline.points.size - 1] {
      expect in_gap.any(cell => is_on_a_side(outline.points[end], cell))
    }
  }
}

fn expect_usable(lines: [Contour]) {
  for contour in lines {
    [outline] = contour.outlines else panic("each level has one outline")
    expect outline.points.all(point => (noise(point) - contour.level).abs() < 0.3)
  }
}

test "the worst lines are mended first" {
  request = Request { ..three_rings, tolerance: 0.0, limit: each(700, 1500) }
  expect_usable(contours.draw(request, noise).contours)
}

test "a gap's rim doesn't starve the lines" {
  request = Request { ..three_rings, limit: each(1000, 3000) }
  expect_usable(contours.draw(request, with_far_sea).contours)
  expect_usable(contours.draw(request, with_near_sea).contours)
}

test "a cliff doesn't starve the lines, however high it is" {
  request = Request { ..three_rings, limit: each(1000, 5000) }
  beyond = each(0.0, -1e300, -F64.infinity())
  expect_usable(contours.draw(request, point => with_cliff(point, 2700.0, beyond)).contours)
}

test "a cliff that's itself a level's line doesn't starve the other lines" {
  request = Request { ..three_rings, limit: 1000 }
  beyond = each(0.0, -1e300, -F64.infinity())
  expect_usable(contours.draw(request, point => with_cliff(point, 1200.0, beyond)).contours[1..])
}

test "lines that never get accurate enough don't starve an address" {
  home = at(2600.0, 2400.0)
  request = Request { ..airport, tolerance: 0.0, addresses: [home] }
  (limit, misdrawn) = each((314, 1), (700, 0))
  map = contours.draw(Request { ..request, limit }, point => {
    max(noise(point), 60.0 - (point.x - home.x).hypot(point.y - home.y) / 4.0)
  })

  expect map.findings[0].verdict == :band(1) and map.misdrawn.size == misdrawn
}
