// Thins maps of hostile models, and checks what thinning may change and what it has to keep.

import contours { Contour, Grid, NoiseMap, Point, Region, Request }
import random
import ./exact {
  Exact, Link, borders_of, boundary_of, do_clash, is_in_ring, is_loud, lines_of, links_of, path_of,
  rings_of, shapes_of, straying,
}
import ./helpers { Drawing, are_drawn_alike, bits_of, outlines_of, record }
import ./random_maps {
  draw_deep_patch, draw_lakes, draw_noise, nudge, random_levels, random_value, three_levels,
}
import ./rules { expect_rules_that_survive_thinning }

// Draws the map again, and expects the model to be asked the same questions in the same order.
fn draw_thinned(drawing: Drawing, thinning_distance: F64) -> Drawing {
  var answered = 0
  thinned = record(Request { ..drawing.request, thinning_distance }, _ => {
    answered += 1
    drawing.calls[answered - 1].value
  })

  expect bits_of(thinned.calls) == bits_of(drawing.calls)
  thinned
}

// Returns where each kept point is in the unthinned path. They have to be in order, with both ends.
fn positions_in(unthinned: [Exact], kept: [Exact]) -> List<Size> {
  var positions: List<Size> = [0], at = 0
  for p in kept[1..] {
    at += 1
      + (unthinned[at + 1..].find(p) else panic("a point was moved, added or put out of order"))
    positions.push(at)
  }

  expect kept[0] == unthinned[0] and at == unthinned.size - 1
  positions
}

// The pieces of the regions' rings that aren't part of an outline, for each ring.
fn ring_borders_of(contour: Contour) -> List<Set<Link>> {
  lines = Set.of(lines_of(contour.outlines))
  rings_of(contour.regions).map(ring => Set.of(links_of(ring).filter(link => not lines.has(link))))
}

// Nothing has changed but that points have gone, and each is close to the piece that replaces it.
fn expect_thinning_of(drawing: Drawing, unthinned: Drawing, distance: F64) {
  Drawing { request, map, .. } = drawing
  expect are_drawn_alike(NoiseMap { ..map, contours: unthinned.map.contours }, unthinned.map)
  expect bits_of(map.known) == bits_of(unthinned.map.known)

  for rank, contour in map.contours {
    before = unthinned.map.contours[rank]
    expect contour.outlines.map(outline => (outline.start, outline.finish))
      == before.outlines.map(outline => (outline.start, outline.finish))
    for i, outline in contour.outlines {
      path = path_of(before.outlines[i].points)
      kept = positions_in(path, path_of(outline.points))
      for k in 1..kept.size {
        expect straying(path[kept[k - 1]..kept[k] + 1]) <= distance * (1.0 + 1e-14)
      }
    }

    expect ring_borders_of(contour) == ring_borders_of(before)
    expect contour.area == contour.regions.sum(region => region.area)
    expect contour.unthinned_area.bits() == before.area.bits()
    expect before.unthinned_area.bits() == before.area.bits()
    expect contour.regions.map(region => (region.holes.size, region.is_cut_off, region.parent))
      == before.regions.map(region => (region.holes.size, region.is_cut_off, region.parent))

    unthinned_rings = rings_of(before.regions)
    for i, ring in rings_of(contour.regions) {
      corners = unthinned_rings[i][..unthinned_rings[i].size - 1]
      expect ring[..ring.size - 1] == corners.filter(p => ring.has(p))
    }

    for address in request.addresses {
      expect is_loud(address, contour.regions) == is_loud(address, before.regions)
    }
  }
}

fn without(point: Point, regions: [Region]) -> List<Region> {
  regions.map(region => {
    rings = ([region.outer] + region.holes).map(ring => {
      corners = ring[1..].filter(corner => corner != point)
      corners + [corners[0]]
    })

    Region { ..region, outer: rings[0], holes: rings[1..] }
  })
}

// No line crosses a rim, and no region has spread over a gap or let go of one.
fn expect_clear_of_gaps(drawing: Drawing, unthinned: Drawing) {
  map = drawing.map
  rim = boundary_of(map.gaps)
  for (a, c) in lines_of(outlines_of(map)) {
    expect not rim.any(((from, to)) => do_clash(a, c, from, to))
  }

  for rank, contour in map.contours {
    (after, before) = (shapes_of(contour.regions), shapes_of(unthinned.map.contours[rank].regions))
    for (p, _) in rim {
      expect after.find_where(shape => shape.covers(p))
        == before.find_where(shape => shape.covers(p))
    }
  }
}

// Takes three points in a row of an outline, and says whether a rule would be broken without the
// middle one.
fn needs(drawing: Drawing, bend: [Point], regions: [Region], links: [Link]) -> Bool {
  [a, b, c] = path_of(bend) else panic("a bend has three points")
  others = links.filter(link => link != (a, b) and link != (b, c))
  others.any(((from, to)) => do_clash(a, c, from, to))
    or others.any(((p, _)) => p != a and p != c and is_in_ring([a, b, c, a], p))
    or drawing.request.addresses.any(
      home => is_loud(home, regions) != is_loud(home, without(bend[1], regions))
    )
}

fn expect_no_point_to_spare(drawing: Drawing, unthinned: Drawing, distance: F64) {
  Drawing { request, map, .. } = drawing
  links = borders_of(request.grid, map.gaps) + lines_of(outlines_of(map))
  for rank, contour in map.contours {
    for i, outline in contour.outlines {
      path = path_of(unthinned.map.contours[rank].outlines[i].points)
      kept = positions_in(path, path_of(outline.points))
      for k in 1..kept.size - 1 {
        expect straying(path[kept[k - 1]..kept[k + 1] + 1]) > distance * (1.0 - 1e-14)
          or needs(drawing, outline.points[k - 1..k + 2], contour.regions, links)
      }
    }
  }
}

// As `fineness` goes from 0 to 1, the distance goes from more than the map to a sliver of a cell.
fn expect_rules_once_thinned(drawing: Drawing, fineness: F64) {
  Request { grid, depth, .. } = drawing.request
  distance = F64(grid.spacing) * 2.0.pow(3.0 - F64(depth + 9) * fineness)
  thinned = draw_thinned(drawing, distance)
  expect_rules_that_survive_thinning(thinned)
  expect_thinning_of(thinned, drawing, distance)
  expect_clear_of_gaps(thinned, drawing)
  expect_no_point_to_spare(thinned, drawing, distance)
}

test "thinning keeps the rules where every answer is random" (seed: u64) {
  set_time_limit(120s)
  var rng = random.new(seed)
  (first, second) = (rng.float(), rng.float())
  draw_noise(three_levels, 2, edit rng, drawing => expect_rules_once_thinned(drawing, first))

  levels = random_levels(12, edit rng)
  draw_noise(levels, 1, edit rng, drawing => expect_rules_once_thinned(drawing, second))
}

test "thinning keeps the rules among the finest cells, finished or not" (seed: u64, spare: u8?) {
  set_time_limit(120s)
  var rng = random.new(seed)
  (fineness, calls) = (rng.float(), spare.map(count => Int(count)))
  draw_deep_patch(edit rng, drawing => expect_rules_once_thinned(drawing, fineness), calls)
}

test "thinning keeps the rules beside gaps and cliffs, finished or not" (seed: u64, spare: u8?) {
  set_time_limit(120s)
  var rng = random.new(seed)
  (fineness, calls) = (rng.float(), spare.map(count => Int(count)))
  draw_lakes(edit rng, drawing => expect_rules_once_thinned(drawing, fineness), calls)
}

test "thinning keeps the band of an address on a line, or on one that it might draw" (seed: u64) {
  set_time_limit(120s)
  var rng = random.new(seed)

  // At depth 0, the addresses don't move the lines.
  grid = Grid { west: -2, south: -2, spacing: 1, columns: 4, rows: 3 }
  request = Request { grid, levels: [55.0, 65.0], margin: 2.0 }
  first = record(request, _ => random_value(request.levels, 12, edit rng))
  addresses = outlines_of(first.map).map(outline => {
    at = rng.below(outline.points.size)
    (a, b) = (outline.points[at], outline.points[(at + rng.below(3)) % outline.points.size])
    Point { x: nudge((a.x + b.x) / 2.0, 0.1, edit rng), y: (a.y + b.y) / 2.0 }
  })

  drawing = record(Request { ..request, addresses }, point => {
    first.calls.first_where(call => call.point == point)?.value
      else random_value(request.levels, 4, edit rng)
  })

  expect_rules_once_thinned(drawing, rng.float())
}

test "thinning doesn't spread a region over a gap in the quiet ground beside it" (seed: u64) {
  set_time_limit(120s)
  var rng = random.new(seed)

  // The rim of a quiet bowl closes in as it's thinned.
  grid = Grid { west: -8, south: -8, spacing: 1, columns: 16, rows: 16 }
  drawing = record(Request { grid, levels: [7.5] }, point => {
    if rng.chance(0.02) { F64.nan() } else { point.x.hypot(point.y) }
  })

  expect_rules_once_thinned(drawing, rng.float())
}
