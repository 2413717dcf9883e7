// Checks the rules that must always hold, on what a caller gets from hostile models.

import contours { End, Grid, NoiseMap, Outline, Point, Request, Sample }
import random
import ./exact {
  Exact, as_integer, borders_of, boundary_of, cross, difference, do_meet, exact, is_in_ring,
  is_loud, is_on, is_on_a_tick, is_on_path, lines_of, path_of, placing, placing_on_map, reach,
  shapes_of, signed_area,
}
import ./helpers { Drawing, outlines_of, places_of, record }
import ./random_maps { draw_deep_patch, draw_lakes, draw_noise, random_levels, three_levels }

// No place is computed twice.
fn expect_no_repeats(drawing: Drawing) {
  Drawing { map, calls, .. } = drawing
  expect places_of(calls).size == calls.size
  expect map.samples == calls.size
}

fn left_for_limit(map: NoiseMap) -> List<List<Exact>> {
  map.coarse_cells.filter(cell => cell.reason == :limit).map(cell => path_of(cell.corners))
}

// The limit is never passed, and is all spent unless the map is finished.
fn expect_limit_kept(drawing: Drawing) {
  Drawing { request, map, calls } = drawing
  expect map.is_finished == left_for_limit(map).is_empty()
  expect map.is_finished or request.limit == calls.size
  if request.limit is some(limit) { expect calls.size <= limit }
}

fn is_true_end(drawing: Drawing, end: End, point: Point) -> Bool {
  match end {
    :closed => false
    :gap => shapes_of(drawing.map.gaps).any(gap => gap.is_bounded_by(path_of([point])[0]))
    :map_edge => placing_on_map(point, drawing.request.grid) == :on_boundary
  }
}

// Every outline closes, or ends at the map's edge or a marked gap.
fn expect_true_ends(drawing: Drawing) {
  for outline in outlines_of(drawing.map) {
    (first, last) = (outline.points[0], outline.points[outline.points.size - 1])
    if outline.start == :closed {
      expect outline.finish == :closed and first == last and outline.points.size >= 4
    } else {
      expect is_true_end(drawing, outline.start, first)
        and is_true_end(drawing, outline.finish, last)
    }
  }
}

// An outline ends at a gap on a side of a cell whose third corner has no value. That's a finest
// cell, or else it's listed for the limit.
fn expect_fine_gap_ends(drawing: Drawing) {
  Drawing { request, map, calls } = drawing
  finest = exact(F64(request.grid.spacing)) / (1 << request.depth)
  rim = boundary_of(map.gaps)
  listed = left_for_limit(map)
  unanswered = path_of(
    calls.filter(call => call.value.is_nan() and is_on_a_tick(call.point)).map(call => call.point)
  )

  for outline in outlines_of(map) {
    path = path_of(outline.points)
    for (end, p) in [(outline.start, path[0]), (outline.finish, path[path.size - 1])] {
      if end != :gap { continue }
      (a, b) = rim.first_where(((from, to)) => is_on(from, to, p)) else panic("it's on a rim")
      if listed.any(cell => cell.has(a) and cell.has(b) and cell.any(c => unanswered.has(c))) {
        continue
      }

      expect reach(a, b) == finest
      expect unanswered.any(
        c => reach(a, c) == finest and reach(b, c) == finest and cross(a, b, c) == finest * finest
      )
    }
  }
}

// A level's outlines are its regions' boundaries, less the map's edge and the gaps' rims.
fn expect_complete_outlines(drawing: Drawing) {
  Drawing { request, map, .. } = drawing
  borders = borders_of(request.grid, map.gaps)
  for contour in map.contours {
    expected = boundary_of(contour.regions)
      .filter(((from, to)) => not borders.any(((a, b)) => is_on(a, b, from) and is_on(a, b, to)))

    drawn = lines_of(contour.outlines)
    expect drawn.size == expected.size and Set.of(drawn) == Set.of(expected)
  }
}

// A region is cut off just when it touches the map's edge or a gap.
fn expect_cut_offs_marked(drawing: Drawing) {
  Drawing { request, map, .. } = drawing
  borders = borders_of(request.grid, map.gaps)
  regions = map.gaps + map.contours.flat_map(contour => contour.regions)
  for i, shape in shapes_of(regions) {
    expect regions[i].is_cut_off
      == shape.rings().any(ring => ring.any(p => borders.any(((a, b)) => is_on(a, b, p))))
  }
}

data Step { from: Exact, to: Exact, outline: Size, index: Size, is_last_of_loop: Bool }

fn steps_of(outlines: [Outline]) -> List<Step> {
  var steps = List<Step>()
  for number, outline in outlines {
    path = path_of(outline.points)
    for index in 0..path.size - 1 {
      is_last_of_loop = outline.start == :closed and index == path.size - 2
      steps.push(Step {
        from: path[index],
        to: path[index + 1],
        outline: number,
        index,
        is_last_of_loop,
      })
    }
  }

  steps
}

fn Step.leads_to(self, next: Step) -> Bool {
  @outline == next.outline and next.index == if @is_last_of_loop { 0 } else { @index + 1 }
}

// Outlines never cross or touch.
fn expect_outlines_apart(map: NoiseMap) {
  var steps = steps_of(outlines_of(map))
  steps.sort_by(step => min(step.from.x, step.to.x))
  for i, a in steps {
    for b in steps[i + 1..] {
      if min(b.from.x, b.to.x) > max(a.from.x, a.to.x) { break }
      expect do_meet(a.from, a.to, b.from, b.to) == (a.leads_to(b) or b.leads_to(a))
    }
  }
}

// A grid sample is in a level's region if it reaches the level, and in a gap if it's NaN.
fn expect_samples_covered(drawing: Drawing) {
  Drawing { request, map, calls } = drawing
  gaps = shapes_of(map.gaps)
  for contour in map.contours {
    shapes = shapes_of(contour.regions)
    for Sample { point, value } in calls {
      if request.addresses.has(point) { continue }
      p = path_of([point])[0]
      is_in_gap = gaps.any(gap => gap.covers(p))
      is_in_region = shapes.any(shape => shape.covers(p))
      if value.is_nan() { expect is_in_gap }
      if value >= contour.level {
        expect is_in_region or is_in_gap
      } else {
        expect not is_in_region
      }
    }
  }
}

// No ground is hidden in a gap unless the model had no answer somewhere in it.
fn expect_real_gaps(drawing: Drawing) {
  for gap in drawing.map.gaps {
    expect drawing.calls.any(call => call.value.is_nan() and placing(call.point, [gap]) != :outside)
  }
}

fn is_within(margin: F64, value: F64, level: F64) -> Bool {
  if not value.is_finite() { return false }
  excess = difference(value, level).abs().sub(as_integer(margin))
  excess.mul_int(1_000_000_000).compare(as_integer(margin)) <= 0
}

// An address is classified from the model's answer there.
fn expect_right_findings(drawing: Drawing) {
  Drawing { request, map, calls } = drawing
  for index, address in request.addresses {
    value =
      calls.first_where(call => call.point == address)?.value else panic("the model wasn't asked")

    finding = map.findings[index]
    is_close = request.levels.any(level => is_within(request.margin, value, level))
    expect finding.value.bits() == value.bits() and map.too_close.has(index) == is_close
    match finding.verdict {
      :no_value => expect value.is_nan()
      :too_close(rank) => expect is_close
        and request.levels.all(
          level => (value - request.levels[rank]).abs() <= (value - level).abs()
        )
      :band(band) => expect not is_close and band == request.levels.count(level => value >= level)
    }
  }
}

// Drawn ground takes in a gap's rim, but not the part of the map's edge that a gap runs along.
fn is_drawn_at(drawing: Drawing, point: Point) -> Bool {
  Drawing { request, map, .. } = drawing
  match placing(point, map.gaps) {
    :inside => false
    :on_boundary => placing_on_map(point, request.grid) == :inside
    :outside => placing_on_map(point, request.grid) != :outside
  }
}

// An address is listed as misdrawn just when the regions put it in another band.
fn expect_misdrawn_listed(drawing: Drawing) {
  Drawing { request, map, .. } = drawing
  expect map.misdrawn.all(index => index < request.addresses.size)
  expect every i in 1..map.misdrawn.size { map.misdrawn[i - 1] < map.misdrawn[i] }
  for index, address in request.addresses {
    is_drawn = is_drawn_at(drawing, address)
    shown = map.contours.count(contour => is_loud(address, contour.regions))
    expect map.misdrawn.has(index)
      == (is_drawn and map.findings[index].verdict is :band(band) and band != shown)
  }
}

// Rings are simple, holes are inside, and an area is its rings' total.
fn expect_sound_rings(map: NoiseMap) {
  regions = map.gaps + map.contours.flat_map(contour => contour.regions)
  for i, shape in shapes_of(regions) {
    for ring in shape.rings() {
      expect ring[0] == ring[ring.size - 1] and Set.of(ring).size == ring.size - 1
    }

    for hole in shape.holes {
      expect signed_area(hole) < 0.0
      expect hole.all(p => is_in_ring(shape.outer, p) or is_on_path(shape.outer, p))
    }

    filled = signed_area(shape.outer)
    area = filled + shape.holes.sum(hole => signed_area(hole))
    expect regions[i].area > 0.0 and (regions[i].area - area).abs() <= filled * 1e-14
  }
}

// Each region lies in its parent.
fn expect_nesting(drawing: Drawing) {
  Drawing { request, map, .. } = drawing
  lowest = map.contours.first_items(1).flat_map(contour => contour.regions)
  expect (map.gaps + lowest).all(region => region.parent is none)
  for rank in 1..request.levels.size {
    parents = shapes_of(map.contours[rank - 1].regions)
    for region in map.contours[rank].regions {
      parent = parents[region.parent else panic("only the lowest level's have none")]
      expect path_of(region.outer).all(p => parent.covers(p))
    }
  }
}

fn expect_rules(drawing: Drawing) {
  expect_rules_that_survive_thinning(drawing)
  expect_samples_covered(drawing)
}

pub fn expect_rules_that_survive_thinning(drawing: Drawing) {
  Drawing { request, map, .. } = drawing
  expect map.contours.map(contour => contour.level) == request.levels
  expect_no_repeats(drawing)
  expect_limit_kept(drawing)
  expect_true_ends(drawing)
  expect_fine_gap_ends(drawing)
  expect_complete_outlines(drawing)
  expect_cut_offs_marked(drawing)
  expect_outlines_apart(map)
  expect_real_gaps(drawing)
  expect_right_findings(drawing)
  expect_misdrawn_listed(drawing)
  expect_sound_rings(map)
  expect_nesting(drawing)
}

test "the rules hold where every answer is random" (seed: u64) {
  var rng = random.new(seed)
  draw_noise(three_levels, 2, edit rng, expect_rules)
}

test "the rules hold for any number of levels" (seed: u64) {
  set_time_limit(120s)
  var rng = random.new(seed)
  draw_noise(random_levels(40, edit rng), 1, edit rng, expect_rules)
}

test "the rules hold in the finest cells, and in those of every size around them" (seed: u64) {
  set_time_limit(120s)
  var rng = random.new(seed)
  draw_deep_patch(edit rng, expect_rules)
}

test "the rules hold where a search depth leaves rims coarse" (seed: u64) {
  set_time_limit(120s)
  var rng = random.new(seed)
  draw_lakes(edit rng, expect_rules)
}

test "the rules hold however early a limit stops the map" (seed: u64) {
  set_time_limit(120s)
  var rng = random.new(seed)
  spare = rng.below(1 << rng.below(9))
  draw_noise(three_levels, 16, edit rng, expect_rules, spare)
  draw_deep_patch(edit rng, expect_rules, spare)
  draw_lakes(edit rng, expect_rules, spare)
}

test "the most levels stay apart in the smallest cell, where crossings are a tick from each other" {
  set_time_limit(120s)
  grid = Grid { west: 99_999_999, south: -100_000_000, spacing: 1, columns: 1, rows: 1 }
  peak = each(1000.0, 1e300, F64.infinity())
  corner = Point { x: 100_000_000.0, y: -100_000_000.0 }
  request = Request { grid, levels: List.filled_by(1000, i => F64(i + 1)), depth: 16 }
  drawing = record(request, point => if point == corner { peak } else { 0.0 })

  expect drawing.map.contours.all(contour => contour.outlines.size == 1)
  expect_rules(drawing)
}

test "the loud ground, the quiet ground and the gaps add up to the map" (seed: u64) {
  var rng = random.new(seed)
  values =
    List.filled_by(17 * 17, _ => if rng.below(9) == 0 { F64.nan() } else { rng.float() - 0.4 })
  grid = Grid { west: 0, south: 0, spacing: 4, columns: 4, rows: 4 }

  // Turning the model upside down swaps loud with quiet, and leaves the cells as they were.
  maps = [1.0, -1.0].map(sign => {
    contours.draw(Request { grid, levels: [0.0], depth: 2, tolerance: 0.3 }, point => {
      sign * values[(point.y * 17.0 + point.x).to_int_clamped()]
    })
  })

  total = maps.sum(map => map.contours[0].area) + maps[0].gaps.sum(gap => gap.area)
  expect (total - 256.0).abs() < 1e-4
}
