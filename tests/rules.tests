// Draws maps of hostile models, and checks the rules on what a caller gets.

import contours { Contour, Grid, NoiseMap, Outline, Point, Region, Request, End, Sample }
import random
import ./exact {
  Exact, Link, as_integer, borders_of, boundary_of, cross, difference, do_clash, do_meet, exact,
  is_in_ring, is_loud, is_on, is_on_a_tick, is_on_path, lines_of, links_of, path_of, placing,
  placing_on_map, reach, rings_of, shapes_of, signed_area, straying,
}
import ./helpers {
  Recording, are_drawn_alike, bits_of, least_limit, places_of, random_search_depth, record,
}

// A map, what it was drawn for, and each question that the model was asked.
data Drawing {
  grid: Grid,
  levels: List<F64>,
  depth: Int,
  tolerance: F64,
  addresses: List<Point>,
  address_depth: Int,
  margin: F64,
  search_depth: Int?,
  limit: Int?,
  map: NoiseMap,
  calls: List<Sample>,
}

// `spare` is how far the limit, if any, is over the least that would do.
fn Drawing.of(request: Request, spare: Int?, model: fn(Point) -> F64) -> Drawing {
  limit = spare.map(extra => least_limit(request) + extra)
  Recording { map, calls } = record(Request { ..request, limit }, model)

  Request { grid, levels, depth, tolerance, addresses, address_depth, margin, search_depth, .. } =
    request
  Drawing {
    grid,
    levels,
    depth,
    tolerance,
    addresses,
    address_depth,
    margin,
    search_depth,
    limit,
    map,
    calls,
  }
}

// Small, lopsided and as far from the origin as a grid can be, where floats have no bits to spare.
const grids = [
  Grid { west: -1, south: -1, spacing: 1, columns: 2, rows: 2 },
  Grid { west: 500_003, south: 5_400_007, spacing: 333, columns: 3, rows: 1 },
  Grid { west: 99_999_997, south: -100_000_000, spacing: 1, columns: 3, rows: 2 },
  Grid { west: -100_000_000, south: -100_000_000, spacing: 200_000_000, columns: 1, rows: 1 },
]

const three_levels = [55.0, 55.0.nextafter(56.0), 65.0]

// Some are as close together as floats can be. There may be none.
fn random_levels(most: Size, edit rng: random.Rng) -> List<F64> {
  var level = 45.0
  List.filled_by(rng.below(most + 1), _ => {
    level =
      (level + if rng.chance(0.3) { 0.0 } else { 70.0 / F64(most) * rng.float() }).nextafter(1e9)
    level
  })
}

const odd_values = [-1e308, 1e308, F64.infinity(), -F64.infinity(), F64.nan(), F64.nan()]

// A lower `oddness` gives more ties, extremes and gaps.
fn random_value(levels: [F64], oddness: Int, edit rng: random.Rng) -> F64 {
  if rng.below(oddness) > 0 { return 45.0 + 25.0 * rng.float() }
  if rng.below(4) == 0 and rng.choice(levels) is some(level) { return level }
  odd_values[rng.below(odd_values.size)]
}

// Leaves a coordinate where it is, moves it by a hair, or moves it by up to a step.
fn nudge(coordinate: F64, step: F64, edit rng: random.Rng) -> F64 {
  match rng.below(6) {
    0 => coordinate.nextafter(if rng.chance(0.5) { -1e9 } else { 1e9 })
    1 | 2 => coordinate + step * (rng.float() - 0.5)
    else => coordinate
  }
}

// It's often on a cell's corner or side, and sometimes off the map.
fn random_address(grid: Grid, edit rng: random.Rng) -> Point {
  parts = if rng.below(2) == 0 { 2 } else { 16 }
  (east, north) = (rng.below(parts * grid.columns + 2), rng.below(parts * grid.rows + 1))
  step = F64(grid.spacing) / F64(parts)
  Point {
    x: nudge(F64(grid.west) + F64(east) * step, step, edit rng),
    y: nudge(F64(grid.south) + F64(north) * step, step, edit rng),
  }
}

// Each answer is random.
fn draw_noise(
  levels: [F64],
  most_depth: Size,
  edit rng: random.Rng,
  spare: Int? = none,
) -> Drawing {
  grid = grids[rng.below(grids.size)]
  oddness = 1 + rng.below(12)
  addresses = List.filled_by(rng.below(8), _ => random_address(grid, edit rng))
  depth = rng.below(most_depth + 1)
  request = Request {
    grid,
    levels,
    depth,
    tolerance: F64(rng.below(15)),
    addresses,
    address_depth: rng.below(depth + 1),
    margin: 1.0,
    search_depth: random_search_depth(depth, edit rng),
  }

  Drawing.of(request, spare, _ => random_value(levels, oddness, edit rng))
}

// Random answers all over a deep map would take billions of samples. So they're only in a patch a
// few of the finest cells across, and a slope carries the lines out through cells of every size.
fn draw_deep_patch(edit rng: random.Rng, spare: Int? = none) -> Drawing {
  grid = grids[rng.below(grids.size)]
  depth = if rng.chance(0.5) { 16 } else { 3 + rng.below(13) }
  finest = F64(grid.spacing) / F64(1 << depth)

  // The patch is often on a square's side or the map's edge.
  step = if rng.chance(0.3) { 1 << depth } else { 1 }
  center = Point {
    x: F64(grid.west) + F64(step * rng.below((grid.columns << depth) / step + 1)) * finest,
    y: F64(grid.south) + F64(step * rng.below((grid.rows << depth) / step + 1)) * finest,
  }

  addresses = List.filled_by(1 + rng.below(8), _ => Point {
    x: nudge(center.x + F64(rng.below(49) - 24) * finest / 16.0, finest, edit rng),
    y: nudge(center.y + F64(rng.below(49) - 24) * finest / 16.0, finest, edit rng),
  })

  levels = random_levels(5, edit rng)
  request = Request {
    grid,
    levels,
    depth,
    tolerance: 0.5,
    addresses,
    address_depth: depth,
    margin: 0.25,
    search_depth: random_search_depth(depth, edit rng),
  }

  (oddness, slope) = (1 + rng.below(12), 20.0 * rng.float() / F64(grid.spacing))
  middle = rng.choice(levels) else 55.0
  Drawing.of(request, spare, point => {
    (east, north) = (point.x - center.x, point.y - center.y)
    if max(east.abs(), north.abs()) <= 2.0 * finest {
      random_value(levels, oddness, edit rng)
    } else {
      middle + slope * (east + north / 3.0)
    }
  })
}

// A round piece of ground that has one value, or none.
data Lake { center: Point, radius: F64, value: F64 }

// Lines run down a slope and into lakes. Under a small search depth, the rest of a lake's rim is in
// far larger cells than those.
fn draw_lakes(edit rng: random.Rng, spare: Int? = none) -> Drawing {
  grid = grids[rng.below(grids.size)]
  levels = random_levels(4, edit rng)
  lakes = List.filled_by(1 + rng.below(3), _ => Lake {
    center: random_address(grid, edit rng),
    radius: F64(grid.spacing) * rng.float() * 0.7,
    value: if rng.chance(0.6) { F64.nan() } else { random_value(levels, 2, edit rng) },
  })

  depth = 1 + rng.below(5)
  request = Request {
    grid,
    levels,
    depth,
    tolerance: rng.float(),
    addresses: List.filled_by(rng.below(4), _ => random_address(grid, edit rng)),
    address_depth: rng.below(depth + 1),
    margin: 0.25,
    search_depth: rng.below(depth),
  }

  (origin, middle) = (random_address(grid, edit rng), rng.choice(levels) else 55.0)
  slope = 20.0 * rng.float() / F64(grid.spacing)
  Drawing.of(request, spare, point => {
    match lakes.first_where(
      lake => (point.x - lake.center.x).hypot(point.y - lake.center.y) < lake.radius
    ) {
      some(lake) => lake.value
      none => middle + slope * (point.x - origin.x + (point.y - origin.y) / 3.0)
    }
  })
}

// No place is computed twice.
fn Drawing.expect_no_repeats(self) {
  expect places_of(@calls).size == @calls.size
  expect @map.samples == @calls.size
}

fn Drawing.left_for_limit(self) -> List<List<Exact>> {
  @map.coarse_cells.filter(cell => cell.reason == :limit).map(cell => path_of(cell.corners))
}

// The limit is never passed, and is all spent unless the map is finished.
fn Drawing.expect_limit_kept(self) {
  expect @map.is_finished == @left_for_limit().is_empty()
  expect @map.is_finished or @limit == @calls.size
  if @limit is some(limit) { expect @calls.size <= limit }
}

fn Drawing.is_true_end(self, end: End, point: Point) -> Bool {
  match end {
    :closed => false
    :gap => shapes_of(@map.gaps).any(gap => gap.is_bounded_by(path_of([point])[0]))
    :map_edge => placing_on_map(point, @grid) == :on_boundary
  }
}

// Every outline closes, or ends at the map's edge or a marked gap.
fn Drawing.expect_true_ends(self) {
  for outline in @map.contours.flat_map(contour => contour.outlines) {
    (first, last) = (outline.points[0], outline.points[outline.points.size - 1])
    if outline.start == :closed {
      expect outline.finish == :closed and first == last and outline.points.size >= 4
    } else {
      expect @is_true_end(outline.start, first) and @is_true_end(outline.finish, last)
    }
  }
}

// An outline ends at a gap on a side of a cell whose third corner has no value. That's a finest
// cell, or else it's listed for the limit.
fn Drawing.expect_fine_gap_ends(self) {
  finest = exact(F64(@grid.spacing)) / (1 << @depth)
  rim = boundary_of(@map.gaps)
  listed = @left_for_limit()
  unanswered = path_of(
    @calls.filter(call => call.value.is_nan() and is_on_a_tick(call.point)).map(call => call.point)
  )

  for outline in @map.contours.flat_map(contour => contour.outlines) {
    path = path_of(outline.points)
    for (end, p) in [(outline.start, path[0]), (outline.finish, path[path.size - 1])] {
      if end != :gap { continue }
      (a, b) = rim.first_where(((from, to)) => is_on(from, to, p)) else panic("it's on a rim")
      if listed.any(cell => cell.has(a) and cell.has(b) and cell.any(c => unanswered.has(c))) {
        continue
      }

      expect reach(a, b) == finest
      expect unanswered.any(
        c => reach(a, c) == finest and reach(b, c) == finest and cross(a, b, c) == finest * finest
      )
    }
  }
}

// A level's outlines are its regions' boundaries, less the map's edge and the gaps' rims.
fn Drawing.expect_complete_outlines(self) {
  borders = borders_of(@grid, @map.gaps)
  for contour in @map.contours {
    expected = boundary_of(contour.regions)
      .filter(((from, to)) => not borders.any(((a, b)) => is_on(a, b, from) and is_on(a, b, to)))

    drawn = lines_of(contour.outlines)
    expect drawn.size == expected.size and Set.of(drawn) == Set.of(expected)
  }
}

// A region is cut off just when it touches the map's edge or a gap.
fn Drawing.expect_cut_offs_marked(self) {
  borders = borders_of(@grid, @map.gaps)
  regions = @map.gaps + @map.contours.flat_map(contour => contour.regions)
  for i, shape in shapes_of(regions) {
    expect regions[i].is_cut_off
      == shape.rings().any(ring => ring.any(p => borders.any(((a, b)) => is_on(a, b, p))))
  }
}

data Step { from: Exact, to: Exact, outline: Size, index: Size, is_last_of_loop: Bool }

fn steps_of(outlines: [Outline]) -> List<Step> {
  var steps = List<Step>()
  for number, outline in outlines {
    path = path_of(outline.points)
    for index in 0..path.size - 1 {
      is_last_of_loop = outline.start == :closed and index == path.size - 2
      steps.push(Step {
        from: path[index],
        to: path[index + 1],
        outline: number,
        index,
        is_last_of_loop,
      })
    }
  }

  steps
}

fn Step.leads_to(self, next: Step) -> Bool {
  @outline == next.outline and next.index == if @is_last_of_loop { 0 } else { @index + 1 }
}

// Outlines never cross or touch.
fn Drawing.expect_outlines_apart(self) {
  var steps = steps_of(@map.contours.flat_map(contour => contour.outlines))
  steps.sort_by(step => min(step.from.x, step.to.x))
  for i, a in steps {
    for b in steps[i + 1..] {
      if min(b.from.x, b.to.x) > max(a.from.x, a.to.x) { break }
      expect do_meet(a.from, a.to, b.from, b.to) == (a.leads_to(b) or b.leads_to(a))
    }
  }
}

// A grid sample is in a level's region if it reaches the level, and in a gap if it's NaN.
fn Drawing.expect_samples_covered(self) {
  gaps = shapes_of(@map.gaps)
  for contour in @map.contours {
    shapes = shapes_of(contour.regions)
    for Sample { point, value } in @calls {
      if @addresses.has(point) { continue }
      p = path_of([point])[0]
      is_in_gap = gaps.any(gap => gap.covers(p))
      is_loud = shapes.any(shape => shape.covers(p))
      if value.is_nan() { expect is_in_gap }
      if value >= contour.level { expect is_loud or is_in_gap } else { expect not is_loud }
    }
  }
}

// No ground is hidden in a gap unless the model had no answer somewhere in it.
fn Drawing.expect_real_gaps(self) {
  for gap in @map.gaps {
    expect @calls.any(call => call.value.is_nan() and placing(call.point, [gap]) != :outside)
  }
}

fn is_within(margin: F64, value: F64, level: F64) -> Bool {
  if not value.is_finite() { return false }
  excess = difference(value, level).abs().sub(as_integer(margin))
  excess.mul_int(1_000_000_000).compare(as_integer(margin)) <= 0
}

// An address is classified from the model's answer there.
fn Drawing.expect_right_findings(self) {
  for index, address in @addresses {
    value =
      @calls.first_where(call => call.point == address)?.value else panic("the model wasn't asked")

    finding = @map.findings[index]
    is_close = @levels.any(level => is_within(@margin, value, level))
    expect finding.value.bits() == value.bits() and @map.too_close.has(index) == is_close
    match finding.verdict {
      :no_value => expect value.is_nan()
      :too_close(rank) => expect is_close
        and @levels.all(level => (value - @levels[rank]).abs() <= (value - level).abs())
      :band(band) => expect not is_close and band == @levels.count(level => value >= level)
    }
  }
}

// Drawn ground takes in a gap's rim, but not the part of the map's edge that a gap runs along.
fn Drawing.is_drawn_at(self, point: Point) -> Bool {
  match placing(point, @map.gaps) {
    :inside => false
    :on_boundary => placing_on_map(point, @grid) == :inside
    :outside => placing_on_map(point, @grid) != :outside
  }
}

// An address is listed as misdrawn just when the regions put it in another band.
fn Drawing.expect_misdrawn_listed(self) {
  Drawing { addresses, map, .. } = self
  expect map.misdrawn.all(index => index < addresses.size)
  expect every i in 1..map.misdrawn.size { map.misdrawn[i - 1] < map.misdrawn[i] }
  for index, address in addresses {
    is_drawn = @is_drawn_at(address)
    shown = map.contours.count(contour => placing(address, contour.regions) != :outside)
    expect map.misdrawn.has(index)
      == (is_drawn and map.findings[index].verdict is :band(band) and band != shown)
  }
}

// Rings are simple, holes are inside, and an area is its rings' total.
fn Drawing.expect_sound_rings(self) {
  regions = @map.gaps + @map.contours.flat_map(contour => contour.regions)
  for i, shape in shapes_of(regions) {
    for ring in shape.rings() {
      expect ring[0] == ring[ring.size - 1] and Set.of(ring).size == ring.size - 1
    }

    for hole in shape.holes {
      expect signed_area(hole) < 0.0
      expect hole.all(p => is_in_ring(shape.outer, p) or is_on_path(shape.outer, p))
    }

    filled = signed_area(shape.outer)
    area = filled + shape.holes.sum(hole => signed_area(hole))
    expect regions[i].area > 0.0 and (regions[i].area - area).abs() <= filled * 1e-14
  }
}

// Each region lies in its parent.
fn Drawing.expect_nesting(self) {
  lowest = @map.contours.first_items(1).flat_map(contour => contour.regions)
  expect (@map.gaps + lowest).all(region => region.parent is none)
  for rank in 1..@levels.size {
    parents = shapes_of(@map.contours[rank - 1].regions)
    for region in @map.contours[rank].regions {
      parent = parents[region.parent else panic("only the lowest level's have none")]
      expect path_of(region.outer).all(p => parent.covers(p))
    }
  }
}

fn Drawing.expect_rules(self) {
  @expect_rules_that_survive_thinning()
  @expect_samples_covered()
}

fn Drawing.expect_rules_that_survive_thinning(self) {
  expect @map.contours.map(contour => contour.level) == @levels
  @expect_no_repeats()
  @expect_limit_kept()
  @expect_true_ends()
  @expect_fine_gap_ends()
  @expect_complete_outlines()
  @expect_cut_offs_marked()
  @expect_outlines_apart()
  @expect_real_gaps()
  @expect_right_findings()
  @expect_misdrawn_listed()
  @expect_sound_rings()
  @expect_nesting()
}

test "the rules hold where every answer is random" (seed: u64) {
  var rng = random.new(seed)
  draw_noise(three_levels, 2, edit rng).expect_rules()
}

test "the rules hold for any number of levels" (seed: u64) {
  set_time_limit(120s)
  var rng = random.new(seed)
  draw_noise(random_levels(40, edit rng), 1, edit rng).expect_rules()
}

test "the rules hold in the finest cells, and in those of every size around them" (seed: u64) {
  set_time_limit(120s)
  var rng = random.new(seed)
  draw_deep_patch(edit rng).expect_rules()
}

test "the rules hold where a search depth leaves rims coarse" (seed: u64) {
  set_time_limit(120s)
  var rng = random.new(seed)
  draw_lakes(edit rng).expect_rules()
}

test "the rules hold however early a limit stops the map" (seed: u64) {
  set_time_limit(120s)
  var rng = random.new(seed)
  spare = rng.below(1 << rng.below(9))
  draw_noise(three_levels, 16, edit rng, spare).expect_rules()
  draw_deep_patch(edit rng, spare).expect_rules()
  draw_lakes(edit rng, spare).expect_rules()
}

test "the most levels stay apart in the smallest cell, where crossings are a tick from each other" {
  set_time_limit(120s)
  grid = Grid { west: 99_999_999, south: -100_000_000, spacing: 1, columns: 1, rows: 1 }
  peak = each(1000.0, 1e300, F64.infinity())
  corner = Point { x: 100_000_000.0, y: -100_000_000.0 }
  request = Request { grid, levels: List.filled_by(1000, i => F64(i + 1)), depth: 16 }
  drawing = Drawing.of(request, none, point => if point == corner { peak } else { 0.0 })

  expect drawing.map.contours.all(contour => contour.outlines.size == 1)
  drawing.expect_rules()
}

test "the loud ground, the quiet ground and the gaps add up to the map" (seed: u64) {
  var rng = random.new(seed)
  values =
    List.filled_by(17 * 17, _ => if rng.below(9) == 0 { F64.nan() } else { rng.float() - 0.4 })
  grid = Grid { west: 0, south: 0, spacing: 4, columns: 4, rows: 4 }

  // Turning the model upside down swaps loud with quiet, and leaves the cells as they were.
  maps = [1.0, -1.0].map(sign => {
    contours.draw(Request { grid, levels: [0.0], depth: 2, tolerance: 0.3 }, point => {
      sign * values[(point.y * 17.0 + point.x).to_int_clamped()]
    })
  })

  total = maps.sum(map => map.contours[0].area) + maps[0].gaps.sum(gap => gap.area)
  expect (total - 256.0).abs() < 1e-4
}

// ---- Thinning ----

// Draws the map again, and expects the model to be asked the same questions in the same order.
fn Drawing.thinned(self, thinning_distance: F64) -> Drawing {
  request = Request {
    grid: @grid,
    levels: @levels,
    depth: @depth,
    tolerance: @tolerance,
    addresses: @addresses,
    address_depth: @address_depth,
    margin: @margin,
    search_depth: @search_depth,
    limit: @limit,
    thinning_distance,
  }

  var answered = 0
  Recording { map, calls } = record(request, _ => {
    answered += 1
    @calls[answered - 1].value
  })

  expect bits_of(calls) == bits_of(@calls)
  Drawing { ..self, map }
}

// Returns where each kept point is in the unthinned path. They have to be in order, with both ends.
fn positions_in(unthinned: [Exact], kept: [Exact]) -> List<Size> {
  var positions: List<Size> = [0], at = 0
  for p in kept[1..] {
    at += 1
      + (unthinned[at + 1..].find(p) else panic("a point was moved, added or put out of order"))
    positions.push(at)
  }

  expect kept[0] == unthinned[0] and at == unthinned.size - 1
  positions
}

fn Drawing.outlines(self) -> List<Outline> { @map.contours.flat_map(contour => contour.outlines) }

// The pieces of the regions' rings that aren't part of an outline, for each ring.
fn ring_borders_of(contour: Contour) -> List<Set<Link>> {
  lines = Set.of(lines_of(contour.outlines))
  rings_of(contour.regions).map(ring => Set.of(links_of(ring).filter(link => not lines.has(link))))
}

// Nothing has changed but that points have gone, and each is close to the piece that replaces it.
fn Drawing.expect_thinning_of(self, unthinned: Drawing, distance: F64) {
  expect are_drawn_alike(NoiseMap { ..@map, contours: unthinned.map.contours }, unthinned.map)
  expect bits_of(@map.known) == bits_of(unthinned.map.known)

  for rank, contour in @map.contours {
    before = unthinned.map.contours[rank]
    expect contour.outlines.map(outline => (outline.start, outline.finish))
      == before.outlines.map(outline => (outline.start, outline.finish))
    for i, outline in contour.outlines {
      path = path_of(before.outlines[i].points)
      kept = positions_in(path, path_of(outline.points))
      for k in 1..kept.size {
        expect straying(path[kept[k - 1]..kept[k] + 1]) <= distance * (1.0 + 1e-14)
      }
    }

    expect ring_borders_of(contour) == ring_borders_of(before)
    expect contour.area == contour.regions.sum(region => region.area)
    expect contour.unthinned_area.bits() == before.area.bits()
    expect before.unthinned_area.bits() == before.area.bits()
    expect contour.regions.map(region => (region.holes.size, region.is_cut_off, region.parent))
      == before.regions.map(region => (region.holes.size, region.is_cut_off, region.parent))

    unthinned_rings = rings_of(before.regions)
    for i, ring in rings_of(contour.regions) {
      corners = unthinned_rings[i][..unthinned_rings[i].size - 1]
      expect ring[..ring.size - 1] == corners.filter(p => ring.has(p))
    }

    for address in @addresses {
      expect is_loud(address, contour.regions) == is_loud(address, before.regions)
    }
  }
}

fn without(point: Point, regions: [Region]) -> List<Region> {
  regions.map(region => {
    rings = ([region.outer] + region.holes).map(ring => {
      corners = ring[1..].filter(corner => corner != point)
      corners + [corners[0]]
    })

    Region { ..region, outer: rings[0], holes: rings[1..] }
  })
}

// No line crosses a rim, and no region has spread over a gap or let go of one.
fn Drawing.expect_clear_of_gaps(self, unthinned: Drawing) {
  rim = boundary_of(@map.gaps)
  for (a, c) in lines_of(@outlines()) {
    expect not rim.any(((from, to)) => do_clash(a, c, from, to))
  }

  for rank, contour in @map.contours {
    (after, before) = (shapes_of(contour.regions), shapes_of(unthinned.map.contours[rank].regions))
    for (p, _) in rim {
      expect after.find_where(shape => shape.covers(p))
        == before.find_where(shape => shape.covers(p))
    }
  }
}

// Takes three points in a row of an outline, and says whether a rule would be broken without the
// middle one.
fn Drawing.needs(self, bend: [Point], regions: [Region], links: [Link]) -> Bool {
  [a, b, c] = path_of(bend) else panic("a bend has three points")
  others = links.filter(link => link != (a, b) and link != (b, c))
  others.any(((from, to)) => do_clash(a, c, from, to))
    or others.any(((p, _)) => p != a and p != c and is_in_ring([a, b, c, a], p))
    or @addresses.any(home => is_loud(home, regions) != is_loud(home, without(bend[1], regions)))
}

fn Drawing.expect_no_point_to_spare(self, unthinned: Drawing, distance: F64) {
  links = borders_of(@grid, @map.gaps) + lines_of(@outlines())
  for rank, contour in @map.contours {
    for i, outline in contour.outlines {
      path = path_of(unthinned.map.contours[rank].outlines[i].points)
      kept = positions_in(path, path_of(outline.points))
      for k in 1..kept.size - 1 {
        expect straying(path[kept[k - 1]..kept[k + 1] + 1]) > distance * (1.0 - 1e-14)
          or @needs(outline.points[k - 1..k + 2], contour.regions, links)
      }
    }
  }
}

// The distance runs from far under the finest cell to more than the whole map.
fn Drawing.expect_rules_once_thinned(self, edit rng: random.Rng) {
  distance = F64(@grid.spacing) * 2.0.pow(3.0 - F64(@depth + 9) * rng.float())
  thinned = @thinned(distance)
  thinned.expect_rules_that_survive_thinning()
  thinned.expect_thinning_of(self, distance)
  thinned.expect_clear_of_gaps(self)
  thinned.expect_no_point_to_spare(self, distance)
}

test "thinning keeps the rules where every answer is random" (seed: u64) {
  set_time_limit(120s)
  var rng = random.new(seed)
  draw_noise(three_levels, 2, edit rng).expect_rules_once_thinned(edit rng)
  draw_noise(random_levels(12, edit rng), 1, edit rng).expect_rules_once_thinned(edit rng)
}

test "thinning keeps the rules among the finest cells, finished or not" (seed: u64, spare: u8?) {
  set_time_limit(120s)
  var rng = random.new(seed)
  draw_deep_patch(edit rng, spare.map(calls => Int(calls))).expect_rules_once_thinned(edit rng)
}

test "thinning keeps the rules beside gaps and cliffs, finished or not" (seed: u64, spare: u8?) {
  set_time_limit(120s)
  var rng = random.new(seed)
  draw_lakes(edit rng, spare.map(calls => Int(calls))).expect_rules_once_thinned(edit rng)
}

test "thinning keeps the band of an address on a line, or on one that it might draw" (seed: u64) {
  set_time_limit(120s)
  var rng = random.new(seed)

  // At depth 0, the addresses don't move the lines.
  grid = Grid { west: -2, south: -2, spacing: 1, columns: 4, rows: 3 }
  request = Request { grid, levels: [55.0, 65.0], margin: 2.0 }
  first = Drawing.of(request, none, _ => random_value(request.levels, 12, edit rng))
  addresses = first.outlines().map(outline => {
    at = rng.below(outline.points.size)
    (a, b) = (outline.points[at], outline.points[(at + rng.below(3)) % outline.points.size])
    Point { x: nudge((a.x + b.x) / 2.0, 0.1, edit rng), y: (a.y + b.y) / 2.0 }
  })

  Drawing
    .of(Request { ..request, addresses }, none, point => {
      first.calls.first_where(call => call.point == point)?.value
        else random_value(request.levels, 4, edit rng)
    })
    .expect_rules_once_thinned(edit rng)
}

test "thinning doesn't spread a region over a gap in the quiet ground beside it" (seed: u64) {
  set_time_limit(120s)
  var rng = random.new(seed)

  // The rim of a quiet bowl closes in as it's thinned.
  grid = Grid { west: -8, south: -8, spacing: 1, columns: 16, rows: 16 }
  Drawing
    .of(Request { grid, levels: [7.5] }, none, point => {
      if rng.chance(0.02) { F64.nan() } else { point.x.hypot(point.y) }
    })
    .expect_rules_once_thinned(edit rng)
}
