// Draws maps of random models, and checks where their samples are spent.

import contours { Grid, NoiseMap, Point, Request, Sample }
import random
import ./helpers {
  Place, Drawing, are_drawn_alike, at, bits_of, least_limit, outlines_of, place_of, places_of,
  questions, random_point, random_search_depth, record,
}

const grid = Grid { west: -32, south: -32, spacing: 16, columns: 4, rows: 4 }

// A smooth hill that's 60 dB at its top. It may be round, or so long that it's a ridge.
data Hill { top: Point, heading: F64, length: F64, width: F64 }

fn Hill.random(edit rng: random.Rng) -> Hill {
  degrees = if rng.chance(0.5) { F64(45 * rng.below(4)) } else { 180.0 * rng.float() }
  Hill {
    top: random_point(grid, edit rng),
    heading: degrees.to_radians(),
    length: if rng.chance(0.5) { F64.infinity() } else { 4.0 + 60.0 * rng.float() },
    width: 2.0 + 20.0 * rng.float(),
  }
}

fn Hill.noise_at(self, point: Point) -> F64 {
  (east, north) = (point.x - @top.x, point.y - @top.y)
  along = (east * @heading.cos() + north * @heading.sin()) / @length
  across = (north * @heading.cos() - east * @heading.sin()) / @width
  60.0 - 10.0 * (1.0 + along * along + across * across).log10()
}

fn random_request(levels: [F64], edit rng: random.Rng) -> Request {
  tolerance = if rng.chance(0.5) { 0.0 } else { rng.float() }
  depth = 1 + rng.below(4)
  Request { grid, levels, depth, tolerance, search_depth: random_search_depth(depth, edit rng) }
}

// A value that equals a level reaches it, so both levels have the same ground on each side.
test "a level that the model's values equal takes the same samples as one just under it" (
  seed: u64,
) {
  var rng = random.new(seed)
  hill = Hill.random(edit rng)
  level = F64(50 + rng.below(11))
  (tied, under) = ([level], [level - 0.001])
  request = random_request(tied, edit rng)
  expect questions(request, point => hill.noise_at(point).round())
    == questions(Request { ..request, levels: under }, point => hill.noise_at(point).round())
}

// These two give all eight ways to turn or flip a square.
type Mirror = east_to_west | diagonal

fn Mirror.image_of(self, point: Point) -> Point {
  match self {
    :east_to_west => Point { x: -point.x, y: point.y }
    :diagonal => Point { x: point.y, y: point.x }
  }
}

test "the same samples are taken, whichever way the airport faces" (seed: u64, mirror: Mirror) {
  var rng = random.new(seed)
  hill = Hill.random(edit rng)
  levels = [50.0 + 10.0 * rng.float()]
  request = random_request(levels, edit rng)
  mirrored = questions(request, point => hill.noise_at(mirror.image_of(point)))
  expect places_of(record(request, point => hill.noise_at(point)).calls)
    == Set.of(mirrored.map(point => place_of(mirror.image_of(point))))
}

// So no order of theirs can make a map slow.
test "the same cells are split in the same order, however the addresses are listed" (seed: u64) {
  var rng = random.new(seed)
  hill = Hill.random(edit rng)
  levels = [50.0 + 10.0 * rng.float()]
  var homes = List.filled_by(rng.below(40), _ => random_point(grid, edit rng))
  base = random_request(levels, edit rng)
  request = Request { ..base, address_depth: rng.below(base.depth + 1) }

  // The addresses themselves are asked about first.
  first = questions(Request { ..request, addresses: homes }, point => hill.noise_at(point))
  rng.shuffle(edit homes)
  second = questions(Request { ..request, addresses: homes }, point => hill.noise_at(point))
  expect first[homes.size..] == second[homes.size..]
}

// Every outline takes steps that fit in a cell of this size.
fn expect_fine_lines(map: NoiseMap, side: F64) {
  for outline in outlines_of(map) {
    for i in 1..outline.points.size {
      expect reach(outline.points[i - 1], outline.points[i]) <= side
    }
  }
}

fn reach(a: Point, b: Point) -> F64 { max((a.x - b.x).abs(), (a.y - b.y).abs()) }

fn side_at(depth: Int) -> F64 { F64(grid.spacing) / F64(1 << depth) }

test "with a tolerance of 0, every level's lines are in the finest cells" (seed: u64) {
  var rng = random.new(seed)
  hill = Hill.random(edit rng)
  levels = List.filled_by(1 + rng.below(5), i => 45.0 + 3.0 * (F64(i) + rng.float()))
  depth = rng.below(5)
  request = Request { grid, levels, depth, search_depth: random_search_depth(depth, edit rng) }

  // A plane is predicted exactly, and has to be split all the same.
  is_plane = rng.chance(0.25)
  map = contours.draw(request, p => if is_plane { 52.0 + p.x / 4.0 } else { hill.noise_at(p) })
  expect_fine_lines(map, side_at(request.depth))
}

test "a small ring is followed down to any depth" {
  depth = each(1..=16)
  radius = 1.7 * side_at(depth)
  map = contours.draw(Request { grid, levels: [-radius], depth }, point => -point.x.hypot(point.y))
  expect map.contours[0].outlines.size == 1
  expect_fine_lines(map, side_at(depth))
}

test "each address has cells of address_depth around it, or the finest if it's misdrawn" (
  seed: u64,
) {
  var rng = random.new(seed)
  hill = Hill.random(edit rng)
  homes = List.filled_by(rng.below(40), _ => random_point(grid, edit rng))
  depth = rng.below(9)
  request = Request {
    grid,
    levels: [55.0],
    depth,
    tolerance: 1.0,
    addresses: homes,
    address_depth: rng.below(depth + 1),
    search_depth: random_search_depth(depth, edit rng),
  }

  // Some homes are loud spots that no cell can show.
  spots = homes.filter(_ => rng.chance(0.2))
  Drawing { map, calls, .. } = record(request, point => {
    if spots.has(point) { 70.0 } else { hill.noise_at(point) }
  })

  for index, home in homes {
    side = side_at(if map.misdrawn.has(index) { depth } else { request.address_depth })
    expect calls[homes.size..].count(corner => reach(corner.point, home) <= side) >= 3
  }
}

// A hill that's cut off by a shore. Beyond it, the model has one value or none.
data Coast { hill: Hill, center: Point, radius: F64, sea: F64 }

fn Coast.random(edit rng: random.Rng) -> Coast {
  seas = [F64.nan(), F64.nan(), -F64.infinity(), F64.infinity(), 0.0, 100.0]
  Coast {
    hill: Hill.random(edit rng),
    center: random_point(grid, edit rng),
    radius: 30.0 * rng.float(),
    sea: seas[rng.below(seas.size)],
  }
}

fn Coast.noise_at(self, point: Point) -> F64 {
  is_at_sea = (point.x - @center.x).hypot(point.y - @center.y) < @radius
  if is_at_sea { @sea } else { @hill.noise_at(point) }
}

fn Coast.places(self, request: Request) -> Set<Place> {
  places_of(record(request, point => @noise_at(point)).calls)
}

test "a lower search depth samples no new place, and one equal to depth is the same as none" (
  seed: u64,
) {
  set_time_limit(120s)
  var rng = random.new(seed)
  coast = Coast.random(edit rng)
  levels = List.filled_by(rng.below(4), i => 48.0 + 4.0 * (F64(i) + rng.float()))
  homes = List.filled_by(rng.below(6), _ => random_point(grid, edit rng))
  base = random_request(levels, edit rng)
  request = Request {
    ..base,
    addresses: homes,
    address_depth: rng.below(base.depth + 1),
    search_depth: none,
  }

  places =
    List.filled_by(request.depth + 1, i => coast.places(Request { ..request, search_depth: i }))
  for i in 1..places.size { expect places[i].has_all(places[i - 1]) }

  full = Request { ..request, search_depth: request.depth }
  expect questions(full, p => coast.noise_at(p)) == questions(request, p => coast.noise_at(p))

  maps = [full, request].map(asked => contours.draw(asked, point => coast.noise_at(point)))
  expect are_drawn_alike(maps[0], maps[1]) and maps[0].samples == maps[1].samples
}

test "a search takes the samples of a map of that depth, and no more unless it finds a line" (
  seed: u64,
) {
  var rng = random.new(seed)
  coast = Coast.random(edit rng)
  level = 50.0 + 15.0 * rng.float()
  search_depth = 1 + rng.below(3)
  shallow = Request { grid, levels: [level], depth: search_depth, tolerance: rng.float() }
  values = record(shallow, point => coast.noise_at(point)).calls.map(call => call.value)
  is_crossed = values.any(value => value >= level) and values.any(value => value < level)

  depth = if is_crossed { 4 } else { 16 }
  searched = coast.places(Request { ..shallow, depth, search_depth })
  expect searched.has_all(coast.places(shallow))
  expect is_crossed or searched.size == values.size
}

// A coast and a request for it, with the map that it gets with no limit and nothing known.
data Job { coast: Coast, request: Request, whole: NoiseMap }

// Some are on the cells' corners, some are repeats, and some are off the map.
fn random_homes(edit rng: random.Rng) -> List<Point> {
  List.filled_by(rng.below(8), _ => if rng.chance(0.5) {
    random_point(grid, edit rng)
  } else {
    Point { x: F64(8 * rng.below(11) - 40), y: F64(8 * rng.below(11) - 40) }
  })
}

const job_levels = [48.3, 53.1, 57.7]

fn Job.random(homes: [Point], edit rng: random.Rng) -> Job {
  coast = Coast.random(edit rng)
  base = random_request(job_levels[rng.below(3)..], edit rng)
  request = Request { ..base, addresses: homes, address_depth: rng.below(base.depth + 1) }
  Job { coast, request, whole: contours.draw(request, point => coast.noise_at(point)) }
}

// Any share of the whole map's samples, in any order, and one that it has no use for.
fn Job.some_samples(self, edit rng: random.Rng) -> List<Sample> {
  share = [0.0, rng.float(), 0.95][rng.below(3)]
  var known = @whole.known.filter(_ => rng.chance(share))
  known.push(Sample { point: random_point(grid, edit rng), value: 99.0 })
  rng.shuffle(edit known)
  known
}

// Checks that the new samples which are handed back are the calls, so that a test can compare
// those.
fn Job.draw(self, known: [Sample], limit: Int?) -> NoiseMap {
  Drawing { map, calls, .. } =
    record(Request { ..@request, known, limit }, point => @coast.noise_at(point))

  expect bits_of(map.known) == bits_of(known + calls) and map.samples == calls.size
  expect places_of(map.known).size == map.known.size
  map
}

test "a limit of a and then of b makes the calls and draws the map of a + b" (seed: u64) {
  set_time_limit(120s)
  var rng = random.new(seed)
  homes = random_homes(edit rng)
  job = Job.random(homes, edit rng)
  known = job.some_samples(edit rng)
  a = least_limit(Request { ..job.request, known }) + rng.below(1 << rng.below(9))
  b = rng.below(1 << rng.below(9))

  first = job.draw(known, a)
  (second, at_once) = (job.draw(first.known, b), job.draw(known, a + b))
  expect bits_of(second.known) == bits_of(at_once.known) and are_drawn_alike(second, at_once)
}

test "a map is finished just when its limit covers what isn't known, and is then the whole map" (
  seed: u64,
) {
  set_time_limit(120s)
  var rng = random.new(seed)
  homes = random_homes(edit rng)
  job = Job.random(homes, edit rng)
  known = job.some_samples(edit rng)
  needed = job.whole.samples - (known.size - 1)

  map = job.draw(known, if rng.chance(0.3) { none } else { needed + rng.below(2) })
  expect map.is_finished and map.samples == needed and are_drawn_alike(map, job.whole)
  if needed > least_limit(Request { ..job.request, known }) {
    expect not job.draw(known, needed - 1).is_finished
  }
}

test "the least limit is the calls that a map with no lines would make" (seed: u64) {
  var rng = random.new(seed)
  homes = random_homes(edit rng)
  known = random_homes(edit rng).map(point => Sample { point, value: 0.0 })
  request = Request { grid, levels: [], depth: rng.below(3), addresses: homes, known }
  expect least_limit(request) == questions(request, _ => 0.0).size
}

test "a cell that's listed for the limit is split in the whole map, and one for depth isn't" (
  seed: u64,
) {
  set_time_limit(120s)
  var rng = random.new(seed)
  homes = random_homes(edit rng)
  job = Job.random(homes, edit rng)
  places = places_of(job.whole.known)

  for cell in job.draw([], least_limit(job.request) + rng.below(300)).coarse_cells {
    [_, a, b] = cell.corners
    is_split = places.has(place_of(at((a.x + b.x) / 2.0, (a.y + b.y) / 2.0)))
    match cell.reason {
      :limit => expect is_split
      :depth => expect job.whole.coarse_cells.has(cell)
      // Carrying on may split it for a neighbor.
      :search_depth => expect is_split or job.whole.coarse_cells.has(cell)
    }
  }
}
