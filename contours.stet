// Traces lines of equal noise through a model that's slow to compute.

pub module

import ./src/addresses
import ./src/coarse
import ./src/geometry
import ./src/goal { Address, Goal }
import ./src/grid
import ./src/levels { Levels }
import ./src/mesh { Depth }
import ./src/misdrawn
import ./src/refine { Refined }
import ./src/regions
import ./src/rings
import ./src/rules
import ./src/sampler { Sampler }
import ./src/thinning { Thinning }

pub type Point = geometry.Point
pub type Grid = grid.Grid
pub type Contour = regions.Contour
pub type Region = regions.Region
pub type Outline = rings.Outline
pub type End = rings.End
pub type Finding = addresses.Finding
pub type Verdict = addresses.Verdict
pub type Sample = sampler.Sample
pub type CoarseCell = coarse.CoarseCell
pub type Reason = coarse.Reason

pub data Request {
  grid: Grid,
  // The values that get lines, in ascending order.
  levels: [F64],
  // How many times a square's side may be halved, up to max_depth. 0 samples only the grid.
  depth: Int = 0,
  // Cells near a line are split until their estimated error is under this, in the model's unit.
  // With 0, they're all split as far as `depth` allows.
  tolerance: F64 = 0.0,
  // The places to classify.
  addresses: [Point] = [],
  // How many times the square around each address is halved, up to `depth`. Where the map
  // disagrees with an address's own value, it's split further whatever this says.
  address_depth: Int = 0,
  // An address is too close to call if its value is within this of a level. It can be farther by a
  // billionth of this, so that 55.1 is within 0.1 of 55, however those are rounded.
  margin: F64 = 0.0,
  // How finely to look where no line has been found, from 0 to `depth`. Past this, a cell is split
  // only if it has corners on both sides of a level, or a neighbor or an address needs it. Even 0
  // doesn't skip a square's center. Leaving it out is the same as giving `depth`.
  search_depth: Int? = none,
  // Each of these stands in for the model at exactly its place. They're usually an earlier map's
  // `known`, and are only good while the model is unchanged.
  known: [Sample] = [],
  // The most calls of the model to make. It has to cover the addresses, the grid's corners and, if
  // `depth` is 1 or more, the squares' centers, apart from those that are known. Leaving it out
  // means no limit, which isn't the same as giving 0.
  limit: Int? = none,
  // Outlines lose each point that they can while staying within this of all their points, in the
  // grid's unit. Regions and areas follow them, and no address is drawn in another band. With 0,
  // every point is kept.
  thinning_distance: F64 = 0.0,
}

pub data NoiseMap {
  // One for each level, in the request's order.
  contours: List<Contour>,
  // The ground that isn't drawn, because the model has no answer there or close by.
  gaps: List<Region>,
  // One for each address, in the request's order.
  findings: List<Finding>,
  // The indexes of the addresses that are too close to call, in ascending order.
  too_close: List<Size>,
  // The indexes of the addresses that have a band, but that the outlines put in another one, even
  // with the finest cells, or those that the limit left. Their findings are right, and the map is
  // too coarse there. They're in ascending order.
  misdrawn: List<Size>,
  // How many times the model was called.
  samples: Size,
  // The samples to bring to the next request: this one's in their order, each place once, and then
  // the new ones in the order of the calls.
  known: List<Sample>,
  // The cells where the map falls short of the request.
  coarse_cells: List<CoarseCell>,
  // It's true exactly when none of `coarse_cells` is listed for the limit.
  is_finished: Bool,
}

// What's wrong with a request.
pub type Problem =
  | bad_grid
  | bad_levels
  | bad_depth
  | bad_address_depth
  | bad_tolerance
  | bad_margin
  // This holds the address's index.
  | bad_address(Size)
  | bad_search_depth
  // This holds the index of the first known sample that's at fault.
  | bad_known_sample(Size)
  // This holds the least limit that would do.
  | limit_too_small(Int)
  | bad_thinning_distance

Problem is Shown {
  fn text(self) -> Text {
    match self {
      :bad_grid => "grid must have a positive spacing, columns and rows, and stay within "
        + "{geometry.max_coordinate} of the origin"
      :bad_levels =>
        "levels must be finite and strictly ascending, and at most {levels.max_levels} in number"
      :bad_depth => "depth must be from 0 to {mesh.max_depth}"
      :bad_address_depth => "address_depth must be from 0 to depth"
      :bad_tolerance => "tolerance must be finite and not negative"
      :bad_margin => "margin must be finite and not negative"
      :bad_address(index) => "address {index} must have finite coordinates"
      :bad_search_depth => "search_depth must be from 0 to depth"
      :bad_known_sample(index) => "known sample {index} must have finite coordinates, and the same "
        + "value as any earlier one at its place"
      :limit_too_small(least) => "limit must be at least {least}"
      :bad_thinning_distance => "thinning_distance must be finite and not negative"
    }
  }
}

// Says what's wrong, in a sentence for a person.
export fn describe(problem: Problem) -> Text { "{problem}" }

// Makes a map. `model` returns the noise at a point, or NaN where it has no answer. It's called at
// most once for each point, never for a known one or past the limit, and not at all if the request
// is refused.
export fn draw(request: Request, model: fn(Point) -> F64) -> NoiseMap fails Problem {
  // A request is refused exactly when it isn't acceptable, or its limit is under the least.
  claim (succeeds or fails :limit_too_small(_)) == is_acceptable(request)
  claim if fails :limit_too_small(least) { request.limit is some(limit) and limit < least }

  // Each address has a verdict that follows from its value.
  claim if succeeds {
    result.findings.size == request.addresses.size and every finding in result.findings {
      addresses.is_right(finding, request.levels, request.margin)
    }
  }

  claim if succeeds {
    addresses.lists_close_calls(result.too_close, result.findings)
  }

  // That value is the one that was known for the address itself, or that the model returned for it.
  claim if succeeds {
    every index, finding in result.findings {
      is_own_value(request.addresses[index], finding.value, request.known)
    }
  }

  // The model is never asked about a place twice, and not at all if the request is refused.
  claim before sampler.ask(point, _) {
    every sampler.ask(earlier, _) returned _ { not sampler.is_same_place(earlier, point) }
  }

  claim if succeeds { result.samples == sampler.ask.calls.size } else { sampler.ask never called }

  // Nor is it asked about a known place.
  claim before sampler.ask(point, _) {
    every sample in request.known { not sampler.is_same_place(sample.point, point) }
  }

  // The limit is never passed, and a map is only unfinished if it has spent the whole of one.
  claim if succeeds and request.limit is some(limit) { result.samples <= limit }
  claim if succeeds {
    result.is_finished or (request.limit is some(limit) and result.samples == limit)
  }

  claim if succeeds {
    result.is_finished == every cell in result.coarse_cells { cell.reason != :limit }
  }

  // Every outline closes, or ends on the map's edge or on the rim of one of the map's gaps.
  claim if succeeds {
    every contour in result.contours {
      every outline in contour.outlines {
        rules.closes_or_stops(outline, request.grid, result.gaps)
      }
    }
  }

  // Whatever the search depth, a gap's cell that a line runs into is split to the full depth, or is
  // listed for the limit.
  claim if succeeds {
    every regions.contours(drawn_from, _, _) returned _ {
      coarse.meets_gaps_finely(drawn_from.cells, request.levels, request.depth, result.coarse_cells)
    }
  }

  // A gap's cell that has a corner with a value is split to the full depth, or is listed.
  claim if succeeds {
    every regions.contours(drawn_from, _, _) returned _ {
      coarse.lists_coarse_rims(drawn_from.cells, request.depth, result.coarse_cells)
    }
  }

  // Outlines for different levels never cross or touch.
  claim if succeeds {
    every high in 0..result.contours.size {
      every low in 0..high {
        rules.stay_apart(result.contours[low], result.contours[high])
      }
    }
  }

  // Each level has a contour, and a region that isn't cut off has an outline all the way around.
  claim if succeeds {
    result.contours.size == request.levels.size and every rank, contour in result.contours {
      identical(contour.level, request.levels[rank])
        and every region in contour.regions { region.is_cut_off or contour.encloses(region) }
    }
  }

  // The contours are handed on whole, and `regions.contours` claims that they leave out no line,
  // or if they're thinned, that they pass within the request's distance of each.
  claim if succeeds {
    any regions.contours(_, _, thinned_by) returned drawn {
      identical(drawn, result.contours) and thinned_by.distance == request.thinning_distance
    }
  }

  var (goal, samples) = accept_or_refuse(request)
  sampled = sample_addresses(request.addresses, edit samples, model)
  findings = sampled.map(address => addresses.classify(address.value, goal.levels, request.margin))
  Refined { mesh: cells, coarse: coarse_cells } =
    refine.build_mesh(request.grid, goal, sampled, edit samples, model)
  gaps = regions.gaps(cells)
  contours = regions.contours(cells, goal.levels, Thinning {
    distance: request.thinning_distance,
    grid: request.grid,
    addresses: request.addresses,
    gap_corners: regions.corners_of(gaps),
  })

  proof {
    regions.outlines_close_or_stop(cells, goal.levels, contours, gaps, request.thinning_distance)
    regions.contours_enclose_uncut_regions(cells, goal.levels, contours, request.thinning_distance)
  }

  NoiseMap {
    contours,
    gaps,
    too_close: addresses.close_calls(findings),
    misdrawn: misdrawn.find(request.addresses, findings, cells, goal.levels),
    findings,
    samples: samples.count(),
    known: samples.all(),
    is_finished: coarse_cells.all(cell => cell.reason != :limit),
    coarse_cells,
  }
}

spec fn is_acceptable(request: Request) -> Bool {
  Grid { west, south, spacing, columns, rows } = request.grid
  spacing > 0
    and columns > 0
    and rows > 0
    and min(west, south) >= -100_000_000
    and max(west + columns * spacing, south + rows * spacing) <= 100_000_000
    and request.levels.size <= 1000
    and levels.are_ascending(request.levels)
    and 0 <= request.address_depth <= request.depth <= 16
    and (request.search_depth is not some(given) or 0 <= given <= request.depth)
    and 0.0 <= request.tolerance < F64.infinity()
    and 0.0 <= request.margin < F64.infinity()
    and 0.0 <= request.thinning_distance < F64.infinity()
    and every point in request.addresses { point.x.is_finite() and point.y.is_finite() }
    and sampler.are_consistent(request.known)
}

spec fn is_own_value(point: Point, value: F64, known: [Sample]) -> Bool {
  sampler.was_given(point, value, known) or sampler.was_answered(point, value)
}

// Every refusal is made here, and the first problem that's found is the one that's reported. The
// sampler that it returns holds the known samples.
fn accept_or_refuse(request: Request) -> (Goal, Sampler) fails Problem {
  claim (succeeds or fails :limit_too_small(_)) == is_acceptable(request)
  claim if fails :limit_too_small(least) { request.limit is some(limit) and limit < least }
  claim if succeeds and request.limit is some(limit) { limit >= 0 }
  claim if succeeds {
    (goal, samples) = result
    goal.depth == request.depth
      and identical(goal.levels.values[..], request.levels)
      and samples.is_made_of(request.known)
      and samples.count() == 0
      and samples.limit == request.limit
  }

  if not request.grid.is_valid() { fail :bad_grid }
  scale = Levels.of(request.levels) else fail :bad_levels
  depth = Depth.of(request.depth) else fail :bad_depth
  if not 0 <= request.address_depth <= depth { fail :bad_address_depth }
  if not is_amount(request.tolerance) { fail :bad_tolerance }
  if not is_amount(request.margin) { fail :bad_margin }
  if request.addresses.find_where(point => not point.is_finite()) is some(index) {
    fail :bad_address(index)
  }

  search_depth = request.search_depth else depth
  if not 0 <= search_depth <= depth { fail :bad_search_depth }
  if not is_amount(request.thinning_distance) { fail :bad_thinning_distance }

  var samples = Sampler.new(request.limit)
  for index, sample in request.known {
    invariant samples.is_made_of(request.known[..index])

    if not samples.add(sample) { fail :bad_known_sample(index) }
  }

  if request.limit is some(limit) {
    least = least_limit(request, samples)
    if limit < least { fail :limit_too_small(least) }
  }

  goal = Goal {
    levels: scale,
    depth,
    search_depth,
    address_depth: request.address_depth,
    tolerance: request.tolerance,
  }

  (goal, samples)
}

fn is_amount(number: F64) -> Bool { number.is_finite() and number >= 0.0 }

// Counts the calls that no map can do without.
fn least_limit(request: Request, known: Sampler) -> Int {
  new_addresses = known.missing(request.addresses)
  paid_for = known.all().map(sample => sample.point) + new_addresses
  new_addresses.size + grid.count_places(request.grid, request.depth > 0, paid_for)
}

fn sample_addresses(
  points: [Point],
  edit samples: Sampler,
  model: fn(Point) -> F64,
) -> List<Address> {
  proved require every point in points { point.is_finite() }

  claim before sampler.ask(point, _) { (old samples).is_new(point) }
  claim samples.follows(old samples)
  claim result.size == points.size and every index, address in result {
    identical(address.point, points[index])
      and ((old samples).has(points[index], address.value)
        or sampler.was_answered(points[index], address.value))
  }

  var sampled = List<Address>()
  for done, point in points {
    invariant samples.follows(old samples) and samples.has_only_answers_since(old samples)
    invariant sampled.size == done and every index, address in sampled {
      identical(address.point, points[index])
        and ((old samples).has(points[index], address.value)
          or sampler.was_answered(points[index], address.value))
    }

    sampled.push(Address { point, value: samples.value_at(point, model) })
  }

  sampled
}
