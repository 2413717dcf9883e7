// Checks which requests are refused, and which problem is reported if there are several.

import contours { Grid, Problem, Request, Sample }
import ./helpers { airport, at, refusal, sample }

test "a bad request is refused before the model is called" {
  not_finite = each(F64.nan(), F64.infinity())
  expect refusal(Request { ..airport, grid: Grid { ..airport.grid, rows: 0 } }) == :bad_grid
  expect refusal(Request { ..airport, levels: [65.0, 55.0] }) == :bad_levels
  expect refusal(Request { ..airport, depth: each(-1, 17) }) == :bad_depth
  expect refusal(Request { ..airport, depth: 2, address_depth: each(-1, 3) }) == :bad_address_depth
  expect refusal(Request { ..airport, tolerance: each(-1.0, not_finite) }) == :bad_tolerance
  expect refusal(Request { ..airport, margin: each(-1.0, not_finite) }) == :bad_margin
  expect refusal(Request { ..airport, addresses: [at(0.0, 0.0), at(0.0, not_finite)] })
    == :bad_address(1)
}

test "a search depth is refused unless it's from 0 to depth" {
  expect refusal(Request {
    ..airport,
    depth: 10,
    search_depth: each(-1, 11, Int.min_value(), Int.max_value()),
  }) == :bad_search_depth

  expect refusal(Request { ..airport, depth: 0, search_depth: 1 }) == :bad_search_depth
}

test "a thinning distance is refused if it's negative or isn't finite" {
  thinning_distance = each(-1.0, -5e-324, F64.nan(), F64.infinity(), -F64.infinity())
  expect refusal(Request { ..airport, thinning_distance }) == :bad_thinning_distance
}

test "a known place that's given again with another value is refused" {
  no_value = sample(1.0, 1.0, F64.nan())
  last = each(sample(-0.0, 5.0, 71.0), sample(0.0, 5.0, F64.nan()), sample(1.0, 1.0, 70.0))
  request = Request { ..airport, known: [sample(0.0, 5.0, 70.0), no_value, no_value, last] }

  expect refusal(request) == :bad_known_sample(3)
}

test "a known place that isn't finite is refused, and the first fault of either kind is named" {
  odd = each(F64.nan(), F64.infinity(), -F64.infinity())
  nowhere = each(sample(odd, 0.0, 70.0), sample(0.0, odd, 70.0))
  (first, clash) = (sample(0.0, 5.0, 70.0), sample(0.0, 5.0, 71.0))

  expect refusal(Request { ..airport, known: [first, nowhere, clash] }) == :bad_known_sample(1)
  expect refusal(Request { ..airport, known: [first, clash, nowhere] }) == :bad_known_sample(1)
}

test "a limit that doesn't cover the corners, centers and addresses is refused" {
  expect refusal(Request { ..airport, limit: each(312, 0, -1, Int.min_value()) })
    == :limit_too_small(313)
  expect refusal(Request { ..airport, depth: 0, limit: 168 }) == :limit_too_small(169)

  homes = [at(900.0, 200.0), at(900.0, 200.0), at(500.0, 500.0), at(9000.0, 0.0)]
  expect refusal(Request { ..airport, addresses: homes, limit: 314 }) == :limit_too_small(315)
}

test "a known place is free, but saves nothing unless the limit had to cover it" {
  (x, y, depth, least) = each(
    (3000.0, 3000.0, 0, 168),
    (-0.0, -3000.0, 1, 312),
    (250.0, 250.0, 1, 312),
    (250.0, 250.0, 0, 169),
    (250.0, 500.0, 1, 313),
    (3500.0, 0.0, 1, 313),
    (5e-324, 0.0, 1, 313),
  )

  expect refusal(Request { ..airport, depth, known: [sample(x, y, 1.0)], limit: 0 })
    == :limit_too_small(least)
}

test "too small a limit for the largest grid is refused at once" {
  (start, count) = (-100_000_000, 200_000_000)
  grid = Grid { west: start, south: start, spacing: 1, columns: count, rows: count }
  expect refusal(Request { ..airport, grid, limit: 1000 })
    == :limit_too_small(80_000_000_400_000_001)
}

// Each problem is reported before those that follow it.
const problems_in_order: List<Problem> = [
  :bad_grid,
  :bad_levels,
  :bad_depth,
  :bad_address_depth,
  :bad_tolerance,
  :bad_margin,
  :bad_address(0),
  :bad_search_depth,
  :bad_thinning_distance,
  :bad_known_sample(1),
  :limit_too_small(313),
]

const descending = [65.0, 55.0]
const lost_address = [at(0.0, F64.nan())]
const clashing = [sample(0.0, 5.0, 70.0), sample(0.0, 5.0, 71.0)]
const misplaced = [sample(0.0, 5.0, 70.0), sample(F64.nan(), 0.0, 60.0)]

// A known sample can be at fault in two ways, so the caller chooses.
fn with_problem(request: Request, problem: Problem, bad_known: [Sample]) -> Request {
  match problem {
    :bad_grid => Request { ..request, grid: Grid { ..request.grid, rows: 0 } }
    :bad_levels => Request { ..request, levels: descending }
    :bad_depth => Request { ..request, depth: -1 }
    :bad_address_depth => Request { ..request, address_depth: 11 }
    :bad_tolerance => Request { ..request, tolerance: -1.0 }
    :bad_margin => Request { ..request, margin: -1.0 }
    :bad_address(_) => Request { ..request, addresses: lost_address }
    :bad_search_depth => Request { ..request, search_depth: 11 }
    :bad_thinning_distance => Request { ..request, thinning_distance: -1.0 }
    :bad_known_sample(_) => Request { ..request, known: bad_known }
    :limit_too_small(_) => Request { ..request, limit: 0 }
  }
}

test "of any set of problems, the first in their order is reported" {
  bad_known = each(clashing, misplaced)
  for chosen in 1..1 << problems_in_order.size {
    var request = airport, first: Problem? = none
    for i, problem in problems_in_order {
      if (chosen >> i) % 2 == 0 { continue }
      request = with_problem(request, problem, bad_known)
      first = first else problem
    }

    expect refusal(request) == first
  }
}
