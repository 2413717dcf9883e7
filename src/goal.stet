// What a request asks of the cells: which need to be split, and how urgently.

import ./crossings { drawn_band }
import ./geometry { Point }
import ./levels { Levels }
import ./mesh { Cell, Depth }
import ./queue { Lane }

pub data Goal {
  levels: Levels,
  depth: Depth,
  search_depth: Depth,
  address_depth: Depth,
  tolerance: F64,
}

// An address, with the model's value there.
pub data Address { point: Point, value: F64 }

pub fn Goal.needs_split(self, cell: Cell, here: [Address]) -> Bool {
  cell.is_leaf() and (@wants_split(cell) or here.any(address => @wants_split_for(address, cell)))
}

fn Goal.wants_split_for(self, address: Address, cell: Cell) -> Bool {
  agrees = drawn_band(cell, address.point, @levels) == @levels.band_of(address.value)
  cell.is_coarser_than(if agrees { @address_depth } else { @depth })
}

fn Goal.wants_split(self, cell: Cell) -> Bool {
  if not cell.is_coarser_than(@depth) { return false }

  // Until a square's center is sampled, nothing says how much the model curves there.
  if cell.generation == 0 { return true }

  if not cell.is_coarser_than(@search_depth) and not has_line(cell, @levels) { return false }

  // A gap's rim is traced whatever the tolerance, since a large gap cell could hide a line.
  if cell.is_gap() { return is_on_gap_rim(cell) }

  // A saddle can be flat along both of a square's diagonals, so one miss isn't trusted.
  is_accurate = cell.generation >= 2 and estimated_error(cell) < @tolerance
  not is_accurate and is_near_level(cell, @levels)
}

// Takes a cell that needs to be split.
pub fn Goal.lane_of(self, cell: Cell) -> Lane {
  if not @wants_split(cell) { return :address }

  error = estimated_error(cell)
  if not has_line(cell, @levels) {
    return if error.is_finite() { :near_level } else { :rim }
  }

  // Across a cliff, the error stays at a quarter of its height or more.
  (low, high) = value_range(cell)
  if error < (high - low) / 5.0 { return :smooth_line }

  bands = cell.values().filter_map(value => @levels.band_of(value)).sorted()
  :rough_line(bands[0], bands[bands.size - 1])
}

// It's of the finest size, and yet has a line that isn't true to the tolerance.
pub fn Goal.is_short_of_depth(self, cell: Cell) -> Bool {
  not cell.is_coarser_than(@depth)
    and not cell.is_gap()
    and estimated_error(cell) >= @tolerance
    and has_line(cell, @levels)
}

pub fn is_on_gap_rim(cell: Cell) -> Bool {
  cell.is_gap() and not cell.values().all(value => value.is_nan())
}

// A gap's cell can have a line too. Its NaN corners are neither at a level nor under it.
fn has_line(cell: Cell, levels: Levels) -> Bool {
  claim result == has_crossed_side(cell, levels.values)

  values = cell.values()
  levels.values.any(
    level => values.any(value => value >= level) and values.any(value => value < level)
  )
}

pub spec fn has_crossed_side(cell: Cell, levels: [F64]) -> Bool {
  any level in levels {
    any side in cell.sides() {
      side.from.value < level <= side.to.value or side.to.value < level <= side.from.value
    }
  }
}

// It's infinite where there's no estimate.
pub fn estimated_error(cell: Cell) -> F64 {
  if cell.generation == 0 { return F64.infinity() }

  // On the rim of infinite ground, a sample can match its prediction and yet say nothing.
  [a, b, c] = cell.values()
  if cell.values().any(value => not value.is_finite()) and not a == b == c { return F64.infinity() }

  // A smooth model's error halves with each split.
  max(cell.miss, cell.earlier_miss / 2.0)
}

// A line may pass through a cell whose corners are all on one side of it, as at a lobe's tip.
fn is_near_level(cell: Cell, levels: Levels) -> Bool {
  (low, high) = value_range(cell)
  slack = 2.0 * estimated_error(cell)

  // A line needs ground that's under its level, since a value that equals a level reaches it.
  not slack.is_finite() or levels.values.any(level => low - slack < level <= high + slack)
}

// Returns the lowest and the highest of the corners' values.
fn value_range(cell: Cell) -> (F64, F64) {
  [a, b, c] = cell.values()
  (min(a, min(b, c)), max(a, max(b, c)))
}
