// Lists the cells where a map falls short of its request, and says why.

import ./geometry { Point }
import ./goal { Goal, estimated_error, has_crossed_side, is_on_gap_rim }
import ./mesh { Cell, CellId }

// Why a cell wasn't split.
pub type Reason =
  // It's of the finest size, isn't a gap and has a line, but its error isn't under the tolerance.
  | depth
  // It would have been split, and not just for a neighbor, but the limit ran out.
  | limit
  // It's a gap's cell that has a corner with a value, isn't of the finest size, and isn't listed
  // for the limit. It may hide a line, or a whole region.
  | search_depth

// A place where the map falls short of the request.
pub data CoarseCell {
  // They run counterclockwise, from the right angle.
  corners: [Point; 3],
  // The estimated error, in the model's unit. It's infinite where there's no estimate.
  error: F64,
  reason: Reason,
}

// A cell that fell short when it had its turn. It may yet be split for a neighbor.
pub data Shortfall { id: CellId, reason: Reason }

// Takes a cell that has had its turn, and whether the limit stopped its split.
pub fn reason_for(cell: Cell, goal: Goal, is_stopped: Bool) -> Reason? {
  if not cell.is_leaf() { return none }
  if is_stopped { return :limit }
  if goal.is_short_of_depth(cell) { return :depth }
  if cell.is_coarser_than(goal.depth) and is_on_gap_rim(cell) { return :search_depth }
  none
}

// Takes the mesh's cells once no more will be split, and lists those that still fall short.
pub fn list(shortfalls: [Shortfall], cells: [Cell]) -> List<CoarseCell> {
  claim every noted in shortfalls {
    if cells.get(noted.id) is some(cell) and cell.is_leaf() {
      any listed in result { listed.reason == noted.reason and listed.is_at(cell) }
    }
  }

  claim every listed in result {
    any noted in shortfalls { noted.reason == listed.reason }
  }

  var coarse = List<CoarseCell>()
  for Shortfall { id, reason } in shortfalls {
    cell = cells[id]
    if not cell.is_leaf() { continue }
    corners = [cell.apex.spot.point(), cell.left.spot.point(), cell.right.spot.point()]
    coarse.push(CoarseCell { corners, error: estimated_error(cell), reason })
  }

  // Those for the search depth come last, and the rest of the order is the mesh's.
  coarse.sort_by(listed => listed.reason == :search_depth)
  coarse
}

// Each of these cells that's a coarse one on a gap's rim has a shortfall, which is for the limit if
// a line runs into it.
pub spec fn has_gap_shortfalls(shortfalls: [Shortfall], cells: [Cell], goal: Goal) -> Bool {
  every id, cell in cells {
    if is_coarse_rim(cell, goal.depth) {
      any noted in shortfalls {
        noted.id == id
          and (noted.reason == :limit or not has_crossed_side(cell, goal.levels.values))
      }
    }
  }
}

// Each gap's leaf that a line runs into has been split as often as the depth allows, or else is
// listed for the limit.
pub spec fn meets_gaps_finely(
  cells: [Cell],
  levels: [F64],
  depth: Int,
  coarse: [CoarseCell],
) -> Bool {
  every cell in cells {
    if cell.is_leaf() and cell.is_gap() and has_crossed_side(cell, levels) {
      cell.generation >= 2 * depth or is_left_for_limit(cell, coarse)
    }
  }
}

spec fn is_left_for_limit(cell: Cell, coarse: [CoarseCell]) -> Bool {
  any listed in coarse { listed.reason == :limit and listed.is_at(cell) }
}

spec fn CoarseCell.is_at(self, cell: Cell) -> Bool {
  @corners[0].is_at(cell.apex.spot)
    and @corners[1].is_at(cell.left.spot)
    and @corners[2].is_at(cell.right.spot)
}

// Each leaf that has corners with and without a value has been split as often as the depth allows,
// or else is listed.
pub spec fn lists_coarse_rims(cells: [Cell], depth: Int, coarse: [CoarseCell]) -> Bool {
  every cell in cells {
    if is_coarse_rim(cell, depth) {
      any listed in coarse { listed.is_at(cell) }
    }
  }
}

spec fn is_coarse_rim(cell: Cell, depth: Int) -> Bool {
  cell.is_leaf()
    and cell.generation < 2 * depth
    and any side in cell.sides() { side.from.value.is_nan() != side.to.value.is_nan() }
}
