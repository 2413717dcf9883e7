// Decides where samples are worth taking.

import ./geometry { Point }
import ./goal { Address, Goal, estimated_error, has_crossed_side, is_on_gap_rim }
import ./grid { Grid }
import ./mesh { Cell, CellId, Mesh }
import ./queue { Queue }
import ./sampler { Sampler }

// Why a cell wasn't split.
pub type Reason =
  // It's of the finest size, isn't a gap and has a line, but its error isn't under the tolerance.
  | depth
  // It would have been split, and not just for a neighbor, but the limit ran out.
  | limit
  // It's a gap's cell that has a corner with a value, isn't of the finest size, and isn't listed
  // for the limit. It may hide a line, or a whole region.
  | search_depth

// A place where the map falls short of the request.
pub data CoarseCell {
  // They run counterclockwise, from the right angle.
  corners: [Point; 3],
  // The estimated error, in the model's unit. It's infinite where there's no estimate.
  error: F64,
  reason: Reason,
}

// Each gap's leaf that a line runs into has been split as often as the depth allows, or else is
// listed for the limit.
pub spec fn meets_gaps_finely(
  cells: [Cell],
  levels: [F64],
  depth: Int,
  coarse: [CoarseCell],
) -> Bool {
  every cell in cells {
    if cell.is_leaf() and cell.is_gap() and has_crossed_side(cell, levels) {
      cell.generation >= 2 * depth or is_left_for_limit(cell, coarse)
    }
  }
}

spec fn is_left_for_limit(cell: Cell, coarse: [CoarseCell]) -> Bool {
  any listed in coarse { listed.reason == :limit and listed.is_at(cell) }
}

spec fn CoarseCell.is_at(self, cell: Cell) -> Bool {
  @corners[0].is_at(cell.apex.spot)
    and @corners[1].is_at(cell.left.spot)
    and @corners[2].is_at(cell.right.spot)
}

// Each leaf that has corners with and without a value has been split as often as the depth allows,
// or else is listed.
pub spec fn lists_coarse_rims(cells: [Cell], depth: Int, coarse: [CoarseCell]) -> Bool {
  every cell in cells {
    if is_coarse_rim(cell, depth) {
      any listed in coarse { listed.is_at(cell) }
    }
  }
}

spec fn is_coarse_rim(cell: Cell, depth: Int) -> Bool {
  cell.is_leaf()
    and cell.generation < 2 * depth
    and any side in cell.sides() { side.from.value.is_nan() != side.to.value.is_nan() }
}

// A mesh, and those of its leaves that are left coarse.
pub data Refined { mesh: Mesh, coarse: List<CoarseCell> }

pub fn build_mesh(
  grid: Grid,
  goal: Goal,
  addresses: [Address],
  edit samples: Sampler,
  model: fn(Point) -> F64,
) -> Refined {
  claim before sampler.ask(point, _) { (old samples).is_new(point) }
  claim samples.follows(old samples)
  claim result.mesh.grid == grid
  claim meets_gaps_finely(result.mesh.cells, goal.levels.values, goal.depth, result.coarse)
  claim lists_coarse_rims(result.mesh.cells, goal.depth, result.coarse)
  claim samples.is_spent() or every listed in result.coarse { listed.reason != :limit }

  if samples.limit is not none {
    sample_worst_first(grid, goal, addresses, edit samples, model)
  }

  // The cells are made in one order, however the samples were come by, so that the same samples
  // always draw the same map.
  var mesh = Mesh.new(grid, edit samples, model), residents = move_in(addresses, mesh)
  var coarse = List<CoarseCell>(), unsearched = List<CellId>(), id = 0

  // New cells go at the end, so this reaches the halves of a neighbor that had to be split too.
  // That's how a narrow lobe is followed into cells whose own corners gave no sign of it, and how
  // an address is looked at again when a line has moved past it.
  while id < mesh.cells.size {
    invariant samples.follows(old samples)
    invariant id <= mesh.cells.size
      and meets_gaps_finely(mesh.cells[..id], goal.levels.values, goal.depth, coarse)
    invariant samples.is_spent() or every listed in coarse { listed.reason != :limit }
    invariant every i in 0..id {
      if is_coarse_rim(mesh.cells[i], goal.depth) {
        unsearched.has(i) or is_left_for_limit(mesh.cells[i], coarse)
      }
    }

    cell = mesh.cells[id]
    if cell.parent is some(parent) { move_into_halves(edit residents, parent, mesh) }
    if goal.needs_split(cell, residents.get(id) else []) {
      if not mesh.split(id, edit samples, model) { coarse.push(CoarseCell.of(cell, :limit)) }
    } else if goal.is_short_of_depth(cell) {
      coarse.push(CoarseCell.of(cell, :depth))
    } else if cell.is_coarser_than(goal.depth) and is_on_gap_rim(cell) {
      unsearched.push(id)
    }

    id += 1
  }

  // These wait until now, since a cell that the search passed over may yet be split for a neighbor.
  for done, passed in unsearched {
    invariant every i, cell in mesh.cells {
      if is_coarse_rim(cell, goal.depth) {
        unsearched[done..].has(i) or any listed in coarse { listed.is_at(cell) }
      }
    }

    cell = mesh.cells[passed]
    if cell.is_leaf() { coarse.push(CoarseCell.of(cell, :search_depth)) }
  }

  Refined { mesh, coarse }
}

// Takes the samples that the finished map needs, until the limit runs out. Their order mustn't
// depend on the limit or on what's known: that's what lets a later request retrace it, and go on.
fn sample_worst_first(
  grid: Grid,
  goal: Goal,
  addresses: [Address],
  edit samples: Sampler,
  model: fn(Point) -> F64,
) {
  claim before sampler.ask(point, _) { (old samples).is_new(point) }
  claim samples.follows(old samples)

  var mesh = Mesh.new(grid, edit samples, model), residents = move_in(addresses, mesh)
  var waiting = Queue.new(), id = 0
  loop {
    invariant samples.follows(old samples)

    if id == mesh.cells.size {
      worst = waiting.pop(other => mesh.cells[other].is_leaf()) else return
      if not mesh.split(worst, edit samples, model) { return }
    }

    cell = mesh.cells[id]
    if cell.parent is some(parent) { move_into_halves(edit residents, parent, mesh) }
    if goal.needs_split(cell, residents.get(id) else []) {
      if cell.generation > 0 {
        lane = goal.lane_of(cell)

        // Only a smooth line's error says how much a split will help. Otherwise, size does.
        urgency = if lane == :smooth_line { estimated_error(cell) } else { -F64(cell.generation) }
        waiting.push(id, lane, urgency)
      } else if not mesh.split(id, edit samples, model) {
        panic("the limit covers the squares' centers")
      }
    }

    id += 1
  }
}

fn CoarseCell.of(cell: Cell, reason: Reason) -> CoarseCell {
  corners = [cell.apex.spot.point(), cell.left.spot.point(), cell.right.spot.point()]
  CoarseCell { corners, error: estimated_error(cell), reason }
}

// The addresses in each cell. They stay with one that's split until its halves are reached.
type Residents = Map<CellId, List<Address>>

fn move_in(addresses: [Address], mesh: Mesh) -> Residents {
  var residents = Residents()
  for address in addresses {
    leaf = mesh.leaf_at(address.point) else continue
    residents.get_or_insert(leaf, []).push(address)
  }

  residents
}

fn move_into_halves(edit residents: Residents, parent: CellId, mesh: Mesh) {
  moving = residents.swap_remove(parent) else return
  for address in moving {
    residents.get_or_insert(mesh.half_at(parent, address.point), []).push(address)
  }
}
