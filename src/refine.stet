// Splits the cells that need it, which decides where samples are taken, and in what order.

import ./coarse { CoarseCell, Shortfall, has_gap_shortfalls, lists_coarse_rims, meets_gaps_finely }
import ./geometry { Point }
import ./goal { Address, Goal, estimated_error }
import ./grid { Grid }
import ./mesh { CellId, Mesh }
import ./queue { Queue }
import ./sampler { Sampler }

// A mesh, and those of its leaves that are left coarse.
pub data Refined { mesh: Mesh, coarse: List<CoarseCell> }

pub fn build_mesh(
  grid: Grid,
  goal: Goal,
  addresses: [Address],
  edit samples: Sampler,
  model: fn(Point) -> F64,
) -> Refined {
  claim before sampler.ask(point, _) { (old samples).is_new(point) }
  claim samples.follows(old samples)
  claim result.mesh.grid == grid
  claim meets_gaps_finely(result.mesh.cells, goal.levels.values, goal.depth, result.coarse)
  claim lists_coarse_rims(result.mesh.cells, goal.depth, result.coarse)
  claim samples.is_spent() or every listed in result.coarse { listed.reason != :limit }

  if samples.limit is not none {
    sample_worst_first(grid, goal, addresses, edit samples, model)
  }

  // The cells are made in one order, however the samples were come by, so that the same samples
  // always draw the same map.
  var mesh = Mesh.new(grid, edit samples, model), walk = Walk.new(mesh, addresses)
  var shortfalls = List<Shortfall>()
  while walk.next(mesh, goal) is some(Visit { id, needs_split }) {
    invariant samples.follows(old samples)
    invariant samples.is_spent() or every noted in shortfalls { noted.reason != :limit }
    invariant walk.reached <= mesh.cells.size
      and has_gap_shortfalls(shortfalls, mesh.cells[..walk.reached], goal)

    is_stopped = needs_split and not mesh.split(id, edit samples, model)
    reason = coarse.reason_for(mesh.cells[id], goal, is_stopped) else continue
    shortfalls.push(Shortfall { id, reason })
  }

  Refined { coarse: coarse.list(shortfalls, mesh.cells), mesh }
}

// Takes the samples that the finished map needs, until the limit runs out. Their order mustn't
// depend on the limit or on what's known: that's what lets a later request retrace it, and go on.
fn sample_worst_first(
  grid: Grid,
  goal: Goal,
  addresses: [Address],
  edit samples: Sampler,
  model: fn(Point) -> F64,
) {
  claim before sampler.ask(point, _) { (old samples).is_new(point) }
  claim samples.follows(old samples)

  var mesh = Mesh.new(grid, edit samples, model), walk = Walk.new(mesh, addresses)
  var waiting = Queue.new()
  loop {
    invariant samples.follows(old samples)

    while walk.next(mesh, goal) is some(Visit { id, needs_split }) {
      if not needs_split { continue }

      cell = mesh.cells[id]
      if cell.generation > 0 {
        lane = goal.lane_of(cell)

        // Only a smooth line's error says how much a split will help. Otherwise, size does.
        urgency = if lane == :smooth_line { estimated_error(cell) } else { -F64(cell.generation) }
        waiting.push(id, lane, urgency)
      } else if not mesh.split(id, edit samples, model) {
        panic("the limit covers the squares' centers")
      }
    }

    worst = waiting.pop(other => mesh.cells[other].is_leaf()) else return
    if not mesh.split(worst, edit samples, model) { return }
  }
}

// Goes through a growing mesh, and looks at each cell once. Stopping only loses nothing if both
// orders of sampling want the same cells split, so both get them from here.
//
// New cells go at the end, so it reaches the halves of a neighbor that had to be split too. That's
// how a narrow lobe is followed into cells whose own corners gave no sign of it, and how an address
// is looked at again when a line has moved past it.
type Walk {
  // How many cells it has looked at.
  reached: Size = 0,
  // The addresses in each cell. They stay with one that's split until its halves are reached.
  residents: Map<CellId, List<Address>> = Map(),
}

fn Walk.new(mesh: Mesh, addresses: [Address]) -> Walk {
  var walk = Walk {}
  for address in addresses {
    leaf = mesh.leaf_at(address.point) else continue
    walk.residents.get_or_insert(leaf, []).push(address)
  }

  walk
}

data Visit { id: CellId, needs_split: Bool }

// Returns none if there's no other cell until the mesh grows.
fn Walk.next(edit self, mesh: Mesh, goal: Goal) -> Visit? {
  id = @reached
  cell = try mesh.cells.get(id)
  @reached += 1
  if cell.parent is some(parent) { @move_into_halves(parent, mesh) }
  Visit { id, needs_split: goal.needs_split(cell, @residents.get(id) else []) }
}

fn Walk.move_into_halves(edit self, parent: CellId, mesh: Mesh) {
  moving = @residents.swap_remove(parent) else return
  for address in moving {
    @residents.get_or_insert(mesh.half_at(parent, address.point), []).push(address)
  }
}
