// Floods the mesh's leaves into connected patches of one kind of ground, and finds their rings.

part proofs/patches

import ./crossings { Segment, is_line_of, line_through, loud_part }
import ./geometry { Spot, has_link }
import ./levels { Level }
import ./mesh { Cell, CellId, Mesh, Side, look_across, look_back }
import ./proofs/plane { is_on }
import ./rings { Border, Edge, Outline, Ring, have_edge, square_units }

// The kind of ground that's being gathered. What a cell has of it is always in one piece.
pub type Ground = gaps | at_least(Level)

fn Ground.is_in(self, cell: Cell) -> Bool {
  match self {
    :gaps => cell.is_gap()
    :at_least(level) => not cell.is_gap() and cell.values().any(value => level.is_reached_by(value))
  }
}

fn Ground.part_of(self, side: Side) -> Segment? {
  match self {
    :gaps => Segment { from: side.from.spot, to: side.to.spot }
    :at_least(level) => loud_part(side, level)
  }
}

// For each cell, the index of the patch that has its ground.
pub type Owners = List<Size?>

pub fn no_owners(mesh: Mesh) -> Owners { List.filled(mesh.cells.size, none) }

// A region's boundary, and one of its cells.
pub data Patch { rings: List<Ring>, seed: CellId }

pub fn find_patches(mesh: Mesh, ground: Ground, edit owners: Owners) -> List<Patch> {
  proved require owners.size == mesh.cells.size and every owner in owners { owner is none }

  claim are_all_patches(result, mesh, ground)

  var patches = List<Patch>()
  for seed, cell in mesh.cells {
    invariant every edge: Edge {
      if is_in_patches(patches, edge) { ground.has_edge(mesh, edge) }
    }

    invariant every id in 0..seed {
      if ground.has_leaf(mesh.cells[id]) { owners[id] is not none }
    }

    invariant every id, owner in owners {
      every edge: Edge {
        if owner is not none and ground.has_edge_in(mesh, id, edge) { is_in_patches(patches, edge) }
      }
    }

    if cell.is_leaf() and owners[seed] is none and ground.is_in(cell) {
      owners[seed] = patches.size
      patches.push(Patch { rings: rings.join(flood(mesh, ground, seed, edit owners)), seed })
    }
  }

  patches
}

// Gives the seed's owner each cell that its ground reaches, and returns the edges around it.
fn flood(mesh: Mesh, ground: Ground, seed: CellId, edit owners: Owners) -> List<Edge> {
  proved require seed < mesh.cells.size == owners.size and ground.has_leaf(mesh.cells[seed])
  proved require owners[seed] is not none

  claim owners.size == mesh.cells.size
    and every id, owner in old owners { owner is none or owners[id] is not none }
  claim every edge in result { ground.has_edge(mesh, edge) }
  claim every id, owner in owners {
    if id == seed or (owner is not none and (old owners)[id] is none) {
      ground.is_traced(mesh, id, result)
    }
  }

  var edges = List<Edge>(), pending: List<CellId> = [seed]
  while pending.pop() is some(id) {
    invariant owners.size == mesh.cells.size
      and every i, owner in old owners { owner is none or owners[i] is not none }
    invariant every i in pending { i < mesh.cells.size and ground.has_leaf(mesh.cells[i]) }
    invariant every edge in edges { ground.has_edge(mesh, edge) }
    invariant every i, owner in owners {
      if i == seed or (owner is not none and (old owners)[i] is none) {
        pending.has(i) or ground.is_traced(mesh, i, edges)
      }
    }

    cell = mesh.cells[id]
    if ground is :at_least(level) and line_through(cell, level) is some(line) {
      edges.push(edge_along(line, :line))
    }

    prove every edge: Edge {
      if ground.stops_inside(cell, edge) {
        edges.has(edge) and ground.has_edge_in(mesh, id, edge) and ground.has_edge(mesh, edge)
      }
    }

    for done, side in cell.sides() {
      invariant owners.size == mesh.cells.size
        and every i, owner in old owners { owner is none or owners[i] is not none }
      invariant every i in pending { i < mesh.cells.size and ground.has_leaf(mesh.cells[i]) }
      invariant every edge in edges { ground.has_edge(mesh, edge) }
      invariant every i, owner in owners {
        if i != id and (i == seed or (owner is not none and (old owners)[i] is none)) {
          pending.has(i) or ground.is_traced(mesh, i, edges)
        }
      }

      invariant every edge: Edge {
        if ground.stops_inside(cell, edge) { edges.has(edge) }
      }

      invariant every k in 0..done {
        every edge: Edge {
          if ground.stops_at(mesh, cell, cell.sides()[k], edge) { edges.has(edge) }
        }
      }

      proof look_across(mesh, id, side)
      prove every edge: Edge {
        if ground.stops_at(mesh, cell, side, edge) {
          ground.has_edge_in(mesh, id, edge) and ground.has_edge(mesh, edge)
        }
      }

      part = ground.part_of(side) else continue
      match mesh.across(side) {
        none => edges.push(edge_along(part, :map_edge))
        some(next) if mesh.cells[next].is_gap() != cell.is_gap() =>
          edges.push(edge_along(part, :gap))
        some(next) => if owners[next] is none {
          owners[next] = owners[seed]
          pending.push(next)
        }
      }
    }
  }

  edges
}

fn edge_along(segment: Segment, border: Border) -> Edge {
  Edge { from: segment.from, to: segment.to, border }
}

pub fn Patch.outlines(self) -> List<Outline> {
  claim are_stretches_of(result, @rings)

  var outlines = List<Outline>()
  for ring in @rings { outlines.append(ring.outlines()) }

  outlines
}

pub fn Patch.area(self) -> F64 { square_units(@rings.sum(ring => ring.double_area())) }

pub fn area_of(patches: [Patch]) -> F64 { patches.sum(patch => patch.area()) }
