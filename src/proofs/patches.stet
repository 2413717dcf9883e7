// Proves that the patches' rings have each edge of their ground and no others, and that each edge
// is what its border says.

part of patches

spec fn Ground.has_leaf(self, cell: Cell) -> Bool { cell.is_leaf() and @is_in(cell) }

// The edge is the level's line through the cell.
spec fn Ground.stops_inside(self, cell: Cell, edge: Edge) -> Bool {
  self is :at_least(level)
    and edge.border == :line
    and line_through(cell, level) returns _
    and line_through(cell, level) == Segment { from: edge.from, to: edge.to }
}

// The edge is the ground's part of this side, and what's beyond it is off the map or across a rim.
spec fn Ground.stops_at(self, mesh: Mesh, cell: Cell, side: Side, edge: Edge) -> Bool {
  @part_of(side) returns _
    and @part_of(side) == Segment { from: edge.from, to: edge.to }
    and match mesh.across(side) {
      none => edge.border == :map_edge
      some(next) => edge.border == :gap
        and next < mesh.cells.size
        and mesh.cells[next].is_gap() != cell.is_gap()
    }
}

// The edge is part of the ground's boundary, and is in this cell.
pub spec fn Ground.has_edge_in(self, mesh: Mesh, id: Int, edge: Edge) -> Bool {
  opaque
  mesh.cells.get(id) is some(cell)
    and @has_leaf(cell)
    and (@stops_inside(cell, edge)
      or any side in cell.sides() { @stops_at(mesh, cell, side, edge) })
}

pub spec fn Ground.has_edge(self, mesh: Mesh, edge: Edge) -> Bool {
  any id in 0..mesh.cells.size { @has_edge_in(mesh, id, edge) }
}

spec fn Ground.is_traced(self, mesh: Mesh, id: Int, edges: [Edge]) -> Bool {
  every edge: Edge {
    if @has_edge_in(mesh, id, edge) { edges.has(edge) }
  }
}

pub spec fn is_in_patches(patches: [Patch], edge: Edge) -> Bool {
  any patch in patches { have_edge(patch.rings, edge) }
}

pub spec fn are_all_patches(patches: [Patch], mesh: Mesh, ground: Ground) -> Bool {
  every edge: Edge { is_in_patches(patches, edge) == ground.has_edge(mesh, edge) }
}

spec fn are_stretches_of(outlines: [Outline], rings: [Ring]) -> Bool {
  (every outline in outlines {
    any ring in rings { outline.is_stretch_of(ring) }
  })
    and every edge: Edge {
      if edge.border == :line and have_edge(rings, edge) {
        any outline in outlines { has_link(outline.points, edge.from, edge.to) }
      }
    }
}

pub spec fn is_on_border(mesh: Mesh, border: Border, spot: Spot) -> Bool {
  match border {
    :line => false
    :map_edge => mesh.grid.is_along_edge(spot, spot)
    :gap => any rim: Edge {
      Ground.gaps.has_edge(mesh, rim) and is_on(rim.from, spot, rim.to)
    }
  }
}

pub spec fn is_true_edge(mesh: Mesh, level: Level, edge: Edge) -> Bool {
  if edge.border == :line {
    is_line_of(mesh, level, Segment { from: edge.from, to: edge.to })
  } else {
    is_on_border(mesh, edge.border, edge.from) and is_on_border(mesh, edge.border, edge.to)
  }
}

proof fn edge_is_true(mesh: Mesh, level: Level, id: Int, edge: Edge) {
  require Ground.at_least(level).has_edge_in(mesh, id, edge)

  claim is_true_edge(mesh, level, edge)

  cell = mesh.cells[id]
  prove every side in cell.sides() {
    if Ground.at_least(level).stops_at(mesh, cell, side, edge) { is_true_edge(mesh, level, edge) }
  } by {
    look_across(mesh, id, side)
    prove is_on(side.to.spot, edge.from, side.from.spot)
      and is_on(side.to.spot, edge.to, side.from.spot)
    if mesh.across(side) is some(next) {
      look_across(mesh, next, side.reversed())
      look_back(mesh, id, side)
      rim = Edge { from: side.to.spot, to: side.from.spot, border: :gap }
      prove Ground.gaps.stops_at(mesh, mesh.cells[next], side.reversed(), rim)
      prove Ground.gaps.has_edge_in(mesh, next, rim)
    }
  }
}

pub proof fn edges_are_true(mesh: Mesh, level: Level, patches: [Patch]) {
  require are_all_patches(patches, mesh, :at_least(level))

  claim every edge: Edge {
    if is_in_patches(patches, edge) { is_true_edge(mesh, level, edge) }
  }

  prove every edge: Edge {
    every id in 0..mesh.cells.size {
      if Ground.at_least(level).has_edge_in(mesh, id, edge) { is_true_edge(mesh, level, edge) }
    }
  } by {
    edge_is_true(mesh, level, id, edge)
  }
}
