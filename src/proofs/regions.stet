// Proves that the rings of the regions have each edge of their ground, and no others.

part of regions

spec fn Ground.has_leaf(self, cell: Cell) -> Bool { cell.is_leaf() and @is_in(cell) }

spec fn Ground.has_line(self, cell: Cell, edge: Edge) -> Bool {
  self is :at_least(level)
    and edge.border == :line
    and line_through(cell, level) == Segment { from: edge.from, to: edge.to }
}

// The edge is the ground's part of this side, and what's beyond it is off the map or across a rim.
spec fn Ground.stops_at(self, mesh: Mesh, cell: Cell, side: Side, edge: Edge) -> Bool {
  @part_of(side) == Segment { from: edge.from, to: edge.to } and match mesh.across(side) {
    none => edge.border == :map_edge
    some(next) =>
      edge.border == :gap and next < mesh.cells.size and mesh.cells[next].is_gap() != cell.is_gap()
  }
}

// The edge is part of the ground's boundary, and is in this cell.
spec fn Ground.has_edge_in(self, mesh: Mesh, id: Int, edge: Edge) -> Bool {
  opaque
  mesh.cells.get(id) is some(cell)
    and @has_leaf(cell)
    and (@has_line(cell, edge) or any side in cell.sides() { @stops_at(mesh, cell, side, edge) })
}

spec fn Ground.has_edge(self, mesh: Mesh, edge: Edge) -> Bool {
  any id in 0..mesh.cells.size { @has_edge_in(mesh, id, edge) }
}

spec fn Ground.is_traced(self, mesh: Mesh, id: Int, edges: [Edge]) -> Bool {
  every edge: Edge {
    if @has_edge_in(mesh, id, edge) { edges.has(edge) }
  }
}

spec fn is_in_patches(patches: [Patch], edge: Edge) -> Bool {
  any patch in patches { have_edge(patch.rings, edge) }
}

spec fn are_all_patches(patches: [Patch], mesh: Mesh, ground: Ground) -> Bool {
  every edge: Edge { is_in_patches(patches, edge) == ground.has_edge(mesh, edge) }
}
