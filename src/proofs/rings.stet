// Steps toward the claims on `join` and `Ring.outlines`.

part of rings

spec fn is_by_start(unused: Map<Spot, List<Edge>>) -> Bool {
  every spot, edges in unused {
    every edge in edges { edge.from == spot }
  }
}

spec fn is_unused(unused: Map<Spot, List<Edge>>, edge: Edge) -> Bool {
  unused.get(edge.from) is some(edges) and edges.has(edge)
}

// Counts on into a second time around the ring.
spec fn Ring.edge_at(self, position: Int) -> Edge {
  @edges.get(position) else @edges.get(position - @edges.size) else @edges[0]
}

proof fn stretch_is_an_outline(ring: Ring, after: Int, stretch: [Edge], outline: Outline) {
  require after >= 0, stretch.size > 0, after + stretch.size + 1 < 2 * ring.edges.size
  require every i, edge in stretch { edge.border == :line and edge == ring.edge_at(after + 1 + i) }
  require outline.start.is_at(ring.edge_at(after).border)
  require outline.finish.is_at(ring.edge_at(after + stretch.size + 1).border)
  require is_path_along(outline.points, stretch)

  claim outline.is_stretch_of(ring)
  claim every edge in stretch { has_link(outline.points, edge.from, edge.to) }
}
