// Steps toward the claim that thinning keeps lines apart.

part of thinning

spec fn have_same_wholes(rings: [ThinRing], earlier: [ThinRing]) -> Bool {
  rings.size == earlier.size and every i, ring in rings {
    identical(ring.whole, earlier[i].whole) and identical(ring.distance, earlier[i].distance)
  }
}

spec fn has_kept_corners(kept: SpotTree<CornerId>, rings: [ThinRing]) -> Bool {
  every id: CornerId {
    if rings.get(id.ring) is some(thin) and thin.edge_at(id.corner) is some(edge) {
      kept.has(Entry { spot: edge.from, item: id })
    }
  }
}

spec fn are_still_apart(one: ThinRing, other: ThinRing) -> Bool {
  opaque
  every i: Int {
    every j: Int {
      if one.edge_at(i) is some(a) and other.edge_at(j) is some(b) { are_apart(a, b) }
    }
  }
}

spec fn are_kept_apart(rings: [ThinRing]) -> Bool {
  opaque
  every i, one in rings {
    every j, other in rings {
      if i != j and one.whole.is_apart_from(other.whole) { are_still_apart(one, other) }
    }
  }
}

spec fn is_clear_of(ring: ThinRing, a: Spot, b: Spot, c: Spot) -> Bool {
  every corner: Size {
    if ring.edge_at(corner) is some(edge) { not is_swept(a, b, c, edge.from) }
  }
}

spec fn sweeps_no_other_ring(rings: [ThinRing], ring: Int, a: Spot, b: Spot, c: Spot) -> Bool {
  every i, other in rings { i == ring or is_clear_of(other, a, b, c) }
}

spec fn is_bend_at(ring: ThinRing, bend: Bend, a: Spot, b: Spot, c: Spot) -> Bool {
  ring.edge_at(bend.before) == Edge { from: a, to: b, border: :line }
    and ring.edge_at(bend.corner) == Edge { from: b, to: c, border: :line }
}

proof fn whole_rings_are_kept_apart(rings: [ThinRing]) {
  require every ring in rings {
    every corner: Int { ring.edge_at(corner) == ring.whole.edges.get(corner) }
  }

  claim are_kept_apart(rings)
}

proof fn either_ring_may_be_first(one: ThinRing, other: ThinRing) {
  require are_still_apart(one, other)

  claim are_still_apart(other, one)

  prove every i: Int {
    every j: Int {
      if one.edge_at(i) is some(a) and other.edge_at(j) is some(b) { are_apart(b, a) }
    }
  } by {
    if one.edge_at(i) is some(p)
        and other.edge_at(j) is some(q)
        and p.border == :line
        and q.border == :line {
      order_is_ignored(p.from, p.to, q.from, q.to)
    }
  }
}

proof fn dropping_keeps_two_apart(
  earlier: ThinRing,
  ring: ThinRing,
  other: ThinRing,
  bend: Bend,
  a: Spot,
  b: Spot,
  c: Spot,
) {
  require ring.is_after_dropping(bend, earlier), is_bend_at(earlier, bend, a, b, c)
  require are_still_apart(earlier, other), is_clear_of(other, a, b, c)

  claim are_still_apart(ring, other)

  prove every j: Int {
    if other.edge_at(j) is some(edge) { are_apart(Edge { from: a, to: c, border: :line }, edge) }
  } by {
    if other.edge_at(j) is some(line) and line.border == :line and other.bends[j] is some(start) {
      // The line's far end is a kept corner too, so neither end is swept.
      prove other.edge_at(start.after)?.from == line.to
      cut_never_meets(a, b, c, line.from, line.to)
    }
  }
}

proof fn dropping_keeps_rings_apart(
  earlier: [ThinRing],
  rings: [ThinRing],
  ring: Int,
  bend: Bend,
  a: Spot,
  b: Spot,
  c: Spot,
) {
  require have_same_wholes(rings, earlier), 0 <= ring < rings.size
  require every i in 0..rings.size { i == ring or identical(rings[i], earlier[i]) }
  require rings[ring].is_after_dropping(bend, earlier[ring]),
    is_bend_at(earlier[ring], bend, a, b, c)
  require are_kept_apart(earlier), sweeps_no_other_ring(earlier, ring, a, b, c)

  claim are_kept_apart(rings)

  prove every i, other in earlier {
    if i != ring
        and (are_still_apart(earlier[ring], other) or are_still_apart(other, earlier[ring])) {
      are_still_apart(rings[ring], other) and are_still_apart(other, rings[ring])
    }
  } by {
    if are_still_apart(other, earlier[ring]) { either_ring_may_be_first(other, earlier[ring]) }
    dropping_keeps_two_apart(earlier[ring], rings[ring], other, bend, a, b, c)
  }
}

proof fn kept_edges_are_apart(thin: [ThinRing], rings: [Ring]) {
  require rings.size == thin.size, every i, ring in rings { thin[i].has_edges_of(ring) }
  require are_kept_apart(thin)

  claim every i, one in thin {
    every j, other in thin {
      if i != j and one.whole.is_apart_from(other.whole) { rings[i].is_apart_from(rings[j]) }
    }
  } by {
    two_rings_are_apart(one, other, rings[i], rings[j])
  }
}

proof fn two_rings_are_apart(one: ThinRing, other: ThinRing, first: Ring, second: Ring) {
  require one.has_edges_of(first), other.has_edges_of(second), are_still_apart(one, other)

  claim first.is_apart_from(second)
}
