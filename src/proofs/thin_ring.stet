// Steps toward the claims on `ThinRing.ring`.

part of thin_ring

proof fn kept_edges_are_a_thinning(thin: ThinRing, ring: Ring) {
  require thin.has_edges_of(ring)

  claim is_thinning_of(ring, thin.whole, thin.distance)

  prove every corner, kept in thin.bends {
    every passed, edge in thin.whole.edges {
      if kept is some(bend) and (passed == corner or comes_between(corner, passed, bend.after)) {
        thin.edge_at(corner) is some(cut)
          and ring.edges.has(cut)
          and if edge.border == :line { stands_for(cut, edge, thin.distance) } else { cut == edge }
      }
    }
  } by {
    edge_is_stood_for(thin, corner, passed)
  }

  // A cut ends where the last edge that it stands for does.
  prove every corner in 0..thin.bends.size {
    if thin.edge_at(corner) is some(cut) {
      any edge in thin.whole.edges { edge.border == cut.border and edge.to == cut.to }
    }
  }
}

proof fn edge_is_stood_for(thin: ThinRing, corner: Int, passed: Int) {
  require 0 <= corner < thin.bends.size, 0 <= passed < thin.bends.size
  require thin.bends[corner] is some(bend)
    and (passed == corner or comes_between(corner, passed, bend.after))

  spec edge = thin.whole.edges[passed]

  claim thin.edge_at(corner) is some(cut)
    and if edge.border == :line { stands_for(cut, edge, thin.distance) } else { cut == edge }

  next = if passed + 1 == thin.bends.size { 0 } else { passed + 1 }
  prove edge.to == thin.whole.edges[next].from
}
