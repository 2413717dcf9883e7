// Drops corners from one ring, keeping each that's dropped within a distance of the edge that
// replaces it. It knows nothing of what else is on the map.

part proofs/thin_ring

import ./geometry { Spot }
import ./rings { Edge, Ring }

// A corner, and the kept ones on each side of it. Each is the index of the edge that starts there.
pub data Bend { before: Size, corner: Size, after: Size }

pub type ThinRing {
  pub readonly whole: Ring,
  pub readonly distance: F64,
  // One for each of the whole ring's corners, or none if it's been dropped.
  pub readonly bends: List<Bend?>,
  // If it's all one outline, then that starts and ends at corner 0.
  is_all_line: Bool,
}
  claim @bends.size == @whole.edges.size
  // The kept corners are linked both ways.
  claim every corner, kept in @bends {
    if kept is some(bend) {
      bend.corner == corner
        and bend.before < @bends.size
        and bend.after < @bends.size
        and @bends[bend.before]?.after == corner
        and @bends[bend.after]?.before == corner
    }
  }
  // Each corner between two of them has been dropped from a line, and is close to the edge that
  // joins them.
  claim every corner, kept in @bends {
    every passed in 0..@bends.size {
      if kept is some(bend) and comes_between(corner, passed, bend.after) {
        @bends[passed] is none and may_skip(@whole.edges, corner, passed, bend.after, @distance)
      }
    }
  }
  // And no other has been dropped.
  claim every passed in 0..@bends.size {
    @bends[passed] is not none or any corner, kept in @bends {
      kept is some(bend) and comes_between(corner, passed, bend.after)
    }
  }

// Going around the ring from one corner, it's passed before the other is reached.
spec fn comes_between(from: Int, corner: Int, to: Int) -> Bool {
  if from < to { from < corner < to } else { from < corner or corner < to }
}

spec fn may_skip(edges: [Edge], from: Int, corner: Int, to: Int, distance: F64) -> Bool {
  edges.get(from) is some(first)
    and edges.get(corner) is some(passed)
    and edges.get(to) is some(next)
    and first.border == :line
    and passed.border == :line
    and passed.from.is_near(first.from, next.from, distance)
}

pub fn ThinRing.new(take whole: Ring, distance: F64) -> ThinRing {
  last = whole.edges.size - 1
  bends = List.filled_by(whole.edges.size, corner => some(Bend {
    before: if corner == 0 { last } else { corner - 1 },
    corner,
    after: if corner == last { 0 } else { corner + 1 },
  }))

  is_all_line = whole.edges.all(edge => edge.border == :line)
  ThinRing { whole, distance, bends, is_all_line }
}

pub fn ThinRing.spot(self, corner: Size) -> Spot { @whole.edges[corner].from }

pub fn ThinRing.spots(self, bend: Bend) -> (Spot, Spot, Spot) {
  (@spot(bend.before), @spot(bend.corner), @spot(bend.after))
}

// The bend is up to date, isn't at an outline's end, leaves a ring, and is within the distance.
pub fn ThinRing.can_drop(self, bend: Bend) -> Bool {
  claim if result { @may_drop(bend) }

  @bends[bend.corner] == bend
    and @whole.edges[bend.before].border == :line
    and @whole.edges[bend.corner].border == :line
    and not (@is_all_line and bend.corner == 0)
    and @bends[bend.after]?.after != bend.before
    and @is_close_cut(bend.before, bend.after)
}

pub spec fn ThinRing.may_drop(self, bend: Bend) -> Bool {
  bend.corner < @bends.size
    and @bends[bend.corner] == bend
    and comes_between(bend.before, bend.corner, bend.after)
    and every passed in 0..@bends.size {
      if comes_between(bend.before, passed, bend.after) {
        may_skip(@whole.edges, bend.before, passed, bend.after, @distance)
      }
    }
}

// One piece of line has taken the place of the bend's two, and the other edges are as they were.
pub spec fn ThinRing.is_after_dropping(self, bend: Bend, earlier: ThinRing) -> Bool {
  earlier.edge_at(bend.before) is some(first)
    and earlier.edge_at(bend.corner) is some(second)
    and first.border == :line
    and second.border == :line
    and first.to == second.from
    and @edge_at(bend.before) == Edge { ..first, to: second.to }
    and @edge_at(bend.corner) is none
    and every other: Int {
      other == bend.before or other == bend.corner or @edge_at(other) == earlier.edge_at(other)
    }
}

// Every corner that the straight piece would pass by is within the distance of it.
fn ThinRing.is_close_cut(self, from: Size, to: Size) -> Bool {
  claim every passed, edge in @whole.edges {
    if result and comes_between(from, passed, to) {
      edge.from.is_near(@spot(from), @spot(to), @distance)
    }
  }

  (edges, a, b) = (@whole.edges[..], @spot(from), @spot(to))
  if from < to {
    are_near(edges[from + 1..to], a, b, @distance)
  } else {
    are_near(edges[from + 1..], a, b, @distance) and are_near(edges[..to], a, b, @distance)
  }
}

fn are_near(edges: [Edge], a: Spot, b: Spot, distance: F64) -> Bool {
  edges.all(edge => edge.from.distance_to(a, b) <= distance)
}

pub fn ThinRing.drop_corner(edit self, bend: Bend) {
  proved require @may_drop(bend)

  claim identical(@whole, old @whole) and identical(@distance, old @distance)
  claim @is_after_dropping(bend, old self)

  Bend { before, corner, after } = bend
  @bends[corner] = none
  if edit @bends[before] is some(neighbor) { neighbor.after = after }
  if edit @bends[after] is some(neighbor) { neighbor.before = before }
}

// The edge from a corner to the next that's kept, or none if the corner has been dropped.
pub spec fn ThinRing.edge_at(self, corner: Int) -> Edge? {
  bend = try (try @bends.get(corner))
  Edge { ..try @whole.edges.get(corner), to: (try @whole.edges.get(bend.after)).from }
}

pub spec fn ThinRing.has_edges_of(self, ring: Ring) -> Bool {
  every edge: Edge {
    ring.edges.has(edge) == any corner in 0..@bends.size { @edge_at(corner) == edge }
  }
}

// The rings have the same edges along the map's edge and the gaps. Each piece of the whole ring's
// line has both ends within the distance of one piece of the thin ring's, which only joins such
// ends.
pub spec fn is_thinning_of(thin: Ring, whole: Ring, distance: F64) -> Bool {
  opaque
  (every edge: Edge {
    edge.border == :line or thin.edges.has(edge) == whole.edges.has(edge)
  })
    and (every edge in whole.edges {
      edge.border != :line or any cut in thin.edges { stands_for(cut, edge, distance) }
    })
    and every cut in thin.edges {
      cut.border != :line
        or ((any edge in whole.edges { edge.border == :line and edge.from == cut.from })
          and any edge in whole.edges { edge.border == :line and edge.to == cut.to })
    }
}

pub spec fn stands_for(cut: Edge, edge: Edge, distance: F64) -> Bool {
  cut.border == :line
    and edge.from.is_near(cut.from, cut.to, distance)
    and edge.to.is_near(cut.from, cut.to, distance)
}

// Returns the ring through the corners that are kept.
pub fn ThinRing.ring(self) -> Ring {
  claim @has_edges_of(result)
  claim is_thinning_of(result, @whole, @distance) by { kept_edges_are_a_thinning(self, result) }

  var edges = List<Edge>()
  for corner, kept in @bends {
    invariant every edge: Edge {
      edges.has(edge) == any done in 0..corner { @edge_at(done) == edge }
    }

    if kept is some(bend) {
      edges.push(Edge { ..@whole.edges[corner], to: @spot(bend.after) })
    }
  }

  Ring.of(edges)
}
