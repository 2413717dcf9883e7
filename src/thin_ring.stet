// Drops corners from one ring, keeping each that's dropped within a distance of the edge that
// replaces it. It knows nothing of what else is on the map.

import ./geometry { Spot }
import ./rings { Edge, Ring }

// A corner, and the kept ones on each side of it. Each is the index of the edge that starts there.
pub data Bend { before: Size, corner: Size, after: Size }

pub type ThinRing {
  pub readonly whole: Ring,
  pub readonly distance: F64,
  // One for each of the whole ring's corners, or none if it's been dropped.
  pub readonly bends: List<Bend?>,
  // If it's all one outline, then that starts and ends at corner 0.
  is_all_line: Bool,
}

pub fn ThinRing.new(take whole: Ring, distance: F64) -> ThinRing {
  last = whole.edges.size - 1
  bends = List.filled_by(whole.edges.size, corner => some(Bend {
    before: if corner == 0 { last } else { corner - 1 },
    corner,
    after: if corner == last { 0 } else { corner + 1 },
  }))

  is_all_line = whole.edges.all(edge => edge.border == :line)
  ThinRing { whole, distance, bends, is_all_line }
}

pub fn ThinRing.spot(self, corner: Size) -> Spot { @whole.edges[corner].from }

pub fn ThinRing.spots(self, bend: Bend) -> (Spot, Spot, Spot) {
  (@spot(bend.before), @spot(bend.corner), @spot(bend.after))
}

// The bend is up to date, isn't at an outline's end, leaves a ring, and is within the distance.
pub fn ThinRing.can_drop(self, bend: Bend) -> Bool {
  @bends[bend.corner] == bend
    and @whole.edges[bend.before].border == :line
    and @whole.edges[bend.corner].border == :line
    and not (@is_all_line and bend.corner == 0)
    and @bends[bend.after]?.after != bend.before
    and @is_close_cut(bend.before, bend.after)
}

// Every corner that the straight piece would pass by is within the distance of it.
fn ThinRing.is_close_cut(self, from: Size, to: Size) -> Bool {
  (edges, a, b) = (@whole.edges[..], @spot(from), @spot(to))
  if from < to {
    are_near(edges[from + 1..to], a, b, @distance)
  } else {
    are_near(edges[from + 1..], a, b, @distance) and are_near(edges[..to], a, b, @distance)
  }
}

fn are_near(edges: [Edge], a: Spot, b: Spot, distance: F64) -> Bool {
  edges.all(edge => edge.from.distance_to(a, b) <= distance)
}

pub fn ThinRing.drop_corner(edit self, bend: Bend) {
  Bend { before, corner, after } = bend
  @bends[corner] = none
  if edit @bends[before] is some(neighbor) { neighbor.after = after }
  if edit @bends[after] is some(neighbor) { neighbor.before = before }
}

// Returns the ring through the corners that are kept.
pub fn ThinRing.ring(self) -> Ring {
  var edges = List<Edge>()
  for corner, kept in @bends {
    if kept is some(bend) {
      edges.push(Edge { ..@whole.edges[corner], to: @spot(bend.after) })
    }
  }

  Ring.of(edges)
}
