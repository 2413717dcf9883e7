// Thins all of a map's lines together, a corner at a time, until no other can go.
//
// Dropping a corner sweeps its line over the triangle that it makes with its neighbors. Any line
// that reaches into that triangle has a corner there. So if the triangle has no other corner and no
// address, then nothing meets the line, or ends up on its other side.

part proofs/thinning

import ./geometry { Point, Spot, nearest_spot, side_of, turn }
import ./grid { Grid }
import ./proofs/plane { order_is_ignored }
import ./proofs/sweep { cut_never_meets, is_in_triangle, is_swept }
import ./rings { Edge, Ring, are_apart }
import ./spot_tree { Entry, SpotTree, Triangle }
import ./thin_ring { Bend, ThinRing, is_thinning_of }

// How far lines may move, and what they mustn't pass, apart from each other.
pub data Thinning { distance: F64, grid: Grid, addresses: [Point] = [], gap_corners: [Point] = [] }

// One of the corners of one of the rings.
data CornerId { ring: Size, corner: Size }

data Candidate { ring: Size, bend: Bend }

// Takes the rings of every level's regions, and returns them in the same order.
pub fn Thinning.apply(self, rings: [Ring]) -> List<Ring> {
  claim result.size == rings.size
    and every i, ring in result { is_thinning_of(ring, rings[i], @distance) }

  // Lines that were apart are still apart.
  claim every i in 0..rings.size {
    every j in 0..rings.size {
      if i != j and rings[i].is_apart_from(rings[j]) { result[i].is_apart_from(result[j]) }
    }
  }

  var thin = rings.map(ring => ThinRing.new(ring, @distance))
  proof whole_rings_are_kept_apart(thin)
  drop_corners(edit thin, Landmarks.of(self))
  thinned = thin.map(ring => ring.ring())
  proof kept_edges_are_apart(thin, thinned)
  thinned
}

fn drop_corners(edit rings: List<ThinRing>, landmarks: Landmarks) {
  proved require are_kept_apart(rings)

  claim have_same_wholes(rings, old rings) and are_kept_apart(rings)

  var kept = SpotTree.of(corners_of(rings)), waiting_for = Map<CornerId, List<Candidate>>()
  var candidates = Deque<Candidate>()
  for ring, thin in rings {
    for corner in 0..thin.bends.size { candidates.push_back(Candidate.at(rings, ring, corner)) }
  }

  while candidates.pop_front() is some(candidate) {
    invariant has_kept_corners(kept, rings)

    // Lines are apart after each drop, and not just at the end.
    invariant are_kept_apart(rings)

    Candidate { ring, bend } = candidate
    if not rings[ring].can_drop(bend) { continue }

    (a, b, c) = rings[ring].spots(bend)
    if landmarks.forbid(a, b, c) { continue }
    if corner_in_the_way(kept, candidate, a, b, c) is some(other) {
      waiting_for.get_or_insert(other, []).push(candidate)
      continue
    }

    dropped = CornerId { ring, corner: bend.corner }
    spec earlier = rings
    prove sweeps_no_other_ring(rings, ring, a, b, c)
    rings[ring].drop_corner(bend)
    proof dropping_keeps_rings_apart(earlier, rings, ring, bend, a, b, c)
    kept.remove(Entry { spot: b, item: dropped })

    // The neighbors' old candidates are now out of date, so they go to the back. That halves a long
    // line in each round. Eating it from one end would measure its points over and over.
    candidates.push_back(Candidate.at(rings, ring, bend.before))
    candidates.push_back(Candidate.at(rings, ring, bend.after))
    for freed in waiting_for.swap_remove(dropped) else [] { candidates.push_back(freed) }
  }
}

fn corners_of(rings: [ThinRing]) -> List<Entry<CornerId>> {
  claim every ring, thin in rings {
    every corner, edge in thin.whole.edges {
      result.has(Entry { spot: edge.from, item: CornerId { ring, corner } })
    }
  }

  var entries = List<Entry<CornerId>>()
  for ring, thin in rings {
    for corner, edge in thin.whole.edges {
      entries.push(Entry { spot: edge.from, item: CornerId { ring, corner } })
    }
  }

  entries
}

fn Candidate.at(rings: [ThinRing], ring: Size, corner: Size) -> Candidate {
  Candidate { ring, bend: rings[ring].bends[corner] else panic("the corner is kept") }
}

// Returns the ground that a line from a through b to c passes over if b is dropped.
fn swept(a: Spot, b: Spot, c: Spot) -> Triangle? {
  claim every spot: Spot {
    if is_swept(a, b, c, spot) {
      result is some(ground) and is_in_triangle(ground.a, ground.b, ground.c, spot)
    }
  }

  if turn(a, b, c) == 0 { return none }
  if turn(a, b, c) > 0 { Triangle { a, b, c } } else { Triangle { a: c, b, c: a } }
}

// It looks close to b first. Where many lines run side by side, each then waits for the next one,
// and they aren't all tried again whenever one moves.
fn corner_in_the_way(
  kept: SpotTree<CornerId>,
  candidate: Candidate,
  a: Spot,
  b: Spot,
  c: Spot,
) -> CornerId? {
  claim every entry: Entry<CornerId> {
    if kept.has(entry) and entry.item.ring != candidate.ring and is_swept(a, b, c, entry.spot) {
      result is not none
    }
  }

  triangle = try swept(a, b, c)
  kept.find(triangle, b, entry => not candidate.has(entry.item) and triangle.has(entry.spot))?.item
}

fn Candidate.has(self, id: CornerId) -> Bool {
  id.ring == @ring
    and (id.corner == @bend.before or id.corner == @bend.corner or id.corner == @bend.after)
}

// What never moves.
type Landmarks { grid: Grid, addresses: SpotTree<Point>, gap_corners: SpotTree<Point> }

fn Landmarks.of(thinning: Thinning) -> Landmarks {
  Thinning { grid, addresses, gap_corners, .. } = thinning
  on_the_map = addresses.filter(point => grid.square_at(point) is not none)
  Landmarks { grid, addresses: tree_of(on_the_map), gap_corners: tree_of(gap_corners) }
}

fn tree_of(points: [Point]) -> SpotTree<Point> {
  SpotTree.of(points.map(point => Entry { spot: nearest_spot(point), item: point }))
}

// Without b, the line would lie along the map's edge, meet a gap, or change an address's band.
fn Landmarks.forbid(self, a: Spot, b: Spot, c: Spot) -> Bool {
  triangle = swept(a, b, c) else return false
  @grid.has_edge_through(a, c)
    or @gap_corners.find(triangle, b, corner => triangle.has(corner.spot)) is not none
    or @addresses.find(triangle, b, address => changes_side(address.item, a, b, c)) is not none
}

// A point that's exactly on a line counts as on its louder side, which is the left.
fn changes_side(point: Point, a: Spot, b: Spot, c: Spot) -> Bool {
  will_be_loud = side_of(a, c, point) >= 0
  (side_of(a, b, point) >= 0) != will_be_loud and (side_of(b, c, point) >= 0) != will_be_loud
}
