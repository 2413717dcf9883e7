// Joins the edges around a piece of ground into rings, and picks the outlines out of those.

import ./geometry { Point, Spot, ticks_per_unit, turn }

// What a region's boundary runs along.
pub type Border = line | map_edge | gap

// A piece of a region's boundary, which has the region on its left.
pub data Edge { from: Spot, to: Spot, border: Border }

// Edges that each begin where the one before ends, all the way around.
pub type Ring { pub readonly edges: List<Edge> } where is_closed(edges)

fn is_closed(edges: [Edge]) -> Bool {
  edges.size > 0
    and edges[edges.size - 1].to == edges[0].from
    and every i in 1..edges.size { edges[i - 1].to == edges[i].from }
}

// As many edges have to leave each spot as arrive there. Two gaps may touch at a corner, so a
// boundary can pass a spot twice. It's cut there into rings that each pass it once.
pub fn join(edges: [Edge]) -> List<Ring> {
  var unused = Map<Spot, List<Edge>>(), rings = List<Ring>()
  for edge in edges { unused.get_or_insert(edge.from, []).push(edge) }

  for first in edges {
    var at = first.from, path = List<Edge>(), positions = Map<Spot, Size>()
    while unused[at].pop() is some(edge) {
      positions[at] = path.size
      path.push(edge)
      at = edge.to
      if positions.get(at) is some(start) {
        ring = Ring { edges: path.split_off(start) }
        for passed in ring.edges { positions.swap_remove(passed.from) }
        rings.push(ring)
      }
    }

    if not path.is_empty() { panic("a region's boundary has no loose ends") }
  }

  rings
}

// Twice the area in square ticks. It's negative for a hole, which runs clockwise.
pub fn Ring.double_area(self) -> i128 {
  @edges.sum(edge => turn(@edges[0].from, edge.from, edge.to))
}

pub fn square_units(double_area: i128) -> F64 {
  F64(double_area) / F64(2 * ticks_per_unit * ticks_per_unit)
}

// The last point repeats the first.
pub fn Ring.points(self) -> List<Point> { points_along(@edges) }

fn points_along(edges: [Edge]) -> List<Point> {
  var points: List<Point> = [edges[0].from.point()]
  for edge in edges { points.push(edge.to.point()) }
  points
}

// What's at one end of an outline.
pub type End =
  // The outline is a loop, and its last point repeats its first.
  | closed
  | map_edge
  | gap

// A line of equal noise, which has the louder ground on its left.
pub data Outline { points: List<Point>, start: End, finish: End }

// Returns the stretches of the ring that are the level's own line.
pub fn Ring.outlines(self) -> List<Outline> {
  stop = @edges.find_where(edge => edge.border != :line)
    else return [Outline { points: @points(), start: :closed, finish: :closed }]

  // Starting just after an edge that isn't a line keeps each stretch in one piece.
  var outlines = List<Outline>(), stretch = List<Edge>(), start = @edges[stop].border
  for step in 1..=@edges.size {
    edge = @edges[(stop + step) % @edges.size]
    if edge.border == :line {
      stretch.push(edge)
      continue
    }

    if not stretch.is_empty() {
      points = points_along(stretch)
      outlines.push(Outline { points, start: end_at(start), finish: end_at(edge.border) })
      stretch.clear()
    }

    start = edge.border
  }

  outlines
}

fn end_at(border: Border) -> End {
  match border {
    :map_edge => :map_edge
    :gap => :gap
    :line => panic("an outline goes on for as long as its line does")
  }
}
