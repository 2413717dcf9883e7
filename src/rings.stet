// Joins the edges around a piece of ground into rings, and picks the outlines out of those.

part proofs/rings

import ./geometry { Point, Spot, has_link, ticks_per_unit, turn }
import ./proofs/plane { never_meet }

// What a region's boundary runs along.
pub type Border = line | map_edge | gap

// A piece of a region's boundary, which has the region on its left.
pub data Edge { from: Spot, to: Spot, border: Border }

// Edges that each begin where the one before ends, all the way around.
pub type Ring { pub readonly edges: List<Edge> } where is_closed(edges)

pub fn Ring.of(take edges: List<Edge>) -> Ring { Ring { edges } }

fn is_closed(edges: [Edge]) -> Bool {
  edges.size > 0
    and edges[edges.size - 1].to == edges[0].from
    and every i in 1..edges.size { edges[i - 1].to == edges[i].from }
}

// As many edges have to leave each spot as arrive there. Two gaps may touch at a corner, so a
// boundary can pass a spot twice. It's cut there into rings that each pass it once.
pub fn join(edges: [Edge]) -> List<Ring> {
  // No edge is lost or made up.
  claim every edge: Edge { have_edge(result, edge) == edges.has(edge) }

  var unused = Map<Spot, List<Edge>>(), rings = List<Ring>()
  for done, edge in edges {
    invariant is_by_start(unused) and every e: Edge { is_unused(unused, e) == edges[..done].has(e) }

    unused.get_or_insert(edge.from, []).push(edge)
  }

  for done, first in edges {
    invariant is_by_start(unused)
    invariant every e: Edge {
      edges.has(e) == (is_unused(unused, e) or have_edge(rings, e))
    }

    invariant every e in edges[..done] { not is_unused(unused, e) }

    var at = first.from, path = List<Edge>(), positions = Map<Spot, Size>()
    while unused[at].pop() is some(edge) {
      invariant is_by_start(unused)
      invariant every e: Edge {
        edges.has(e) == (is_unused(unused, e) or path.has(e) or have_edge(rings, e))
      }

      invariant every e in edges[..done] { not is_unused(unused, e) }
      invariant first.from == if path.is_empty() { at } else { path[0].from }

      positions[at] = path.size
      path.push(edge)
      at = edge.to
      if positions.get(at) is some(start) {
        ring = Ring { edges: path.split_off(start) }
        for passed in ring.edges { positions.swap_remove(passed.from) }
        rings.push(ring)
      }
    }

    if not path.is_empty() { panic("a region's boundary has no loose ends") }
  }

  rings
}

pub spec fn have_edge(rings: [Ring], edge: Edge) -> Bool {
  any ring in rings { ring.edges.has(edge) }
}

// No piece of this ring's line crosses or touches a piece of the other's.
pub spec fn Ring.is_apart_from(self, other: Ring) -> Bool {
  opaque
  every a in @edges {
    every b in other.edges { are_apart(a, b) }
  }
}

pub spec fn are_apart(a: Edge, b: Edge) -> Bool {
  a.border != :line or b.border != :line or never_meet(a.from, a.to, b.from, b.to)
}

// Twice the area in square ticks. It's negative for a hole, which runs clockwise.
pub fn Ring.double_area(self) -> i128 {
  @edges.sum(edge => turn(@edges[0].from, edge.from, edge.to))
}

pub fn square_units(double_area: i128) -> F64 {
  F64(double_area) / F64(2 * ticks_per_unit * ticks_per_unit)
}

// The last point repeats the first.
pub fn Ring.points(self) -> List<Point> {
  claim is_path_along(result, @edges)
  claim every edge in @edges { has_link(result, edge.from, edge.to) }

  points_along(@edges)
}

pub spec fn is_path_along(points: [Point], edges: [Edge]) -> Bool {
  points.size == edges.size + 1
    and every i, edge in edges { points[i].is_at(edge.from) and points[i + 1].is_at(edge.to) }
}

fn points_along(edges: [Edge]) -> List<Point> {
  claim if every i in 1..edges.size { edges[i - 1].to == edges[i].from } {
    is_path_along(result, edges)
  }

  var points: List<Point> = [edges[0].from.point()]
  for edge in edges { points.push(edge.to.point()) }
  points
}

// What's at one end of an outline.
pub type End =
  // The outline is a loop, and its last point repeats its first.
  | closed
  | map_edge
  | gap

// A line of equal noise, which has the louder ground on its left.
pub data Outline { points: List<Point>, start: End, finish: End }

// Returns the stretches of the ring that are the level's own line.
pub fn Ring.outlines(self) -> List<Outline> {
  claim every outline in result { outline.is_stretch_of(self) }

  // No part of the line is left out.
  claim every edge in @edges {
    if edge.border == :line {
      any outline in result { has_link(outline.points, edge.from, edge.to) }
    }
  }

  stop = @edges.find_where(edge => edge.border != :line)
    else return [Outline { points: @points(), start: :closed, finish: :closed }]

  // Starting just after an edge that isn't a line keeps each stretch in one piece.
  var outlines = List<Outline>(), stretch = List<Edge>(), start = @edges[stop].border
  spec var last_stop = 0
  for step in 1..@edges.size + 1 {
    invariant 0 <= last_stop < step and stretch.size == step - 1 - last_stop
    invariant start != :line and start == @edge_at(stop + last_stop).border

    invariant every i, part in @edges {
      if part.border == :line
          and (if i > stop { i - stop } else { i - stop + @edges.size }) <= last_stop {
        any outline in outlines { has_link(outline.points, part.from, part.to) }
      }
    }

    edge = @edges[(stop + step) % @edges.size]
    prove edge == @edge_at(stop + step)
    if edge.border == :line {
      stretch.push(edge)
      continue
    }

    if not stretch.is_empty() {
      points = points_along(stretch)
      outlines.push(Outline { points, start: end_at(start), finish: end_at(edge.border) })
      proof stretch_is_an_outline(self, stop + last_stop, stretch, outlines[outlines.size - 1])
      stretch.clear()
    }

    start = edge.border
    spec last_stop = step
  }

  outlines
}

// The outline runs along the ring's line, either all the way around or from one border to another.
internal spec fn Outline.is_stretch_of(self, ring: Ring) -> Bool {
  opaque
  @points.size >= 2
    and (every i in 1..@points.size {
      any edge in ring.edges {
        edge.border == :line and @points[i - 1].is_at(edge.from) and @points[i].is_at(edge.to)
      }
    })
    and if @start == :closed {
      @finish == :closed and identical(@points[0], @points[@points.size - 1])
    } else {
      (any edge in ring.edges { @start.is_at(edge.border) and @points[0].is_at(edge.to) })
        and any edge in ring.edges {
          @finish.is_at(edge.border) and @points[@points.size - 1].is_at(edge.from)
        }
    }
}

internal spec fn End.is_at(self, border: Border) -> Bool {
  (self == :map_edge and border == :map_edge) or (self == :gap and border == :gap)
}

fn end_at(border: Border) -> End {
  match border {
    :map_edge => :map_edge
    :gap => :gap
    :line => panic("an outline goes on for as long as its line does")
  }
}
