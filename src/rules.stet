// The rules about outlines that `draw` claims. They're about the map that a caller gets, and know
// nothing of the mesh. A point is compared as the spot, in whole ticks, that it was made from.

import ./geometry { Point, Spot }
import ./grid { Grid }
import ./proofs/plane { is_on, never_meet }
import ./regions { Contour, Region }
import ./rings { End, Outline }

// The outline closes, or each of its ends is where it says: on the map's edge or on a gap's rim.
pub spec fn closes_or_stops(outline: Outline, grid: Grid, gaps: [Region]) -> Bool {
  points = outline.points
  points.size >= 2
    and if outline.start == :closed {
      outline.finish == :closed and identical(points[0], points[points.size - 1])
    } else {
      is_true_end(outline.start, points[0], grid, gaps)
        and is_true_end(outline.finish, points[points.size - 1], grid, gaps)
    }
}

pub spec fn is_true_end(end: End, point: Point, grid: Grid, gaps: [Region]) -> Bool {
  any spot: Spot {
    point.is_at(spot) and match end {
      :closed => false
      :map_edge => grid.is_along_edge(spot, spot)
      :gap => any gap in gaps {
        any from: Spot {
          any to: Spot { gap.has_side(from, to) and is_on(from, spot, to) }
        }
      }
    }
  }
}

// No outline of one level crosses or touches an outline of the other.
pub spec fn stay_apart(low: Contour, high: Contour) -> Bool {
  every a in low.outlines {
    every b in high.outlines { paths_never_meet(a.points, b.points) }
  }
}

pub spec fn paths_never_meet(a: [Point], b: [Point]) -> Bool {
  every i in 1..a.size {
    every j in 1..b.size { links_never_meet(a[i - 1], a[i], b[j - 1], b[j]) }
  }
}

pub spec fn links_never_meet(p: Point, q: Point, r: Point, s: Point) -> Bool {
  any spots: (Spot, Spot, Spot, Spot) {
    (a, b, c, d) = spots
    p.is_at(a) and q.is_at(b) and r.is_at(c) and s.is_at(d) and never_meet(a, b, c, d)
  }
}
