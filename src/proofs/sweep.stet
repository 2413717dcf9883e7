// Proves that a line which cuts off a corner meets nothing new, if no other line ends in the
// triangle that it sweeps over. None of it is built.

import ../geometry { Spot }
import ./plane { Weights, area_averages, area_ignores_start, meet_at, never_meet, twice_area }

// The corners run counterclockwise, and p is inside or on a side.
pub spec fn is_in_triangle(a: Spot, b: Spot, c: Spot, p: Spot) -> Bool {
  twice_area(a, b, c) > 0
    and twice_area(a, b, p) >= 0
    and twice_area(b, c, p) >= 0
    and twice_area(c, a, p) >= 0
}

pub spec fn is_swept(a: Spot, b: Spot, c: Spot, p: Spot) -> Bool {
  is_in_triangle(a, b, c, p) or is_in_triangle(c, b, a, p)
}

pub proof fn cut_never_meets(a: Spot, b: Spot, c: Spot, p: Spot, q: Spot) {
  require never_meet(a, b, p, q), never_meet(b, c, p, q)
  require not is_swept(a, b, c, p), not is_swept(a, b, c, q)

  claim never_meet(a, c, p, q)

  // Walking a bend backward turns it the other way.
  prove twice_area(c, b, a) == -twice_area(a, b, c)

  if twice_area(a, b, c) == 0 {
    prove every w: Weights { not meet_at(a, c, p, q, w) } by {
      flat_cut_is_covered(a, b, c, p, q, w)
    }
  } else if twice_area(a, b, c) > 0 {
    left_cut_never_meets(a, b, c, p, q)
  } else {
    // A right turn is a left turn that's walked backward.
    direction_is_ignored(a, b, p, q)
    direction_is_ignored(b, c, p, q)
    left_cut_never_meets(c, b, a, p, q)  // So the cut from c to a is clear.
    direction_is_ignored(c, a, p, q)     // That's the same cut as from a to c.
  }
}

proof fn direction_is_ignored(a: Spot, b: Spot, p: Spot, q: Spot) {
  require never_meet(a, b, p, q)

  claim never_meet(b, a, p, q) and never_meet(a, b, q, p)

  prove every w: Weights {
    meet_at(b, a, p, q, w) == meet_at(a, b, p, q, Weights { a: w.b, b: w.a, c: w.c, d: w.d })
  }

  prove every w: Weights {
    meet_at(a, b, q, p, w) == meet_at(a, b, p, q, Weights { a: w.a, b: w.b, c: w.d, d: w.c })
  }
}

proof fn they_meet(a: Spot, b: Spot, p: Spot, q: Spot, w: Weights) {
  require meet_at(a, b, p, q, w)

  claim not never_meet(a, b, p, q)
}

// If the three are in line, then whatever is between a and c is between b and one of them.
proof fn flat_cut_is_covered(a: Spot, b: Spot, c: Spot, p: Spot, q: Spot, w: Weights) {
  require twice_area(a, b, c) == 0, meet_at(a, c, p, q, w)

  claim not (never_meet(a, b, p, q) and never_meet(b, c, p, q))

  if a == c or w.b == 0 {
    they_meet(a, b, p, q, Weights { a: w.a + w.b, b: 0, c: w.c, d: w.d })
  } else if a.x < c.x {
    share_is_covered(a, b, c, p, q, w, b.x - a.x, c.x - a.x)
  } else if a.x > c.x {
    share_is_covered(a, b, c, p, q, w, a.x - b.x, a.x - c.x)
  } else if a.y < c.y {
    share_is_covered(a, b, c, p, q, w, b.y - a.y, c.y - a.y)
  } else {
    share_is_covered(a, b, c, p, q, w, a.y - b.y, a.y - c.y)
  }
}

// b is part / whole of the way from a to c.
proof fn share_is_covered(
  a: Spot,
  b: Spot,
  c: Spot,
  p: Spot,
  q: Spot,
  w: Weights,
  part: Int,
  whole: Int,
) {
  require meet_at(a, c, p, q, w), w.b > 0, whole > 0
  require whole * (b.x - a.x) == part * (c.x - a.x), whole * (b.y - a.y) == part * (c.y - a.y)

  claim not (never_meet(a, b, p, q) and never_meet(b, c, p, q))

  short_of_b = part * (w.a + w.b) - whole * w.b
  if short_of_b >= 0 {
    they_meet(a, b, p, q, Weights { a: short_of_b, b: whole * w.b, c: part * w.c, d: part * w.d })
  } else {
    rest = whole - part
    they_meet(b, c, p, q, Weights { a: whole * w.a, b: -short_of_b, c: rest * w.c, d: rest * w.d })
  }
}

proof fn left_cut_never_meets(a: Spot, b: Spot, c: Spot, p: Spot, q: Spot) {
  require twice_area(a, b, c) > 0, never_meet(a, b, p, q), never_meet(b, c, p, q)
  require not is_in_triangle(a, b, c, p), not is_in_triangle(a, b, c, q)

  claim never_meet(a, c, p, q)

  direction_is_ignored(a, b, p, q)
  direction_is_ignored(b, c, p, q)
  prove every w: Weights { not meet_at(a, c, p, q, w) } by {
    if meet_at(a, c, p, q, w) {
      meeting_is_on_the_cut(a, b, c, p, q, w)
      if twice_area(c, a, p) >= 0 {
        leaves_by_another_side(a, b, c, p, q, w.c, w.d)
      } else {
        leaves_by_another_side(a, b, c, q, p, w.d, w.c)
      }
    }
  }
}

// Its sign says which side of the line has the average of p and q, with weights s and t.
spec fn mixed_area(from: Spot, to: Spot, p: Spot, q: Spot, s: Int, t: Int) -> Int {
  s * twice_area(from, to, p) + t * twice_area(from, to, q)
}

// That average is on the triangle's side from a to b.
spec fn is_on_first_side(a: Spot, b: Spot, c: Spot, p: Spot, q: Spot, s: Int, t: Int) -> Bool {
  s >= 0
    and t >= 0
    and s + t > 0
    and mixed_area(a, b, p, q, s, t) == 0
    and mixed_area(b, c, p, q, s, t) >= 0
    and mixed_area(c, a, p, q, s, t) >= 0
}

proof fn meeting_is_on_the_cut(a: Spot, b: Spot, c: Spot, p: Spot, q: Spot, w: Weights) {
  require twice_area(a, b, c) > 0, meet_at(a, c, p, q, w)

  claim is_on_first_side(c, a, b, p, q, w.c, w.d)
  claim twice_area(c, a, p) >= 0 or twice_area(c, a, q) >= 0

  area_averages(a, b, a, c, p, q, w)
  area_averages(b, c, a, c, p, q, w)  // The same goes for the bend's other side.
}

// A line that crosses the cut and goes on to p, outside the triangle, crosses one of the other two
// sides. It's the one whose line it reaches first.
proof fn leaves_by_another_side(a: Spot, b: Spot, c: Spot, p: Spot, q: Spot, s: Int, t: Int) {
  require twice_area(a, b, c) > 0, is_on_first_side(c, a, b, p, q, s, t)
  require twice_area(c, a, p) >= 0, not is_in_triangle(a, b, c, p)

  claim not (never_meet(a, b, p, q) and never_meet(b, c, p, q))

  area_ignores_start(a, b, c)
  (inside_ab, inside_bc) = (mixed_area(a, b, p, q, s, t), mixed_area(b, c, p, q, s, t))
  (past_ab, past_bc) = (-twice_area(a, b, p), -twice_area(b, c, p))
  if past_ab > 0 and past_ab * inside_bc >= past_bc * inside_ab {
    meets_first_side(a, b, c, p, q, past_ab * s + inside_ab, past_ab * t)
  } else {
    prove past_bc > 0 and past_bc * inside_ab >= past_ab * inside_bc
    meets_first_side(b, c, a, p, q, past_bc * s + inside_bc, past_bc * t)
  }
}

proof fn meets_first_side(a: Spot, b: Spot, c: Spot, p: Spot, q: Spot, s: Int, t: Int) {
  require twice_area(a, b, c) > 0, is_on_first_side(a, b, c, p, q, s, t)

  claim not never_meet(a, b, p, q)

  is_average_of_corners(a, b, c, p)
  is_average_of_corners(a, b, c, q)
  they_meet(a, b, p, q, Weights {
    a: mixed_area(b, c, p, q, s, t),
    b: mixed_area(c, a, p, q, s, t),
    c: twice_area(a, b, c) * s,
    d: twice_area(a, b, c) * t,
  })
}

// These are p's barycentric coordinates.
proof fn is_average_of_corners(a: Spot, b: Spot, c: Spot, p: Spot) {
  spec (of_a, of_b, of_c) = (twice_area(b, c, p), twice_area(c, a, p), twice_area(a, b, p))

  claim of_a + of_b + of_c == twice_area(a, b, c)
  claim of_a * a.x + of_b * b.x + of_c * c.x == twice_area(a, b, c) * p.x
  claim of_a * a.y + of_b * b.y + of_c * c.y == twice_area(a, b, c) * p.y
}

pub proof fn triangle_is_within_its_corners(a: Spot, b: Spot, c: Spot, p: Spot) {
  require is_in_triangle(a, b, c, p)

  claim min(a.x, min(b.x, c.x)) <= p.x <= max(a.x, max(b.x, c.x))
  claim min(a.y, min(b.y, c.y)) <= p.y <= max(a.y, max(b.y, c.y))

  is_average_of_corners(a, b, c, p)
}
