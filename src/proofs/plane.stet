// Exact geometry for claims to use. None of it is built.

import ../geometry { Spot }

// The spots differ, and the line through them runs along an axis or at 45 degrees to one.
pub spec fn is_straight(a: Spot, b: Spot) -> Bool {
  (east, north) = (b.x - a.x, b.y - a.y)
  a != b and (east == 0 or north == 0 or east == north or east == -north)
}

// p is exactly on the straight line from a to b, and isn't at either end.
pub spec fn is_between(a: Spot, p: Spot, b: Spot) -> Bool {
  is_x_between = a.x < p.x < b.x or b.x < p.x < a.x
  (a.x == p.x == b.x and (a.y < p.y < b.y or b.y < p.y < a.y))
    or (is_x_between and a.y == p.y == b.y)
    or (is_x_between and a.x + a.y == p.x + p.y == b.x + b.y)
    or (is_x_between and a.x - a.y == p.x - p.y == b.x - b.y)
}

pub spec fn is_on(a: Spot, p: Spot, b: Spot) -> Bool { p == a or p == b or is_between(a, p, b) }

pub spec fn is_midway(a: Spot, p: Spot, b: Spot) -> Bool {
  a.x + b.x == 2 * p.x and a.y + b.y == 2 * p.y
}

// Every straight line has one height along one of these.
pub spec type Axis = x | y | sum | difference

pub spec fn height(spot: Spot, axis: Axis) -> Int {
  match axis {
    :x => spot.x
    :y => spot.y
    :sum => spot.x + spot.y
    :difference => spot.x - spot.y
  }
}

// How much each end of two segments counts in an average.
pub spec data Weights { a: Int, b: Int, c: Int, d: Int }

// A point of the segment from a to b is also a point of the one from c to d.
pub spec fn meet_at(a: Spot, b: Spot, c: Spot, d: Spot, w: Weights) -> Bool {
  w.a >= 0
    and w.b >= 0
    and w.c >= 0
    and w.d >= 0
    and w.a + w.b == w.c + w.d
    and w.a + w.b > 0
    and w.a * a.x + w.b * b.x == w.c * c.x + w.d * d.x
    and w.a * a.y + w.b * b.y == w.c * c.y + w.d * d.y
}

// The segments from a to b and from c to d don't cross or touch, even between ticks.
pub spec fn never_meet(a: Spot, b: Spot, c: Spot, d: Spot) -> Bool {
  opaque
  every w: Weights { not meet_at(a, b, c, d, w) }
}

// It's positive if c is to the left of the line from a to b.
pub spec fn twice_area(a: Spot, b: Spot, c: Spot) -> Int {
  opaque
  (b.x - a.x) * (c.y - a.y) - (b.y - a.y) * (c.x - a.x)
}

pub proof fn area_ignores_start(a: Spot, b: Spot, c: Spot) {
  claim twice_area(a, b, c) == twice_area(b, c, a) == twice_area(c, a, b)
  claim twice_area(a, b, a) == 0 and twice_area(a, b, b) == 0
}

// What's between two spots on the left of a line is on its left, even if one of them is on it.
pub proof fn between_stays_left(from: Spot, to: Spot, a: Spot, p: Spot, b: Spot) {
  require is_between(a, p, b)
  require twice_area(from, to, a) >= 0, twice_area(from, to, b) > 0

  claim twice_area(from, to, p) > 0

  near = max((p.x - a.x).abs(), (p.y - a.y).abs())
  far = max((b.x - p.x).abs(), (b.y - p.y).abs())
  area_averages(from, to, a, b, p, p, Weights { a: far, b: near, c: far, d: near })
}

pub proof fn area_averages(from: Spot, to: Spot, a: Spot, b: Spot, c: Spot, d: Spot, w: Weights) {
  require meet_at(a, b, c, d, w)

  claim w.a * twice_area(from, to, a) + w.b * twice_area(from, to, b)
    == w.c * twice_area(from, to, c) + w.d * twice_area(from, to, d)
}

pub proof fn all_on_the_left_never_meets(a: Spot, b: Spot, c: Spot, d: Spot) {
  require twice_area(a, b, c) > 0, twice_area(a, b, d) > 0

  claim never_meet(a, b, c, d)

  prove every w: Weights { not meet_at(a, b, c, d, w) } by { area_averages(a, b, a, b, c, d, w) }
}

pub proof fn order_is_ignored(a: Spot, b: Spot, c: Spot, d: Spot) {
  require never_meet(a, b, c, d)

  claim never_meet(c, d, a, b)

  prove every w: Weights {
    meet_at(c, d, a, b, w) == meet_at(a, b, c, d, Weights { a: w.c, b: w.d, c: w.a, d: w.b })
  }
}

// Two segments are on opposite sides of a fence, and neither lies along it. So they could only meet
// by sharing an end.
pub proof fn fenced_segments_never_meet(
  a: Spot,
  b: Spot,
  c: Spot,
  d: Spot,
  axis: Axis,
  fence: Int,
) {
  require height(a, axis) <= fence,
    height(b, axis) <= fence,
    height(a, axis) + height(b, axis) < 2 * fence
  require height(c, axis) >= fence,
    height(d, axis) >= fence,
    height(c, axis) + height(d, axis) > 2 * fence
  require a != c, a != d, b != c, b != d

  claim never_meet(a, b, c, d)

  prove every w: Weights { not meet_at(a, b, c, d, w) } by {
    one_end_has_no_weight(
      fence - height(a, axis),
      fence - height(b, axis),
      height(c, axis) - fence,
      height(d, axis) - fence,
      fence,
      w,
    )
  }
}

proof fn one_end_has_no_weight(a: Int, b: Int, c: Int, d: Int, fence: Int, w: Weights) {
  require a >= 0, b >= 0, c >= 0, d >= 0, a + b > 0, c + d > 0
  require w.a >= 0, w.b >= 0, w.c >= 0, w.d >= 0, w.a + w.b == w.c + w.d
  require w.a * (fence - a) + w.b * (fence - b) == w.c * (fence + c) + w.d * (fence + d)

  claim (w.a == 0 or w.b == 0) and (w.c == 0 or w.d == 0)
}
