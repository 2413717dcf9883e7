// Finds what lies in a triangle, among far too many things to try them all.

import ./geometry { Spot, Ticks, turn }
import ./proofs/plane { twice_area }
import ./proofs/sweep { is_in_triangle, triangle_is_within_its_corners }

// The corners run counterclockwise.
pub data Triangle { a: Spot, b: Spot, c: Spot }

// The spot is inside, or on a side.
pub fn Triangle.has(self, spot: Spot) -> Bool {
  claim if is_in_triangle(@a, @b, @c, spot) { result }

  turn(@a, @b, spot) >= 0 and turn(@b, @c, spot) >= 0 and turn(@c, @a, spot) >= 0
}

pub data Bounds { west: Ticks, south: Ticks, east: Ticks, north: Ticks }

fn Bounds.at(spot: Spot) -> Bounds {
  Bounds { west: spot.x, south: spot.y, east: spot.x, north: spot.y }
}

spec fn Bounds.has(self, spot: Spot) -> Bool {
  @west <= spot.x <= @east and @south <= spot.y <= @north
}

fn Bounds.take_in(edit self, spot: Spot) {
  (@west, @east) = (min(@west, spot.x), max(@east, spot.x))
  (@south, @north) = (min(@south, spot.y), max(@north, spot.y))
}

// It's the longer side that's halved.
fn Bounds.is_in_low_half(self, spot: Spot) -> Bool {
  if @east - @west >= @north - @south {
    2 * spot.x < @west + @east
  } else {
    2 * spot.y < @south + @north
  }
}

fn Bounds.is_clear_of(self, triangle: Triangle) -> Bool {
  claim every spot: Spot {
    if @has(spot) and is_in_triangle(triangle.a, triangle.b, triangle.c, spot) { not result }
  } by {
    triangle_is_within_its_corners(triangle.a, triangle.b, triangle.c, spot)
  }

  Triangle { a, b, c } = triangle
  @east < min(a.x, min(b.x, c.x))
    or @west > max(a.x, max(b.x, c.x))
    or @north < min(a.y, min(b.y, c.y))
    or @south > max(a.y, max(b.y, c.y))
    or @is_right_of(a, b)
    or @is_right_of(b, c)
    or @is_right_of(c, a)
}

// There's a tick to spare, for things that lie between ticks.
fn Bounds.is_right_of(self, from: Spot, to: Spot) -> Bool {
  claim every spot: Spot {
    if result and @has(spot) { twice_area(from, to, spot) < 0 }
  }

  leftmost = Spot {
    x: if to.y > from.y { @west } else { @east },
    y: if to.x > from.x { @north } else { @south },
  }

  turn(from, to, leftmost) < -((to.x - from.x).abs() + (to.y - from.y).abs())
}

// An item, and the spot that it's at or nearest to.
pub data Entry<Item: Plain> { spot: Spot, item: Item }

// A k-d tree. Each part has the bounds of the entries that it was made with.
pub type SpotTree<Item: Plain> =
  | empty
  | leaf(Bounds, List<Entry<Item>>)
  // This holds the low half and then the high one.
  | fork(Bounds, SpotTree<Item>, SpotTree<Item>)

pub spec fn SpotTree.has(self, entry: Entry<Item>) -> Bool {
  match self {
    :empty => false
    :leaf(bounds, entries) => bounds.has(entry.spot)
      and any other in entries { identical(other, entry) }
    :fork(bounds, low, high) => bounds.has(entry.spot) and (low.has(entry) or high.has(entry))
  }
}

const leaf_size = 8

// allow(may-not-terminate): each fork halves a side of under 2^54 ticks, so it's at most 108 deep
pub fn SpotTree.of(take entries: List<Entry<Item>>) -> SpotTree<Item> {
  claim every entry in entries { result.has(entry) }

  if entries.is_empty() { return :empty }

  one_spot = Bounds.at(entries[0].spot)
  var bounds = one_spot
  for entry in entries { bounds.take_in(entry.spot) }
  if entries.size <= leaf_size or bounds == one_spot { return :leaf(bounds, entries) }

  low = SpotTree.of(entries.filter(entry => bounds.is_in_low_half(entry.spot)))
  high = SpotTree.of(entries.filter(entry => not bounds.is_in_low_half(entry.spot)))
  :fork(bounds, low, high)
}

pub fn SpotTree.remove<Item: Plain + Equal>(edit self, entry: Entry<Item>) {
  claim every other: Entry<Item> {
    if other != entry and (old self).has(other) { @has(other) }
  }

  is_emptied = match edit self {
    :empty => false
    :leaf(_, entries) => {
      entries.retain(other => other != entry)
      entries.is_empty()
    }
    :fork(bounds, low, high) => {
      if bounds.is_in_low_half(entry.spot) { low.remove(entry) } else { high.remove(entry) }
      low is :empty and high is :empty
    }
  }

  if is_emptied { self = :empty }
}

// Returns a wanted entry, if there's one in the triangle. It looks close to `near` first. Some
// entries outside the triangle are tried too.
pub fn SpotTree.find(
  self,
  triangle: Triangle,
  near: Spot,
  is_wanted: pure fn(Entry<Item>) -> Bool,
) -> Entry<Item>? {
  claim every entry: Entry<Item> {
    if @has(entry)
        and is_in_triangle(triangle.a, triangle.b, triangle.c, entry.spot)
        and is_wanted(entry) {
      result is not none
    }
  }

  match self {
    :empty => none
    :leaf(bounds, _) | :fork(bounds, _, _) if bounds.is_clear_of(triangle) => none
    :leaf(_, entries) => entries.first_where(is_wanted)
    :fork(bounds, low, high) => if bounds.is_in_low_half(near) {
      low.find(triangle, near, is_wanted) else high.find(triangle, near, is_wanted)
    } else {
      high.find(triangle, near, is_wanted) else low.find(triangle, near, is_wanted)
    }
  }
}
