import random
import ./geometry { Point, nearest_spot, side_of, ticks_per_unit }

// A small reach gives many repeats, and many spots on a triangle's side.
fn random_spot(reach: Int, edit rng: random.Rng) -> Spot {
  Spot { x: rng.below(2 * reach) - reach, y: rng.below(2 * reach) - reach }
}

fn random_triangle(reach: Int, edit rng: random.Rng) -> Triangle {
  loop {
    corners = List.filled_by(3, _ => random_spot(reach, edit rng))
    (a, b, c) = (corners[0], corners[1], corners[2])
    if turn(a, b, c) > 0 { return Triangle { a, b, c } }
  }
}

test "removing what's found goes through all that's in a triangle, and nothing twice" (seed: u64) {
  var rng = random.new(seed)
  reach = each(1, 6, 1 << 52)
  entries =
    List.filled_by(rng.below(300), item => Entry { spot: random_spot(reach, edit rng), item })
  triangle = random_triangle(reach, edit rng)

  var tree = SpotTree.of(entries), found = List<Int>()
  while tree.find(triangle, triangle.b, entry => triangle.has(entry.spot)) is some(next) {
    expect not found.has(next.item)
    found.push(next.item)
    tree.remove(next)
  }

  expect found.sorted()
    == entries.filter(entry => triangle.has(entry.spot)).map(entry => entry.item)
}

test "a point between ticks is found, though its nearest spot may be outside" (seed: u64) {
  var rng = random.new(seed)
  triangle = random_triangle(4, edit rng)
  Triangle { a, b, c } = triangle
  tick = 1.0 / F64(ticks_per_unit)
  for _ in 0..100 {
    point = Point { x: (8.0 * rng.float() - 4.0) * tick, y: (8.0 * rng.float() - 4.0) * tick }
    if [(a, b), (b, c), (c, a)].all(((from, to)) => side_of(from, to, point) >= 0) {
      tree = SpotTree.of([Entry { spot: nearest_spot(point), item: point }])
      expect tree.find(triangle, a, _ => true) is not none
    }
  }
}
