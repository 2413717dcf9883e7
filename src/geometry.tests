import big { Integer }
import ./shapes { spot }

test "the smallest step off a line puts a point on that side, however long the line is" {
  reach = each(1, max_ticks)
  (a, b) = (Spot { x: -reach, y: -reach }, Spot { x: reach, y: reach })
  along = each(0.0, -5e-324, 1e-200, -0.1, 31.3, 99_999_999.9)
  expect side_of(a, b, Point { x: along, y: along }) == 0
  expect side_of(a, b, Point { x: along, y: along.nextafter(1e9) }) == 1
  expect side_of(a, b, Point { x: along, y: along.nextafter(-1e9) }) == -1
}

test "a point on whole ticks is on the side that its turn says" (a: Spot, b: Spot, c: Spot) {
  expect side_of(a, b, c.point()) == turn(a, b, c).sign()
}

test "a distance is to the piece itself, and not to the line beyond its ends" {
  (corner, expected) = each(((4, -3), 3.0), ((-3, 4), 5.0), ((12, 0), 2.0), ((7, 0), 0.0))
  (a, b) = (spot((0, 0)), spot((10, 0)))
  expect spot(corner).distance_to(a, b) == expected and spot(corner).distance_to(b, a) == expected
}

fn squared(a: Spot, b: Spot) -> Integer {
  (east, north) = (Integer.from_int(a.x - b.x), Integer.from_int(a.y - b.y))
  east.mul(east).add(north.mul(north))
}

fn float(number: Integer) -> F64 { number.to_float() else panic("it has under 256 bits") }

test "a distance is what Heron's formula gives with exact numbers" (a: Spot, b: Spot, p: Spot) {
  (base, to_a, to_b) = (squared(a, b), squared(p, a), squared(p, b))
  (beyond_a, beyond_b) = (to_b.sub(base).sub(to_a), to_a.sub(base).sub(to_b))
  square = if beyond_a.sign() >= 0 or beyond_b.sign() >= 0 {
    min(float(to_a), float(to_b))
  } else {
    float(base.mul(to_a).shl(2).sub(beyond_a.mul(beyond_a))) / float(base.shl(2))
  }

  expected = square.sqrt() / 67_108_864.0
  expect (p.distance_to(a, b) - expected).abs() <= expected * 1e-15
}
