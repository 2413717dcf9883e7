type Coordinate = Int where -1 <= it <= 1

test "each place is computed once, and keeps its own value" (
  visits: List<(Coordinate, Coordinate)>,
) {
  var sampler = Sampler.new(), calls = 0
  for (x, y) in visits {
    value = sampler.value_at(Point { x: F64(x), y: F64(y) }, point => {
      calls += 1
      10.0 * point.x + point.y
    })

    expect value == F64(10 * x + y)
  }

  expect calls == Set.of(visits).size and sampler.count() == calls
}

test "a place with no value isn't tried again, even as -0" {
  var sampler = Sampler.new()
  expect sampler.value_at(Point { x: 0.0, y: 0.0 }, _ => F64.nan()).is_nan()
  expect sampler.value_at(Point { x: -0.0, y: -0.0 }, _ => 1.0).is_nan()
}
