const square = Grid { west: 0, south: 0, spacing: 10, columns: 1, rows: 1 }

test "a grid needs at least one square, of some size" {
  too_small = each(0, -1)
  expect square.is_valid()
  expect not Grid { ..square, spacing: too_small }.is_valid()
  expect not Grid { ..square, columns: too_small }.is_valid()
  expect not Grid { ..square, rows: too_small }.is_valid()
}

test "a grid may reach the largest coordinate, but not pass it" {
  expect Grid { ..square, west: 99_999_990, south: -100_000_000 }.is_valid()
  expect not Grid { ..square, west: 99_999_991 }.is_valid()
  expect not Grid { ..square, south: -100_000_001 }.is_valid()
  expect not Grid { ..square, spacing: Int.max_value(), rows: Int.max_value() }.is_valid()
}

test "a center may be between whole units, or be given as -0" {
  (start, spacing, middle) = each((0, 3, 1.5), (-1, 2, -0.0))
  grid = Grid { ..square, west: start, south: start, spacing }
  expect count_places(grid, true, [Point { x: middle, y: middle }]) == 4
  expect count_places(grid, true, [Point { x: middle, y: middle.nextafter(9.0) }]) == 5
}
