test "the smallest step off a line puts a point on that side, however long the line is" {
  reach = each(1, max_ticks)
  (a, b) = (Spot { x: -reach, y: -reach }, Spot { x: reach, y: reach })
  along = each(0.0, -5e-324, 1e-200, -0.1, 31.3, 99_999_999.9)
  expect side_of(a, b, Point { x: along, y: along }) == 0
  expect side_of(a, b, Point { x: along, y: along.nextafter(1e9) }) == 1
  expect side_of(a, b, Point { x: along, y: along.nextafter(-1e9) }) == -1
}

test "a point on whole ticks is on the side that its turn says" (a: Spot, b: Spot, c: Spot) {
  expect side_of(a, b, c.point()) == turn(a, b, c).sign()
}
