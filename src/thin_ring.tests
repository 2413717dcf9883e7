import ./shapes { ring_around }

// Tries each corner once, in order.
fn thinned(whole: Ring, distance: F64) -> Ring {
  var thin = ThinRing.new(whole, distance)
  for corner in 0..whole.edges.size {
    if thin.bends[corner] is some(bend) and thin.can_drop(bend) { thin.drop_corner(bend) }
  }

  thin.ring()
}

test "a corner that's exactly the distance away can go, and one that's further can't" {
  house = ring_around([(0, 0), (20, 0), (20, 20), (10, 22), (0, 20)])
  expect thinned(house, 2.0) == ring_around([(0, 0), (20, 0), (20, 20), (0, 20)])
  expect thinned(house, 2.0.nextafter(0.0)) == house
}

test "a corner stays if one that has gone already would be left too far away" {
  whole = ring_around([(0, 0), (10, -3), (20, -2), (40, 0), (20, 40)])
  expect thinned(whole, 2.0) == ring_around([(0, 0), (20, -2), (40, 0), (20, 40)])
}

test "a closed outline keeps its first corner, and two more" {
  whole = ring_around([(5, 0), (10, 0), (10, 10), (0, 10), (0, 0)])
  expect thinned(whole, 1e300) == ring_around([(5, 0), (0, 10), (0, 0)])
}

test "an open outline keeps just its ends, even past the ring's start, and the map's edge is whole" {
  whole = ring_around([(6, 6), (3, 8), (0, 10), (0, 5), (0, 0), (10, 0), (8, 3)], [2, 3, 4])
  expect thinned(whole, 5.0) == ring_around([(0, 10), (0, 5), (0, 0), (10, 0)], [0, 1, 2])
}

test "a bend is out of date once a neighbor has gone" {
  var thin = ThinRing.new(ring_around([(0, 0), (1, 0), (2, 0), (3, 0), (0, 3)]), 1.0)
  thin.drop_corner(Bend { before: 0, corner: 1, after: 2 })
  expect not thin.can_drop(Bend { before: 1, corner: 2, after: 3 })
  expect thin.can_drop(Bend { before: 0, corner: 2, after: 3 })
}
