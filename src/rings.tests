import ./shapes { ring_around, spot }

const square = [(0, 0), (4, 0), (4, 4), (0, 4)]

test "a hole that touches the outside is a ring of its own, in any order" (swaps: List<(u8, u8)>) {
  var edges = ring_around(square).edges + ring_around([(0, 0), (1, 2), (2, 1)]).edges
  for (i, j) in swaps { edges.swap(i % 7, j % 7) }
  expect join(edges).map(ring => square_units(ring.double_area())).sorted() == [-1.5, 16.0]
}

test "a ring that's all line is one closed outline" {
  points = [(0, 0), (4, 0), (4, 4), (0, 4), (0, 0)].map(corner => spot(corner).point())
  expect ring_around(square).outlines() == [Outline { points, start: :closed, finish: :closed }]
}

test "an outline runs from one border to the next, past the ring's first edge" {
  var edges = copy ring_around(square).edges
  edges[1].border = :gap
  edges[2].border = :map_edge
  points = [(0, 4), (0, 0), (4, 0)].map(corner => spot(corner).point())
  expect Ring { edges }.outlines() == [Outline { points, start: :map_edge, finish: :gap }]
}

test "a ring with no line has no outlines" {
  expect ring_around(square, on_map_edge: [0, 1, 2, 3]).outlines().is_empty()
}
