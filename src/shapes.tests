// Spots and rings for tests, given in whole units.

import ./geometry { Spot, ticks_per_unit }
import ./rings { Edge, Ring }

pub fn spot(corner: (Int, Int)) -> Spot {
  Spot { x: corner.0 * ticks_per_unit, y: corner.1 * ticks_per_unit }
}

// It's all line, apart from the edges whose indexes are given.
pub fn ring_around(corners: [(Int, Int)], on_map_edge: [Int] = []) -> Ring {
  Ring.of(List.filled_by(corners.size, i => Edge {
    from: spot(corners[i]),
    to: spot(corners[(i + 1) % corners.size]),
    border: if on_map_edge.has(i) { :map_edge } else { :line },
  }))
}
