import ./geometry { ticks_per_unit, turn }

const two_by_two = Grid { west: -3, south: 5, spacing: 3, columns: 2, rows: 2 }

// Each pick splits one leaf, counting back from the newest, so that some places get very fine.
fn split_at(picks: [u8], edit samples: Sampler) -> Mesh {
  var mesh = Mesh.new(two_by_two, edit samples, point => point.x)
  for pick in picks {
    id = mesh.cells.size - 1 - Int(pick) % mesh.cells.size
    if mesh.cells[id].is_leaf() and mesh.cells[id].is_coarser_than(max_depth) {
      expect mesh.split(id, edit samples, point => point.x)
    }
  }

  mesh
}

fn is_on_rim(side: Side) -> Bool {
  (from, to) = (side.from.spot.point(), side.to.spot.point())
  (from.x == to.x and from.x.abs() == 3.0) or (from.y == to.y and (from.y - 8.0).abs() == 3.0)
}

fn expect_tiling(mesh: Mesh) {
  var area: i128 = 0
  for cell in mesh.cells.filter(cell => cell.is_leaf()) {
    size = turn(cell.apex.spot, cell.left.spot, cell.right.spot)
    expect size > 0
    area += size

    for side in cell.sides() {
      expect side.from.value == side.from.spot.point().x
      expect (mesh.across(side) is none) == is_on_rim(side)
      if mesh.across(side) is some(id) {
        expect mesh.cells[id].is_leaf()
        expect mesh.cells[id].sides().has(Side { from: side.to, to: side.from })
      }
    }
  }

  expect area == 2 * turn(two_by_two.corner(0, 0), two_by_two.corner(2, 0), two_by_two.corner(2, 2))
}

test "the leaves cover the map, and meet only along whole sides" (picks: List<u8>) {
  var samples = Sampler.new()
  expect_tiling(split_at(picks, edit samples))
}

test "a split down to the finest size leaves no cracks" {
  var samples = Sampler.new()
  mesh = split_at(List.filled(40, u8(each(0..4))), edit samples)
  expect mesh.cells.any(cell => cell.generation == 2 * max_depth)
  expect_tiling(mesh)
}

test "the grid takes a sample for each corner, and splitting a square takes one more" {
  var samples = Sampler.new()
  expect split_at([], edit samples).cells.size == 8 and samples.count() == 9
  expect split_at([0], edit samples).cells.size == 12 and samples.count() == 10
}

type Eighths = Int where -2 <= it <= 50

test "a spot is found in a leaf that covers it" (picks: List<u8>, east: Eighths, north: Eighths) {
  var samples = Sampler.new()
  mesh = split_at(picks, edit samples)
  spot = Spot { x: (east - 24) * ticks_per_unit / 8, y: (north + 40) * ticks_per_unit / 8 }

  expect (mesh.leaf_at(spot.point()) is not none) == (0 <= east <= 48 and 0 <= north <= 48)
  if mesh.leaf_at(spot.point()) is some(id) {
    expect mesh.cells[id].is_leaf()
    expect mesh.cells[id].sides().all(side => turn(side.from.spot, side.to.spot, spot) >= 0)
  }
}
