// Proves that the leaves never overlap, and meet only along whole sides.

part of mesh

// Some leaf has this side.
pub spec fn has_side(cells: [Cell], side: Side) -> Bool {
  opaque
  any cell in cells { cell.is_leaf() and cell.has(side) }
}

spec fn Cell.runs(self, from: Spot, to: Spot) -> Bool {
  (from == @apex.spot and to == @left.spot)
    or (from == @left.spot and to == @right.spot)
    or (from == @right.spot and to == @apex.spot)
}

spec fn are_tiles(cells: [Cell]) -> Bool {
  (every cell in cells { cell.is_right_triangle() }) and every i, a in cells {
    every j, b in cells {
      if i != j and a.is_leaf() and b.is_leaf() { are_apart(a, b) }
    }
  }
}

// The map has each side of each leaf, and nothing else.
spec fn is_index(leaves: Leaves, cells: [Cell]) -> Bool {
  every key: (Spot, Spot) {
    every id: CellId {
      (leaves.get(key) == id)
        == (id < cells.size and cells[id].is_leaf() and cells[id].runs(key.0, key.1))
    }
  }
}

spec fn is_tiling(cells: [Cell], leaves: Leaves) -> Bool {
  opaque
  are_tiles(cells) and is_index(leaves, cells)
}

spec fn has_no_cracks(cells: [Cell], grid: Grid) -> Bool {
  opaque
  every side: Side {
    if has_side(cells, side) {
      grid.covers(side.from.spot)
        and grid.covers(side.to.spot)
        and (grid.is_along_edge(side.from.spot, side.to.spot) or has_side(cells, side.reversed()))
    }
  }
}

// ---- Cells that don't overlap ----

pub spec fn Cell.low(self, axis: Axis) -> Int {
  min(height(@apex.spot, axis), min(height(@left.spot, axis), height(@right.spot, axis)))
}

pub spec fn Cell.high(self, axis: Axis) -> Int {
  max(height(@apex.spot, axis), max(height(@left.spot, axis), height(@right.spot, axis)))
}

// A straight line has the cells on opposite sides, though both may touch it.
pub spec fn are_apart(a: Cell, b: Cell) -> Bool {
  opaque
  any axis: Axis { is_before(a, b, axis) or is_before(b, a, axis) }
}

pub spec fn is_before(a: Cell, b: Cell, axis: Axis) -> Bool { a.high(axis) <= b.low(axis) }

spec fn Cell.is_within(self, other: Cell) -> Bool {
  opaque
  every axis: Axis {
    other.low(axis) <= @low(axis) and @high(axis) <= other.high(axis)
  }
}

proof fn parts_stay_apart(part: Cell, whole: Cell, other: Cell) {
  require part.is_within(whole), are_apart(whole, other)

  claim are_apart(part, other) and are_apart(other, part)
}

proof fn apart_cells_share_no_side(a: Cell, b: Cell, from: Spot, to: Spot) {
  require a.is_right_triangle(), b.is_right_triangle(), are_apart(a, b)

  claim not (a.runs(from, to) and b.runs(from, to))

  prove every axis: Axis {
    if is_before(a, b, axis) or is_before(b, a, axis) {
      not (a.runs(from, to) and b.runs(from, to))
    }
  }
}

spec fn Cell.has_corners(self, apex: Corner, left: Corner, right: Corner) -> Bool {
  identical(@apex, apex) and identical(@left, left) and identical(@right, right)
}

spec fn are_halves(first: Cell, second: Cell, cell: Cell, middle: Corner) -> Bool {
  first.has_corners(middle, cell.apex, cell.left)
    and second.has_corners(middle, cell.right, cell.apex)
    and first.is_leaf()
    and second.is_leaf()
    and is_midway(cell.left.spot, middle.spot, cell.right.spot)
}

proof fn halves_fit(first: Cell, second: Cell, cell: Cell, middle: Corner) {
  require cell.is_right_triangle(), are_halves(first, second, cell, middle)

  claim first.is_right_triangle() and second.is_right_triangle()
  claim first.is_within(cell) and second.is_within(cell)
  claim are_apart(first, second) and are_apart(second, first)
}

// ---- A split ----

spec fn is_halved(before: [Cell], after: [Cell], id: Int, middle: Corner) -> Bool {
  0 <= id < before.size
    and after.size == before.size + 2
    and before[id].is_leaf()
    and not after[id].is_leaf()
    and after[id].has_corners(before[id].apex, before[id].left, before[id].right)
    and are_halves(after[before.size], after[before.size + 1], before[id], middle)
    and every i in 0..before.size { i == id or identical(after[i], before[i]) }
}

// No cell is removed, and each one that's still a leaf is as it was.
pub spec fn keeps_unsplit_leaves(before: [Cell], after: [Cell]) -> Bool {
  after.size >= before.size and every i, cell in before {
    if after[i].is_leaf() { identical(after[i], cell) }
  }
}

proof fn halving_keeps_tiles(before: [Cell], after: [Cell], id: Int, middle: Corner) {
  require is_halved(before, after, id, middle), are_tiles(before)

  claim are_tiles(after)

  (first, second) = (after[before.size], after[before.size + 1])

  // The halves are right triangles that lie within the cell, and don't overlap each other.
  halves_fit(first, second, before[id], middle)
  prove every i, other in before {
    if i != id and other.is_leaf() {
      are_apart(first, other)
        and are_apart(other, first)
        and are_apart(second, other)
        and are_apart(other, second)
    }
  } by {
    // Whatever kept the whole cell apart from another keeps its first half apart from it.
    parts_stay_apart(first, before[id], other)

    // The same goes for its second.
    parts_stay_apart(second, before[id], other)
  }
}

// No other leaf has a side of this one.
proof fn sides_are_its_own(cells: [Cell], id: Int) {
  require are_tiles(cells), 0 <= id < cells.size, cells[id].is_leaf()

  claim every key: (Spot, Spot) {
    every i, other in cells {
      if i != id and other.is_leaf() {
        not (other.runs(key.0, key.1) and cells[id].runs(key.0, key.1))
      }
    }
  } by {
    apart_cells_share_no_side(cells[id], other, key.0, key.1)
  }
}

proof fn halving_keeps_index(
  before: [Cell],
  after: [Cell],
  id: CellId,
  middle: Corner,
  was: Leaves,
  now: Leaves,
  key: (Spot, Spot),
  i: CellId,
) {
  require is_halved(before, after, id, middle), are_tiles(after), is_index(was, before)
  require if after[before.size + 1].runs(key.0, key.1) {
    now.get(key) is some(found) and found == before.size + 1
  } else if after[before.size].runs(key.0, key.1) {
    now.get(key) is some(found) and found == before.size
  } else if key == (before[id].left.spot, before[id].right.spot) {
    now.get(key) is none
  } else {
    now.get(key) == was.get(key)
  }

  claim (now.get(key) == i)
    == (i < after.size and after[i].is_leaf() and after[i].runs(key.0, key.1))

  if i < after.size and after[i].is_leaf() {
    if i != before.size {
      apart_cells_share_no_side(after[i], after[before.size], key.0, key.1)
    }
  }
}

// The sides that a split adds: the two parts of the base, and both sides of the cut.
spec fn is_new_side(side: Side, cell: Cell, middle: Corner) -> Bool {
  (identical(side.from, middle)
      and (identical(side.to, cell.apex) or identical(side.to, cell.right)))
    or (identical(side.to, middle)
      and (identical(side.from, cell.apex) or identical(side.from, cell.left)))
}

spec fn has_halved_sides(before: [Cell], after: [Cell], cell: Cell, middle: Corner) -> Bool {
  every side: Side {
    has_side(after, side)
      == (is_new_side(side, cell, middle)
        or (has_side(before, side)
          and not (side.from.spot == cell.left.spot and side.to.spot == cell.right.spot)))
  }
}

proof fn halving_changes_sides(before: [Cell], after: [Cell], id: Int, middle: Corner) {
  require is_halved(before, after, id, middle), are_tiles(before)

  claim has_halved_sides(before, after, before[id], middle)
}

pub proof fn leaves_are_on_the_map(mesh: Mesh, id: Int) {
  require 0 <= id < mesh.cells.size, mesh.cells[id].is_leaf()

  claim mesh.cells[id].is_right_triangle() and mesh.cells[id].is_on(mesh.grid)

  cell = mesh.cells[id]
  prove has_side(mesh.cells, cell.base())
    and has_side(mesh.cells, Side { from: cell.apex, to: cell.left })
}

// What's across a side of a leaf.
pub proof fn look_across(mesh: Mesh, id: Int, side: Side) {
  require 0 <= id < mesh.cells.size, mesh.cells[id].is_leaf(), mesh.cells[id].has(side)

  claim mesh.cells[id].is_right_triangle() and mesh.cells[id].is_on(mesh.grid)
  claim match mesh.across(side) {
    none => mesh.grid.is_along_edge(side.from.spot, side.to.spot)
      and no_leaf_runs(mesh.cells, side.to.spot, side.from.spot)
    some(other) => other != id
      and other < mesh.cells.size
      and mesh.cells[other].is_leaf()
      and mesh.cells[other].is_right_triangle()
      and mesh.cells[other].is_on(mesh.grid)
      and mesh.cells[other].has(side.reversed())
  }

  leaves_are_on_the_map(mesh, id)
}

pub proof fn look_back(mesh: Mesh, id: CellId, side: Side) {
  require id < mesh.cells.size, mesh.cells[id].is_leaf(), mesh.cells[id].has(side)

  claim mesh.across(side.reversed()) == id
}

spec fn no_leaf_runs(cells: [Cell], from: Spot, to: Spot) -> Bool {
  every side: Side {
    if has_side(cells, side) { side.from.spot != from or side.to.spot != to }
  }
}

pub spec fn Cell.is_on(self, grid: Grid) -> Bool {
  grid.covers(@apex.spot) and grid.covers(@left.spot) and grid.covers(@right.spot)
}

proof fn shared_split_leaves_no_cracks(
  before: [Cell],
  halfway: [Cell],
  after: [Cell],
  grid: Grid,
  cell: Cell,
  neighbor: Cell,
  middle: Corner,
) {
  require has_no_cracks(before, grid)
  require has_halved_sides(before, halfway, neighbor, middle),
    has_halved_sides(halfway, after, cell, middle)
  require cell.is_on(grid),
    neighbor.is_on(grid),
    is_midway(cell.left.spot, middle.spot, cell.right.spot)
  require identical(neighbor.left, cell.right),
    identical(neighbor.right, cell.left),
    cell.left.spot != cell.right.spot

  claim has_no_cracks(after, grid)
}

// ---- Leaves that touch ----

spec fn Side.heading(self) -> (Int, Int) {
  ((@to.spot.x - @from.spot.x).sign(), (@to.spot.y - @from.spot.y).sign())
}

// The cell is on one side of a line, and a spot partway along one of its sides is on that line.
proof fn touching_side_lies_along(cell: Cell, side: Side, spot: Spot, axis: Axis) {
  require cell.is_right_triangle(), cell.has(side), is_between(side.from.spot, spot, side.to.spot)

  spec heading = match axis {
    :x => (0, 1)
    :y => (-1, 0)
    :sum => (-1, 1)
    :difference => (1, 1)
  }

  claim cell.low(axis) <= height(spot, axis) <= cell.high(axis)
  claim if height(spot, axis) == cell.high(axis) { side.heading() == heading }
  claim if height(spot, axis) == cell.low(axis) { side.heading() == (-heading.0, -heading.1) }
}

proof fn touching_sides_are_opposed(a: Cell, b: Cell, first: Side, second: Side, spot: Spot) {
  require a.is_right_triangle(), a.has(first), is_between(first.from.spot, spot, first.to.spot)
  require b.is_right_triangle(), b.has(second), is_between(second.from.spot, spot, second.to.spot)
  require are_apart(a, b)

  claim first.heading() == second.reversed().heading()

  prove every axis: Axis {
    if is_before(a, b, axis) or is_before(b, a, axis) {
      first.heading() == second.reversed().heading()
    }
  } by {
    // The first side lies along the line between the cells, and has its own cell on its left.
    touching_side_lies_along(a, first, spot, axis)

    // So does the second, whose cell is on the other side.
    touching_side_lies_along(b, second, spot, axis)
  }
}

pub proof fn leaves_are_apart(mesh: Mesh, i: Int, j: Int) {
  require 0 <= i < mesh.cells.size,
    mesh.cells[i].is_leaf(),
    0 <= j < mesh.cells.size,
    mesh.cells[j].is_leaf()

  claim i == j or are_apart(mesh.cells[i], mesh.cells[j])
}

// If two leaves share a spot that's partway along a side of each, they share that whole side.
pub proof fn touching_sides_match(
  mesh: Mesh,
  i: Int,
  j: Int,
  first: Side,
  second: Side,
  spot: Spot,
) {
  require i != j, 0 <= i < mesh.cells.size, 0 <= j < mesh.cells.size
  require mesh.cells[i].is_leaf(),
    mesh.cells[i].has(first),
    is_between(first.from.spot, spot, first.to.spot)
  require mesh.cells[j].is_leaf(),
    mesh.cells[j].has(second),
    is_between(second.from.spot, spot, second.to.spot)

  claim identical(second, first.reversed())

  look_across(mesh, i, first)
  leaves_are_on_the_map(mesh, j)
  touching_sides_are_opposed(mesh.cells[i], mesh.cells[j], first, second, spot)

  // Another leaf across the first side would be opposed to both. And there's no room for the second
  // leaf beyond the map's edge.
  if mesh.across(first) is some(k) {
    if k != j {
      touching_sides_are_opposed(mesh.cells[k], mesh.cells[j], first.reversed(), second, spot)
    }
  }
}

// ---- The grid's squares ----

spec fn is_row(line: [Corner], grid: Grid, row: Int) -> Bool {
  every column, corner in line {
    corner.spot.x == grid.x_at(column) and corner.spot.y == grid.y_at(row)
  }
}

spec fn are_grid_corners(corners: [List<Corner>], grid: Grid) -> Bool {
  grid.spacing > 0
    and grid.columns > 0
    and grid.rows > 0
    and corners.size == grid.rows + 1
    and every row, line in corners { line.size == grid.columns + 1 and is_row(line, grid, row) }
}

spec fn square_has(corners: [List<Corner>], column: Int, row: Int, side: Side) -> Bool {
  corners.get(row) is some(south)
    and corners.get(row + 1) is some(north)
    and south.get(column) is some(southwest)
    and south.get(column + 1) is some(southeast)
    and north.get(column) is some(northwest)
    and north.get(column + 1) is some(northeast)
    and (Cell { apex: southeast, left: northeast, right: southwest }.has(side)
      or Cell { apex: northwest, left: southwest, right: northeast }.has(side))
}

spec fn comes_before(c: Int, r: Int, column: Int, row: Int) -> Bool {
  r < row or (r == row and c < column)
}

// The cells are those of the squares that come before this one.
spec fn has_squares(
  cells: [Cell],
  corners: [List<Corner>],
  grid: Grid,
  column: Int,
  row: Int,
) -> Bool {
  opaque
  (every cell in cells {
    cell.high(:y) <= grid.y_at(row)
      or (cell.high(:y) <= grid.y_at(row + 1) and cell.high(:x) <= grid.x_at(column))
  })
    and every side: Side {
      has_side(cells, side) == any r in 0..grid.rows {
        any c in 0..grid.columns {
          comes_before(c, r, column, row) and square_has(corners, c, r, side)
        }
      }
    }
}

proof fn add_square(
  before: [Cell],
  after: [Cell],
  was: Leaves,
  now: Leaves,
  corners: [List<Corner>],
  grid: Grid,
  column: Int,
  row: Int,
) {
  require are_grid_corners(corners, grid), 0 <= column < grid.columns, 0 <= row < grid.rows
  require is_tiling(before, was), has_squares(before, corners, grid, column, row)
  require after.size == before.size + 2, every i, cell in before { identical(after[i], cell) }

  spec lower = after[before.size]
  spec upper = after[before.size + 1]

  require lower.is_leaf(),
    lower.has_corners(corners[row][column + 1], corners[row + 1][column + 1], corners[row][column])
  require upper.is_leaf(),
    upper.has_corners(corners[row + 1][column], corners[row][column], corners[row + 1][column + 1])
  require every key: (Spot, Spot) {
    if upper.runs(key.0, key.1) {
      now.get(key) is some(found) and found == before.size + 1
    } else if lower.runs(key.0, key.1) {
      now.get(key) is some(found) and found == before.size
    } else {
      now.get(key) == was.get(key)
    }
  }

  claim is_tiling(after, now)
  claim has_squares(after, corners, grid, column + 1, row)

  unfold has_squares(before, corners, grid, column, row)
  prove lower.is_right_triangle() and upper.is_right_triangle()

  sides_are_its_own(after, before.size)
}

proof fn squares_have_no_cracks(cells: [Cell], corners: [List<Corner>], grid: Grid) {
  require are_grid_corners(corners, grid), has_squares(cells, corners, grid, 0, grid.rows)

  claim has_no_cracks(cells, grid)
}
