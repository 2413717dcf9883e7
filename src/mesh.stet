// Covers the map with right triangles of different sizes, and samples the model at their corners.
//
// Each square of the grid starts as two cells. A cell is split from its apex to the middle of its
// base (the long side), which takes one sample. The cell across that base is always split with it,
// so no corner ever lies partway along another cell's side. That's what stitches a line together
// across cells of different sizes: both cells find its crossing from the same two samples.

part proofs/mesh

import ./geometry { Point, Spot, midpoint, side_of }
import ./grid { Grid }
import ./proofs/plane { Axis, height, is_between, is_midway, is_straight }
import ./sampler { Sampler }

// How many times a square's side may be halved. At the most, 1024 ticks are left of a unit.
export const max_depth = 16
pub type Depth = Int where 0 <= it <= max_depth

pub type CellId = Size

pub data Corner { spot: Spot, value: F64 }

// One side of a cell, which has the cell on its left.
pub data Side { from: Corner, to: Corner }

pub spec fn Side.reversed(self) -> Side { Side { from: @to, to: @from } }

// The corners run counterclockwise.
pub data Cell {
  apex: Corner,
  left: Corner,
  right: Corner,
  // How many splits led to it. Two of them halve its sides.
  generation: Size = 0,
  // How far from its predicted value the sample was at the last split, and at the one before.
  miss: F64 = 0.0,
  earlier_miss: F64 = 0.0,
  // The cell that it's a half of.
  parent: CellId? = none,
  // Once it's split, the halves that have its left and its right corner.
  halves: (CellId, CellId)? = none,
}

pub fn Cell.base(self) -> Side { Side { from: @left, to: @right } }

pub fn Cell.sides(self) -> [Side; 3] {
  [Side { from: @apex, to: @left }, @base(), Side { from: @right, to: @apex }]
}

pub spec fn Cell.has(self, side: Side) -> Bool {
  (identical(side.from, @apex) and identical(side.to, @left))
    or (identical(side.from, @left) and identical(side.to, @right))
    or (identical(side.from, @right) and identical(side.to, @apex))
}

// The side to the right corner is the side to the left one, turned by a right angle.
pub spec fn Cell.is_right_triangle(self) -> Bool {
  (apex, left, right) = (@apex.spot, @left.spot, @right.spot)
  is_straight(apex, left)
    and right.x - apex.x == apex.y - left.y
    and right.y - apex.y == left.x - apex.x
}

pub fn Cell.values(self) -> [F64; 3] { [@apex.value, @left.value, @right.value] }

// Nothing is drawn in a cell that has a corner with no value.
pub fn Cell.is_gap(self) -> Bool { @values().any(value => value.is_nan()) }

pub fn Cell.is_leaf(self) -> Bool { @halves is none }

pub fn Cell.is_coarser_than(self, depth: Depth) -> Bool { @generation < 2 * depth }

pub type Mesh {
  pub readonly grid: Grid,
  // The first are two for each square, row by row. A cell that's split stays, and its halves are
  // added at the end.
  pub readonly cells: List<Cell>,
  leaves: Leaves,
}
  // The cells are right triangles, no two leaves overlap, and `leaves` is right.
  claim is_tiling(@cells, @leaves)
  // The leaves are on the map. Each side of one is on the map's edge, or else another leaf has that
  // whole side, with the same values.
  claim has_no_cracks(@cells, @grid)

// The leaf that's on the left of each side.
type Leaves = Map<(Spot, Spot), CellId>

pub fn Mesh.new(grid: Grid, edit samples: Sampler, model: fn(Point) -> F64) -> Mesh {
  require grid.is_valid()

  claim before sampler.ask(point, _) { (old samples).is_new(point) }
  claim samples.follows(old samples)
  claim result.grid == grid

  var corners = List<List<Corner>>()
  for row in 0..grid.rows + 1 {
    invariant corners.size == row
      and every r, done in corners { done.size == grid.columns + 1 and is_row(done, grid, r) }

    var line = List<Corner>()
    for column in 0..grid.columns + 1 {
      invariant samples.follows(old samples)
      invariant line.size == column and is_row(line, grid, row)

      line.push(sample(grid.corner(column, row), edit samples, model))
    }

    corners.push(line)
  }

  Mesh.between(corners, grid)
}

// Takes the grid's corners, row by row.
fn Mesh.between(corners: [List<Corner>], grid: Grid) -> Mesh {
  proved require are_grid_corners(corners, grid)

  claim result.grid == grid

  var cells = List<Cell>(), leaves = Leaves()
  for row in 0..grid.rows {
    invariant is_tiling(cells, leaves) and has_squares(cells, corners, grid, 0, row)

    for column in 0..grid.columns {
      invariant is_tiling(cells, leaves) and has_squares(cells, corners, grid, column, row)

      spec before = cells
      spec was = leaves
      (southwest, southeast) = (corners[row][column], corners[row][column + 1])
      (northwest, northeast) = (corners[row + 1][column], corners[row + 1][column + 1])
      _ = add(edit cells, edit leaves, Cell { apex: southeast, left: northeast, right: southwest })
      _ = add(edit cells, edit leaves, Cell { apex: northwest, left: southwest, right: northeast })
      proof add_square(before, cells, was, leaves, corners, grid, column, row)
    }
  }

  proof squares_have_no_cracks(cells, corners, grid)
  Mesh { grid, cells, leaves }
}

// Returns the leaf on the other side, or none at the map's edge.
pub fn Mesh.across(self, side: Side) -> CellId? { @leaves.get((side.to.spot, side.from.spot)) }

// Returns a leaf that has the point inside it or on a side, or none if it's off the map.
pub fn Mesh.leaf_at(self, point: Point) -> CellId? {
  (column, row) = try @grid.square_at(point)
  var id = 2 * (row * @grid.columns + column)
  if side_of(@cells[id].left.spot, @cells[id].right.spot, point) < 0 { id += 1 }
  while not @cells[id].is_leaf() { id = @half_at(id, point) }
  id
}

// Takes a cell that has been split, and a point of it. Returns a half that has the point.
pub fn Mesh.half_at(self, id: CellId, point: Point) -> CellId {
  (left_half, right_half) = @cells[id].halves else panic("the cell has been split")
  is_left = side_of(@cells[id].apex.spot, @cells[left_half].apex.spot, point) < 0
  if is_left { left_half } else { right_half }
}

// Splits a leaf, along with any others that it takes to keep the mesh free of cracks. None of
// those is smaller than this one. Returns false if the limit stops it, perhaps after some of those.
pub fn Mesh.split(edit self, id: CellId, edit samples: Sampler, model: fn(Point) -> F64) -> Bool {
  require @cells[id].is_leaf() and @cells[id].is_coarser_than(max_depth)

  claim before sampler.ask(point, _) { (old samples).is_new(point) }
  claim samples.follows(old samples)
  claim result != @cells[id].is_leaf() and keeps_unsplit_leaves(old @cells, @cells)
  claim if not result or (old samples).is_spent() { samples.is_spent() }

  while @cells[id].is_leaf() {
    invariant samples.follows(old samples) and keeps_unsplit_leaves(old @cells, @cells)

    var largest = id
    while @larger_neighbor(largest) is some(neighbor) { largest = neighbor }

    base = @cells[largest].base()
    middle = midpoint(base.from.spot, base.to.spot)
    if not samples.can_answer(middle.point()) { return false }
    @split_base(largest, sample(middle, edit samples, model))
  }

  true
}

// A larger neighbor has this cell's base as a short side. One of its halves will have it as a base.
fn Mesh.larger_neighbor(self, id: CellId) -> CellId? {
  proved require id < @cells.size and @cells[id].is_leaf()

  proof look_across(self, id, @cells[id].base())
  neighbor = try @across(@cells[id].base())
  if @cells[neighbor].left.spot == @cells[id].right.spot { none } else { neighbor }
}

// Halves a leaf, and any that shares its base.
fn Mesh.split_base(edit self, id: CellId, middle: Corner) {
  proved require id < @cells.size and @cells[id].is_leaf()
  proved require @across(@cells[id].base()) is not some(other)
    or (other < @cells.size and @cells[other].left.spot == @cells[id].right.spot)
  proved require is_midway(@cells[id].left.spot, middle.spot, @cells[id].right.spot)

  claim @grid == old @grid and keeps_unsplit_leaves(old @cells, @cells)

  spec cell = @cells[id]
  spec across = @across(cell.base())
  proof look_across(self, id, cell.base())
  miss = @miss_of_split(id, middle.value)
  if @across(@cells[id].base()) is some(neighbor) {
    halve(edit @cells, edit @leaves, neighbor, middle, miss)
  }

  spec halfway = @cells
  halve(edit @cells, edit @leaves, id, middle, miss)
  proof if across is some(neighbor) {
    shared_split_leaves_no_cracks(
      old @cells,
      halfway,
      @cells,
      @grid,
      cell,
      (old @cells)[neighbor],
      middle,
    )
  }
}

fn halve(edit cells: List<Cell>, edit leaves: Leaves, id: CellId, middle: Corner, miss: F64) {
  proved require is_tiling(cells, leaves) and id < cells.size and cells[id].is_leaf()
  proved require is_midway(cells[id].left.spot, middle.spot, cells[id].right.spot)

  claim is_tiling(cells, leaves) and is_halved(old cells, cells, id, middle)
  claim has_halved_sides(old cells, cells, (old cells)[id], middle)

  cell = cells[id]
  half = Cell {
    ..cell,
    apex: middle,
    generation: cell.generation + 1,
    miss,
    earlier_miss: cell.miss,
    parent: id,
  }

  leaves.swap_remove((cell.left.spot, cell.right.spot))
  left_half = add(edit cells, edit leaves, Cell { ..half, left: cell.apex, right: cell.left })
  right_half = add(edit cells, edit leaves, Cell { ..half, left: cell.right, right: cell.apex })
  cells[id].halves = (left_half, right_half)

  proof {
    halving_keeps_tiles(old cells, cells, id, middle)
    halving_changes_sides(old cells, cells, id, middle)
    prove every key: (Spot, Spot) {
      every i: CellId {
        (leaves.get(key) == i)
          == (i < cells.size and cells[i].is_leaf() and cells[i].runs(key.0, key.1))
      }
    } by {
      halving_keeps_index(old cells, cells, id, middle, old leaves, leaves, key, i)
    }
  }
}

// A square's center is predicted along both diagonals, since a ridge that follows one seems flat.
fn Mesh.miss_of_split(self, id: CellId, middle: F64) -> F64 {
  cell = @cells[id]
  miss = miss_at(middle, cell.left.value, cell.right.value)
  if cell.generation > 0 { return miss }
  other = @across(cell.base()) else panic("a square has two cells")
  max(miss, miss_at(middle, cell.apex.value, @cells[other].apex.value))
}

// If nothing could be predicted, as beside a gap, the miss is infinite.
fn miss_at(middle: F64, left: F64, right: F64) -> F64 {
  predicted = left / 2.0 + right / 2.0
  if middle == predicted { return 0.0 }
  miss = (middle - predicted).abs()
  if miss.is_nan() { F64.infinity() } else { miss }
}

fn add(edit cells: List<Cell>, edit leaves: Leaves, cell: Cell) -> CellId {
  claim result == old cells.size and identical(cells[..], old cells + [cell])
  claim every key: (Spot, Spot) {
    leaves.get(key) == if cell.runs(key.0, key.1) { some(result) } else { (old leaves).get(key) }
  }

  id = cells.size
  for side in cell.sides() { leaves[(side.from.spot, side.to.spot)] = id }
  cells.push(cell)
  id
}

fn sample(spot: Spot, edit samples: Sampler, model: fn(Point) -> F64) -> Corner {
  Corner { spot, value: samples.value_at(spot.point(), model) }
}
