// Proves that the lines for different levels never meet.
//
// In one cell, the higher line has both ends on the left of the lower one. Two cells are on
// opposite sides of a straight fence, so their lines could only meet at an end. But cells that
// touch there share that whole side, and different levels cross a side at different spots.

part of crossings

proof fn shares_keep_order(a: F64, b: F64) {
  require 0.0 <= a <= b <= 1.0

  claim share_of(a) <= share_of(b)

  prove 0.0 <= a * F64(whole_side) <= b * F64(whole_side)
}

proof fn higher_levels_cross_later(quiet: F64, loud: F64, low: Level, high: Level, length: Size) {
  require length > max_levels
  require low.count == high.count, low.rank < high.rank
  require quiet < low.value < high.value <= loud

  claim steps_to_crossing(quiet, loud, low, length) < steps_to_crossing(quiet, loud, high, length)

  rise = loud - quiet
  if rise.is_finite() {
    prove 0.0 <= low.value - quiet <= high.value - quiet <= rise
    prove 0.0 <= (low.value - quiet) / rise <= (high.value - quiet) / rise <= 1.0
    shares_keep_order((low.value - quiet) / rise, (high.value - quiet) / rise)
  }

  prove share_to_crossing(quiet, loud, low.value) <= share_to_crossing(quiet, loud, high.value)
}

proof fn crossings_keep_order(
  quiet: Corner,
  loud: Corner,
  low: Level,
  high: Level,
  p: Spot,
  q: Spot,
) {
  require is_straight(quiet.spot, loud.spot), not quiet.value.is_nan(), low.is_below(high)
  require rises_at(quiet, loud, low, p), rises_at(quiet, loud, high, q)

  claim is_between(p, q, loud.spot)

  length = max((loud.spot.x - quiet.spot.x).abs(), (loud.spot.y - quiet.spot.y).abs())
  higher_levels_cross_later(quiet.value, loud.value, low, high, length)
}

// A line from the side ab to the side ca has a on its left.
proof fn cut_corner_is_on_the_left(a: Spot, b: Spot, c: Spot, from: Spot, to: Spot) {
  require twice_area(a, b, c) > 0, is_between(b, from, a), is_between(c, to, a)

  claim twice_area(from, to, a) > 0

  between_stays_left(a, b, a, to, c)
  between_stays_left(to, a, a, from, b)
}

// A line from the side ca to the side ab has b and c on its left.
proof fn far_corners_are_on_the_left(a: Spot, b: Spot, c: Spot, from: Spot, to: Spot) {
  require twice_area(a, b, c) > 0, is_between(a, from, c), is_between(a, to, b)

  claim twice_area(from, to, b) > 0 and twice_area(from, to, c) > 0

  between_stays_left(a, b, a, from, c)
  between_stays_left(b, from, b, to, a)

  between_stays_left(c, a, a, to, b)
  between_stays_left(to, c, c, from, a)
}

pub proof fn louder_ground_is_on_the_left(cell: Cell, level: Level, line: Segment) {
  require cell.is_right_triangle(), is_line_through(cell, level, line)

  claim every corner in [cell.apex, cell.left, cell.right] {
    if corner.value >= level.value { twice_area(line.from, line.to, corner.spot) > 0 }
  }

  (a, b, c) = (cell.apex.spot, cell.left.spot, cell.right.spot)
  (is_a, is_b, is_c) = (
    cell.apex.value >= level.value,
    cell.left.value >= level.value,
    cell.right.value >= level.value,
  )
  if is_a and not is_b and not is_c { cut_corner_is_on_the_left(a, b, c, line.from, line.to) }
  if is_b and not is_c and not is_a { cut_corner_is_on_the_left(b, c, a, line.from, line.to) }
  if is_c and not is_a and not is_b { cut_corner_is_on_the_left(c, a, b, line.from, line.to) }
  if not is_a and is_b and is_c { far_corners_are_on_the_left(a, b, c, line.from, line.to) }
  if not is_b and is_c and is_a { far_corners_are_on_the_left(b, c, a, line.from, line.to) }
  if not is_c and is_a and is_b { far_corners_are_on_the_left(c, a, b, line.from, line.to) }
}

proof fn higher_crossing_is_on_the_left(
  cell: Cell,
  low: Level,
  high: Level,
  line: Segment,
  quiet: Corner,
  loud: Corner,
  spot: Spot,
) {
  require cell.is_right_triangle(), not cell.is_gap(), low.is_below(high)
  require is_line_through(cell, low, line), rises_at(quiet, loud, high, spot)
  require cell.has(Side { from: quiet, to: loud }) or cell.has(Side { from: loud, to: quiet })

  claim twice_area(line.from, line.to, spot) > 0

  louder_ground_is_on_the_left(cell, low, line)
  prove is_straight(quiet.spot, loud.spot) and twice_area(line.from, line.to, loud.spot) > 0
  if quiet.value >= low.value {
    between_stays_left(line.from, line.to, quiet.spot, spot, loud.spot)
  } else {
    lower = if cell.has(Side { from: quiet, to: loud }) { line.to } else { line.from }
    crossings_keep_order(quiet, loud, low, high, lower, spot)

    // The spot is between the lower line's own end and a loud corner.
    between_stays_left(line.from, line.to, lower, spot, loud.spot)
  }
}

proof fn lines_in_one_cell_never_meet(cell: Cell, low: Level, high: Level, a: Segment, b: Segment) {
  require cell.is_right_triangle(), not cell.is_gap(), low.is_below(high)
  require is_line_through(cell, low, a), is_line_through(cell, high, b)

  claim never_meet(a.from, a.to, b.from, b.to)

  prove every side in cell.sides() {
    if rises_at(side.to, side.from, high, b.from) { twice_area(a.from, a.to, b.from) > 0 }
  } by {
    higher_crossing_is_on_the_left(cell, low, high, a, side.to, side.from, b.from)
  }

  prove every side in cell.sides() {
    if rises_at(side.from, side.to, high, b.to) { twice_area(a.from, a.to, b.to) > 0 }
  } by {
    higher_crossing_is_on_the_left(cell, low, high, a, side.from, side.to, b.to)
  }

  all_on_the_left_never_meets(a.from, a.to, b.from, b.to)
}

// ---- Lines in different cells ----

spec fn crosses(side: Side, level: Level, spot: Spot) -> Bool {
  rises_at(side.from, side.to, level, spot) or rises_at(side.to, side.from, level, spot)
}

proof fn crossings_differ(
  mesh: Mesh,
  i: Int,
  j: Int,
  low: Level,
  high: Level,
  first: Side,
  second: Side,
  p: Spot,
  q: Spot,
) {
  require i != j, 0 <= i < mesh.cells.size, 0 <= j < mesh.cells.size, low.is_below(high)
  require mesh.cells[i].is_leaf(),
    mesh.cells[i].has(first),
    crosses(first, low, p),
    not mesh.cells[i].is_gap()
  require mesh.cells[j].is_leaf(), mesh.cells[j].has(second), crosses(second, high, q)

  claim p != q

  if p == q {
    touching_sides_match(mesh, i, j, first, second, p)
    if rises_at(first.from, first.to, low, p) {
      crossings_keep_order(first.from, first.to, low, high, p, q)
    } else {
      crossings_keep_order(first.to, first.from, low, high, p, q)
    }
  }
}

// A line stays in its cell, and doesn't run along a side.
proof fn line_is_inside(cell: Cell, level: Level, line: Segment, axis: Axis) {
  require cell.is_right_triangle(), is_line_through(cell, level, line)

  spec from = height(line.from, axis)
  spec to = height(line.to, axis)

  claim cell.low(axis) <= min(from, to) and max(from, to) <= cell.high(axis)
  claim 2 * cell.low(axis) < from + to < 2 * cell.high(axis)
}

proof fn lines_in_two_cells_never_meet(
  mesh: Mesh,
  i: Int,
  j: Int,
  low: Level,
  high: Level,
  a: Segment,
  b: Segment,
) {
  require i != j, 0 <= i < mesh.cells.size, 0 <= j < mesh.cells.size, low.is_below(high)

  spec one = mesh.cells[i]
  spec other = mesh.cells[j]

  require one.is_leaf(), not one.is_gap(), is_line_through(one, low, a)
  require other.is_leaf(), is_line_through(other, high, b)

  claim never_meet(a.from, a.to, b.from, b.to)

  prove every first in one.sides() {
    every second in other.sides() {
      every p: Spot { not (crosses(first, low, p) and crosses(second, high, p)) }
    }
  } by {
    crossings_differ(mesh, i, j, low, high, first, second, p, p)
  }

  prove every p in [a.from, a.to] {
    any first in one.sides() { crosses(first, low, p) }
  }

  prove every p in [b.from, b.to] {
    any second in other.sides() { crosses(second, high, p) }
  }

  prove a.from != b.from and a.from != b.to and a.to != b.from and a.to != b.to
  leaves_are_apart(mesh, i, j)
  prove every axis: Axis {
    if is_before(one, other, axis) or is_before(other, one, axis) {
      never_meet(a.from, a.to, b.from, b.to)
    }
  } by {
    line_is_inside(one, low, a, axis)
    line_is_inside(other, high, b, axis)
    if is_before(one, other, axis) {
      fenced_segments_never_meet(a.from, a.to, b.from, b.to, axis, one.high(axis))
    } else {
      fenced_segments_never_meet(b.from, b.to, a.from, a.to, axis, other.high(axis))
      order_is_ignored(b.from, b.to, a.from, a.to)
    }
  }
}

pub proof fn lines_never_meet(mesh: Mesh, low: Level, high: Level, a: Segment, b: Segment) {
  require low.is_below(high), is_line_of(mesh, low, a), is_line_of(mesh, high, b)

  claim never_meet(a.from, a.to, b.from, b.to)

  prove every i, one in mesh.cells {
    every j, other in mesh.cells {
      if draws(one, low, a) and draws(other, high, b) { never_meet(a.from, a.to, b.from, b.to) }
    }
  } by {
    leaves_are_on_the_map(mesh, i)
    if i == j {
      lines_in_one_cell_never_meet(one, low, high, a, b)
    } else {
      lines_in_two_cells_never_meet(mesh, i, j, low, high, a, b)
    }
  }
}
