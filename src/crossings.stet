// Finds where a level's line passes through one cell.
//
// Each crossing is exactly on a side and strictly between its corners, and a higher level's is
// strictly nearer to the louder corner. So lines can't meet, however close their levels are.

part proofs/crossings

import ./geometry { Point, Spot, side_of }
import ./levels { Level, Levels, max_levels }
import ./mesh {
  Cell, Corner, Mesh, Side, is_before, leaves_are_apart, leaves_are_on_the_map,
  touching_sides_match,
}
import ./proofs/plane {
  Axis, all_on_the_left_never_meets, area_ignores_start, between_stays_left,
  fenced_segments_never_meet, height, is_between, is_straight, never_meet, order_is_ignored,
  twice_area,
}

pub data Segment { from: Spot, to: Spot }

// Returns the part of a side that reaches the level, in the side's direction.
pub fn loud_part(side: Side, level: Level) -> Segment? {
  if not level.is_reached_by(side.from.value) and not level.is_reached_by(side.to.value) {
    return none
  }

  Segment {
    from: crossing(side.from, side.to, level) else side.from.spot,
    to: crossing(side.to, side.from, level) else side.to.spot,
  }
}

// Returns the level's line through a cell that isn't a gap. The louder ground is on its left.
pub fn line_through(cell: Cell, level: Level) -> Segment? {
  spec loud_corners = cell.values().count(value => value >= level.value)

  claim (result is not none) == (0 < loud_corners < 3)
  claim if result is some(line) { is_line_through(cell, level, line) }

  var from: Spot? = none, to: Spot? = none
  for side in cell.sides() {
    from = crossing(side.to, side.from, level) else from
    to = crossing(side.from, side.to, level) else to
  }

  Segment { from: try from, to: try to }
}

spec fn rises_at(quiet: Corner, loud: Corner, level: Level, spot: Spot) -> Bool {
  crossing(quiet, loud, level) returns _ and crossing(quiet, loud, level) == spot
}

// The line starts where one of the cell's sides falls below the level, and ends where one rises.
pub spec fn is_line_through(cell: Cell, level: Level, line: Segment) -> Bool {
  (any side in cell.sides() { rises_at(side.to, side.from, level, line.from) })
    and any side in cell.sides() { rises_at(side.from, side.to, level, line.to) }
}

pub spec fn draws(cell: Cell, level: Level, line: Segment) -> Bool {
  cell.is_leaf() and not cell.is_gap() and is_line_through(cell, level, line)
}

// It's the level's line through one of the mesh's leaves.
pub spec fn is_line_of(mesh: Mesh, level: Level, line: Segment) -> Bool {
  opaque
  any cell in mesh.cells { draws(cell, level, line) }
}

// Returns how many levels' regions a point of the cell is drawn in, or none if it's a gap.
pub fn drawn_band(cell: Cell, point: Point, levels: Levels) -> Size? {
  if cell.is_gap() { return none }
  for rank in 0..levels.values.size {
    is_inside = match line_through(cell, levels.at(rank)) {
      some(line) => side_of(line.from, line.to, point) >= 0
      none => levels.at(rank).is_reached_by(cell.apex.value)
    }

    if not is_inside { return rank }
  }

  levels.values.size
}

// Returns where a side rises to the level, if it does. A side runs along an axis or at 45 degrees
// to one, so whole steps stay exactly on it.
fn crossing(quiet: Corner, loud: Corner, level: Level) -> Spot? {
  claim (result is not none) == (loud.value >= level.value and not quiet.value >= level.value)
  claim if result is some(spot) and is_straight(quiet.spot, loud.spot) {
    is_between(quiet.spot, spot, loud.spot)
  }

  if level.is_reached_by(quiet.value) or not level.is_reached_by(loud.value) { return none }
  (east, north) = (loud.spot.x - quiet.spot.x, loud.spot.y - quiet.spot.y)
  steps = steps_to_crossing(quiet.value, loud.value, level, max(east.abs(), north.abs()))
  Spot { x: quiet.spot.x + steps * east.sign(), y: quiet.spot.y + steps * north.sign() }
}

const whole_side = 1 << 32

type Share = Int where 0 <= it <= whole_side

// One step of the side is set aside for each level, which keeps their crossings apart.
fn steps_to_crossing(quiet: F64, loud: F64, level: Level, length: Size) -> Int {
  require length > max_levels

  claim 0 < result < length

  room = length - level.count - 1
  1 + level.rank + Int(i128(room) * share_to_crossing(quiet, loud, level.value) / whole_side)
}

fn share_to_crossing(quiet: F64, loud: F64, level: F64) -> Share {
  rise = loud - quiet

  // An infinite value doesn't say where the line is, and the middle is never far from it.
  if not rise.is_finite() { return whole_side / 2 }
  share_of((level - quiet) / rise)
}

fn share_of(fraction: F64) -> Share {
  (fraction * F64(whole_side)).to_int(0, whole_side) else panic("a level is between the two values")
}
