// Finds where a level's line passes through one cell.
//
// Each crossing is exactly on a side and strictly between its corners, and a higher level's is
// strictly nearer to the louder corner. So lines can't meet, however close their levels are.

import ./geometry { Point, Spot, side_of }
import ./levels { Level, Levels, max_levels }
import ./mesh { Cell, Corner, Side }

pub data Segment { from: Spot, to: Spot }

// Returns the part of a side that reaches the level, in the side's direction.
pub fn loud_part(side: Side, level: Level) -> Segment? {
  match (level.is_reached_by(side.from.value), level.is_reached_by(side.to.value)) {
    (true, true) => Segment { from: side.from.spot, to: side.to.spot }
    (true, false) => Segment { from: side.from.spot, to: crossing(side.to, side.from, level) }
    (false, true) => Segment { from: crossing(side.from, side.to, level), to: side.to.spot }
    (false, false) => none
  }
}

// Returns the level's line through a cell that isn't a gap. The louder ground is on its left.
pub fn line_through(cell: Cell, level: Level) -> Segment? {
  var from: Spot? = none, to: Spot? = none
  for side in cell.sides() {
    match (level.is_reached_by(side.from.value), level.is_reached_by(side.to.value)) {
      (true, false) => from = crossing(side.to, side.from, level)
      (false, true) => to = crossing(side.from, side.to, level)
      (true, true) | (false, false) => {}
    }
  }

  Segment { from: try from, to: try to }
}

// Returns how many levels' regions a point of the cell is drawn in, or none if it's a gap.
pub fn drawn_band(cell: Cell, point: Point, levels: Levels) -> Size? {
  if cell.is_gap() { return none }
  for rank in 0..levels.values.size {
    is_inside = match line_through(cell, levels.at(rank)) {
      some(line) => side_of(line.from, line.to, point) >= 0
      none => levels.at(rank).is_reached_by(cell.apex.value)
    }

    if not is_inside { return rank }
  }

  levels.values.size
}

// A side runs along an axis or at 45 degrees to one, so whole steps stay exactly on it.
fn crossing(quiet: Corner, loud: Corner, level: Level) -> Spot {
  (east, north) = (loud.spot.x - quiet.spot.x, loud.spot.y - quiet.spot.y)
  steps = steps_to_crossing(quiet.value, loud.value, level, max(east.abs(), north.abs()))
  Spot { x: quiet.spot.x + steps * east.sign(), y: quiet.spot.y + steps * north.sign() }
}

const whole_side = 1 << 32

type Share = Int where 0 <= it <= whole_side

// One step of the side is set aside for each level, which keeps their crossings apart.
fn steps_to_crossing(quiet: F64, loud: F64, level: Level, length: Size) -> Int {
  require length > max_levels

  claim 0 < result < length

  room = length - level.count - 1
  1 + level.rank + Int(i128(room) * share_to_crossing(quiet, loud, level.value) / whole_side)
}

fn share_to_crossing(quiet: F64, loud: F64, level: F64) -> Share {
  rise = loud - quiet

  // An infinite value doesn't say where the line is, and the middle is never far from it.
  if not rise.is_finite() { return whole_side / 2 }
  share_of((level - quiet) / rise)
}

fn share_of(fraction: F64) -> Share {
  (fraction * F64(whole_side)).to_int(0, whole_side) else panic("a level is between the two values")
}

proof fn shares_keep_order(a: F64, b: F64) {
  require 0.0 <= a <= b <= 1.0

  claim share_of(a) <= share_of(b)

  prove 0.0 <= a * F64(whole_side) <= b * F64(whole_side)
}

pub proof fn higher_levels_cross_later(
  quiet: F64,
  loud: F64,
  low: Level,
  high: Level,
  length: Size,
) {
  require length > max_levels
  require low.count == high.count, low.rank < high.rank
  require quiet < low.value < high.value <= loud

  claim steps_to_crossing(quiet, loud, low, length) < steps_to_crossing(quiet, loud, high, length)

  rise = loud - quiet
  if rise.is_finite() {
    prove 0.0 <= low.value - quiet <= high.value - quiet <= rise
    prove 0.0 <= (low.value - quiet) / rise <= (high.value - quiet) / rise <= 1.0
    shares_keep_order((low.value - quiet) / rise, (high.value - quiet) / rise)
  }

  prove share_to_crossing(quiet, loud, low.value) <= share_to_crossing(quiet, loud, high.value)
}
