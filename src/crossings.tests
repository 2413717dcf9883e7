import ./geometry { turn }

// A cell of the smallest size that there can be.
fn cell_with(apex: F64, left: F64, right: F64) -> Cell {
  Cell {
    apex: Corner { spot: Spot { x: 0, y: 0 }, value: apex },
    left: Corner { spot: Spot { x: 1024, y: 0 }, value: left },
    right: Corner { spot: Spot { x: 0, y: 1024 }, value: right },
  }
}

fn only(value: F64) -> Level { Level { value, rank: 0, count: 1 } }

test "a line goes through the interpolated crossings, with the louder ground on its left" {
  expect line_through(cell_with(80.0, 40.0, 60.0), only(70.0))
    == Segment { from: Spot { x: 257, y: 0 }, to: Spot { x: 0, y: 512 } }
}

test "a cell that's all on one side of a level has no line" {
  expect line_through(cell_with(80.0, 40.0, 60.0), only(each(40.0, 81.0))) is none
}

test "the two cells on a side agree on its loud part" {
  side = cell_with(0.0, 40.0, 61.0).base()
  part = loud_part(side, only(53.3)) else panic("the right corner is loud")
  expect part.to == side.to.spot
  expect loud_part(Side { from: side.to, to: side.from }, only(53.3))
    == Segment { from: part.to, to: part.from }
}

const just_over_one = 1.0.nextafter(2.0)

const extremes = [
  -F64.infinity(),
  F64.min_value(),
  -1e300,
  0.0,
  5e-324,
  1.0,
  just_over_one,
  7.0,
  F64.max_value(),
  F64.infinity(),
]

test "a higher level's line is strictly on the loud side of a lower one's, whatever the values" {
  values = [0.0, 5e-324, 1.0, just_over_one]
  cell = cell_with(each(extremes), each(extremes), each(extremes))
  var lines = List<Segment>()
  for rank, value in values {
    line = line_through(cell, Level { value, rank, count: values.size }) else continue
    for lower in lines {
      expect turn(lower.from, lower.to, line.from) > 0 and turn(lower.from, lower.to, line.to) > 0
    }

    lines.push(line)
  }
}
