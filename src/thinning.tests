import ./shapes { ring_around }

const by_five = Thinning {
  distance: 5.0,
  grid: Grid { west: -100, south: -100, spacing: 200, columns: 1, rows: 1 },
}

fn square() -> Ring { ring_around([(0, 0), (40, 0), (40, 40), (0, 40)]) }

// The middle of the square's top is moved out or in.
fn with_roof(height: Int) -> Ring {
  ring_around([(0, 0), (40, 0), (40, 40), (20, 40 + height), (0, 40)])
}

test "a corner goes if nothing is in its way" {
  house = with_roof(each(-4, 0, 4))
  expect by_five.apply([house]) == [square()]
}

fn does_roof_stay(height: Int, x: F64, y: F64) -> Bool {
  Thinning { ..by_five, addresses: [Point { x, y }] }.apply([with_roof(height)]) != [square()]
}

test "a corner stays if an address would leave the loud ground, which takes in the line" {
  expect does_roof_stay(4, 10.0, each(40.0.nextafter(41.0), 41.0, 42.0))
  expect not does_roof_stay(4, 10.0, each(40.0, 42.0.nextafter(43.0), 1e300))
  expect does_roof_stay(4, 20.0, 44.0) and not does_roof_stay(4, 40.0, 40.0)
}

test "a corner stays if an address would join the loud ground" {
  expect does_roof_stay(-4, 10.0, each(38.0.nextafter(39.0), 39.0, 40.0))
  expect not does_roof_stay(-4, 10.0, each(38.0, 40.0.nextafter(41.0)))
  expect not does_roof_stay(-4, 20.0, 36.0) and not does_roof_stay(-4, 0.0, 40.0)
}

test "an address on a straight line keeps none of its corners" {
  expect not does_roof_stay(0, 20.0, 40.0)
}

test "a line neither touches a gap nor passes over one" {
  (y, expected) = each((41.0, with_roof(4)), (40.0, with_roof(4)), (39.0, square()))
  thinning = Thinning { ..by_five, gap_corners: [Point { x: 20.0, y }] }
  expect thinning.apply([with_roof(4)]) == [expected]
}

test "a line neither touches a hole nor passes over one" {
  (top, expected) = each((42, with_roof(4)), (40, with_roof(4)), (39, square()))
  hole = ring_around([(20, top), (21, top - 1), (19, top - 1)])
  expect by_five.apply([with_roof(4), hole]) == [expected, hole]
}

test "a line doesn't cut across itself" {
  notched = ring_around([(0, 0), (10, 0), (20, 42), (30, 0), (40, 0), (40, 40), (20, 44), (0, 40)])
  expect by_five.apply([notched]) == [notched]
}

test "a corner goes once the one that was in its way has gone" {
  inner = ring_around([(5, 5), (35, 5), (35, 39), (20, 43), (5, 39)])
  expect by_five.apply([with_roof(4), inner])
    == [square(), ring_around([(5, 5), (35, 5), (35, 39), (5, 39)])]
}

test "a shallow bay in the map's edge isn't closed up" {
  corners = [(-100, -100), (-9, -100), (0, -99), (9, -100), (100, -100), (100, 100), (-100, 100)]
  bay = ring_around(corners, [0, 3, 4, 5, 6])
  expect by_five.apply([bay]) == [bay]
}
