// Draws the airport's grid with models whose values are rounded, equal to a level, or huge.

import contours { Request }
import ./helpers { airport, at, distance, noise }

test "a rounded model takes few samples if the tolerance is above its step" {
  map = contours.draw(Request { ..airport, tolerance: 1.5 }, point => noise(point).round())
  expect map.samples == 693
  expect map.contours.map(contour => contour.area.round()) == [9_937_500.0, 994_792.0]
  for contour in map.contours {
    expect contour.outlines[0].points.all(point => (noise(point) - contour.level).abs() < 1.0)
  }
}

test "a lone sample that just equals a level gets a tiny ring" {
  map = contours.draw(Request { ..airport, depth: 0 }, point => {
    if point == at(0.0, 0.0) { 55.0 } else { 40.0 }
  })

  [ring] = map.contours[0].outlines else panic("the lower level has one outline")
  expect ring.start == :closed and ring.points.size == 7
  expect ring.points.all(point => distance(point) < 1e-7) and map.contours[0].area > 0.0
  expect map.samples == 169 and map.contours[1].outlines.is_empty()
}

test "a line between huge values crosses halfway only if their difference overflows" {
  (level, huge, x) = each((9e307, 1e308, 250.0), (9e306, 1e307, 475.0))
  map = contours.draw(Request { ..airport, depth: 0, levels: [level] }, point => {
    if point.x <= 0.0 { -huge } else { huge }
  })

  [line] = map.contours[0].outlines else panic("there's one outline")
  expect line.start == :map_edge and line.finish == :map_edge
  expect line.points.all(point => (point.x - x).abs() < 0.001)
}
