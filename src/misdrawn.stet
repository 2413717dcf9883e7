// Finds the addresses that the map draws in another band than their own value's.

import ./addresses { Finding }
import ./crossings { drawn_band }
import ./geometry { Point, side_of }
import ./levels { Levels }
import ./mesh { Mesh }

// Takes the addresses and their findings, and returns the indexes of those that are misdrawn.
pub fn find(points: [Point], findings: [Finding], mesh: Mesh, levels: Levels) -> List<Size> {
  var indexes = List<Size>()
  for index, finding in findings {
    :band(band) = finding.verdict else continue
    if band_shown_at(points[index], mesh, levels) is some(shown) and shown != band {
      indexes.push(index)
    }
  }

  indexes
}

// Returns the band that the map shows at a point, or none in a gap or off the map. It may be none
// at a corner of a gap's rim too, but a corner is a sample, and so is never misdrawn.
fn band_shown_at(point: Point, mesh: Mesh, levels: Levels) -> Size? {
  cell = mesh.cells[try mesh.leaf_at(point)]
  if not cell.is_gap() { return drawn_band(cell, point, levels) }

  // A point on a gap's rim is in the cell that's drawn beside it too.
  side = try cell.sides().first_where(side => side_of(side.from.spot, side.to.spot, point) == 0)
  drawn_band(mesh.cells[try mesh.across(side)], point, levels)
}
