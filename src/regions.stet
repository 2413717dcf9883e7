// Builds what the caller gets from the patches: a contour for each level, and the gaps.

part proofs/regions

import ./crossings { Segment, is_line_of, line_through }
import ./geometry { Point, Spot, has_link }
import ./layers {
  Layer, are_layers_apart, are_patches_apart, find_layers, follow, layers_follow_the_mesh,
  thin_layers,
}
import ./levels { Level, Levels }
import ./mesh { Mesh }
import ./patches {
  Ground, Patch, are_all_patches, area_of, edges_are_true, find_patches, is_in_patches,
  is_on_border, is_true_edge, no_owners,
}
import ./rings { Border, Edge, End, Outline, Ring, have_edge, is_path_along }
import ./rules
import ./thinning { Thinning }

// A connected piece of ground. The last point of each of its rings repeats the first.
pub data Region {
  // Runs counterclockwise, along lines, gaps and the map's edge.
  outer: List<Point>,
  // Each runs clockwise.
  holes: List<List<Point>>,
  // In square units, without the holes.
  area: F64,
  // Whether it meets a gap or the map's edge, so that it may really be larger.
  is_cut_off: Bool,
  // The index of the region that this one lies in, among those of the level below. The lowest
  // level's regions and the gaps have none.
  parent: Size?,
}

fn Region.of(patch: Patch, parent: Size?) -> Region {
  claim result.is_made_of(patch)

  [outer] = patch.rings.filter(ring => ring.double_area() > 0)
    else panic("connected ground has one outer ring")

  hole_rings = patch.rings.filter(ring => ring.double_area() <= 0)
  holes = hole_rings.map(ring => ring.points())

  // Every ring is kept, as the outer one or as a hole.
  prove every ring in patch.rings { identical(ring, outer) or hole_rings.has(ring) }

  // And a hole's points follow its edges.
  prove every i, ring in hole_rings {
    every edge in ring.edges { has_link(holes[i], edge.from, edge.to) }
  }

  Region {
    outer: outer.points(),
    holes,
    area: patch.area(),
    is_cut_off: patch.rings.any(ring => ring.edges.any(edge => edge.border != :line)),
    parent,
  }
}

pub fn gaps(mesh: Mesh) -> List<Region> {
  claim are_gaps_of(result, mesh)

  var owners = no_owners(mesh)
  find_patches(mesh, :gaps, edit owners).map(patch => Region.of(patch, none))
}

pub fn corners_of(regions: [Region]) -> List<Point> {
  regions.flat_map(region => region.outer + region.holes.join([]))
}

// One of the region's rings runs straight from one spot to the other.
internal spec fn Region.has_side(self, from: Spot, to: Spot) -> Bool {
  has_link(@outer, from, to) or any hole in @holes { has_link(hole, from, to) }
}

// Everything that's drawn for one level.
pub data Contour {
  level: F64,
  // The lines where the noise equals the level.
  outlines: List<Outline>,
  // The ground where the noise is at least the level.
  regions: List<Region>,
  // The total of the regions' areas, as they're drawn.
  area: F64,
  // What `area` is with no thinning. This is the one to quote.
  unthinned_area: F64,
}

// One of the outlines has a straight piece from one spot to the other.
internal spec fn Contour.has_piece(self, from: Spot, to: Spot) -> Bool {
  any outline in @outlines { has_link(outline.points, from, to) }
}

// There's an outline along all of the region's boundary.
pub spec fn Contour.encloses(self, region: Region) -> Bool {
  @runs_along(region.outer) and every hole in region.holes { @runs_along(hole) }
}

spec fn Contour.runs_along(self, path: [Point]) -> Bool {
  every i in 1..path.size {
    any from: Spot {
      any to: Spot {
        path[i - 1].is_at(from) and path[i].is_at(to) and @has_piece(from, to)
      }
    }
  }
}

pub fn contours(mesh: Mesh, levels: Levels, thinning: Thinning) -> List<Contour> {
  claim are_contours_of(result, mesh, levels, thinning.distance)
  claim every high in 0..result.size {
    every low in 0..high { rules.stay_apart(result[low], result[high]) }
  }

  // An unthinned area doesn't depend on the thinning, and is the area itself if there's none.
  claim every rank, contour in result {
    identical(contour.unthinned_area, find_layers(mesh, levels)[rank].unthinned_area)
      and (thinning.distance > 0.0 or identical(contour.unthinned_area, contour.area))
  }

  var layers = find_layers(mesh, levels), found = List<Contour>()
  spec whole = layers
  if thinning.distance > 0.0 { thin_layers(edit layers, thinning) }

  spec thinned = layers
  proof layers_follow_the_mesh(mesh, levels, whole, thinned, thinning.distance)
  for rank, layer in take layers {
    invariant found.size == rank and every done, contour in found {
      contour.is_made_of(thinned[done].patches)
        and contour.has_areas_of(thinned[done])
        and contour.is_drawn_from(mesh, levels.at(done), thinning.distance)
    }

    contour = Contour.of(layer, levels.at(rank))
    proof patches_make_a_contour(
      mesh,
      levels.at(rank),
      whole[rank].patches,
      layer.patches,
      thinning.distance,
      contour,
    )
    found.push(contour)
  }

  proof contours_stay_apart(thinned, found)
  found
}

fn Contour.of(layer: Layer, level: Level) -> Contour {
  claim result.is_made_of(layer.patches) and identical(result.level, level.value)
  claim result.has_areas_of(layer)

  Layer { patches, parents, unthinned_area } = layer
  regions = List.filled_by(patches.size, i => Region.of(patches[i], parents[i]))
  var outlines = List<Outline>()
  for done, patch in patches {
    invariant are_outlines_of(outlines, patches[..done])

    outlines.append(patch.outlines())
  }

  Contour { level: level.value, outlines, regions, area: area_of(patches), unthinned_area }
}
