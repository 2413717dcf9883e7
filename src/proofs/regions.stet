// Proves the rules about a whole map's outlines, from what's proved of the patches and layers.

part of regions

// ---- From patches to what the caller gets ----

spec fn is_ring_of(path: [Point], patch: Patch) -> Bool {
  any ring in patch.rings { is_path_along(path, ring.edges) }
}

spec fn Region.is_made_of(self, patch: Patch) -> Bool {
  (every edge: Edge {
    if have_edge(patch.rings, edge) { @has_side(edge.from, edge.to) }
  })
    and is_ring_of(@outer, patch)
    and (every hole in @holes { is_ring_of(hole, patch) })
    and @is_cut_off == any ring in patch.rings {
      any edge in ring.edges { edge.border != :line }
    }
}

spec fn are_outlines_of(outlines: [Outline], patches: [Patch]) -> Bool {
  (every outline in outlines {
    any patch in patches {
      any ring in patch.rings { outline.is_stretch_of(ring) }
    }
  })
    and every edge: Edge {
      if edge.border == :line and is_in_patches(patches, edge) {
        any outline in outlines { has_link(outline.points, edge.from, edge.to) }
      }
    }
}

spec fn Contour.is_made_of(self, patches: [Patch]) -> Bool {
  @regions.size == patches.size
    and (every i, region in @regions { region.is_made_of(patches[i]) })
    and are_outlines_of(@outlines, patches)
}

spec fn Contour.has_areas_of(self, layer: Layer) -> Bool {
  identical(@area, area_of(layer.patches)) and identical(@unthinned_area, layer.unthinned_area)
}

// It's the level's line through a leaf. Once thinned, it may end where another leaf's line does.
spec fn is_piece_of(mesh: Mesh, level: Level, distance: F64, piece: Segment) -> Bool {
  opaque
  if not distance > 0.0 { return is_line_of(mesh, level, piece) }
  (any line: Segment { is_line_of(mesh, level, line) and line.from == piece.from })
    and any line: Segment { is_line_of(mesh, level, line) and line.to == piece.to }
}

pub spec fn is_line_link(mesh: Mesh, level: Level, distance: F64, from: Point, to: Point) -> Bool {
  any line: Segment {
    from.is_at(line.from) and to.is_at(line.to) and is_piece_of(mesh, level, distance, line)
  }
}

spec fn is_end_in(mesh: Mesh, end: End, point: Point) -> Bool {
  any border: Border {
    any spot: Spot {
      end.is_at(border) and point.is_at(spot) and is_on_border(mesh, border, spot)
    }
  }
}

spec fn is_outline_in(mesh: Mesh, level: Level, distance: F64, outline: Outline) -> Bool {
  points = outline.points
  points.size >= 2
    and (every i in 1..points.size {
      is_line_link(mesh, level, distance, points[i - 1], points[i])
    })
    and if outline.start == :closed {
      outline.finish == :closed and identical(points[0], points[points.size - 1])
    } else {
      is_end_in(mesh, outline.start, points[0])
        and is_end_in(mesh, outline.finish, points[points.size - 1])
    }
}

// One straight piece of an outline is within the distance of both of the line's ends.
spec fn Contour.passes_near(self, line: Segment, distance: F64) -> Bool {
  any cut: Edge {
    @has_piece(cut.from, cut.to)
      and line.from.is_near(cut.from, cut.to, distance)
      and line.to.is_near(cut.from, cut.to, distance)
  }
}

// The outlines are made of the level's lines through the leaves, and none of those is left out. If
// they're thinned, they join some of those lines' ends, and pass within the distance of them all.
spec fn Contour.is_drawn_from(self, mesh: Mesh, level: Level, distance: F64) -> Bool {
  opaque
  identical(@level, level.value)
    and (every outline in @outlines { is_outline_in(mesh, level, distance, outline) })
    and (every cell in mesh.cells {
      if cell.is_leaf()
          and not cell.is_gap()
          and line_through(cell, level) returns _
          and line_through(cell, level) is some(line) {
        if distance > 0.0 { @passes_near(line, distance) } else { @has_piece(line.from, line.to) }
      }
    })
    and every region in @regions { region.is_cut_off or @encloses(region) }
}

pub spec fn are_contours_of(
  contours: [Contour],
  mesh: Mesh,
  levels: Levels,
  distance: F64,
) -> Bool {
  contours.size == levels.values.size and every rank in 0..contours.size {
    contours[rank].is_drawn_from(mesh, levels.at(rank), distance)
  }
}

pub spec fn are_gaps_of(gaps: [Region], mesh: Mesh) -> Bool {
  every rim: Edge {
    if Ground.gaps.has_edge(mesh, rim) {
      any gap in gaps { gap.has_side(rim.from, rim.to) }
    }
  }
}

spec fn is_true_cut(mesh: Mesh, level: Level, distance: F64, cut: Edge) -> Bool {
  if cut.border == :line {
    is_piece_of(mesh, level, distance, Segment { from: cut.from, to: cut.to })
  } else {
    is_true_edge(mesh, level, cut)
  }
}

proof fn cuts_are_true(mesh: Mesh, level: Level, whole: [Patch], patches: [Patch], distance: F64) {
  require are_all_patches(whole, mesh, :at_least(level))
  require follow(patches, whole, distance), distance > 0.0 or identical(patches, whole)

  claim every cut: Edge {
    if is_in_patches(patches, cut) { is_true_cut(mesh, level, distance, cut) }
  }

  edges_are_true(mesh, level, whole)
}

proof fn stretch_is_in_mesh(mesh: Mesh, level: Level, distance: F64, ring: Ring, outline: Outline) {
  require outline.is_stretch_of(ring),
    every edge in ring.edges { is_true_cut(mesh, level, distance, edge) }

  claim is_outline_in(mesh, level, distance, outline)
}

proof fn uncut_region_is_enclosed(contour: Contour, patch: Patch, region: Region) {
  require region.is_made_of(patch), not region.is_cut_off
  require every edge: Edge {
    if edge.border == :line and have_edge(patch.rings, edge) {
      contour.has_piece(edge.from, edge.to)
    }
  }

  claim contour.encloses(region)

  prove every ring in patch.rings {
    every edge in ring.edges {
      have_edge(patch.rings, edge) and contour.has_piece(edge.from, edge.to)
    }
  }
}

proof fn patches_make_a_contour(
  mesh: Mesh,
  level: Level,
  whole: [Patch],
  patches: [Patch],
  distance: F64,
  contour: Contour,
) {
  require are_all_patches(whole, mesh, :at_least(level))
  require follow(patches, whole, distance), distance > 0.0 or identical(patches, whole)
  require contour.is_made_of(patches), identical(contour.level, level.value)

  claim contour.is_drawn_from(mesh, level, distance)

  ground = Ground.at_least(level)
  cuts_are_true(mesh, level, whole, patches, distance)
  prove every outline in contour.outlines {
    every patch in patches {
      every ring in patch.rings {
        if outline.is_stretch_of(ring) { is_outline_in(mesh, level, distance, outline) }
      }
    }
  } by {
    stretch_is_in_mesh(mesh, level, distance, ring, outline)
  }

  prove every id, cell in mesh.cells {
    if cell.is_leaf()
        and not cell.is_gap()
        and line_through(cell, level) returns _
        and line_through(cell, level) is some(line) {
      if distance > 0.0 {
        contour.passes_near(line, distance)
      } else {
        contour.has_piece(line.from, line.to)
      }
    }
  } by {
    if line_through(cell, level) is some(found) {
      edge = Edge { from: found.from, to: found.to, border: :line }
      prove ground.has_edge_in(mesh, id, edge)
    }
  }

  prove every i, region in contour.regions { region.is_cut_off or contour.encloses(region) } by {
    uncut_region_is_enclosed(contour, patches[i], region)
  }
}

// ---- The rules for a whole map ----

pub proof fn outlines_close_or_stop(
  mesh: Mesh,
  levels: Levels,
  contours: [Contour],
  gaps: [Region],
  distance: F64,
) {
  require are_contours_of(contours, mesh, levels, distance), are_gaps_of(gaps, mesh)

  claim every contour in contours {
    every outline in contour.outlines { rules.closes_or_stops(outline, mesh.grid, gaps) }
  }

  prove every end: End {
    every point: Point {
      if is_end_in(mesh, end, point) { rules.is_true_end(end, point, mesh.grid, gaps) }
    }
  }
}

proof fn two_contours_stay_apart(low: [Patch], high: [Patch], lower: Contour, higher: Contour) {
  require are_patches_apart(low, high), lower.is_made_of(low), higher.is_made_of(high)

  claim rules.stay_apart(lower, higher)

  links_are_edges(low, lower)
  links_are_edges(high, higher)
  prove every a in lower.outlines {
    every b in higher.outlines {
      every i in 1..a.points.size {
        every j in 1..b.points.size {
          rules.links_never_meet(a.points[i - 1], a.points[i], b.points[j - 1], b.points[j])
        }
      }
    }
  } by {
    links_stay_apart(low, high, a.points[i - 1], a.points[i], b.points[j - 1], b.points[j])
  }
}

spec fn is_link_in(patches: [Patch], from: Point, to: Point) -> Bool {
  opaque
  any edge: Edge {
    edge.border == :line
      and is_in_patches(patches, edge)
      and from.is_at(edge.from)
      and to.is_at(edge.to)
  }
}

proof fn links_are_edges(patches: [Patch], contour: Contour) {
  require are_outlines_of(contour.outlines, patches)

  claim every outline in contour.outlines {
    every i in 1..outline.points.size {
      is_link_in(patches, outline.points[i - 1], outline.points[i])
    }
  }

  prove every patch in patches {
    every ring in patch.rings {
      every edge in ring.edges { is_in_patches(patches, edge) }
    }
  }
}

proof fn links_stay_apart(low: [Patch], high: [Patch], p: Point, q: Point, r: Point, s: Point) {
  require are_patches_apart(low, high), is_link_in(low, p, q), is_link_in(high, r, s)

  claim rules.links_never_meet(p, q, r, s)
}

proof fn contours_stay_apart(layers: [Layer], contours: [Contour]) {
  require are_layers_apart(layers), contours.size == layers.size
  require every rank, contour in contours { contour.is_made_of(layers[rank].patches) }

  claim every high in 0..contours.size {
    every low in 0..high { rules.stay_apart(contours[low], contours[high]) }
  } by {
    two_contours_stay_apart(
      layers[low].patches,
      layers[high].patches,
      contours[low],
      contours[high],
    )
  }
}

pub proof fn contours_enclose_uncut_regions(
  mesh: Mesh,
  levels: Levels,
  contours: [Contour],
  distance: F64,
) {
  require are_contours_of(contours, mesh, levels, distance)

  claim every rank, contour in contours {
    identical(contour.level, levels.values[rank])
      and every region in contour.regions { region.is_cut_off or contour.encloses(region) }
  }
}
