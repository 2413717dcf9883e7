// Carries what's proved of thinned rings over to all of a level's patches.

part of layers

spec fn are_layers_of(layers: [Layer], mesh: Mesh, levels: Levels) -> Bool {
  layers.size == levels.values.size and every rank, layer in layers {
    are_all_patches(layer.patches, mesh, :at_least(levels.at(rank)))
  }
}

spec fn ring_at(layers: [Layer], id: RingId) -> Ring? {
  (try (try layers.get(id.rank)).patches.get(id.patch)).rings.get(id.ring)
}

spec fn lists_rings_before(
  ids: [RingId],
  layers: [Layer],
  rank: Int,
  patch: Int,
  ring: Int,
) -> Bool {
  every id: RingId {
    ids.has(id)
      == (ring_at(layers, id) is not none and (id.rank, id.patch, id.ring) < (rank, patch, ring))
  }
}

spec fn are_thinned(layers: [Layer], whole: [Layer], distance: F64) -> Bool {
  opaque
  layers.size == whole.size
    and (every id: RingId {
      match ring_at(whole, id) {
        none => ring_at(layers, id) is none
        some(ring) =>
          ring_at(layers, id) is some(thinned) and is_thinning_of(thinned, ring, distance)
      }
    })
    and every one: RingId {
      every other: RingId {
        if one != other and are_rings_apart(whole, one, other) {
          are_rings_apart(layers, one, other)
        }
      }
    }
}

spec fn are_rings_apart(layers: [Layer], one: RingId, other: RingId) -> Bool {
  ring_at(layers, one) is some(a) and ring_at(layers, other) is some(b) and a.is_apart_from(b)
}

// This says of all of a level's edges what `is_thinning_of` says of one ring's.
pub spec fn follow(patches: [Patch], whole: [Patch], distance: F64) -> Bool {
  opaque
  (every cut: Edge {
    if is_in_patches(patches, cut) { comes_from(cut, whole) }
  })
    and every edge: Edge {
      if edge.border == :line and is_in_patches(whole, edge) {
        is_stood_for(edge, patches, distance)
      }
    }
}

spec fn comes_from(cut: Edge, whole: [Patch]) -> Bool {
  if cut.border != :line { return is_in_patches(whole, cut) }
  (any edge: Edge {
    is_in_patches(whole, edge) and edge.border == :line and edge.from == cut.from
  })
    and any edge: Edge {
      is_in_patches(whole, edge) and edge.border == :line and edge.to == cut.to
    }
}

spec fn is_stood_for(edge: Edge, patches: [Patch], distance: F64) -> Bool {
  any cut: Edge {
    is_in_patches(patches, cut) and stands_for(cut, edge, distance)
  }
}

pub spec fn are_patches_apart(low: [Patch], high: [Patch]) -> Bool {
  opaque
  every a: Edge {
    every b: Edge {
      if is_in_patches(low, a) and is_in_patches(high, b) { are_apart(a, b) }
    }
  }
}

pub spec fn are_layers_apart(layers: [Layer]) -> Bool {
  every high in 0..layers.size {
    every low in 0..high { are_patches_apart(layers[low].patches, layers[high].patches) }
  }
}

pub proof fn layers_follow_the_mesh(
  mesh: Mesh,
  levels: Levels,
  whole: [Layer],
  layers: [Layer],
  distance: F64,
) {
  require are_layers_of(whole, mesh, levels)
  require identical(layers, whole) or are_thinned(layers, whole, distance)

  claim layers.size == whole.size
  claim every rank, layer in layers { follow(layer.patches, whole[rank].patches, distance) }
  claim are_layers_apart(layers)

  prove every rank, layer in layers { follow(layer.patches, whole[rank].patches, distance) } by {
    layer_follows(whole, layers, rank, distance)
  }

  prove every high in 0..layers.size {
    every low in 0..high { are_patches_apart(layers[low].patches, layers[high].patches) }
  } by {
    whole_patches_are_apart(
      mesh,
      levels.at(low),
      levels.at(high),
      whole[low].patches,
      whole[high].patches,
    )
    layers_stay_apart(whole, layers, low, high, distance)
  }
}

proof fn layer_follows(whole: [Layer], layers: [Layer], rank: Size, distance: F64) {
  require are_thinned(layers, whole, distance), rank < layers.size == whole.size

  claim follow(layers[rank].patches, whole[rank].patches, distance)

  prove every p, patch in layers[rank].patches {
    every r, ring in patch.rings {
      every cut in ring.edges { comes_from(cut, whole[rank].patches) }
    }
  } by {
    ring_follows(whole, layers, RingId { rank, patch: p, ring: r }, distance)
  }

  prove every p, patch in whole[rank].patches {
    every r, ring in patch.rings {
      every edge in ring.edges {
        edge.border != :line or is_stood_for(edge, layers[rank].patches, distance)
      }
    }
  } by {
    ring_follows(whole, layers, RingId { rank, patch: p, ring: r }, distance)
  }
}

proof fn ring_follows(whole: [Layer], layers: [Layer], id: RingId, distance: F64) {
  require are_thinned(layers, whole, distance), id.rank < layers.size == whole.size
  require ring_at(layers, id) is not none or ring_at(whole, id) is not none

  claim ring_at(whole, id) is some(ring)
    and ring_at(layers, id) is some(thinned)
    and is_thinning_of(thinned, ring, distance)
    and (every edge in ring.edges { is_in_patches(whole[id.rank].patches, edge) })
    and every cut in thinned.edges { is_in_patches(layers[id.rank].patches, cut) }
}

proof fn whole_patches_are_apart(
  mesh: Mesh,
  low: Level,
  high: Level,
  lower: [Patch],
  higher: [Patch],
) {
  require low.is_below(high)
  require are_all_patches(lower, mesh, :at_least(low)),
    are_all_patches(higher, mesh, :at_least(high))

  claim are_patches_apart(lower, higher)

  edges_are_true(mesh, low, lower)
  edges_are_true(mesh, high, higher)
  prove every a: Edge {
    every b: Edge {
      if is_in_patches(lower, a)
          and is_in_patches(higher, b)
          and a.border == :line
          and b.border == :line {
        never_meet(a.from, a.to, b.from, b.to)
      }
    }
  } by {
    lines_never_meet(
      mesh,
      low,
      high,
      Segment { from: a.from, to: a.to },
      Segment { from: b.from, to: b.to },
    )
  }
}

proof fn layers_stay_apart(whole: [Layer], layers: [Layer], low: Size, high: Size, distance: F64) {
  require are_thinned(layers, whole, distance), low < high < layers.size == whole.size
  require are_patches_apart(whole[low].patches, whole[high].patches)

  claim are_patches_apart(layers[low].patches, layers[high].patches)

  prove every p, lower in layers[low].patches {
    every q, higher in layers[high].patches {
      every r, a in lower.rings {
        every s, b in higher.rings { a.is_apart_from(b) }
      }
    }
  } by {
    one = RingId { rank: low, patch: p, ring: r }
    other = RingId { rank: high, patch: q, ring: s }

    // Both were thinned from rings that were apart.
    ring_follows(whole, layers, one, distance)
    ring_follows(whole, layers, other, distance)
    prove are_rings_apart(whole, one, other)
    prove are_rings_apart(layers, one, other)
  }
}
