// Finds each level's patches and how they nest, and thins the rings of all the levels together.

part proofs/layers

import ./crossings { Segment, lines_never_meet }
import ./levels { Level, Levels }
import ./mesh { Mesh }
import ./patches {
  Patch, are_all_patches, area_of, edges_are_true, find_patches, is_in_patches, no_owners,
}
import ./proofs/plane { never_meet }
import ./rings { Edge, Ring, are_apart }
import ./thin_ring { is_thinning_of, stands_for }
import ./thinning { Thinning }

// One level's patches, and for each, the index of the one that it lies in at the level below.
pub data Layer { patches: List<Patch>, parents: List<Size?>, unthinned_area: F64 }

pub fn find_layers(mesh: Mesh, levels: Levels) -> List<Layer> {
  claim are_layers_of(result, mesh, levels)
  claim every layer in result { identical(layer.unthinned_area, area_of(layer.patches)) }

  var layers = List<Layer>(), below = no_owners(mesh)
  for rank in 0..levels.values.size {
    var owners = no_owners(mesh)
    patches = find_patches(mesh, :at_least(levels.at(rank)), edit owners)
    layers.push(Layer {
      parents: patches.map(patch => below[patch.seed]),
      unthinned_area: area_of(patches),
      patches,
    })

    below = owners
  }

  layers
}

// Where a ring is among the layers.
data RingId { rank: Size, patch: Size, ring: Size }

fn ring_ids(layers: [Layer]) -> List<RingId> {
  claim every id: RingId { result.has(id) == (ring_at(layers, id) is not none) }

  var ids = List<RingId>()
  for rank, layer in layers {
    for patch in 0..layer.patches.size {
      for ring in 0..layer.patches[patch].rings.size {
        invariant lists_rings_before(ids, layers, rank, patch, ring)

        ids.push(RingId { rank, patch, ring })
      }
    }
  }

  ids
}

pub fn thin_layers(edit layers: List<Layer>, thinning: Thinning) {
  claim are_thinned(layers, old layers, thinning.distance)
  claim layers.size == (old layers).size and every rank, layer in layers {
    identical(layer.unthinned_area, (old layers)[rank].unthinned_area)
  }

  ids = ring_ids(layers)
  thinned = thinning.apply(ids.map(id => layers[id.rank].patches[id.patch].rings[id.ring]))
  for i, id in ids {
    invariant every other: RingId {
      (ring_at(layers, other) is none) == (ring_at(old layers, other) is none)
    }

    invariant every other in ids[..i] {
      any k in 0..i {
        ids[k] == other and identical(ring_at(layers, other), some(thinned[k]))
      }
    }

    layers[id.rank].patches[id.patch].rings[id.ring] = thinned[i]
  }
}
