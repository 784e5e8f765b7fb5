// Decides which of a layer's overlapping features survive.

part proofs/settle_laws

import ./features { Placed, has_distinct_ids, outranks }
import ./geometry { Area, Point, can_reach }
import ./window { Window }

// What happens when the areas of two features of one layer overlap.
pub type Overlap<Thing: Owned> =
  // The weaker one is removed.
  | settle
  // The weaker one is removed if the function says that they really clash, as for shapes that don't
  // fill their areas. It's always given the stronger one first, so it needn't be symmetric.
  | settle_if(fn(Placed<Thing>, Placed<Thing>) -> Bool)
  // Both stay, as roads that cross do.
  | allow

// Whether the rival survives doesn't matter. If it did, a feature's fate could depend on a chain of
// rivals that leads any distance away.
pub fn beats<Thing: Owned>(
  rival: Placed<Thing>,
  feature: Placed<Thing>,
  overlap: Overlap<Thing>,
) -> Bool {
  rival.area.overlaps(feature.area) and outranks(rival, feature) and match overlap {
    :settle => true
    :settle_if(clash) => clash(rival, feature)
    :allow => false
  }
}

// Returns those of a chunk's proposed features that no other beats.
pub fn survivors<Tile: Owned, Thing: Owned>(
  proposals: Window<Tile, Thing>,
  position: Point,
  overlap: Overlap<Thing>,
) -> List<Frozen<Placed<Thing>>> {
  claim are_survivors(result, proposals, position, overlap)
  claim if has_distinct_ids(proposals.features_at(position)) { has_distinct_ids(result) }

  proposals.features_of(position).all.filter(feature => not is_beaten(feature, proposals, overlap))
}

fn is_beaten<Tile: Owned, Thing: Owned>(
  feature: Placed<Thing>,
  proposals: Window<Tile, Thing>,
  overlap: Overlap<Thing>,
) -> Bool {
  claim result == has_victor(feature, proposals, overlap)

  for owners in proposals.groups_near(feature.area) {
    if is_beaten_from(owners, feature, proposals, overlap) { return true }
  }

  false
}

fn is_beaten_from<Tile: Owned, Thing: Owned>(
  owners: Area,
  feature: Placed<Thing>,
  proposals: Window<Tile, Thing>,
  overlap: Overlap<Thing>,
) -> Bool {
  claim result == any owner: Point {
    owners.has(owner) and beaten_from(owner, feature, proposals, overlap)
  }

  for y in owners.top..owners.bottom + 1 {
    for x in owners.left..owners.right + 1 {
      invariant every owner: Point {
        if owners.has(owner) and owner.y == y and owner.x < x {
          not beaten_from(owner, feature, proposals, overlap)
        }
      }

      proposed = proposals.features_of(Point { x, y })
      if proposed.any_rival(feature, rival => beats(rival, feature, overlap)) { return true }
    }
  }

  false
}

pub spec fn are_survivors<Tile: Owned, Thing: Owned>(
  kept: [Frozen<Placed<Thing>>],
  proposals: Window<Tile, Thing>,
  position: Point,
  overlap: Overlap<Thing>,
) -> Bool {
  proposed = proposals.features_at(position)
  every each in kept {
    proposed.any(feature => identical(feature, each)) and not has_victor(each, proposals, overlap)
  }
    and every feature in proposed {
      has_victor(feature, proposals, overlap) or kept.any(each => identical(feature, each))
    }
}

// Whether a feature is beaten by any proposal of any chunk that can reach it.
pub spec fn has_victor<Tile: Owned, Thing: Owned>(
  feature: Placed<Thing>,
  proposals: Window<Tile, Thing>,
  overlap: Overlap<Thing>,
) -> Bool {
  any owner: Point {
    can_reach(owner, proposals.chunk_size, proposals.reach, feature.area)
      and beaten_from(owner, feature, proposals, overlap)
  }
}

spec fn beaten_from<Tile: Owned, Thing: Owned>(
  owner: Point,
  feature: Placed<Thing>,
  proposals: Window<Tile, Thing>,
  overlap: Overlap<Thing>,
) -> Bool {
  proposals.features_at(owner).any(rival => beats(rival, feature, overlap))
}
