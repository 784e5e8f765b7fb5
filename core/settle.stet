// Decides which of a layer's overlapping features survive.

import ./chunk { chunk_at }
import ./features { Placed, has_distinct_ids, outranks }
import ./geometry { Area, ChunkSize, Distance, Point, can_reach, chunks_reaching }
import ./window { Window }

// What happens when the areas of two features of one layer overlap.
pub type Overlap<Thing: Owned> =
  // The weaker one is removed.
  | settle
  // The weaker one is removed if the function says that they really clash, as for shapes that don't
  // fill their areas. It's always given the stronger one first, so it needn't be symmetric.
  | settle_if(fn(Placed<Thing>, Placed<Thing>) -> Bool)
  // Both stay, as roads that cross do.
  | allow

// Whether the rival survives doesn't matter. If it did, a feature's fate could depend on a chain of
// rivals that leads any distance away.
pub fn beats<Thing: Owned>(
  rival: Placed<Thing>,
  feature: Placed<Thing>,
  overlap: Overlap<Thing>,
) -> Bool {
  rival.area.overlaps(feature.area) and outranks(rival, feature) and match overlap {
    :settle => true
    :settle_if(clash) => clash(rival, feature)
    :allow => false
  }
}

// Returns those of a chunk's proposed features that no other beats.
pub fn survivors<Tile: Owned, Thing: Owned>(
  proposals: Window<Tile, Thing>,
  position: Point,
  overlap: Overlap<Thing>,
) -> List<Frozen<Placed<Thing>>> {
  claim are_survivors(result, proposals, position, overlap)
  claim if has_distinct_ids(proposals.features_at(position)) { has_distinct_ids(result) }

  proposals.features_of(position).all.filter(feature => not is_beaten(feature, proposals, overlap))
}

fn is_beaten<Tile: Owned, Thing: Owned>(
  feature: Placed<Thing>,
  proposals: Window<Tile, Thing>,
  overlap: Overlap<Thing>,
) -> Bool {
  claim result == has_victor(feature, proposals, overlap)

  for owners in proposals.groups_near(feature.area) {
    if is_beaten_from(owners, feature, proposals, overlap) { return true }
  }

  false
}

fn is_beaten_from<Tile: Owned, Thing: Owned>(
  owners: Area,
  feature: Placed<Thing>,
  proposals: Window<Tile, Thing>,
  overlap: Overlap<Thing>,
) -> Bool {
  claim result == any owner: Point {
    owners.has(owner) and beaten_from(owner, feature, proposals, overlap)
  }

  for y in owners.top..owners.bottom + 1 {
    for x in owners.left..owners.right + 1 {
      invariant every owner: Point {
        if owners.has(owner) and owner.y == y and owner.x < x {
          not beaten_from(owner, feature, proposals, overlap)
        }
      }

      proposed = proposals.features_of(Point { x, y })
      if proposed.any_rival(feature, rival => beats(rival, feature, overlap)) { return true }
    }
  }

  false
}

pub spec fn are_survivors<Tile: Owned, Thing: Owned>(
  kept: [Frozen<Placed<Thing>>],
  proposals: Window<Tile, Thing>,
  position: Point,
  overlap: Overlap<Thing>,
) -> Bool {
  proposed = proposals.features_at(position)
  every each in kept {
    proposed.any(feature => identical(feature, each)) and not has_victor(each, proposals, overlap)
  }
    and every feature in proposed {
      has_victor(feature, proposals, overlap) or kept.any(each => identical(feature, each))
    }
}

// Whether a feature is beaten by any proposal of any chunk that can reach it.
pub spec fn has_victor<Tile: Owned, Thing: Owned>(
  feature: Placed<Thing>,
  proposals: Window<Tile, Thing>,
  overlap: Overlap<Thing>,
) -> Bool {
  any owner: Point {
    can_reach(owner, proposals.chunk_size, proposals.reach, feature.area)
      and beaten_from(owner, feature, proposals, overlap)
  }
}

spec fn beaten_from<Tile: Owned, Thing: Owned>(
  owner: Point,
  feature: Placed<Thing>,
  proposals: Window<Tile, Thing>,
  overlap: Overlap<Thing>,
) -> Bool {
  proposals.features_at(owner).any(rival => beats(rival, feature, overlap))
}

// Of two features that overlap, exactly one beats the other, and it isn't the one of lower
// priority.
pub proof fn one_of_two_wins(a: Placed<Int>, b: Placed<Int>) {
  require a.id != b.id, a.area.overlaps(b.area)

  claim beats(a, b, :settle) != beats(b, a, :settle)
  claim if a.priority > b.priority { beats(a, b, :settle) }
}

// Whatever a layer's rule, a feature never loses to itself, to one that it doesn't touch, or to one
// that it beats.
pub proof fn no_unfair_loss(a: Placed<Int>, b: Placed<Int>, overlap: Overlap<Int>) {
  claim not beats(a, a, overlap)
  claim if beats(a, b, overlap) {
    a.area.overlaps(b.area) and a.priority >= b.priority and not beats(b, a, overlap)
  }
}

// A layer's own test only decides between overlapping features, and is asked about the stronger
// one first.
pub proof fn own_test_decides(a: Placed<Int>, b: Placed<Int>, overlap: Overlap<Int>) {
  claim if overlap is :settle_if(clash) and beats(a, b, :settle) and clash(a, b) returns clashes {
    beats(a, b, overlap) == clashes
  }
}

// A feature that `place` accepts belongs to a chunk that's searched for any area that it overlaps.
pub proof fn owner_is_searched(
  owner: Point,
  size: ChunkSize,
  reach: Distance,
  seed: u64,
  feature: Area,
  searched: Area,
) {
  claim if chunk_at(owner, size, seed).area.grown(reach).covers(feature)
      and feature.overlaps(searched) {
    chunks_reaching(searched, size, reach).has(owner)
  }
}

// Two chunks settle separately, each through a window of its own. If each window has the other
// chunk's feature, and the two overlap, they can't both be kept. `Stages.sees_every_rival` shows
// that a world's windows do.
pub proof fn never_both(
  a: Placed<Int>,
  b: Placed<Int>,
  around_a: Window<Int, Int>,
  around_b: Window<Int, Int>,
) {
  require a.id != b.id, a.area.overlaps(b.area)
  require is_within_sight(b, a.area, around_a), is_within_sight(a, b.area, around_b)

  claim has_victor(a, around_a, :settle) or has_victor(b, around_b, :settle)
}

spec fn is_within_sight(feature: Placed<Int>, area: Area, window: Window<Int, Int>) -> Bool {
  can_reach(feature.id.owner, window.chunk_size, window.reach, area)
    and window.features_at(feature.id.owner).any(each => each.value == feature)
}
