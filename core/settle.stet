// Decides which of a layer's overlapping features survive.

import ./features { Placed, outranks }
import ./geometry { Point }
import ./view { Window, chunks_reaching }

// What happens when the areas of two features of one layer overlap.
pub type Overlap<Thing: Owned> =
  // The weaker one is removed.
  | settle
  // The weaker one is removed if the function says that they really clash, as for shapes that don't
  // fill their areas. It's always given the stronger one first, so it needn't be symmetric.
  | settle_if(fn(Placed<Thing>, Placed<Thing>) -> Bool)
  // Both stay, as roads that cross do.
  | allow

// Whether the rival survives doesn't matter. If it did, a feature's fate could depend on a chain of
// rivals that leads any distance away.
pub fn beats<Thing: Owned>(
  rival: Placed<Thing>,
  feature: Placed<Thing>,
  overlap: Overlap<Thing>,
) -> Bool {
  rival.area.overlaps(feature.area) and outranks(rival, feature) and match overlap {
    :settle => true
    :settle_if(clash) => clash(rival, feature)
    :allow => false
  }
}

// Returns those of a chunk's proposed features that no other beats.
pub fn survivors<Tile: Owned, Thing: Owned>(
  proposals: Window<Tile, Thing>,
  position: Point,
  overlap: Overlap<Thing>,
) -> List<Frozen<Placed<Thing>>> {
  proposals.features_of(position).all.filter(feature => not is_beaten(feature, proposals, overlap))
}

fn is_beaten<Tile: Owned, Thing: Owned>(
  feature: Placed<Thing>,
  proposals: Window<Tile, Thing>,
  overlap: Overlap<Thing>,
) -> Bool {
  owners = chunks_reaching(feature.area, proposals.chunk_size, proposals.reach)
  for y in owners.top..=owners.bottom {
    for x in owners.left..=owners.right {
      rivals = proposals.features_of(Point { x, y }).near(feature.area)
      if rivals.any(rival => beats(rival, feature, overlap)) { return true }
    }
  }

  false
}
