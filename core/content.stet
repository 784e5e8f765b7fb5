// What one chunk holds.

import ./feature_set { FeatureSet }
import ./features { Placed, has_distinct_ids }
import ./geometry { Point, is_in_chunk, is_square }
import ./grid { Grid }
import ./layers { Kind }

pub type Content<Tile: Owned, Thing: Owned> = tiles(Grid<Tile>) | features(FeatureSet<Thing>)

pub spec fn Content.all_features(self) -> [Frozen<Placed<Thing>>] {
  if self is :features(set) { set.all } else { [] }
}

pub spec fn Content.has(self, feature: Placed<Thing>) -> Bool {
  @all_features().any(each => identical(each.value, feature))
}

// Whether a chunk holds just what's its own: a tile for each of its points, or features that are
// anchored in it and stay within reach.
pub spec fn Content.fits(self, kind: Kind, position: Point, size: Int, reach: Int) -> Bool {
  match self {
    :tiles(grid) => kind is :tiles and is_square(grid.area, position, size)
    :features(set) => kind is :features
      and has_distinct_ids(set.all)
      and every feature in set.all { belongs_to(feature, position, size, reach) }
  }
}

pub spec fn belongs_to<Thing: Owned>(
  feature: Placed<Thing>,
  chunk: Point,
  size: Int,
  reach: Int,
) -> Bool {
  feature.id.owner == chunk
    and is_in_chunk(feature.anchor, chunk, size)
    and chunk.x * size - reach <= feature.area.left
    and feature.area.right < (chunk.x + 1) * size + reach
    and chunk.y * size - reach <= feature.area.top
    and feature.area.bottom < (chunk.y + 1) * size + reach
}
