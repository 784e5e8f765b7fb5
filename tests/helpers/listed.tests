// For worlds that have just the features that a test lists.

import strata { Chunk, Feature, View }

// A generator that proposes those of the features that are anchored in its chunk.
pub fn own_share<Thing: Owned + Copy>(
  chunk: Chunk,
  _earlier: View<Int, Thing>,
  all: [Feature<Thing>],
) -> List<Feature<Thing>> {
  all.filter(feature => chunk.area.has(feature.anchor))
}
