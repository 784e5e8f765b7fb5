// Chunks with very many features. These tests run out of time if a search looks at much more than
// the features that are near it.

import strata { Area, Chunk, Feature, FeatureLayer, Point, View, World }

const plants = FeatureLayer { name: "plants" }

// A tree on every other tile each way, and a river along the top row, which sweeps its trees away.
fn make_forest(chunk: Chunk, _earlier: View<Int, Int>) -> List<Feature<Int>> {
  corner = Point { x: chunk.area.left, y: chunk.area.top }
  river = Area(corner.x, corner.y, chunk.area.width(), 1)
  var found: List<Feature<Int>> = [Feature { anchor: corner, area: river, priority: 1, thing: 0 }]
  chunk.area.each(anchor => if anchor.x % 2 == 0 and anchor.y % 2 == 0 {
    found.push(Feature { anchor, area: Area.around(anchor, 0), thing: 0 })
  })

  found
}

test "one river doesn't slow down the settling of a forest" {
  var world = World<Int, Int>.new(1)
  world.add_features(plants, 1024, make_forest)
  view = world.look(world.add_viewer([plants.within(0)]), Area(0, 0, 1024, 1024))
  expect view.features(plants, view.area).size == 1 + 512 * 511
}
