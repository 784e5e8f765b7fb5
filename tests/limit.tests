// The limit on the chunks that one look may need.

import strata { Area, Chunk, Feature, FeatureLayer, Grid, TileLayer, View, World }

const ground = TileLayer { name: "ground" }
const rivers = FeatureLayer { name: "rivers" }

fn make_ground(chunk: Chunk, _earlier: View<Int, Text>) -> Grid<Int> {
  Grid.new(chunk.area, _ => 0)
}

fn make_nothing(_chunk: Chunk, _earlier: View<Int, Text>) -> List<Feature<Text>> { [] }

test "by default, a look may need 100,000 chunks and no more" {
  var world = World<Int, Text>.new(1)
  world.add_tiles(ground, 1, make_ground)
  viewer = world.add_viewer([ground.within(0)])
  expect world.look(viewer, Area(0, 0, 11, 9091)) fails _
  expect world.look(viewer, Area(0, 0, 250, 400)) succeeds
  expect world.chunks_loaded() == 100_000 and world.chunks_made == 100_000
}

test "a look at one chunk is refused if a long reach makes it need too many" {
  var world = World<Int, Text>.new(1)
  world.add_features(rivers, 16, make_nothing, reach: 1024)
  expect world.look(world.add_viewer([rivers.within(0)]), Area(0, 0, 16, 16)) fails _
}
