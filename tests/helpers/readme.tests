// The world of README.md's examples.

import random
import strata {
  Area, Chunk, ChunkLimit, Feature, FeatureLayer, Grid, Point, TileLayer, View, World,
}

const heights = TileLayer { name: "heights" }
pub const towns = FeatureLayer { name: "towns" }

fn make_heights(chunk: Chunk, _earlier: View<Int, Text>) -> Grid<Int> {
  Grid.new(chunk.area, point => Int(chunk.seed_at(point) % 100))
}

fn make_towns(chunk: Chunk, earlier: View<Int, Text>) -> List<Feature<Text>> {
  var rng = random.new(chunk.seed), total_height = 0
  anchor = Point { x: chunk.area.left + rng.below(16), y: chunk.area.top + rng.below(16) }
  area = Area.around(anchor, 5)
  area.each(point => total_height += earlier.tile(heights, point))
  [Feature { anchor, area, priority: total_height, thing: "Town {rng.below(100)}" }]
}

pub fn readme_world(chunk_limit: ChunkLimit) -> World<Int, Text> {
  var world = World<Int, Text>.new(42, chunk_limit: chunk_limit)
  world.add_tiles(heights, 32, make_heights)
  world.add_features(towns, 16, make_towns, reads: [heights.within(5)], reach: 5)
  world
}
