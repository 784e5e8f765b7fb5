// Several worlds at once, and which viewers belong to each.

import strata { Area, Chunk, Grid, TileLayer, View, World }

const ground = TileLayer { name: "ground" }
const home = Area(0, 0, 32, 32)

fn make_ground(chunk: Chunk, _earlier: View<u64, Text>) -> Grid<u64> {
  Grid.new(chunk.area, point => chunk.seed_at(point) ^ chunk.seed)
}

fn with_ground(take world: World<u64, Text>) -> World<u64, Text> {
  world.add_tiles(ground, 16, make_ground)
  world
}

fn tiles_at_home(take world: World<u64, Text>) -> Grid<u64> {
  world.look(world.add_viewer([ground.within(0)]), home).tiles(ground, home)
}

test "a world's name changes nothing that's generated" {
  unnamed = with_ground(World.new(42))
  named = with_ground(World.new(42, each("overworld", "cave")))
  expect unnamed.name == "" and tiles_at_home(named) == tiles_at_home(unnamed)
}
