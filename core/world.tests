import /tests/helpers/plain { ground, plain_world }

// Lets tests see which chunks are in memory, which the package's calls only count.
pub fn is_loaded<Tile: Owned, Thing: Owned>(
  world: World<Tile, Thing>,
  stage: Size,
  position: Point,
) -> Bool {
  world.store.get(ChunkId { stage, position }) is not none
}

// The counts wouldn't show a list of holds that grew with every frame.
test "holds don't pile up while a viewer looks and prepares back and forth" {
  var world = plain_world()
  viewer = world.add_viewer([ground.within(0)], margin: 100)
  for step in 0..300 {
    _ = world.prepare(viewer, Area(step / 2 % 3 * 16, 0, 48, 16), step % 2)
    _ = world.look(viewer, Area(step % 5 * 16, 0, 16, 16))
    expect world.viewers[viewer].kept.size <= 2 * world.chunks_loaded()
  }
}
