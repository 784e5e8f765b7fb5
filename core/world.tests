// Lets tests see which chunks are in memory, which the package's calls only count.

pub fn is_loaded<Tile: Owned, Thing: Owned>(
  world: World<Tile, Thing>,
  stage: Size,
  position: Point,
) -> Bool {
  world.store.get(ChunkId { stage, position }) is not none
}
