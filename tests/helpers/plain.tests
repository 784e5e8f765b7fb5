// The plainest worlds, which have one layer of tiles.

import strata { Chunk, ChunkLimit, ChunkSize, Grid, Point, Problem, TileLayer, View, World }

pub const ground = TileLayer { name: "ground" }

// A tile depends on both of its chunk's seeds, so that a change in either one shows.
fn make_ground(chunk: Chunk, _earlier: View<u64, Text>, bad_chunk: Point?) -> Grid<u64> {
  if bad_chunk == chunk.position { fail Problem.gave_up("bad chunk") }
  Grid.new(chunk.area, point => chunk.seed_at(point) ^ chunk.seed)
}

pub fn with_ground(
  take world: World<u64, Text>,
  chunk_size: ChunkSize = 16,
  bad_chunk: Point? = none,
) -> World<u64, Text> {
  world.add_tiles(ground, chunk_size, make_ground(_, _, bad_chunk))
  world
}

// It has a seed of 1, and chunks of 16.
pub fn plain_world(
  chunk_limit: ChunkLimit = 100_000,
  bad_chunk: Point? = none,
) -> World<u64, Text> {
  with_ground(World.new(1, chunk_limit: chunk_limit), bad_chunk: bad_chunk)
}

// Returns how many chunks are loaded, and how many were made.
pub fn counts<Tile: Owned, Thing: Owned>(world: World<Tile, Thing>) -> (Int, Int) {
  (world.chunks_loaded(), world.chunks_made)
}
