// The plainest world: one layer of tiles, in chunks of 16.

import strata { Chunk, ChunkLimit, Grid, Point, Problem, TileLayer, View, World }

pub const ground = TileLayer { name: "ground" }

fn make_ground(chunk: Chunk, _earlier: View<u64, Text>, bad_chunk: Point?) -> Grid<u64> {
  if bad_chunk == chunk.position { fail Problem.gave_up("bad chunk") }
  Grid.new(chunk.area, point => chunk.seed_at(point))
}

pub fn plain_world(
  chunk_limit: ChunkLimit = 100_000,
  bad_chunk: Point? = none,
) -> World<u64, Text> {
  var world = World<u64, Text>.new(1, chunk_limit: chunk_limit)
  world.add_tiles(ground, 16, make_ground(_, _, bad_chunk))
  world
}

// Returns how many chunks are loaded, and how many were made.
pub fn counts<Tile: Owned, Thing: Owned>(world: World<Tile, Thing>) -> (Int, Int) {
  (world.chunks_loaded(), world.chunks_made)
}
