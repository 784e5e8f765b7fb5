// What a generator is told about the chunk that it's making.

import fnv
import splitmix
import ./geometry { Area, ChunkSize, Point, chunk_of, ground_of, is_square }

pub type Chunk {
  // This counts chunks and not tiles.
  pub readonly position: Point,
  pub readonly area: Area,
  // This depends only on the world's seed, the layer's name and the position.
  pub readonly seed: u64,
  point_seed: u64,
}

// Changing how any seed is worked out would change every world that has been made with this
// package.
pub fn layer_seed(world_seed: u64, name: Str) -> u64 { mix_in(world_seed, fnv.hash_64(name)) }

pub fn chunk_at(position: Point, size: ChunkSize, seed_of_layer: u64) -> Chunk {
  claim result.position == position and is_square(result.area, position, size)
  claim every point: Point {
    result.area.has(point) == (chunk_of(point, size) == position)
  }

  Chunk {
    position,
    area: ground_of(Area.between(position, position), size),
    seed: mix_in_point(mix_in(seed_of_layer, 0), position),
    point_seed: mix_in(seed_of_layer, 1),
  }
}

// Returns a seed for any point, inside the chunk or not, on which all of the layer's chunks agree.
// Use it for noise that has to be smooth across the seams.
pub fn Chunk.seed_at(self, point: Point) -> u64 { mix_in_point(@point_seed, point) }

fn mix_in_point(seed: u64, point: Point) -> u64 {
  mix_in(mix_in(seed, u64.wrap(point.x)), u64.wrap(point.y))
}

// The seed is scrambled first, so that a change in it can't be undone by a like change in the
// number.
pub fn mix_in(seed: u64, number: u64) -> u64 {
  splitmix.mix(splitmix.mix(seed +% splitmix.increment) ^ number)
}
