// Generated stacks of layers. Each chunk is made from a digest of everything that it may read, so a
// single wrong tile or feature anywhere below it changes what it holds.

import random
import splitmix
import strata { Area, Chunk, Feature, FeatureLayer, Grid, Point, Read, TileLayer, View, World }

pub type Sort = tiles | settled | overlapping
pub type Side = Int where 2 <= it <= 7
pub type Margin = Int where 0 <= it <= 3

// How far each of the first layers is read, if it's read at all.
pub type Distances = [Margin?; 3]

pub data Recipe { sort: Sort, size: Side, reach: Margin, distances: Distances }

// With few priorities, most overlaps are ties.
pub type Priorities = distinct | few

pub fn hash(a: u64, b: Int) -> u64 { splitmix.mix(splitmix.mix(a +% 1) ^ u64.wrap(b)) }
pub fn hash_at(a: u64, point: Point) -> u64 { hash(hash(a, point.x), point.y) }

pub fn features_from(
  digest: u64,
  area: Area,
  reach: Int,
  priorities: Priorities,
) -> List<Feature<u64>> {
  var rng = random.new(digest)
  List.filled_by(rng.below(3), _ => {
    anchor = Point { x: rng.between(area.left, area.right), y: rng.between(area.top, area.bottom) }
    covered = Area {
      left: anchor.x - rng.between(0, reach),
      top: anchor.y - rng.between(0, reach),
      right: anchor.x + rng.between(0, reach),
      bottom: anchor.y + rng.between(0, reach),
    }

    priority = rng.below(if priorities is :few { 2 } else { 1 << 62 })
    Feature { anchor, area: covered, priority, thing: rng.next() }
  })
}

pub fn tile_layer(index: Int) -> TileLayer { TileLayer { name: "{index}" } }
pub fn feature_layer(index: Int) -> FeatureLayer { FeatureLayer { name: "{index}" } }

pub fn reads_of(earlier: [Recipe], distances: Distances) -> List<Read> {
  var reads = List<Read>()
  for index, recipe in earlier {
    distance = distances[index] else continue
    reads.push(
      if recipe.sort is :tiles {
        tile_layer(index).within(distance)
      } else {
        feature_layer(index).within(distance)
      }
    )
  }

  reads
}

// Returns everything that the reads allow, with each layer's features from strongest to weakest.
pub fn read_all(view: View<u64, u64>, reads: [Read]) -> List<u64> {
  var seen = List<u64>()
  for each in reads {
    area = view.area.grown(each.distance)
    match each.kind {
      :tiles => area.each(point => seen.push(view.tile(TileLayer { name: each.layer }, point)))
      :features => {
        seen.append(
          view.features(FeatureLayer { name: each.layer }, area).map(found => found.thing)
        )
      }
    }
  }

  seen
}

pub fn digest_of(seed: u64, seen: [u64]) -> u64 {
  var digest = seed
  for value in seen { digest = hash(digest ^ value, 0) }
  digest
}

// Where a chunk's randomness comes from. A model can't know the package's own seeds.
pub type Seeds = from_package | from_position(layer: Int)

fn chunk_digest(chunk: Chunk, earlier: View<u64, u64>, reads: [Read], seeds: Seeds) -> u64 {
  seed = match seeds {
    :from_package => chunk.seed
    :from_position(layer) => hash_at(u64(layer), chunk.position)
  }

  digest_of(seed, read_all(earlier, reads))
}

fn make_tiles(chunk: Chunk, earlier: View<u64, u64>, reads: [Read], seeds: Seeds) -> Grid<u64> {
  digest = chunk_digest(chunk, earlier, reads, seeds)
  Grid.new(chunk.area, point => hash_at(digest, point))
}

fn make_features(
  chunk: Chunk,
  earlier: View<u64, u64>,
  reads: [Read],
  seeds: Seeds,
  reach: Int,
) -> List<Feature<u64>> {
  priorities: Priorities = if seeds is :from_package { :few } else { :distinct }
  features_from(chunk_digest(chunk, earlier, reads, seeds), chunk.area, reach, priorities)
}

// With no seed, this makes a world that a model can predict, which has no ties.
pub fn world_of(recipes: [Recipe], seed: u64?) -> World<u64, u64> {
  var world = World<u64, u64>.new(seed else 0)
  for index, recipe in recipes {
    reads = reads_of(recipes[..index], recipe.distances)
    seeds: Seeds = if seed is none { :from_position(index) } else { :from_package }
    if recipe.sort is :tiles {
      world.add_tiles(tile_layer(index), recipe.size, make_tiles(_, _, reads, seeds), reads)
    } else {
      world.add_features(
        feature_layer(index),
        recipe.size,
        make_features(_, _, reads, seeds, recipe.reach),
        reads,
        recipe.reach,
        if recipe.sort is :settled { :settle } else { :allow },
      )
    }
  }

  world
}
