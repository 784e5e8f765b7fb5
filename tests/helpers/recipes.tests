// Generated stacks of layers. Each chunk is made from a digest of everything that it may read, so a
// single wrong tile or feature anywhere below it changes what it holds.

import random
import splitmix
import strata {
  Area, Chunk, Feature, FeatureLayer, Grid, Overlap, Placed, Point, Problem, Read, TileLayer, View,
  World,
}

// Features are settled by their areas, settled only if they `clash`, or left to overlap.
pub type Sort = tiles | settled | clashing | overlapping
pub type Side = Int where 2 <= it <= 7

// A layer's reach, or the distance of a read.
pub type ShortDistance = Int where 0 <= it <= 3

// How far each of the first layers is read, if it's read at all.
pub type Distances = [ShortDistance?; 3]

// How a layer's generator fails, in the chunks that are unlucky. One that overreads tries a tile
// past the distance of its first read, and has no flaw if it reads nothing.
pub type Flaw = sound | gives_up | overreads

pub data Recipe { sort: Sort, size: Side, reach: ShortDistance, distances: Distances, flaw: Flaw }

pub fn Recipe.is_settled(self) -> Bool { @sort is :settled | :clashing }

pub fn Recipe.square(self, chunk: Point) -> Area {
  (left, top) = (chunk.x * @size, chunk.y * @size)
  Area { left, top, right: left + @size - 1, bottom: top + @size - 1 }
}

pub fn sound(recipes: [Recipe]) -> List<Recipe> {
  recipes.map(each => Recipe { ..each, flaw: :sound })
}

pub fn is_unlucky(digest: u64) -> Bool { digest % 32 == 0 }

pub fn hash(a: u64, b: Int) -> u64 { splitmix.mix(splitmix.mix(a +% 1) ^ u64.wrap(b)) }
pub fn hash_at(a: u64, point: Point) -> u64 { hash(hash(a, point.x), point.y) }

// Half of the priorities are 0 or 1, so many overlaps are ties.
pub fn features_from(digest: u64, area: Area, reach: Int) -> List<Feature<u64>> {
  var rng = random.new(digest)
  List.filled_by(rng.below(3), _ => {
    anchor = Point { x: rng.between(area.left, area.right), y: rng.between(area.top, area.bottom) }
    covered = Area {
      left: anchor.x - rng.between(0, reach),
      top: anchor.y - rng.between(0, reach),
      right: anchor.x + rng.between(0, reach),
      bottom: anchor.y + rng.between(0, reach),
    }

    priority = if rng.chance(0.5) { rng.below(2) } else { rng.between(-(1 << 61), 1 << 61) }
    Feature { anchor, area: covered, priority, thing: rng.next() }
  })
}

// It isn't symmetric, so it matters which feature is given first.
pub fn clash(stronger: Placed<u64>, weaker: Placed<u64>) -> Bool {
  stronger.thing % 3 <= weaker.thing % 2
}

// A number that depends on all that a reader can learn of a feature.
pub fn fingerprint(feature: Placed<u64>) -> u64 {
  Placed { id, anchor, area, priority, .. } = feature
  numbers = [id.index, priority, area.left, area.top, area.right, area.bottom]
  digest_of(
    hash_at(hash_at(feature.seed, id.owner), anchor),
    [feature.thing] + numbers.map(n => u64.wrap(n)),
  )
}

pub fn tile_layer(index: Int) -> TileLayer { TileLayer { name: "{index}" } }
pub fn feature_layer(index: Int) -> FeatureLayer { FeatureLayer { name: "{index}" } }

pub fn reads_of(earlier: [Recipe], distances: Distances) -> List<Read> {
  var reads = List<Read>()
  for index, recipe in earlier {
    distance = distances[index] else continue
    reads.push(
      if recipe.sort is :tiles {
        tile_layer(index).within(distance)
      } else {
        feature_layer(index).within(distance)
      }
    )
  }

  reads
}

// Returns everything that the reads allow, with each layer's features from strongest to weakest.
pub fn read_all(view: View<u64, u64>, reads: [Read]) -> List<u64> {
  var seen = List<u64>()
  for each in reads {
    area = view.area.grown(each.distance)
    match each.kind {
      :tiles => area.each(point => seen.push(view.tile(TileLayer { name: each.layer }, point)))
      :features => {
        seen.append(
          view.features(FeatureLayer { name: each.layer }, area).map(found => fingerprint(found))
        )
      }
    }
  }

  seen
}

pub fn digest_of(seed: u64, seen: [u64]) -> u64 {
  var digest = seed
  for value in seen { digest = hash(digest ^ value, 0) }
  digest
}

fn chunk_digest(chunk: Chunk, earlier: View<u64, u64>, reads: [Read], flaw: Flaw) -> u64 {
  digest = digest_of(chunk.seed, read_all(earlier, reads))
  if is_unlucky(digest) {
    match flaw {
      :sound => {}
      :gives_up => fail Problem.gave_up("{digest}")
      :overreads => if reads.first() is some(first) {
        _ = read_all(earlier, [Read { ..first, distance: first.distance + 1 }])
      }
    }
  }

  digest
}

fn make_tiles(chunk: Chunk, earlier: View<u64, u64>, reads: [Read], flaw: Flaw) -> Grid<u64> {
  digest = chunk_digest(chunk, earlier, reads, flaw)
  Grid.new(chunk.area, point => hash_at(digest, point))
}

fn make_features(
  chunk: Chunk,
  earlier: View<u64, u64>,
  reads: [Read],
  recipe: Recipe,
) -> List<Feature<u64>> {
  features_from(chunk_digest(chunk, earlier, reads, recipe.flaw), chunk.area, recipe.reach)
}

// Adds the last of the recipes to a world that has the others.
pub fn add_last(edit world: World<u64, u64>, recipes: [Recipe]) {
  index = recipes.size - 1
  recipe = recipes[index]
  reads = reads_of(recipes[..index], recipe.distances)
  overlap: Overlap<u64> = match recipe.sort {
    :tiles => {
      world.add_tiles(tile_layer(index), recipe.size, make_tiles(_, _, reads, recipe.flaw), reads)
      return
    }
    :settled => :settle
    :clashing => :settle_if(clash)
    :overlapping => :allow
  }

  generate = make_features(_, _, reads, recipe)
  world.add_features(feature_layer(index), recipe.size, generate, reads, recipe.reach, overlap)
}

pub fn world_of(recipes: [Recipe], seed: u64, limit: Int = 100_000) -> World<u64, u64> {
  var world = World<u64, u64>.new(seed, chunk_limit: limit)
  for count in 1..=recipes.size { add_last(edit world, recipes[..count]) }
  world
}
