// Features, such as villages and roads, and the rule that gives each to one chunk.

import splitmix
import ./chunk { Chunk, mix_in }
import ./geometry { Area, Distance, Point, steps_to }
import ./problem { Problem }

// What a generator proposes. It belongs to the chunk that has its anchor, and its area may stick
// out of that chunk by as much as the layer's reach.
pub data Feature<Thing: Owned> { anchor: Point, area: Area, priority: Int = 0, thing: Thing }

// Tells a feature from all others of its layer. It's made of the position of the owning chunk, and
// the feature's index in the list that its generator returned.
pub data FeatureId { owner: Point, index: Int }

// A feature that its chunk has accepted. Every chunk that reads it sees the same id and seed.
pub data Placed<Thing: Owned> {
  id: FeatureId,
  seed: u64,
  anchor: Point,
  area: Area,
  priority: Int,
  thing: Thing,
}

// The feature that's nearest to a point, and how many steps away the nearest tile of its area is.
pub data Nearest<Thing: Owned> { feature: read Placed<Thing>, distance: Int }

// Whether a is nearer than b, or as near and stronger.
pub fn is_better<Thing: Owned>(a: Nearest<Thing>, b: Nearest<Thing>) -> Bool {
  a.distance < b.distance or (a.distance == b.distance and outranks(a.feature, b.feature))
}

// Whether a is the stronger of two features of a layer.
pub fn outranks<Thing: Owned>(a: Placed<Thing>, b: Placed<Thing>) -> Bool { rank(a) > rank(b) }

// Equal priorities are decided by lot, so that no direction is favored. The lot isn't the seed
// itself, or survivors would tend to have high seeds. The id decides if even the lots are equal.
fn rank<Thing: Owned>(feature: Placed<Thing>) -> (Int, u64, Int, Int, Int) {
  id = feature.id
  (feature.priority, splitmix.mix(feature.seed), id.owner.x, id.owner.y, id.index)
}

// Accepts all of a chunk's features, or fails at the first that the chunk has no right to.
pub fn place<Thing: Owned>(
  chunk: Chunk,
  reach: Distance,
  take features: List<Feature<Thing>>,
) -> List<Placed<Thing>> fails Problem {
  spec limit = chunk.area.grown(reach)

  claim succeeds == every feature in old features {
    chunk.area.has(feature.anchor) and limit.covers(feature.area)
  }

  claim if succeeds {
    result.size == (old features).size and every index, placed in result {
      placed.id == FeatureId { owner: chunk.position, index }
        and placed.seed == mix_in(chunk.seed, u64(index))
        and identical(placed.thing, (old features)[index].thing)
        and placed.anchor == (old features)[index].anchor
        and placed.area == (old features)[index].area
        and placed.priority == (old features)[index].priority
    }
  }

  allowed = chunk.area.grown(reach)
  var accepted = List<Placed<Thing>>()
  for index, feature in take features {
    Feature { anchor, area, priority, thing } = take feature
    if not chunk.area.has(anchor) { fail Problem.not_owner(anchor, chunk.area) }
    if not allowed.covers(area) { fail Problem.beyond_reach(area, allowed) }
    id = FeatureId { owner: chunk.position, index }
    accepted.push(Placed {
      id,
      seed: mix_in(chunk.seed, u64(index)),
      anchor,
      area,
      priority,
      thing,
    })
  }

  accepted
}

// Whether another feature is no nearer to the point than the answer, and no stronger if it's as
// near.
pub spec fn Nearest.is_as_good_as(self, other: Placed<Thing>, point: Point) -> Bool {
  distance = steps_to(other.area, point)
  @distance < distance or (@distance == distance and not outranks(other, @feature))
}

// Whether a search within a radius has no need of a feature, given the best that it has found.
pub spec fn rules_out<Thing: Owned>(
  best: Nearest<Thing>?,
  feature: Placed<Thing>,
  point: Point,
  radius: Int,
) -> Bool {
  steps_to(feature.area, point) > radius
    or (best is some(found) and found.is_as_good_as(feature, point))
}

pub spec fn has_distinct_ids<Thing: Owned>(features: [Frozen<Placed<Thing>>]) -> Bool {
  every j in 0..features.size {
    every i in 0..j { features[i].id != features[j].id }
  }
}

pub spec fn has_no_repeats<Thing: Owned>(found: [read Placed<Thing>]) -> Bool {
  every j in 0..found.size {
    every i in 0..j { found[i].id != found[j].id }
  }
}

// Whether each feature is anchored in the chunk, and stays within reach of it.
pub spec fn are_own<Thing: Owned>(chunk: Chunk, reach: Int, proposed: [Feature<Thing>]) -> Bool {
  every feature in proposed {
    chunk.area.has(feature.anchor)
      and chunk.area.left - reach <= feature.area.left
      and feature.area.right <= chunk.area.right + reach
      and chunk.area.top - reach <= feature.area.top
      and feature.area.bottom <= chunk.area.bottom + reach
  }
}

// Whether a chunk's features are just those that its generator proposed, in any order.
pub spec fn are_placed<Thing: Owned>(
  features: [Frozen<Placed<Thing>>],
  chunk: Chunk,
  proposed: [Feature<Thing>],
) -> Bool {
  features.size == proposed.size and every index, feature in proposed {
    any placed in features {
      placed.id.owner == chunk.position
        and placed.id.index == index
        and placed.anchor == feature.anchor
        and placed.area == feature.area
        and placed.priority == feature.priority
        and identical(placed.thing, feature.thing)
    }
  }
}
