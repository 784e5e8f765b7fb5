// A slow and plain model of what a world shows, and of which chunks that needs.

import fnv
import splitmix
import strata { Area, FeatureId, Placed, Point }
import ./recipes {
  Distances, Recipe, clash, digest_of, features_from, fingerprint, hash_at, is_unlucky,
}

// It has no plans, views or viewers. It works out whatever it's asked from the layers below, and
// only remembers digests to save time.
pub data Model { seed: u64, recipes: List<Recipe>, digests: Map<(Int, Point), u64> = Map() }

pub fn widen(area: Area, by: Int) -> Area {
  Area {
    left: area.left - by,
    top: area.top - by,
    right: area.right + by,
    bottom: area.bottom + by,
  }
}

fn share_a_tile(a: Area, b: Area) -> Bool {
  max(a.left, b.left) <= min(a.right, b.right) and max(a.top, b.top) <= min(a.bottom, b.bottom)
}

// The chunks that have, or could have, something in the area.
fn Recipe.chunks_for(self, area: Area) -> List<Point> {
  wide = widen(area, if @sort is :tiles { 0 } else { @reach })
  var chunks = List<Point>()
  for y in wide.top.floor_div(@size)..=wide.bottom.floor_div(@size) {
    for x in wide.left.floor_div(@size)..=wide.right.floor_div(@size) {
      chunks.push(Point { x, y })
    }
  }

  chunks
}

// The model has its own copy of the rules for seeds and ties, so that a change to them is noticed.
fn stirred(seed: u64, number: u64) -> u64 {
  var state = seed
  splitmix.mix(splitmix.next(edit state) ^ number)
}

fn Model.chunk_seed(self, layer: Int, chunk: Point) -> u64 {
  var seed = @seed
  for number in [fnv.hash_64("{layer}"), 0, u64.wrap(chunk.x), u64.wrap(chunk.y)] {
    seed = stirred(seed, number)
  }

  seed
}

fn strength(feature: Placed<u64>) -> (Int, u64) { (feature.priority, splitmix.mix(feature.seed)) }

fn Model.digest(edit self, layer: Int, chunk: Point) -> u64 {
  if @digests.get((layer, chunk)) is some(known) { return known }
  recipe = @recipes[layer]
  digest =
    digest_of(@chunk_seed(layer, chunk), @seen(layer, recipe.distances, recipe.square(chunk)))
  @digests[(layer, chunk)] = digest
  digest
}

fn Model.proposed(edit self, layer: Int, area: Area) -> List<Placed<u64>> {
  recipe = @recipes[layer]
  var found = List<Placed<u64>>()
  for owner in recipe.chunks_for(area) {
    for index, each in features_from(@digest(layer, owner), recipe.square(owner), recipe.reach) {
      if not share_a_tile(each.area, area) { continue }
      found.push(Placed {
        id: FeatureId { owner, index },
        seed: stirred(@chunk_seed(layer, owner), u64(index)),
        anchor: each.anchor,
        area: each.area,
        priority: each.priority,
        thing: each.thing,
      })
    }
  }

  found
}

fn Model.loses(edit self, layer: Int, feature: Placed<u64>) -> Bool {
  recipe = @recipes[layer]
  recipe.is_settled() and @proposed(layer, feature.area).any(rival => {
    strength(rival) > strength(feature) and (recipe.sort is :settled or clash(rival, feature))
  })
}

pub fn Model.seen(edit self, layers: Int, distances: Distances, around: Area) -> List<u64> {
  var seen = List<u64>()
  for layer in 0..layers {
    area = widen(around, distances[layer] else continue)
    recipe = @recipes[layer]
    if recipe.sort is :tiles {
      for y in area.top..=area.bottom {
        for x in area.left..=area.right {
          chunk = Point { x: x.floor_div(recipe.size), y: y.floor_div(recipe.size) }
          seen.push(hash_at(@digest(layer, chunk), Point { x, y }))
        }
      }
    } else {
      for feature in reverse @proposed(layer, area).sorted_by(each => strength(each)) {
        if not @loses(layer, feature) { seen.push(fingerprint(feature)) }
      }
    }
  }

  seen
}

pub type Need = generated(layer: Int, chunk: Point) | settled(layer: Int, chunk: Point)

pub fn Need.layer(self) -> Int {
  match self {
    :generated(layer, _) | :settled(layer, _) => layer
  }
}

pub fn Model.add_needs(
  self,
  edit needs: Set<Need>,
  layers: Int,
  distances: Distances,
  around: Area,
) {
  for layer in 0..layers {
    recipe = @recipes[layer]
    for chunk in recipe.chunks_for(widen(around, distances[layer] else continue)) {
      var generated: List<Point> = [chunk]
      if recipe.is_settled() {
        if not needs.add(:settled(layer, chunk)) { continue }
        generated = recipe.chunks_for(widen(recipe.square(chunk), recipe.reach))
      }

      for each in generated {
        if needs.add(:generated(layer, each)) {
          @add_needs(edit needs, layer, recipe.distances, recipe.square(each))
        }
      }
    }
  }
}

fn Model.is_faulty(edit self, need: Need) -> Bool {
  :generated(layer, chunk) = need else return false
  recipe = @recipes[layer]
  can_fail = match recipe.flaw {
    :sound => false
    :gives_up => true
    :overreads => recipe.distances[..layer].any(distance => distance is not none)
  }

  can_fail and is_unlucky(@digest(layer, chunk))
}

// Returns the needed chunks that can't be made, in the first layer that has any.
pub fn Model.first_faults(edit self, needs: Set<Need>) -> List<Need> {
  faults = needs.keys().filter(need => @is_faulty(need))
  faults.filter(fault => faults.all(other => fault.layer() <= other.layer()))
}

// The survivors of the endless layer that are within a radius, with the strongest last.
pub fn Model.survivors_near(edit self, point: Point, radius: Int) -> List<Placed<u64>> {
  proposed = @proposed(0, widen(Area(point.x, point.y, 1, 1), radius))
  proposed.filter(feature => not @loses(0, feature)).sorted_by(each => strength(each))
}
