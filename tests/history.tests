// Compares a world that has a history with one that has none. These tests don't use the model.

import strata { Area, Chunk, Feature, FeatureLayer, View }
import ./helpers/recipes { Recipe, add_last, features_from, read_all, reads_of, sound, world_of }
import ./helpers/tour { LayerCount, Place, Steps, Tour, distances_of }

// Looks at an area after some steps, and in a new world.
fn compare_with_new_world(
  recipes: [Recipe],
  layers_at_first: Int,
  seed: u64,
  steps: Steps,
  area: Area,
) {
  var tour = Tour.new(recipes, layers_at_first, seed), fresh = Tour.new(recipes, 3, seed)
  for step in steps {
    match tour.call_for(step) {
      :look(who, there) => _ = tour.look(who, there)
      :prepare(who, there, budget) => _ = tour.prepare(who, there, budget)
      :cancel(who) => tour.cancel(who)
      :leave(who) => tour.leave(who)
      :add_layer => tour.add_layer()
    }
  }

  while tour.layers < 3 { tour.add_layer() }
  tour.viewers.swap_remove(:ann)  // She stays in the world, and a new viewer takes her name.
  expect tour.look(:ann, area) == fresh.look(:ann, area)
}

test "an area is the same after any tour as in a new world" (
  recipes: [Recipe; 3],
  layers_at_first: LayerCount,
  seed: u64,
  steps: Steps,
  place: Place,
) {
  compare_with_new_world(sound(recipes), layers_at_first, seed, steps, place.area())
}

fn make_weeds(chunk: Chunk, _earlier: View<u64, u64>) -> List<Feature<u64>> {
  features_from(chunk.seed, chunk.area, 2)
}

// As when the next version of a game has a new layer. The proofs only cover one that's added last.
test "a layer that's put in ahead of others doesn't change them" (
  recipes: [Recipe; 3],
  seed: u64,
  place: Place,
) {
  (layers, ahead_of) = (sound(recipes), each(0..3))
  weeds = FeatureLayer { name: "weeds" }
  var before = world_of(layers, seed), after = world_of(layers[..ahead_of], seed)
  after.add_features(weeds, 5, make_weeds, reads_of(layers[..ahead_of], [1, 1, 1]), reach: 2)
  for count in ahead_of + 1..=3 { add_last(edit after, layers[..count]) }

  reads = reads_of(layers, distances_of(:ann))
  expect read_all(after.look(after.add_viewer(reads + [weeds.within(0)]), place.area()), reads)
    == read_all(before.look(before.add_viewer(reads), place.area()), reads)
}

// The area is wide, so that it often has several chunks that fail, and overlaps the tour's.
test "a look fails at the same chunk after any tour as in a new world" (
  recipes: [Recipe; 3],
  layers_at_first: LayerCount,
  seed: u64,
  steps: Steps,
) {
  compare_with_new_world(recipes, layers_at_first, seed, steps, Area(-12, -12, 24, 24))
}
