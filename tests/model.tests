// Compares the package with a plain model, while several viewers come, move, prepare and go.

import strata { Area, Point, Problem, View }
import ./helpers/model { Model, Need, widen }
import ./helpers/recipes { Recipe, ShortDistance, Sort, feature_layer, sound, world_of }
import ./helpers/tour {
  LayerCount, Outcome, Place, Step, Steps, Tour, Who, center, distances_of, margin_of,
}

// The chunks that a viewer holds, and those that it has a use for.
type Holder { held: Set<Need> = Set(), nearby: Set<Need> = Set(), prepared: Set<Need> = Set() }

fn Holder.let_go(edit self) {
  @held = @held.filter(need => @nearby.has(need) or @prepared.has(need))
}

// A tour and the model, which take the same steps.
type Comparison { tour: Tour, model: Model, holders: Map<Who, Holder> = Map(), made: Int = 0 }

fn Comparison.loaded(self) -> Set<Need> {
  var loaded = Set<Need>()
  for _, holder in @holders { loaded.add_all(holder.held) }
  loaded
}

fn Comparison.needs(edit self, who: Who, area: Area) -> Set<Need> {
  var needs = Set<Need>()
  (_, layers) = @tour.viewer(who)
  @model.add_needs(edit needs, layers, distances_of(who), area)
  needs
}

fn Comparison.look(edit self, who: Who, area: Area) {
  needs = @needs(who, area)
  missing = needs.difference(@loaded())
  faults = @model.first_faults(needs)
  outcome = @tour.look(who, area)
  if needs.size > @tour.world.chunk_limit {
    expect outcome == :refused(:too_large(@tour.world.chunk_limit))
  } else if not faults.is_empty() {
    @expect_fault(outcome, faults, missing)
  } else {
    expect outcome == :saw(@model.seen(@tour.viewers[who].1, distances_of(who), area))
    @made += missing.size
    nearby = @needs(who, widen(area, margin_of(who)))
    edit holder = @holders.get_or_insert(who, Holder {})
    holder.held.add_all(needs)
    holder.nearby = nearby
  }
}

// The rules leave open which of a layer's chunks come first, so the model asks which were made.
fn Comparison.prepare(edit self, who: Who, area: Area, budget: Int) {
  needs = @needs(who, area)
  missing = needs.difference(@loaded())
  var looker = copy @tour
  outcome = @tour.prepare(who, area, budget)
  if needs.size > @tour.world.chunk_limit {
    expect outcome == :refused(:too_large(@tour.world.chunk_limit))
  } else if outcome is :refused(_) {
    expect outcome == looker.look(who, area)
    expect @tour.world.chunks_made == looker.world.chunks_made < @made + budget
    @expect_fault(outcome, @model.first_faults(needs), missing)
  } else {
    made = missing.filter(need => @tour.has_loaded(need))
    rest = missing.difference(made)
    expect made.size == min(budget, missing.size) and outcome == :lacks(rest.size)
    expect @model.first_faults(made).is_empty()
    expect made.all(first => rest.all(later => first.layer() <= later.layer()))
    @made += made.size
    edit holder = @holders.get_or_insert(who, Holder {})
    holder.held.add_all(needs.difference(rest))
    holder.prepared = needs
  }
}

fn Comparison.expect_fault(edit self, outcome: Outcome, faults: [Need], missing: Set<Need>) {
  layer = faults[0].layer()
  expect outcome is :refused(:chunk_failed(name, chunk, problem))
    and name == "{layer}"
    and faults.has(:generated(layer, chunk))
    and (problem is :beyond_distance(_, _, _)) == (@model.recipes[layer].flaw is :overreads)

  // It made all of the layers below the fault, and none of those above.
  expect missing.count(need => need.layer() < layer)
    <= @tour.world.chunks_made - @made
    <= missing.count(need => need.layer() <= layer) - faults.size

  @made = @tour.world.chunks_made
}

fn compare_with_model(
  recipes: [Recipe],
  layers_at_first: Int,
  seed: u64,
  steps: [Step],
  origin: Point = center,
  limit: Int = 100_000,
) {
  var both = Comparison {
    tour: Tour.new(recipes, layers_at_first, seed, limit),
    model: Model { seed, recipes: copy recipes },
  }

  for step in steps {
    match both.tour.call_for(step, origin) {
      :look(who, area) => both.look(who, area)
      :prepare(who, area, budget) => both.prepare(who, area, budget)
      :cancel(who) => {
        both.tour.cancel(who)
        if edit both.holders.get(who) is some(holder) { holder.prepared.clear() }
      }
      :leave(who) => {
        both.tour.leave(who)
        both.holders.swap_remove(who)
      }
      :add_layer => both.tour.add_layer()
    }

    for who in both.holders.keys() { both.holders[who].let_go() }
    loaded = both.loaded()
    expect both.tour.world.chunks_loaded() == loaded.size
      and both.tour.world.chunks_made == both.made
    expect loaded.all(need => both.tour.has_loaded(need))
  }
}

test "a world agrees with the model on what's seen, kept and made" (
  recipes: [Recipe; 3],
  seed: u64,
  steps: Steps,
) {
  compare_with_model(sound(recipes), 3, seed, steps)
}

test "it still agrees when generators fail, and layers are added on the way" (
  recipes: [Recipe; 3],
  layers_at_first: LayerCount,
  seed: u64,
  steps: Steps,
) {
  compare_with_model(recipes, layers_at_first, seed, steps)
}

// The limit is just what the last look needs, or one less, so other looks fall on either side of
// it.
test "it still agrees on which looks are too large" (
  recipes: [Recipe; 3],
  seed: u64,
  steps: Steps,
  who: Who,
  place: Place,
) {
  var needs = Set<Need>()
  Model { seed, recipes: copy recipes }.add_needs(edit needs, 3, distances_of(who), place.area())
  limit = max(1, needs.size - each(0, 1))
  last: List<Step> = [:look(who, place), :prepare(who, place, 1)]
  compare_with_model(recipes, 3, seed, steps + last, limit: limit)
}

// Near the edge, these leave room for all that a look can depend on.
table Origin   | x: Int          | y: Int {
  past_32_bits | 1 << 32         | -(1 << 32)
  north_east   | (1 << 61) - 200 | 200 - (1 << 61)
  south_west   | 200 - (1 << 61) | (1 << 61) - 200
}

test "it still agrees far from the origin" (
  recipes: [Recipe; 3],
  seed: u64,
  steps: Steps,
  origin: Origin,
) {
  compare_with_model(sound(recipes), 3, seed, steps, Point { x: origin.x, y: origin.y })
}

test "tile by tile, a viewer finds one feature at most, and the same as in a wide view" (
  recipe: Recipe,
  seed: u64,
) {
  var world = world_of([Recipe { ..recipe, sort: :settled, flaw: :sound }], seed)
  layer = feature_layer(0)
  viewer = world.add_viewer([layer.within(0)])
  wide = world.look(viewer, Area(-8, -8, 16, 16))
  all = wide.features(layer, wide.area)
  expect Set.of(all.map(feature => feature.id)).size == all.size
  expect all.all(feature => recipe.square(feature.id.owner).has(feature.anchor))
  wide.area.each(point => {
    narrow = world.look(viewer, Area.around(point, 0))
    here = narrow.features(layer, narrow.area)
    expect here.size <= 1 and here == all.filter(feature => feature.area.has(point))
  })
}

// The model widens its square a step at a time, until that has a feature or passes the distance.
fn expect_nearest(edit model: Model, view: View<u64, u64>, allowed: Area, point: Point) {
  var radius = 0
  while allowed.covers(Area.around(point, radius)) {
    if model.survivors_near(point, radius).last() is some(expected) {
      found = view.nearest(feature_layer(0), point)
      expect found.feature == expected and found.distance == radius
      return
    }

    radius += 1
  }

  expect view.nearest(feature_layer(0), point) fails problem
    and problem == Problem.beyond_distance("0", Area.around(point, radius), allowed)
}

test "the nearest feature is the model's, at each point in a view and just outside it" (
  recipe: Recipe,
  seed: u64,
  place: Place,
  distance: ShortDistance,
  origin: Origin?,
) {
  sort = each(Sort.settled, Sort.clashing, Sort.overlapping)
  recipes = sound([Recipe { ..recipe, sort }])
  var world = world_of(recipes, seed), model = Model { seed, recipes }
  area = place.area(origin.map(far => Point { x: far.x, y: far.y }) else center)
  view = world.look(world.add_viewer([feature_layer(0).within(distance)]), area)
  allowed = widen(area, distance)
  widen(allowed, 1).each(point => expect_nearest(edit model, view, allowed, point))
}
