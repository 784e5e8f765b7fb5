// Compares the package with a plain model, while several viewers come, move, prepare and go.

import fnv
import splitmix
import strata {
  Area, Chunk, Feature, FeatureId, FeatureLayer, LookError, Placed, Point, Problem, View, Viewer,
  World,
}
import /core/world { is_loaded }
import ./helpers/recipes {
  Distances, Margin, Recipe, Sort, add_last, is_unlucky, sound, clash, digest_of, feature_layer,
  features_from, fingerprint, hash_at, read_all, reads_of, world_of,
}

// It has no plans, views or viewers. It works out whatever it's asked from the layers below, and
// only remembers digests to save time.
type Model { seed: u64, recipes: List<Recipe>, digests: Map<(Int, Point), u64> = Map() }

fn widen(area: Area, by: Int) -> Area {
  Area {
    left: area.left - by,
    top: area.top - by,
    right: area.right + by,
    bottom: area.bottom + by,
  }
}

fn share_a_tile(a: Area, b: Area) -> Bool {
  max(a.left, b.left) <= min(a.right, b.right) and max(a.top, b.top) <= min(a.bottom, b.bottom)
}

fn Recipe.square(self, chunk: Point) -> Area {
  (left, top) = (chunk.x * @size, chunk.y * @size)
  Area { left, top, right: left + @size - 1, bottom: top + @size - 1 }
}

// The chunks that have, or could have, something in the area.
fn Recipe.chunks_for(self, area: Area) -> List<Point> {
  wide = widen(area, if @sort is :tiles { 0 } else { @reach })
  var chunks = List<Point>()
  for y in wide.top.floor_div(@size)..=wide.bottom.floor_div(@size) {
    for x in wide.left.floor_div(@size)..=wide.right.floor_div(@size) {
      chunks.push(Point { x, y })
    }
  }

  chunks
}

// The model has its own copy of the rules for seeds and ties, so that a change to them is noticed.
fn stirred(seed: u64, number: u64) -> u64 {
  var state = seed
  splitmix.mix(splitmix.next(edit state) ^ number)
}

fn Model.chunk_seed(self, layer: Int, chunk: Point) -> u64 {
  var seed = @seed
  for number in [fnv.hash_64("{layer}"), 0, u64.wrap(chunk.x), u64.wrap(chunk.y)] {
    seed = stirred(seed, number)
  }

  seed
}

fn strength(feature: Placed<u64>) -> (Int, u64) { (feature.priority, splitmix.mix(feature.seed)) }

fn Model.digest(edit self, layer: Int, chunk: Point) -> u64 {
  if @digests.get((layer, chunk)) is some(known) { return known }
  recipe = @recipes[layer]
  digest =
    digest_of(@chunk_seed(layer, chunk), @seen(layer, recipe.distances, recipe.square(chunk)))
  @digests[(layer, chunk)] = digest
  digest
}

fn Model.proposed(edit self, layer: Int, area: Area) -> List<Placed<u64>> {
  recipe = @recipes[layer]
  var found = List<Placed<u64>>()
  for owner in recipe.chunks_for(area) {
    for index, each in features_from(@digest(layer, owner), recipe.square(owner), recipe.reach) {
      if not share_a_tile(each.area, area) { continue }
      found.push(Placed {
        id: FeatureId { owner, index },
        seed: stirred(@chunk_seed(layer, owner), u64(index)),
        anchor: each.anchor,
        area: each.area,
        priority: each.priority,
        thing: each.thing,
      })
    }
  }

  found
}

fn Recipe.is_settled(self) -> Bool { @sort is :settled | :clashing }

fn Model.loses(edit self, layer: Int, feature: Placed<u64>) -> Bool {
  recipe = @recipes[layer]
  recipe.is_settled() and @proposed(layer, feature.area).any(rival => {
    strength(rival) > strength(feature) and (recipe.sort is :settled or clash(rival, feature))
  })
}

fn Model.seen(edit self, layers: Int, distances: Distances, around: Area) -> List<u64> {
  var seen = List<u64>()
  for layer in 0..layers {
    area = widen(around, distances[layer] else continue)
    recipe = @recipes[layer]
    if recipe.sort is :tiles {
      for y in area.top..=area.bottom {
        for x in area.left..=area.right {
          chunk = Point { x: x.floor_div(recipe.size), y: y.floor_div(recipe.size) }
          seen.push(hash_at(@digest(layer, chunk), Point { x, y }))
        }
      }
    } else {
      for feature in reverse @proposed(layer, area).sorted_by(each => strength(each)) {
        if not @loses(layer, feature) { seen.push(fingerprint(feature)) }
      }
    }
  }

  seen
}

type Need = generated(layer: Int, chunk: Point) | settled(layer: Int, chunk: Point)

fn Need.layer(self) -> Int {
  match self {
    :generated(layer, _) | :settled(layer, _) => layer
  }
}

fn Model.add_needs(self, edit needs: Set<Need>, layers: Int, distances: Distances, around: Area) {
  for layer in 0..layers {
    recipe = @recipes[layer]
    for chunk in recipe.chunks_for(widen(around, distances[layer] else continue)) {
      var generated: List<Point> = [chunk]
      if recipe.is_settled() {
        if not needs.add(:settled(layer, chunk)) { continue }
        generated = recipe.chunks_for(widen(recipe.square(chunk), recipe.reach))
      }

      for each in generated {
        if needs.add(:generated(layer, each)) {
          @add_needs(edit needs, layer, recipe.distances, recipe.square(each))
        }
      }
    }
  }
}

fn Model.is_faulty(edit self, need: Need) -> Bool {
  :generated(layer, chunk) = need else return false
  recipe = @recipes[layer]
  can_fail = match recipe.flaw {
    :sound => false
    :gives_up => true
    :overreads => recipe.distances[..layer].any(distance => distance is not none)
  }

  can_fail and is_unlucky(@digest(layer, chunk))
}

// Returns the needed chunks that can't be made, in the first layer that has any.
fn Model.first_faults(edit self, needs: Set<Need>) -> List<Need> {
  faults = needs.keys().filter(need => @is_faulty(need))
  faults.filter(fault => faults.all(other => fault.layer() <= other.layer()))
}

// The chunks that a viewer holds, and those that it has a use for.
type Holder { held: Set<Need> = Set(), nearby: Set<Need> = Set(), prepared: Set<Need> = Set() }

fn Holder.let_go(edit self) {
  @held = @held.filter(need => @nearby.has(need) or @prepared.has(need))
}

type Who = ann | bo | cy | di
type Coordinate = Int where -20 <= it <= 20
type Extent = Int where 1 <= it <= 9
data Place { x: Coordinate, y: Coordinate, width: Extent, height: Extent }
type Budget = Int where 0 <= it <= 60

// A viewer's goal is the area that it last asked to prepare. It can ask again, or look inside it.
type Step =
  | look(Who, Place)
  | prepare(Who, Place, Budget)
  | prepare_again(Who, Budget)
  | look_at_goal(Who, Extent)
  | cancel(Who)
  | leave(Who)
  | add_layer

type Steps = List<Step> where it.size <= 24
type LayerCount = Int where 1 <= it <= 3

const center = Point { x: 0, y: 0 }

fn Place.area(self, origin: Point = center) -> Area {
  Area(origin.x + @x, origin.y + @y, @width, @height)
}

// Each viewer reads its own choice of layers, and two read them all.
fn distances_of(who: Who) -> Distances {
  match who {
    :ann | :di => [0, 1, 2]
    :bo => [none, none, 0]
    :cy => [3, 0, none]
  }
}

table margin_of(who: Who) -> Int {
  :ann or :bo => 0
  :di         => 4
  :cy         => 11
}

// A world that takes generated steps. A viewer only reads the layers that were there when it came.
type Tour {
  recipes: List<Recipe>,
  layers: Int,
  world: World<u64, u64>,
  viewers: Map<Who, (Viewer, Int)> = Map(),
  goals: Map<Who, Place> = Map(),
}

type Outcome = saw(List<u64>) | lacks(Int) | refused(LookError)

fn Tour.new(recipes: [Recipe], layers: Int, seed: u64, limit: Int = 100_000) -> Tour {
  Tour { recipes: copy recipes, layers, world: world_of(recipes[..layers], seed, limit) }
}

// Returns a viewer and how many layers it knows of, and adds it if it's new.
fn Tour.viewer(edit self, who: Who) -> (Viewer, Int) {
  if not @viewers.has(who) {
    reads = reads_of(@recipes[..@layers], distances_of(who))
    @viewers[who] = (@world.add_viewer(reads, margin_of(who)), @layers)
  }

  @viewers[who]
}

fn Tour.look(edit self, who: Who, area: Area) -> Outcome {
  (viewer, layers) = @viewer(who)
  view = @world.look(viewer, area) catch e { return :refused(e) }
  :saw(read_all(view, reads_of(@recipes[..layers], distances_of(who))))
}

fn Tour.prepare(edit self, who: Who, area: Area, budget: Int) -> Outcome {
  (viewer, _) = @viewer(who)
  :lacks(@world.prepare(viewer, area, budget) catch e { return :refused(e) })
}

fn Tour.cancel(edit self, who: Who) {
  (viewer, _) = @viewer(who)
  @world.cancel_preparing(viewer)
}

fn Tour.leave(edit self, who: Who) {
  if @viewers.swap_remove(who) is some((viewer, _)) { @world.remove_viewer(viewer) }
}

fn Tour.add_layer(edit self) {
  if @layers == @recipes.size { return }
  @layers += 1
  add_last(edit @world, @recipes[..@layers])
}

// What a step comes to, once its viewer's goal is known.
type Call = look(Who, Area) | prepare(Who, Area, Int) | cancel(Who) | leave(Who) | add_layer

fn Tour.call_for(edit self, step: Step, origin: Point = center) -> Call {
  if step is :prepare(who, place, _) { @goals[who] = place }
  match step {
    :look(who, place) => :look(who, place.area(origin))
    :prepare(who, _, budget) | :prepare_again(who, budget) =>
      :prepare(who, @goal(who).area(origin), budget)
    :look_at_goal(who, width) => {
      goal = @goal(who)
      :look(who, Place { ..goal, width: min(width, goal.width) }.area(origin))
    }
    :cancel(who) => :cancel(who)
    :leave(who) => :leave(who)
    :add_layer => :add_layer
  }
}

fn Tour.goal(self, who: Who) -> Place {
  @goals.get(who) else Place { x: 0, y: 0, width: 9, height: 9 }
}

// A layer that settles overlaps has two stages.
fn Tour.has_loaded(self, need: Need) -> Bool {
  first = @recipes[..need.layer()].sum(recipe => 1 + Int(recipe.is_settled()))
  match need {
    :generated(_, chunk) => is_loaded(@world, first, chunk)
    :settled(_, chunk) => is_loaded(@world, first + 1, chunk)
  }
}

// A tour and the model, which take the same steps.
type Comparison { tour: Tour, model: Model, holders: Map<Who, Holder> = Map(), made: Int = 0 }

fn Comparison.loaded(self) -> Set<Need> {
  var loaded = Set<Need>()
  for _, holder in @holders { loaded.add_all(holder.held) }
  loaded
}

fn Comparison.needs(edit self, who: Who, area: Area) -> Set<Need> {
  var needs = Set<Need>()
  (_, layers) = @tour.viewer(who)
  @model.add_needs(edit needs, layers, distances_of(who), area)
  needs
}

fn Comparison.look(edit self, who: Who, area: Area) {
  needs = @needs(who, area)
  missing = needs.difference(@loaded())
  faults = @model.first_faults(needs)
  outcome = @tour.look(who, area)
  if needs.size > @tour.world.chunk_limit {
    expect outcome == :refused(:too_large(@tour.world.chunk_limit))
  } else if not faults.is_empty() {
    @expect_fault(outcome, faults, missing)
  } else {
    expect outcome == :saw(@model.seen(@tour.viewers[who].1, distances_of(who), area))
    @made += missing.size
    nearby = @needs(who, widen(area, margin_of(who)))
    edit holder = @holders.get_or_insert(who, Holder {})
    holder.held.add_all(needs)
    holder.nearby = nearby
  }
}

// The rules leave open which of a layer's chunks come first, so the model asks which were made.
fn Comparison.prepare(edit self, who: Who, area: Area, budget: Int) {
  needs = @needs(who, area)
  missing = needs.difference(@loaded())
  var looker = copy @tour
  outcome = @tour.prepare(who, area, budget)
  if needs.size > @tour.world.chunk_limit {
    expect outcome == :refused(:too_large(@tour.world.chunk_limit))
  } else if outcome is :refused(_) {
    expect outcome == looker.look(who, area)
    expect @tour.world.chunks_made == looker.world.chunks_made < @made + budget
    @expect_fault(outcome, @model.first_faults(needs), missing)
  } else {
    made = missing.filter(need => @tour.has_loaded(need))
    rest = missing.difference(made)
    expect made.size == min(budget, missing.size) and outcome == :lacks(rest.size)
    expect @model.first_faults(made).is_empty()
    expect made.all(first => rest.all(later => first.layer() <= later.layer()))
    @made += made.size
    edit holder = @holders.get_or_insert(who, Holder {})
    holder.held.add_all(needs.difference(rest))
    holder.prepared = needs
  }
}

fn Comparison.expect_fault(edit self, outcome: Outcome, faults: [Need], missing: Set<Need>) {
  layer = faults[0].layer()
  expect outcome is :refused(:chunk_failed(name, chunk, problem))
    and name == "{layer}"
    and faults.has(:generated(layer, chunk))
    and (problem is :beyond_distance(_, _, _)) == (@model.recipes[layer].flaw is :overreads)

  // It made all of the layers below the fault, and none of those above.
  expect missing.count(need => need.layer() < layer)
    <= @tour.world.chunks_made - @made
    <= missing.count(need => need.layer() <= layer) - faults.size

  @made = @tour.world.chunks_made
}

fn compare_with_model(
  recipes: [Recipe],
  layers_at_first: Int,
  seed: u64,
  steps: [Step],
  origin: Point = center,
  limit: Int = 100_000,
) {
  var both = Comparison {
    tour: Tour.new(recipes, layers_at_first, seed, limit),
    model: Model { seed, recipes: copy recipes },
  }

  for step in steps {
    match both.tour.call_for(step, origin) {
      :look(who, area) => both.look(who, area)
      :prepare(who, area, budget) => both.prepare(who, area, budget)
      :cancel(who) => {
        both.tour.cancel(who)
        if edit both.holders.get(who) is some(holder) { holder.prepared.clear() }
      }
      :leave(who) => {
        both.tour.leave(who)
        both.holders.swap_remove(who)
      }
      :add_layer => both.tour.add_layer()
    }

    for who in both.holders.keys() { both.holders[who].let_go() }
    loaded = both.loaded()
    expect both.tour.world.chunks_loaded() == loaded.size
      and both.tour.world.chunks_made == both.made
    expect loaded.all(need => both.tour.has_loaded(need))
  }
}

test "a world agrees with the model on what's seen, kept and made" (
  recipes: [Recipe; 3],
  seed: u64,
  steps: Steps,
) {
  compare_with_model(sound(recipes), 3, seed, steps)
}

test "it still agrees when generators fail, and layers are added on the way" (
  recipes: [Recipe; 3],
  layers_at_first: LayerCount,
  seed: u64,
  steps: Steps,
) {
  compare_with_model(recipes, layers_at_first, seed, steps)
}

// The limit is just what the last look needs, or one less, so other looks fall on either side of
// it.
test "it still agrees on which looks are too large" (
  recipes: [Recipe; 3],
  seed: u64,
  steps: Steps,
  who: Who,
  place: Place,
) {
  var needs = Set<Need>()
  Model { seed, recipes: copy recipes }.add_needs(edit needs, 3, distances_of(who), place.area())
  limit = max(1, needs.size - each(0, 1))
  last: List<Step> = [:look(who, place), :prepare(who, place, 1)]
  compare_with_model(recipes, 3, seed, steps + last, limit: limit)
}

// Near the edge, these leave room for all that a look can depend on.
table Origin   | x: Int          | y: Int {
  past_32_bits | 1 << 32         | -(1 << 32)
  north_east   | (1 << 61) - 200 | 200 - (1 << 61)
  south_west   | 200 - (1 << 61) | (1 << 61) - 200
}

test "it still agrees far from the origin" (
  recipes: [Recipe; 3],
  seed: u64,
  steps: Steps,
  origin: Origin,
) {
  compare_with_model(sound(recipes), 3, seed, steps, Point { x: origin.x, y: origin.y })
}

// Looks at an area after some steps, and in a new world. This doesn't depend on the model.
fn compare_with_new_world(
  recipes: [Recipe],
  layers_at_first: Int,
  seed: u64,
  steps: Steps,
  area: Area,
) {
  var tour = Tour.new(recipes, layers_at_first, seed), fresh = Tour.new(recipes, 3, seed)
  for step in steps {
    match tour.call_for(step) {
      :look(who, there) => _ = tour.look(who, there)
      :prepare(who, there, budget) => _ = tour.prepare(who, there, budget)
      :cancel(who) => tour.cancel(who)
      :leave(who) => tour.leave(who)
      :add_layer => tour.add_layer()
    }
  }

  while tour.layers < 3 { tour.add_layer() }
  tour.viewers.swap_remove(:ann)  // She stays in the world, and a new viewer takes her name.
  expect tour.look(:ann, area) == fresh.look(:ann, area)
}

test "an area is the same after any tour as in a new world" (
  recipes: [Recipe; 3],
  layers_at_first: LayerCount,
  seed: u64,
  steps: Steps,
  place: Place,
) {
  compare_with_new_world(sound(recipes), layers_at_first, seed, steps, place.area())
}

fn make_weeds(chunk: Chunk, _earlier: View<u64, u64>) -> List<Feature<u64>> {
  features_from(chunk.seed, chunk.area, 2)
}

// As when the next version of a game has a new layer. The proofs only cover one that's added last.
test "a layer that's put in ahead of others doesn't change them" (
  recipes: [Recipe; 3],
  seed: u64,
  place: Place,
) {
  (layers, ahead_of) = (sound(recipes), each(0..3))
  weeds = FeatureLayer { name: "weeds" }
  var before = world_of(layers, seed), after = world_of(layers[..ahead_of], seed)
  after.add_features(weeds, 5, make_weeds, reads_of(layers[..ahead_of], [1, 1, 1]), reach: 2)
  for count in ahead_of + 1..=3 { add_last(edit after, layers[..count]) }

  reads = reads_of(layers, distances_of(:ann))
  expect read_all(after.look(after.add_viewer(reads + [weeds.within(0)]), place.area()), reads)
    == read_all(before.look(before.add_viewer(reads), place.area()), reads)
}

// The area is wide, so that it often has several chunks that fail, and overlaps the tour's.
test "a look fails at the same chunk after any tour as in a new world" (
  recipes: [Recipe; 3],
  layers_at_first: LayerCount,
  seed: u64,
  steps: Steps,
) {
  compare_with_new_world(recipes, layers_at_first, seed, steps, Area(-12, -12, 24, 24))
}

test "tile by tile, a viewer finds one feature at most, and the same as in a wide view" (
  recipe: Recipe,
  seed: u64,
) {
  var world = world_of([Recipe { ..recipe, sort: :settled, flaw: :sound }], seed)
  layer = feature_layer(0)
  viewer = world.add_viewer([layer.within(0)])
  wide = world.look(viewer, Area(-8, -8, 16, 16))
  all = wide.features(layer, wide.area)
  expect Set.of(all.map(feature => feature.id)).size == all.size
  expect all.all(feature => recipe.square(feature.id.owner).has(feature.anchor))
  wide.area.each(point => {
    narrow = world.look(viewer, Area.around(point, 0))
    here = narrow.features(layer, narrow.area)
    expect here.size <= 1 and here == all.filter(feature => feature.area.has(point))
  })
}

// The survivors of the endless layer that are within a radius, with the strongest last.
fn Model.survivors_near(edit self, point: Point, radius: Int) -> List<Placed<u64>> {
  proposed = @proposed(0, widen(Area(point.x, point.y, 1, 1), radius))
  proposed.filter(feature => not @loses(0, feature)).sorted_by(each => strength(each))
}

// The model widens its square a step at a time, until that has a feature or passes the distance.
fn Model.expect_nearest(edit self, view: View<u64, u64>, allowed: Area, point: Point) {
  var radius = 0
  while allowed.covers(Area.around(point, radius)) {
    if @survivors_near(point, radius).last() is some(expected) {
      found = view.nearest(feature_layer(0), point)
      expect found.feature == expected and found.distance == radius
      return
    }

    radius += 1
  }

  expect view.nearest(feature_layer(0), point) fails problem
    and problem == Problem.beyond_distance("0", Area.around(point, radius), allowed)
}

test "the nearest feature is the model's, at each point in a view and just outside it" (
  recipe: Recipe,
  seed: u64,
  place: Place,
  distance: Margin,
  origin: Origin?,
) {
  sort = each(Sort.settled, Sort.clashing, Sort.overlapping)
  recipes = sound([Recipe { ..recipe, sort }])
  var world = world_of(recipes, seed), model = Model { seed, recipes }
  area = place.area(origin.map(far => Point { x: far.x, y: far.y }) else center)
  view = world.look(world.add_viewer([feature_layer(0).within(distance)]), area)
  allowed = widen(area, distance)
  widen(allowed, 1).each(point => model.expect_nearest(view, allowed, point))
}
