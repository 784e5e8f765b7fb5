// Compares the package with a plain model, while several viewers come, move and go.

import fnv
import splitmix
import strata { Area, FeatureId, Placed, Point, Viewer }
import ./recipes {
  Distances, Recipe, clash, digest_of, feature_layer, features_from, fingerprint, hash_at, read_all,
  reads_of, world_of,
}

// It has no plans, views or viewers. It works out whatever it's asked from the layers below, and
// only remembers digests to save time.
type Model { seed: u64, recipes: List<Recipe>, digests: Map<(Int, Point), u64> = Map() }

fn widen(area: Area, by: Int) -> Area {
  Area {
    left: area.left - by,
    top: area.top - by,
    right: area.right + by,
    bottom: area.bottom + by,
  }
}

fn share_a_tile(a: Area, b: Area) -> Bool {
  max(a.left, b.left) <= min(a.right, b.right) and max(a.top, b.top) <= min(a.bottom, b.bottom)
}

fn Recipe.square(self, chunk: Point) -> Area {
  (left, top) = (chunk.x * @size, chunk.y * @size)
  Area { left, top, right: left + @size - 1, bottom: top + @size - 1 }
}

// The chunks that have, or could have, something in the area.
fn Recipe.chunks_for(self, area: Area) -> List<Point> {
  wide = widen(area, if @sort is :tiles { 0 } else { @reach })
  var chunks = List<Point>()
  for y in wide.top.floor_div(@size)..=wide.bottom.floor_div(@size) {
    for x in wide.left.floor_div(@size)..=wide.right.floor_div(@size) {
      chunks.push(Point { x, y })
    }
  }

  chunks
}

// The model has its own copy of the rules for seeds and ties, so that a change to them is noticed.
fn stirred(seed: u64, number: u64) -> u64 {
  var state = seed
  splitmix.mix(splitmix.next(edit state) ^ number)
}

fn Model.chunk_seed(self, layer: Int, chunk: Point) -> u64 {
  var seed = @seed
  for number in [fnv.hash_64("{layer}"), 0, u64.wrap(chunk.x), u64.wrap(chunk.y)] {
    seed = stirred(seed, number)
  }

  seed
}

fn strength(feature: Placed<u64>) -> (Int, u64) { (feature.priority, splitmix.mix(feature.seed)) }

fn Model.digest(edit self, layer: Int, chunk: Point) -> u64 {
  if @digests.get((layer, chunk)) is some(known) { return known }
  recipe = @recipes[layer]
  digest =
    digest_of(@chunk_seed(layer, chunk), @seen(layer, recipe.distances, recipe.square(chunk)))
  @digests[(layer, chunk)] = digest
  digest
}

fn Model.proposed(edit self, layer: Int, area: Area) -> List<Placed<u64>> {
  recipe = @recipes[layer]
  var found = List<Placed<u64>>()
  for owner in recipe.chunks_for(area) {
    for index, each in features_from(@digest(layer, owner), recipe.square(owner), recipe.reach) {
      if not share_a_tile(each.area, area) { continue }
      found.push(Placed {
        id: FeatureId { owner, index },
        seed: stirred(@chunk_seed(layer, owner), u64(index)),
        anchor: each.anchor,
        area: each.area,
        priority: each.priority,
        thing: each.thing,
      })
    }
  }

  found
}

fn Recipe.is_settled(self) -> Bool { @sort is :settled | :clashing }

fn Model.loses(edit self, layer: Int, feature: Placed<u64>) -> Bool {
  recipe = @recipes[layer]
  recipe.is_settled() and @proposed(layer, feature.area).any(rival => {
    strength(rival) > strength(feature) and (recipe.sort is :settled or clash(rival, feature))
  })
}

fn Model.seen(edit self, layers: Int, distances: Distances, around: Area) -> List<u64> {
  var seen = List<u64>()
  for layer in 0..layers {
    area = widen(around, distances[layer] else continue)
    recipe = @recipes[layer]
    if recipe.sort is :tiles {
      for y in area.top..=area.bottom {
        for x in area.left..=area.right {
          chunk = Point { x: x.floor_div(recipe.size), y: y.floor_div(recipe.size) }
          seen.push(hash_at(@digest(layer, chunk), Point { x, y }))
        }
      }
    } else {
      for feature in reverse @proposed(layer, area).sorted_by(each => strength(each)) {
        if not @loses(layer, feature) { seen.push(fingerprint(feature)) }
      }
    }
  }

  seen
}

type Need = generated(layer: Int, chunk: Point) | settled(layer: Int, chunk: Point)

fn Model.add_needs(self, edit needs: Set<Need>, layers: Int, distances: Distances, around: Area) {
  for layer in 0..layers {
    recipe = @recipes[layer]
    for chunk in recipe.chunks_for(widen(around, distances[layer] else continue)) {
      var generated: List<Point> = [chunk]
      if recipe.is_settled() {
        if not needs.add(:settled(layer, chunk)) { continue }
        generated = recipe.chunks_for(widen(recipe.square(chunk), recipe.reach))
      }

      for each in generated {
        if needs.add(:generated(layer, each)) {
          @add_needs(edit needs, layer, recipe.distances, recipe.square(each))
        }
      }
    }
  }
}

type Who = ann | bo | cy
type Coordinate = Int where -20 <= it <= 20
type Extent = Int where 1 <= it <= 9
data Place { x: Coordinate, y: Coordinate, width: Extent, height: Extent }
type Step = look(Who, Place) | leave(Who)
type Steps = List<Step> where it.size <= 8

fn Place.area(self) -> Area { Area(@x, @y, @width, @height) }

// Each viewer reads its own choice of layers, and the first reads them all.
fn distances_of(who: Who) -> Distances {
  match who {
    :ann => [0, 1, 2]
    :bo => [none, none, 0]
    :cy => [3, 0, none]
  }
}

test "a world agrees with the model on what's seen, kept and made" (
  recipes: [Recipe; 3],
  seed: u64,
  steps: Steps,
) {
  var world = world_of(recipes, seed), model = Model { seed, recipes: recipes.list() }
  var viewers = Map<Who, Viewer>(), areas = Map<Who, Area>(), needed = Set<Need>(), made = 0
  for step in steps {
    match step {
      :look(who, place) => {
        reads = reads_of(recipes, distances_of(who))
        if not viewers.has(who) { viewers[who] = world.add_viewer(reads) }
        view = world.look(viewers[who], place.area())
        expect read_all(view, reads) == model.seen(3, distances_of(who), place.area())
        areas[who] = place.area()
      }
      :leave(who) => if viewers.swap_remove(who) is some(viewer) {
        world.remove_viewer(viewer)
        areas.swap_remove(who)
      }
    }

    var needs = Set<Need>()
    for who, area in areas { model.add_needs(edit needs, 3, distances_of(who), area) }
    made += needs.difference(needed).size
    needed = needs
    expect world.chunks_loaded() == needed.size and world.chunks_made == made
  }
}

// This doesn't depend on the model being right.
test "an area is the same after any tour as in a new world" (
  recipes: [Recipe; 3],
  seed: u64,
  tour: Steps,
  place: Place,
) {
  var toured = world_of(recipes, seed)
  var fresh = world_of(recipes, seed)
  var viewers = Map<Who, Viewer>()
  for step in tour {
    match step {
      :look(who, stop) => {
        if not viewers.has(who) {
          viewers[who] = toured.add_viewer(reads_of(recipes, distances_of(who)))
        }

        _ = toured.look(viewers[who], stop.area())
      }
      :leave(who) => if viewers.swap_remove(who) is some(viewer) { toured.remove_viewer(viewer) }
    }
  }

  reads = reads_of(recipes, distances_of(:ann))
  expect read_all(toured.look(toured.add_viewer(reads), place.area()), reads)
    == read_all(fresh.look(fresh.add_viewer(reads), place.area()), reads)
}

test "tile by tile, a viewer finds one feature at most, and the same as in a wide view" (
  recipe: Recipe,
  seed: u64,
) {
  var world = world_of([Recipe { ..recipe, sort: :settled }], seed)
  layer = feature_layer(0)
  viewer = world.add_viewer([layer.within(0)])
  wide = world.look(viewer, Area(-8, -8, 16, 16))
  all = wide.features(layer, wide.area)
  expect Set.of(all.map(feature => feature.id)).size == all.size
  expect all.all(feature => recipe.square(feature.id.owner).has(feature.anchor))
  wide.area.each(point => {
    narrow = world.look(viewer, Area.around(point, 0))
    here = narrow.features(layer, narrow.area)
    expect here.size <= 1 and here == all.filter(feature => feature.area.has(point))
  })
}
