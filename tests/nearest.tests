// Finding the nearest feature, in worlds that have just the features that a test lists.

import strata {
  Area, Chunk, Distance, Feature, FeatureLayer, Grid, Overlap, Point, Problem, TileLayer, View,
  World,
}
import ./helpers/listed { own_share }

const sites = FeatureLayer { name: "sites" }
const distances = TileLayer { name: "distances" }

type Land = View<Int, Text>

fn site(name: Str, area: Area, priority: Int = 0) -> Feature<Text> {
  Feature { anchor: Point { x: area.left, y: area.top }, area, priority, thing: name }
}

fn listed_world(all: [Feature<Text>], overlap: Overlap<Text> = :settle) -> World<Int, Text> {
  var world = World<Int, Text>.new(1)
  world.add_features(sites, 16, own_share(_, _, all), reach: 8, overlap: overlap)
  world
}

fn listed_view(all: [Feature<Text>], overlap: Overlap<Text> = :settle) -> Land {
  var world = listed_world(all, overlap)
  world.look(world.add_viewer([sites.within(0)]), Area(-64, -64, 128, 128))
}

// Also checks that the feature is just as it's listed.
fn nearest_to(view: Land, x: Int, y: Int) -> Text {
  found = view.nearest(sites, Point { x, y })
  expect view.features(sites, view.area).any(listed => listed == found.feature)
  "{found.feature.thing} at {found.distance}"
}

fn two_sites() -> List<Feature<Text>> {
  [site("A", Area(10, 0, 3, 3)), site("B", Area(-9, -9, 2, 2))]
}

test "a diagonal step counts as one, and a point inside a feature is at 0" {
  view = listed_view(two_sites())
  expect nearest_to(view, 0, 0) == "B at 8"
  expect nearest_to(view, 3, 0) == "A at 7"
  expect nearest_to(view, 11, 1) == "A at 0"
}

test "the nearest is found over a seam, and by its area and not its anchor" {
  view = listed_view([
    site("A", Area(14, 0, 1, 1)),
    site("B", Area(21, 0, 1, 1)),
    site("C", Area(30, 20, 10, 1)),
    site("D", Area(44, 20, 1, 1)),
  ])

  expect nearest_to(view, 17, 0) == "A at 3" and nearest_to(view, 41, 20) == "C at 2"
}

fn tied_view(a_priority: Int, b_priority: Int) -> Land {
  listed_view([site("A", Area(5, 0, 1, 1), a_priority), site("B", Area(-5, 3, 1, 1), b_priority)])
}

test "of two that are equally near, the answer is the one that's listed first" {
  expect nearest_to(tied_view(1, 2), 0, 0) == "B at 5"
  expect nearest_to(tied_view(2, 1), 0, 0) == "A at 5"
  view = tied_view(0, 0)
  expect nearest_to(view, 0, 0) == "{view.features(sites, view.area)[0].thing} at 5"
}

test "only a survivor can be the nearest" {
  all = [site("A", Area(2, 0, 4, 1), 1), site("B", Area(5, 0, 4, 1), 2)]
  expect nearest_to(listed_view(all), 0, 0) == "B at 5"
  expect nearest_to(listed_view(all, :allow), 0, 0) == "A at 2"
}

fn make_distances(chunk: Chunk, earlier: Land) -> Grid<Int> {
  Grid.new(chunk.area, point => earlier.nearest(sites, point).distance)
}

fn top_row(read_within: Distance) -> List<Int> {
  var world = listed_world(two_sites())
  world.add_tiles(distances, 16, make_distances, reads: [sites.within(read_within)])
  view = world.look(world.add_viewer([distances.within(0)]), Area(0, 0, 16, 16))
  List.filled_by(16, x => view.tile(distances, Point { x, y: 0 }))
}

test "a generator asks as a viewer does" {
  expect top_row(64) == [8, 9, 8, 7, 6, 5, 4, 3, 2, 1, 0, 0, 0, 1, 2, 3]
  expect top_row(4) fails :chunk_failed("distances", _, :beyond_distance("sites", _, _))
}

// The view's chunks have both features, though only one is within its distance.
test "it fails if a nearer or a stronger feature could be past the declared distance" {
  (x, y) = each((1, 0), (-1, 0), (0, 1), (0, -1))
  var world = listed_world([
    site("inside", Area(4 * x, 4 * y, 1, 1)),
    site("outside", Area(12 * x, 12 * y, 1, 1), 1),
  ])

  view = world.look(world.add_viewer([sites.within(1)]), Area(-9, -9, 19, 19))
  expect nearest_to(view, 7 * x, 7 * y) == "inside at 3"
  for (out, radius) in [(8, 3), (9, 2), (10, 1), (11, 0)] {
    point = Point { x: out * x, y: out * y }
    problem = Problem.beyond_distance("sites", Area.around(point, radius), view.area.grown(1))
    expect view.nearest(sites, point) fails found and found == problem
  }
}

test "it fails if the view has no feature" {
  expect nearest_to(listed_view([]), 0, 0) fails :beyond_distance("sites", asked, _)
    and asked == Area(-64, -64, 129, 129)
}

test "nothing overflows in a view of the whole world" {
  edge = 1 << 61
  var world = World<Int, Text>.new(1)
  all = [site("far", Area(edge - 1, edge - 1, 1, 1))]
  world.add_features(sites, 1 << 60, own_share(_, _, all))
  view = world.look(world.add_viewer([sites.within(0)]), Area(-edge, -edge, 2 * edge, 2 * edge))
  expect nearest_to(view, 0, 0) == "far at {edge - 1}"
  (x, y) = each((-1, -1), (-edge, -edge), (edge - 1, -edge), (Int.min_value(), Int.max_value()))
  expect nearest_to(view, x, y) fails :beyond_distance(_, _, _)
}
