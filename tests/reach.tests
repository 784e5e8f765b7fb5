// Layers whose reach spans many chunks, though few features use it. These tests run out of time if
// a search tries every chunk that the reach allows.

import random
import strata { Area, Chunk, Feature, FeatureLayer, Overlap, Placed, Point, View, World }
import ./helpers/listed { own_share }

const land = FeatureLayer { name: "land" }
const seen = Area(-200, -200, 400, 400)

fn posts_in(area: Area) -> List<Feature<Int>> {
  var found = List<Feature<Int>>()
  area.each(anchor => if anchor.x % 4 == 0 and anchor.y % 4 == 0 {
    found.push(Feature { anchor, area: Area.around(anchor, 0), thing: 0 })
  })

  found
}

fn make_land(chunk: Chunk, earlier: View<Int, Int>, lakes: [Feature<Int>]) -> List<Feature<Int>> {
  posts_in(chunk.area) + own_share(chunk, earlier, lakes)
}

// They're in any direction from their anchors, and the first is as far as the reach allows.
fn draw_lakes(count: Int, reach: Int) -> List<Feature<Int>> {
  var rng = random.new(u64(reach))
  List.filled_by(count, index => {
    middle = Point { x: rng.between(-150, 150), y: rng.between(-150, 150) }
    far = reach - 20
    (dx, dy) = if index == 0 {
      (far, -far)
    } else {
      (rng.between(-far, far), rng.between(-far, far))
    }

    anchor = Point { x: middle.x + dx, y: middle.y + dy }
    Feature { anchor, area: Area.around(middle, 20), priority: 1 + index, thing: 1 + index }
  })
}

fn look(
  chunk_size: Int,
  reach: Int,
  lakes: [Feature<Int>],
  overlap: Overlap<Int>,
  area: Area,
) -> View<Int, Int> {
  var world = World<Int, Int>.new(1)
  world.add_features(land, chunk_size, make_land(_, _, lakes), reach: reach, overlap: overlap)
  world.look(world.add_viewer([land.within(8)]), area)
}

// Two posts can tie, and their lots depend on their chunks, so they aren't told apart.
fn answers_at(view: View<Int, Int>, point: Point) -> (Int, Int, List<Int>) {
  found = view.nearest(land, point)
  listed = view.features(land, Area.around(point, 1))
  (found.distance, found.feature.thing, listed.map(each => each.thing))
}

test "small chunks answer as large ones do, and quickly, whatever the reach" {
  reach = each(40, 200, 1000)
  lakes = draw_lakes(each(0, 1, 12), reach)
  (small, large) = (look(16, reach, lakes, :allow, seen), look(1024, reach, lakes, :allow, seen))
  for y in seen.top..=seen.bottom by 3 {
    for x in seen.left..=seen.right by 3 {
      expect answers_at(small, Point { x, y }) == answers_at(large, Point { x, y })
    }
  }
}

test "small chunks settle as large ones do, though the winners come from afar" {
  reach = each(40, 200)
  lakes = draw_lakes(12, reach)
  survivors = [16, 1024].map(chunk_size => {
    look(chunk_size, reach, lakes, :settle, seen)
      .features(land, seen)
      .map(each => (each.thing, each.anchor.x, each.anchor.y))
      .sorted()
  })

  expect survivors[0] == survivors[1] and survivors[0].size < posts_in(seen).size
}

fn is_lake(stronger: Placed<Text>, _weaker: Placed<Text>) -> Bool { stronger.thing == "lake" }

// A lake covers a hut, and a mist covers a tent. The lake and the mist are anchored far away.
fn campsite(origin: Point) -> List<Feature<Text>> {
  [
    ("lake", (-128, 128), (0, 0, 2), 3),
    ("mist", (128, -120), (6, 0, 2), 2),
    ("hut", (1, 1), (1, 1, 1), 1),
    ("tent", (6, 1), (6, 1, 1), 0),
  ].map(((name, (x, y), (left, top, side), priority)) => Feature<Text> {
    anchor: Point { x: origin.x + x, y: origin.y + y },
    area: Area(origin.x + left, origin.y + top, side, side),
    priority,
    thing: name,
  })
}

test "features from the ends of the reach settle under either rule, even near the edge" {
  far = (1 << 61) - 1024
  origin = each(Point { x: 0, y: 0 }, Point { x: far, y: -far })
  only_lakes_clash = each(false, true)
  overlap: Overlap<Text> = if only_lakes_clash { :settle_if(is_lake) } else { :settle }
  var world = World<Int, Text>.new(1)
  world.add_features(land, 16, own_share(_, _, campsite(origin)), reach: 128, overlap: overlap)
  view = world.look(world.add_viewer([land.within(8)]), Area(origin.x, origin.y, 16, 16))
  expect world.chunks_loaded() == 2962
  expect view.features(land, view.area).map(found => found.thing).join(", ")
    == if only_lakes_clash { "lake, mist, tent" } else { "lake, mist" }

  found = view.nearest(land, Point { x: origin.x + 4, y: origin.y + 4 })
  expect found.feature.thing == "lake" and found.distance == 3
}
