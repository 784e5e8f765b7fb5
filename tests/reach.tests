// Layers whose reach spans many chunks, though few features use it. These tests run out of time if
// a search tries every chunk that the reach allows.

import random
import strata { Area, Chunk, Feature, FeatureLayer, Overlap, Point, View, World }
import ./helpers/listed { own_share }

const land = FeatureLayer { name: "land" }
const seen = Area(-200, -200, 400, 400)

fn posts_in(area: Area) -> List<Feature<Int>> {
  var found = List<Feature<Int>>()
  area.each(anchor => if anchor.x % 4 == 0 and anchor.y % 4 == 0 {
    found.push(Feature { anchor, area: Area.around(anchor, 0), thing: 0 })
  })

  found
}

fn make_land(chunk: Chunk, earlier: View<Int, Int>, lakes: [Feature<Int>]) -> List<Feature<Int>> {
  posts_in(chunk.area) + own_share(chunk, earlier, lakes)
}

// They're in any direction from their anchors, and the first is as far as the reach allows.
fn draw_lakes(count: Int, reach: Int) -> List<Feature<Int>> {
  var rng = random.new(u64(reach))
  List.filled_by(count, index => {
    middle = Point { x: rng.between(-150, 150), y: rng.between(-150, 150) }
    far = reach - 20
    (dx, dy) = if index == 0 {
      (far, -far)
    } else {
      (rng.between(-far, far), rng.between(-far, far))
    }

    anchor = Point { x: middle.x + dx, y: middle.y + dy }
    Feature { anchor, area: Area.around(middle, 20), priority: 1 + index, thing: 1 + index }
  })
}

fn look(
  chunk_size: Int,
  reach: Int,
  lakes: [Feature<Int>],
  overlap: Overlap<Int>,
  area: Area,
) -> View<Int, Int> {
  var world = World<Int, Int>.new(1)
  world.add_features(land, chunk_size, make_land(_, _, lakes), reach: reach, overlap: overlap)
  world.look(world.add_viewer([land.within(8)]), area)
}

// Two posts can tie, and their lots depend on their chunks, so they aren't told apart.
fn answers_at(view: View<Int, Int>, point: Point) -> (Int, Int, List<Int>) {
  found = view.nearest(land, point)
  listed = view.features(land, Area.around(point, 1))
  (found.distance, found.feature.thing, listed.map(each => each.thing))
}

test "small chunks answer as large ones do, and quickly, whatever the reach" {
  reach = each(40, 200, 1000)
  lakes = draw_lakes(each(0, 1, 12), reach)
  (small, large) = (look(16, reach, lakes, :allow, seen), look(1024, reach, lakes, :allow, seen))
  for y in seen.top..=seen.bottom by 3 {
    for x in seen.left..=seen.right by 3 {
      expect answers_at(small, Point { x, y }) == answers_at(large, Point { x, y })
    }
  }
}

test "small chunks settle as large ones do, though the winners come from afar" {
  reach = each(40, 200)
  lakes = draw_lakes(12, reach)
  survivors = [16, 1024].map(chunk_size => {
    look(chunk_size, reach, lakes, :settle, seen)
      .features(land, seen)
      .map(each => (each.thing, each.anchor.x, each.anchor.y))
      .sorted()
  })

  expect survivors[0] == survivors[1] and survivors[0].size < posts_in(seen).size
}
