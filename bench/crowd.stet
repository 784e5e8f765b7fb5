// Times looks and asks in one chunk of 160,000 features, and fails if any is slow. Half of them are
// strips that are piled up in the shape of an L, and the rest are trees in the crook of the L.

import strata { Area, Chunk, Feature, FeatureLayer, Overlap, Point, View, World }
import ./timing { within_limit }

type Thing = strip | tree

const crowd = FeatureLayer { name: "crowd" }

fn make_crowd(_chunk: Chunk, _earlier: View<Int, Thing>, length: Int) -> List<Feature<Thing>> {
  var found = List<Feature<Thing>>()
  Area(0, 0, 200, 200).each(anchor => {
    for (width, height) in [(length, 300), (300, length)] {
      area = Area(anchor.x, anchor.y, width, height)
      found.push(Feature { anchor, area, priority: 1, thing: :strip })
    }
  })

  Area(1000, 1000, 400, 200).each(anchor => {
    found.push(Feature { anchor, area: Area.around(anchor, 0), thing: :tree })
  })

  found
}

fn look(length: Int, overlap: Overlap<Thing>) -> View<Int, Thing> {
  var world = World<Int, Thing>.new(1)
  world.add_features(crowd, 8192, make_crowd(_, _, length), overlap: overlap)
  world.look(world.add_viewer([crowd.within(0)]), Area(0, 0, 8192, 8192))
}

fn census(view: View<Int, Thing>) -> Text {
  listed = view.features(crowd, view.area)
  "{listed.size} features, {listed.count(each => each.thing is :tree)} trees"
}

fn count_points<E>(holds: fn(Point) -> Bool fails E) -> Int fails E {
  var count = 0
  Area(1000, 1000, 40, 25).each(point => count += Int(holds(point)))
  count
}

fn main() {
  for length in [1500, 4000, 5000] {
    settled = within_limit("settling strips of {length}", 2s, () => look(length, :settle))
    Console.print("strips of {length}: {census(settled)}")
  }

  view = look(4000, :allow)
  nearest = within_limit("asking", 100ms, () => count_points(point => {
    found = view.nearest(crowd, point)
    found.distance == 0 and found.feature.anchor == point
  }))

  listed = within_limit("listing", 100ms, () => count_points(point => {
    view.features(crowd, Area.around(point, 0)) is [tree] and tree.anchor == point
  }))

  Console.print("allowed: {census(view)}, {nearest} nearest, {listed} listed alone")
}
