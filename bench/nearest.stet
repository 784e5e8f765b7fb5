// Times 90,000 calls of `nearest` in a view of 160,000 features, and fails if they take a second.

import strata { Area, Chunk, Feature, FeatureLayer, View, World }

const posts = FeatureLayer { name: "posts" }

fn make_posts(chunk: Chunk, _earlier: View<Int, Int>) -> List<Feature<Int>> {
  var found = List<Feature<Int>>()
  chunk.area.each(anchor => if anchor.x % 4 == 0 and anchor.y % 4 == 0 {
    found.push(Feature { anchor, area: Area.around(anchor, 0), thing: 0 })
  })

  found
}

fn main() -> u8 {
  var world = World<Int, Int>.new(1)
  world.add_features(posts, 16, make_posts)
  view = world.look(world.add_viewer([posts.within(0)]), Area(0, 0, 1600, 1600))

  start = Clock.monotonic()
  var total = 0
  Area(400, 400, 300, 300).each(point => total += view.nearest(posts, point).distance)
  took = Clock.monotonic() - start

  Console.print("{view.features(posts, view.area).size} features, {total} steps")
  Log.line("asking took {took}")
  if took < 1s { 0 } else { 1 }
}
