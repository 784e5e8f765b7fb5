// Times 90,000 asks in a view of 160,000 features, at several reaches, and fails if they take a
// second.

import strata { Area, Chunk, Feature, FeatureLayer, Overlap, Point, View, World }
import ./timing { within_limit }

const posts = FeatureLayer { name: "posts" }

// The only feature that uses its layer's reach.
const stray = Feature { anchor: Point { x: -16, y: -16 }, area: Area(490, 490, 1, 1), thing: 0 }

fn make_posts(chunk: Chunk, _earlier: View<Int, Int>, has_stray: Bool) -> List<Feature<Int>> {
  var found = List<Feature<Int>>()
  chunk.area.each(anchor => if anchor.x % 4 == 0 and anchor.y % 4 == 0 {
    found.push(Feature { anchor, area: Area.around(anchor, 0), thing: 0 })
  })

  if has_stray and chunk.area.has(stray.anchor) { found.push(stray) }
  found
}

fn add_up<E>(amount_at: fn(Point) -> Int fails E) -> Int fails E {
  var total = 0
  Area(400, 400, 300, 300).each(point => total += amount_at(point))
  total
}

fn ask(reach: Int, overlap: Overlap<Int>, has_stray: Bool = false) {
  var world = World<Int, Int>.new(1)
  world.add_features(posts, 16, make_posts(_, _, has_stray), reach: reach, overlap: overlap)
  view = world.look(world.add_viewer([posts.within(0)]), Area(0, 0, 1600, 1600))

  steps = within_limit("asking", 1s, () => add_up(point => view.nearest(posts, point).distance))
  listed = within_limit("listing", 1s, () => {
    add_up(point => view.features(posts, Area.around(point, 0)).size)
  })

  all = view.features(posts, view.area).size
  Console.print("{world.chunks_loaded()} chunks, {all} features, {steps} steps, {listed} listed")
  if has_stray {
    found = view.nearest(posts, Point { x: 490, y: 490 })
    Console.print("anchored at {found.feature.anchor}, {found.distance} steps away")
  }
}

fn main() {
  ask(0, :settle)
  for reach in [0, 128, 512] { ask(reach, :allow) }
  ask(512, :allow, has_stray: true)
}
