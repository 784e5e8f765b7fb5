// Chunks with very many features. These tests run out of time if a search looks at much more than
// the features that are near it.

import random
import strata { Area, Chunk, Feature, FeatureLayer, Overlap, Placed, Point, View, World }
import ./helpers/listed { own_share }

const plants = FeatureLayer { name: "plants" }

// A tree on every other tile each way, and a river along the top row, which sweeps its trees away.
fn make_forest(chunk: Chunk, _earlier: View<Int, Int>) -> List<Feature<Int>> {
  corner = Point { x: chunk.area.left, y: chunk.area.top }
  river = Area(corner.x, corner.y, chunk.area.width(), 1)
  var found: List<Feature<Int>> = [Feature { anchor: corner, area: river, priority: 1, thing: 0 }]
  chunk.area.each(anchor => if anchor.x % 2 == 0 and anchor.y % 2 == 0 {
    found.push(Feature { anchor, area: Area.around(anchor, 0), thing: 0 })
  })

  found
}

test "one river doesn't slow down the settling of a forest" {
  var world = World<Int, Int>.new(1)
  world.add_features(plants, 1024, make_forest)
  view = world.look(world.add_viewer([plants.within(0)]), Area(0, 0, 1024, 1024))
  expect view.features(plants, view.area).size == 1 + 512 * 511
}

fn view_of(crowd: [Feature<Int>], overlap: Overlap<Int>) -> View<Int, Int> {
  var world = World<Int, Int>.new(1)
  world.add_features(plants, 1 << 30, own_share(_, _, crowd), reach: 1 << 29, overlap: overlap)
  world.look(world.add_viewer([plants.within(1 << 28)]), Area(0, 0, 1, 1))
}

// Every feature is anchored at the origin, so that one chunk has the whole crowd.
fn feature_on(area: Area, priority: Int = 0) -> Feature<Int> {
  Feature { anchor: Point { x: 0, y: 0 }, area, priority, thing: 0 }
}

// Features of one shape, packed side by side around the origin. Each row may be shifted at random,
// by up to the stagger.
table Layout | columns: Int | rows: Int | width: Int | height: Int | stagger: Int {
  square     | 400          | 400       | 3          | 3           | 0
  row        | 160_000      | 1         | 1          | 1           | 0
  column     | 1            | 160_000   | 1          | 1           | 0
  across     | 2            | 80_000    | 1_000_000  | 1           | 1_000_000
  down       | 80_000       | 2         | 1          | 1_000_000   | 0
}

fn Layout.cells(self) -> List<Area> {
  var cells = List<Area>(), rng = random.new(1)
  shifts = List.filled_by(@rows, _ => rng.between(0, @stagger))
  Area(-@columns / 2, -@rows / 2, @columns, @rows).each(cell => {
    cells.push(
      Area(cell.x * @width + shifts[cell.y + @rows / 2], cell.y * @height, @width, @height)
    )
  })

  rng.shuffle(edit cells)
  cells
}

// A long feature each way, and a vast one.
const giants = [
  Area(-(1 << 27), 0, 1 << 28, 1),
  Area(0, -(1 << 27), 1, 1 << 28),
  Area(-(1 << 27), -(1 << 27), 1 << 28, 1 << 28),
]

// So every search for a rival has to go on to its end.
fn never_clash(_stronger: Placed<Int>, _weaker: Placed<Int>) -> Bool { false }

fn search_everywhere(layout: Layout, others: [Area]) {
  cells = layout.cells()
  view = view_of((cells + others).map(area => feature_on(area)), :settle_if(never_clash))
  for cell in cells {
    expect view.features(plants, cell).size == 1 + others.count(other => other.overlaps(cell))
  }
}

test "a search is quick in a crowd of any shape" { search_everywhere(each(Layout.all), []) }

test "a search is quick in a crowd that has giants in it" {
  search_everywhere(each(Layout.all), giants)
}

// As when every tile is a site for a city, and the highest one gets it.
test "a pile of rivals is settled quickly, whichever way their priorities rise" {
  (east, south) = each((0, 0), (1, 0), (-1, 0), (0, 1), (0, -1))
  var pile = List<Feature<Int>>()
  Area.around(Point { x: 0, y: 0 }, 200).each(site => {
    pile.push(feature_on(Area.around(site, 200), east * site.x + south * site.y))
  })

  view = view_of(pile, :settle)
  expect view.features(plants, view.area).map(city => city.priority) == [200 * (east + south).abs()]
}

test "the nearest is found quickly in a crowd of any shape" {
  cells = each(Layout.all).cells()
  view = view_of(cells.map(area => feature_on(area)), :allow)
  for cell in cells {
    found = view.nearest(plants, Point { x: cell.right, y: cell.bottom })
    expect found.feature.area == cell and found.distance == 0
  }
}

// From out there, thousands of the crowd may be equally near.
test "the nearest is found quickly from outside a crowd" {
  cells = each(Layout.all).cells()
  view = view_of(cells.map(area => feature_on(area)), :allow)
  for (x, y) in [(1, 0), (-1, 0), (0, 1), (0, -1)] {
    far = Point { x: x * 5_000_000, y: y * 5_000_000 }
    listed = view.features(plants, Area.around(far, view.nearest(plants, far).distance))
    for step in 0..2000 {
      further = Point { x: far.x + x * step, y: far.y + y * step }
      expect view.nearest(plants, further).feature == listed[0]
    }
  }
}

test "the strongest of a pile is found quickly, even if only the lot decides" {
  (east, south) = each((0, 0), (1, 0), (-1, 0), (0, 1), (0, -1))
  middle = Area.around(Point { x: 0, y: 0 }, 200)
  var pile = List<Feature<Int>>()
  middle.each(site => pile.push(feature_on(Area.around(site, 400), east * site.x + south * site.y)))
  view = view_of(pile, :allow)
  listed = view.features(plants, view.area)
  middle.each(point => expect view.nearest(plants, point).feature == listed[0])
}
