// The seeds and the ties that users' worlds are made from, as a user of the package meets them.
// These values came from a separate implementation. If one changes, so do the users' worlds.

import strata { Area, Chunk, Feature, FeatureLayer, Grid, Placed, Point, TileLayer, View, World }

type Seeds = (u64, u64)

fn make_seeds(chunk: Chunk, _earlier: View<Seeds, u64>) -> Grid<Seeds> {
  Grid.new(chunk.area, _ => (chunk.seed, chunk.seed_at(chunk.position)))
}

// Returns a chunk's seed, and its seed for the point with the same coordinates as its position.
fn seeds_of(world_seed: u64, name: Str, x: Int, y: Int) -> Seeds {
  var world = World<Seeds, u64>.new(world_seed)

  // Neither the layers below it nor its chunk size may make any difference.
  if each(false, true) { world.add_tiles(TileLayer { name: "below" }, 5, make_seeds) }
  size = each(1, 16)
  layer = TileLayer { name }
  world.add_tiles(layer, size, make_seeds)
  corner = Point { x: x * size, y: y * size }
  world.look(world.add_viewer([layer.within(0)]), Area.around(corner, 0)).tile(layer, corner)
}

test seeds_of {
  42, "terrain", -3, 7                         => (0x4a1bf44a6acc640d, 0xb64f28644774adc2)
  42, "villages", -3, 7                        => (0xc74b32d61711b068, 0x32ea4875c8bda2f6)
  43, "terrain", -3, 7                         => (0xdcbfb315831d0bca, 0x697c5aeda421943d)
  42, "terrain", 7, -3                         => (0x95c1f9e0071f7a4d, 0xcb93f262722b3969)
  0, "", 0, 0                                  => (0xc25bbeba8b1d56d1, 0x0b5e2b57504c66da)
  u64.max_value(), "höhe", 1 << 50, -(1 << 50) => (0x8ec382763e556646, 0xd4188c27c2582e9f)
}

// Twelve camps of equal priority, side by side. Each carries its chunk's seed.
fn make_row(chunk: Chunk, _earlier: View<Seeds, u64>) -> List<Feature<u64>> {
  List.filled_by(12, index => {
    anchor = Point { x: chunk.area.left + index, y: chunk.area.top }
    Feature { anchor, area: Area.around(anchor, 0), thing: chunk.seed }
  })
}

// Returns the features of chunk (-3, 7), with the strongest first.
fn row_of(name: Str) -> List<Placed<u64>> {
  var world = World<Seeds, u64>.new(42)
  layer = FeatureLayer { name }
  world.add_features(layer, 16, make_row, overlap: if each(false, true) { :allow } else { :settle })
  view = world.look(world.add_viewer([layer.within(0)]), Area(-48, 112, 16, 16))
  view.features(layer, view.area).map(found => copy found)
}

test "a chunk of features gets the seed that a chunk of tiles would" {
  expect row_of("villages")[0].thing == 0xc74b32d61711b068
}

test "features' seeds stay the same from one release to the next" {
  seeds = row_of("camps").sorted_by(camp => camp.id.index).map(camp => camp.seed)
  expect seeds[..3] == [0x6ca0bfcbdf08a996, 0x4bdb3390019f6b13, 0x14dcd9d124db269c]
}

test "features of equal priority stay in the same order" {
  expect row_of("camps").map(camp => camp.id.index) == [7, 6, 2, 11, 1, 3, 9, 8, 10, 5, 4, 0]
}

// Chunks (0, 0) and (1, 0) each propose a camp on the seam between them.
fn make_rivals(chunk: Chunk, _earlier: View<Seeds, u64>) -> List<Feature<u64>> {
  [Point { x: 9, y: 0 }, Point { x: 10, y: 0 }]
    .filter(anchor => chunk.area.has(anchor))
    .map(anchor => Feature { anchor, area: Area(9, 0, 2, 1), thing: 0 })
}

test "the same side wins a tie from one release to the next" {
  var winners = ""
  for seed in 0..48 {
    var world = World<Seeds, u64>.new(u64(seed))
    camps = FeatureLayer { name: "camps" }
    world.add_features(camps, 10, make_rivals, reach: 1)
    view = world.look(world.add_viewer([camps.within(0)]), Area(9, 0, 2, 1))
    for camp in view.features(camps, view.area) {
      winners.add(if camp.anchor.x == 9 { "w" } else { "e" })
    }
  }

  expect winners == "eweeeweweweeewewewwewwweweweeweeeewewwweewweewww"
}
