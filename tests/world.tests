import strata {
  Area, Chunk, Distance, Feature, FeatureLayer, Grid, Overlap, Point, Problem, TileLayer, View,
  World,
}

const ramp = TileLayer { name: "ramp" }
const shifted = TileLayer { name: "shifted" }
const huts = FeatureLayer { name: "huts" }

type Earlier = View<Int, Text>

fn make_ramp(chunk: Chunk, _earlier: Earlier) -> Grid<Int> {
  Grid.new(chunk.area, point => point.x)
}

fn make_shifted(chunk: Chunk, earlier: Earlier, shift: Int) -> Grid<Int> {
  Grid.new(chunk.area, point => earlier.tile(ramp, Point { x: point.x + shift, y: point.y }))
}

// The second layer is allowed to read 3 tiles into the first.
fn shifting_world(shift: Int) -> World<Int, Text> {
  var world = World<Int, Text>.new(1)
  world.add_tiles(ramp, 4, make_ramp)
  world.add_tiles(shifted, 10, make_shifted(_, _, shift), reads: [ramp.within(3)])
  world
}

test "a layer reads across the seams of an earlier one that has another chunk size" {
  var world = shifting_world(3)
  area = Area(-25, -25, 50, 50)
  view = world.look(world.add_viewer([shifted.within(0)]), area)
  expect view.tiles(shifted, area) == Grid.new(area, point => point.x + 3)
}

test "only the needed chunks are made, and only once" {
  var world = shifting_world(3)
  viewer = world.add_viewer([shifted.within(0)])
  expect world.chunks_made == 0
  for x in 0..10 { _ = world.look(viewer, Area(x, 0, 1, 1)) }
  expect world.chunks_made == 1 + 5 * 5
}

test "a generator can't read too far, even where another viewer has loaded the ground" {
  var world = shifting_world(4)
  if each(false, true) {
    _ = world.look(world.add_viewer([ramp.within(50)]), Area(0, 0, 1, 1))
  }

  problem = Problem.beyond_distance("ramp", Area(13, 0, 1, 1), Area(-3, -3, 16, 16))
  expect world.look(world.add_viewer([shifted.within(0)]), Area(0, 0, 1, 1)) fails :chunk_failed(
    "shifted",
    Point { x: 0, y: 0 },
    found,
  ) and found == problem
}

test "a viewer can't read a layer that was only loaded for another layer's sake" {
  var world = shifting_world(0)
  view = world.look(world.add_viewer([shifted.within(0)]), Area(0, 0, 1, 1))
  expect view.tiles(ramp, view.area) fails :undeclared_read("ramp")
}

fn make_hut(chunk: Chunk, _earlier: Earlier) -> List<Feature<Text>> {
  anchor = Point { x: chunk.area.left, y: chunk.area.top }
  [Feature { anchor, area: Area.around(anchor, 2), thing: "{chunk.seed}" }]
}

test "a feature is seen from a chunk that it sticks into, whatever other layers there are" {
  var plain = World<Int, Text>.new(1), layered = shifting_world(0)
  plain.add_features(huts, 10, make_hut, reach: 2)
  layered.add_features(huts, 10, make_hut, reach: 2)
  inside = plain.look(plain.add_viewer([huts.within(0)]), Area(0, 0, 1, 1))
  outside = layered.look(layered.add_viewer([huts.within(0)]), Area(-2, -2, 1, 1))
  expect inside.features(huts, inside.area).size == 1
  expect inside.features(huts, inside.area) == outside.features(huts, outside.area)
}

test "a layer needs a new name, and can read each earlier layer once" {
  var world = shifting_world(0)
  later = TileLayer { name: "later" }
  expect world.add_features(FeatureLayer { name: "ramp" }, 4, make_hut) fails :duplicate_layer(_)
  expect world.add_tiles(later, 4, make_ramp, [later.within(0)]) fails :unknown_layer("later")
  expect world.add_viewer([FeatureLayer { name: "ramp" }.within(0)]) fails :unknown_layer("ramp")
  expect world.add_tiles(later, 4, make_ramp, [ramp.within(0), ramp.within(1)]) fails :read_twice(_)
  expect world.add_tiles(later, 4, make_ramp, [ramp.within(0)]) succeeds
}

fn make_too_much(chunk: Chunk, _earlier: Earlier) -> Grid<Int> {
  Grid.new(chunk.area.grown(1), _ => 0)
}

test "a grid has to be of exactly its chunk" {
  var world = World<Int, Text>.new(1)
  world.add_tiles(ramp, 4, make_too_much)
  _ = world.look(world.add_viewer([ramp.within(0)]), Area(4, 0, 1, 1)) catch e {
    expect "{e}"
      == "chunk (1, 0) of ramp failed: the grid covers (3, -1) to (8, 4), "
        + "but its chunk covers (4, 0) to (7, 3)"

    return
  }

  expect false
}

test "the world works as far out as its edge, and says so beyond that" {
  var world = shifting_world(3)
  viewer = world.add_viewer([shifted.within(0)])
  far = Point { x: (1 << 61) - 100, y: 100 - (1 << 61) }
  expect world.look(viewer, Area.around(far, 5)).tile(shifted, far) == far.x + 3
  expect world.look(viewer, Area(Int.max_value(), 0, 1, 1)) fails :beyond_edge
}

// Its one feature covers all that the reach allows.
fn make_sprawl(chunk: Chunk, _earlier: Earlier, reach: Distance) -> List<Feature<Text>> {
  anchor = Point { x: chunk.area.left, y: chunk.area.top }
  [Feature { anchor, area: chunk.area.grown(reach), thing: "" }]
}

// Returns how many features overlap the origin, when chunks are as large as they can be.
fn count_sprawls(reach: Distance, distance: Distance, overlap: Overlap<Text>) -> Int? {
  var world = World<Int, Text>.new(1)
  world.add_features(huts, 1 << 60, make_sprawl(_, _, reach), reach: reach, overlap: overlap)
  view = world.look(
    world.add_viewer([huts.within(distance)]),
    Area(0, 0, 1, 1),
  ) catch :beyond_edge {
    return none
  }

  view.features(huts, view.area).size
}

test count_sprawls {
  1 << 60, 0, :allow             => 9
  1 << 60, (1 << 60) - 1, :allow => 9
  0, 1 << 60, :settle            => 1
  1 << 60, 1 << 60, :allow       => none
  1 << 60, 1 << 60, :settle      => none
}
