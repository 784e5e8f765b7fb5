// The limit on the chunks that one look may need.

import strata { Area, Chunk, ChunkLimit, Feature, Grid, LookError, Problem, TileLayer, View, World }
import ./helpers/plain { counts, ground, plain_world, with_ground }
import ./helpers/readme { readme_world, towns }

type Earlier = View<u64, Text>

fn give_up(_chunk: Chunk, _earlier: Earlier) -> Grid<u64> { fail Problem.gave_up("no ground") }
fn make_nothing(_chunk: Chunk, _earlier: Earlier) -> List<Feature<Text>> { [] }

test "by default, a look may need 100,000 chunks and no more" {
  var world = with_ground(World.new(1), 1)
  viewer = world.add_viewer([ground.within(0)])
  expect world.look(viewer, Area(0, 0, 11, 9091)) fails :too_large(100_000)
  expect world.look(viewer, Area(0, 0, 250, 400)) succeeds
  expect world.chunks_loaded() == 100_000 and world.chunks_made == 100_000
}

test "a look at one chunk is refused if a long reach makes it need too many" {
  var world = if each(false, true) {
    World<u64, Text>.new(1, chunk_limit: 164_865)
  } else {
    World<u64, Text>.new(1)
  }

  world.add_features(towns, 16, make_nothing, reach: 1024)
  expect world.look(world.add_viewer([towns.within(0)]), Area(0, 0, 16, 16)) fails :too_large(_)
}

// Returns what README.md's example finds or is told, and how many chunks are loaded and made.
fn readme_example(chunk_limit: ChunkLimit) -> (Text, Int, Int) {
  var world = readme_world(chunk_limit)
  view = world.look(world.add_viewer([towns.within(0)]), Area(0, 0, 24, 24)) catch e {
    return ("{e}", world.chunks_loaded(), world.chunks_made)
  }

  found = view.features(towns, view.area).map(town => "{town.thing} at {town.anchor}")
  (found.join(", "), world.chunks_loaded(), world.chunks_made)
}

test readme_example {
  50 => ("Town 17 at (6, 20), Town 55 at (17, 17), Town 78 at (16, 6)", 50, 50)
  49 => ("the look needs more chunks than the world's chunk_limit of 49", 0, 0)
}

test "the limit is for each look, and counts chunks that are already in memory" {
  var world = plain_world(4)
  (ann, bo) = (world.add_viewer([ground.within(0)]), world.add_viewer([ground.within(0)]))
  _ = world.look(ann, Area(0, 0, 32, 32))
  _ = world.look(bo, Area(32, 0, 32, 32))
  expect world.chunks_loaded() == 8
  expect world.look(ann, Area(0, 0, 48, 32)) fails :too_large(4)
  expect world.chunks_loaded() == 8 and world.chunks_made == 8
}

// The viewer reads one chunk of ground, which is also one of the nine that the towns read.
fn look_at_both(chunk_limit: ChunkLimit, gives_up: Bool) -> Int {
  var world = World<u64, Text>.new(1, chunk_limit: chunk_limit)
  if gives_up { world.add_tiles(ground, 16, give_up) } else { world = with_ground(world) }
  world.add_features(towns, 16, make_nothing, reads: [ground.within(1)], overlap: :allow)
  _ = world.look(world.add_viewer([ground.within(0), towns.within(0)]), Area(0, 0, 16, 16))
  world.chunks_loaded()
}

test "a chunk counts once, and the limit comes before a chunk that fails" {
  expect look_at_both(10, gives_up: false) == 10
  expect look_at_both(10, gives_up: true) fails LookError.chunk_failed(_, _, _)
  expect look_at_both(9, gives_up: each(false, true)) fails LookError.too_large(9)
}

test "a vast look is refused, but an unknown viewer and the edge come first" {
  var world = plain_world()
  viewer = world.add_viewer([ground.within(0)])
  vast = each(Area(0, 0, 1_000_000, 1_000_000), Area(-(1 << 60), -(1 << 60), 1 << 61, 1 << 61))
  past_edge = Area((1 << 61) - 10, 0, 1_000_000, 1_000_000)
  expect world.look(viewer, vast) fails :too_large(100_000)
  expect world.look(viewer, past_edge) fails :beyond_edge
  world.remove_viewer(viewer)
  expect world.look(viewer, each(vast, past_edge)) fails :unknown_viewer
}

test "the largest limit refuses the whole world, in twenty layers of the smallest chunks" {
  var world = World<u64, Text>.new(1, chunk_limit: Int.max_value())
  layers = List.filled_by(20, n => TileLayer { name: "{n}" })
  for layer in layers { world.add_tiles(layer, 1, give_up) }
  viewer = world.add_viewer(layers.map(layer => layer.within(0)))
  everything = Area(-(1 << 61), -(1 << 61), 1 << 62, 1 << 62)
  expect world.look(viewer, everything) fails :too_large(limit) and limit == Int.max_value()
}

test "a viewer that reads no layer needs no chunk, but still has to stay inside the edge" {
  var world = plain_world()
  (viewer, vast) = (world.add_viewer([]), Area(0, 0, 1_000_000, 1_000_000))
  expect world.look(viewer, vast) succeeds
  expect world.prepare(viewer, vast, 0) == 0 and counts(world) == (0, 0)
  expect world.look(viewer, Area(1 << 61, 0, 1, 1)) fails :beyond_edge
}
