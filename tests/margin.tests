// Keeping the chunks that a viewer has just left behind.

import strata { Area, Chunk, Distance, Grid, Point, TileLayer, View }
import ./helpers/plain { counts, ground, plain_world }

const edge = 1 << 61

fn at(x: Int) -> Area { Area(x, 0, 16, 16) }

test "a margin keeps what's just behind, but makes nothing and can't be read" {
  var world = plain_world()
  viewer = world.add_viewer([ground.within(0)], margin: 16)
  for (x, loaded, made) in [(0, 1, 1), (16, 2, 2), (32, 2, 3), (16, 2, 3)] {
    _ = world.look(viewer, at(x))
    expect counts(world) == (loaded, made)
  }

  view = world.look(viewer, at(0))
  expect counts(world) == (2, 4)
  expect view.tile(ground, Point { x: 16, y: 0 }) fails :beyond_distance(_, _, _)
}

test "a vast margin may pass the limit and the edge" {
  var world = plain_world(1)
  viewer = world.add_viewer([ground.within(0)], margin: 1 << 60)
  for (x, loaded) in [(0, 1), (16, 2), (1_000_000, 3), (edge - 16, 1)] {
    _ = world.look(viewer, at(x))
    expect world.chunks_loaded() == loaded
  }
}

test "a step within one chunk can still take the margin off another" {
  var world = plain_world()
  viewer = world.add_viewer([ground.within(0)], margin: 4)
  for (x, loaded) in [(15, 1), (16, 2), (19, 2), (20, 1), (19, 1)] {
    _ = world.look(viewer, Area(x, 0, 1, 1))
    expect world.chunks_loaded() == loaded
  }
}

test "a margin takes no chunk from another viewer" {
  var world = plain_world()
  (ann, bo) = (world.add_viewer([ground.within(0)], 100), world.add_viewer([ground.within(0)]))
  _ = world.look(bo, at(16))
  _ = world.look(ann, at(0))
  world.remove_viewer(bo)
  expect counts(world) == (1, 2)
}

test "a margin keeps prepared chunks after a cancel, but only once the viewer has looked" {
  var world = plain_world()
  viewer = world.add_viewer([ground.within(0)], margin: 16)
  has_looked = each(false, true)
  if has_looked { _ = world.look(viewer, at(0)) }
  expect world.prepare(viewer, Area(0, 0, 48, 16), 3) == 0
  world.cancel_preparing(viewer)
  expect counts(world) == (if has_looked { 2 } else { 0 }, 3)
}

test "a look that fails doesn't move the margin" {
  var world = plain_world(bad_chunk: Point { x: 9, y: 0 })
  viewer = world.add_viewer([ground.within(0)], margin: 16)
  _ = world.look(viewer, at(0))
  expect world.prepare(viewer, at(16), 1) == 0
  expect world.look(viewer, at(144)) fails :chunk_failed(_, _, _)
  world.cancel_preparing(viewer)
  expect counts(world) == (2, 2)
}

fn make_zeros(chunk: Chunk, _earlier: View<u64, Text>) -> Grid<u64> { Grid.new(chunk.area, _ => 0) }

// Returns how many chunks are loaded after two looks, just west of a seam between chunks of 100.
fn loaded_near(seam: Int, margin: Distance) -> Int {
  var world = plain_world()
  top = TileLayer { name: "top" }
  world.add_tiles(top, 100, make_zeros, [ground.within(0)])
  viewer = world.add_viewer([ground.within(50), top.within(0)], margin)
  _ = world.look(viewer, Area(seam - 1, 99, 1, 1))
  _ = world.look(viewer, Area(seam - 8, 0, 1, 1))
  world.chunks_loaded()
}

// A margin of 8 touches the chunk that straddles the edge. No look can have that, but it would read
// some of the first look's ground. The grids line up the same way every 400 tiles.
test "past the edge, a margin keeps what a look would need if the world went on" {
  last_seam = edge - 52
  expect loaded_near(last_seam, 8) > loaded_near(last_seam, 7)
  margin = each(7, 8, 60, 1000, 1 << 60)
  expect loaded_near(last_seam, margin) == loaded_near(last_seam % 400, margin)
}
