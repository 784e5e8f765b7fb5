// Preparing an area ahead of a look, on a budget.

import strata { Area, Point, World }
import ./helpers/plain { counts, ground, plain_world }
import ./helpers/readme { readme_world, towns }

const bad_chunk = Point { x: 3, y: 0 }

test "an area is prepared a budget at a time, and lasts through looks until it's cancelled" {
  var world = plain_world()
  viewer = world.add_viewer([ground.within(0)])
  _ = world.look(viewer, Area(0, 0, 32, 32))
  expect [0, 4, 4].map(budget => world.prepare(viewer, Area(16, 0, 64, 32), budget)) == [6, 2, 0]
  expect counts(world) == (10, 10)
  _ = world.look(viewer, Area(48, 0, 32, 32))
  expect counts(world) == (8, 10)
  for _ in 0..2 {
    world.cancel_preparing(viewer)
    expect counts(world) == (4, 10)
  }
}

test "a viewer that has never looked takes hold of what's in memory, at no cost" {
  var world = plain_world()
  (ann, bo) = (world.add_viewer([ground.within(0)]), world.add_viewer([ground.within(0)]))
  _ = world.look(ann, Area(0, 0, 32, 16))
  expect world.prepare(bo, Area(0, 0, 64, 16), 0) == 2
  world.remove_viewer(ann)
  expect counts(world) == (2, 2)
  expect world.prepare(bo, Area(16, 0, 64, 16), 1) == 2 and counts(world) == (2, 3)
  world.remove_viewer(bo)
  expect counts(world) == (0, 3)
}

test "README.md's towns are the same when they're prepared seven chunks at a time" {
  var world = readme_world(100_000)
  (viewer, area) = (world.add_viewer([towns.within(0)]), Area(0, 0, 24, 24))
  expect List.filled_by(8, _ => world.prepare(viewer, area, 7)) == [43, 36, 29, 22, 15, 8, 1, 0]
  view = world.look(viewer, area)
  expect view.features(towns, area).map(town => "{town.thing} at {town.anchor}").join(", ")
    == "Town 17 at (6, 20), Town 55 at (17, 17), Town 78 at (16, 6)"

  expect counts(world) == (50, 50)
}

test "the budget in README.md's game loop keeps up, and its margin allows turning back" {
  var world = readme_world(100_000)
  player = world.add_viewer([towns.within(0)], margin: 32)
  while world.prepare(player, Area(0, 0, 24, 24).grown(16), 40) > 0 {}
  for x in 0..=200 {
    _ = world.prepare(player, Area(x, 0, 24, 24).grown(16), 4)
    made = world.chunks_made
    _ = world.look(player, Area(x, 0, 24, 24))
    expect world.chunks_made == made
  }

  made = world.chunks_made
  for x in reverse 184..200 {
    _ = world.prepare(player, Area(x, 0, 24, 24).grown(16), 4)
    _ = world.look(player, Area(x, 0, 24, 24))
  }

  expect world.chunks_made == made
}

test "the limit is on the area's whole need, whatever the budget" {
  var world = readme_world(49)
  viewer = world.add_viewer([towns.within(0)])
  expect world.prepare(viewer, Area(0, 0, 24, 24), each(1, 0)) fails :too_large(49)
  expect counts(world) == (0, 0)
}

test "a look and a prepared area each have the whole limit" {
  var world = plain_world(2)
  viewer = world.add_viewer([ground.within(0)])
  _ = world.look(viewer, Area(0, 0, 32, 16))
  expect world.prepare(viewer, Area(32, 0, 32, 16), Int.max_value()) == 0
  expect world.prepare(viewer, Area(16, 0, 48, 16), 0) fails :too_large(2)
  expect counts(world) == (4, 4)
}

test "another world's viewer can neither prepare nor cancel" {
  var world = readme_world(100_000), other = World<Int, Text>.new(43)
  (own, stranger) = (world.add_viewer([towns.within(0)]), other.add_viewer([]))
  expect world.prepare(own, Area(0, 0, 24, 24), 7) == 43
  expect world.prepare(stranger, Area(0, 0, 24, 24), 7) fails :unknown_viewer
  expect world.cancel_preparing(stranger) fails :unknown_viewer
  expect counts(world) == (7, 7)
}

test "errors come in the same order as a look's" {
  var world = plain_world(bad_chunk: bad_chunk)
  viewer = world.add_viewer([ground.within(0)])
  past_edge = Area(0, 0, (1 << 61) + 1, 16)
  expect world.prepare(viewer, Area(0, 0, 1 << 61, 16), 10) fails :too_large(100_000)
  expect world.prepare(viewer, past_edge, 10) fails :beyond_edge
  world.remove_viewer(viewer)
  expect world.prepare(viewer, past_edge, 10) fails :unknown_viewer
  expect world.cancel_preparing(viewer) fails :unknown_viewer
  expect counts(world) == (0, 0)
}

test "a call that fails releases what it made, and keeps the earlier area" {
  var world = plain_world(bad_chunk: bad_chunk)
  viewer = world.add_viewer([ground.within(0)])
  (good, bad) = (Area(0, 0, 32, 16), Area(32, 0, 32, 16))
  expect world.prepare(viewer, good, 10) == 0
  expect world.prepare(viewer, bad, 0) == 2 and counts(world) == (0, 2)
  expect world.prepare(viewer, good, 10) == 0
  expect world.prepare(viewer, bad, 10) fails :chunk_failed("ground", at, _) and at == bad_chunk
  expect counts(world) == (2, 5)
  _ = world.look(viewer, good)
  expect counts(world) == (2, 5)
}

test "a bad chunk only fails the call whose budget reaches it" {
  var world = plain_world(bad_chunk: bad_chunk)
  (viewer, area) = (world.add_viewer([ground.within(0)]), Area(0, 0, 80, 16))
  expect world.prepare(viewer, area, 2) == 3
  expect world.prepare(viewer, area, 2) fails :chunk_failed(_, at, _) and at == bad_chunk
  expect counts(world) == (2, 3)
  expect world.prepare(viewer, area, 1) == 2 and world.prepare(viewer, area, 0) == 2
  expect world.prepare(viewer, area, 1) fails :chunk_failed(_, at, _) and at == bad_chunk
  expect counts(world) == (3, 4)
}

test "a missing chunk is held once the viewer sees it, but not when another viewer does" {
  var world = plain_world()
  (ann, bo) = (world.add_viewer([ground.within(0)]), world.add_viewer([ground.within(0)]))
  expect world.prepare(ann, Area(0, 0, 32, 16), 0) == 2
  _ = world.look(ann, Area(0, 0, 16, 16))
  _ = world.look(ann, Area(800, 0, 16, 16))
  _ = world.look(bo, Area(16, 0, 16, 16))
  world.remove_viewer(bo)
  expect counts(world) == (2, 3)
  expect world.prepare(ann, Area(0, 0, 32, 16), 0) == 1
}

test "a copy of a world goes on preparing from where it was, whatever the original does" {
  var world = plain_world()
  (viewer, area) = (world.add_viewer([ground.within(0)]), Area(0, 0, 64, 16))
  expect world.prepare(viewer, area, 1) == 3
  var saved = copy world
  expect world.prepare(viewer, area, 10) == 0
  world.remove_viewer(viewer)
  expect counts(world) == (0, 4) and counts(saved) == (1, 1)
  expect saved.prepare(viewer, area, 2) == 1 and counts(saved) == (3, 3)
}
