// Several worlds at once, and which viewers belong to each.

import strata { Area, Grid, World }
import ./helpers/plain { ground, with_ground }

const home = Area(0, 0, 32, 32)

fn tiles_at_home(take world: World<u64, Text>) -> Grid<u64> {
  world.look(world.add_viewer([ground.within(0)]), home).tiles(ground, home)
}

test "a world's name changes nothing that's generated" {
  unnamed = with_ground(World.new(42))
  named = with_ground(World.new(42, each("overworld", "cave")))
  expect unnamed.name == "" and tiles_at_home(named) == tiles_at_home(unnamed)
}

// Each world has one viewer, so the two are both their world's first.
fn refuses_the_others_viewer(take one: World<u64, Text>, take other: World<u64, Text>) {
  (stranger, own) = (one.add_viewer([ground.within(0)]), other.add_viewer([ground.within(0)]))
  _ = one.look(stranger, home)
  _ = other.look(own, home)
  expect other.look(stranger, Area(1000, 1000, 1, 1)) fails :unknown_viewer
  expect other.remove_viewer(stranger) fails :unknown_viewer
  expect other.chunks_loaded() == 4 and other.chunks_made == 4
  expect other.look(own, home) succeeds
}

test "a viewer from a world with another seed is refused" {
  refuses_the_others_viewer(with_ground(World.new(42)), with_ground(World.new(43)))
}

test "a viewer from a world with another name is refused" {
  (one, other) = each(("overworld", "cave"), ("", "cave"), ("cave", ""), ("cave", "Cave"))
  refuses_the_others_viewer(with_ground(World.new(42, one)), with_ground(World.new(42, other)))
}

test "a copy of a world accepts the viewers that it had, and refuses another world's" {
  var overworld = with_ground(World.new(42, "overworld")), cave = with_ground(World.new(42, "cave"))
  reads = [ground.within(0)]
  (ann, bo, cy) = (overworld.add_viewer(reads), overworld.add_viewer(reads), cave.add_viewer(reads))
  var saved = copy overworld
  overworld.remove_viewer(ann)
  expect saved.look(ann, home) succeeds
  expect saved.look(bo, home) succeeds
  expect saved.look(cy, home) fails :unknown_viewer
}
