// When a world lets go of its chunks, and when it keeps them.

import strata { Area, Chunk, Grid, Point, Problem, TileLayer, View, World }

const base = TileLayer { name: "base" }
const top = TileLayer { name: "top" }

fn make_seeds(chunk: Chunk, _earlier: View<u64, Text>) -> Grid<u64> {
  if chunk.position.x == 100 { fail Problem.gave_up("here be dragons") }
  Grid.new(chunk.area, _ => chunk.seed)
}

// A chunk of the top layer needs nine of the base.
fn two_layers() -> World<u64, Text> {
  var world = World<u64, Text>.new(7)
  world.add_tiles(base, 10, make_seeds)
  world.add_tiles(top, 10, make_seeds, reads: [base.within(1)])
  world
}

fn in_chunk(x: Int) -> Area { Area(x * 10, 0, 10, 10) }

test "a long walk leaves nothing behind, and makes nothing twice" {
  var world = two_layers()
  walker = world.add_viewer([top.within(0)])
  for x in 0..50 {
    _ = world.look(walker, in_chunk(x))
    expect world.chunks_loaded() == 10 and world.chunks_made == 10 + 4 * x
  }
}

test "a chunk stays until the last viewer that needs it has gone" {
  var world = two_layers()
  (ann, bo) = (world.add_viewer([top.within(0)]), world.add_viewer([top.within(0)]))
  _ = world.look(ann, in_chunk(0))
  _ = world.look(bo, in_chunk(1))
  expect world.chunks_loaded() == 14
  world.remove_viewer(ann)
  _ = world.look(bo, in_chunk(1))
  expect world.chunks_loaded() == 10 and world.chunks_made == 14
  world.remove_viewer(bo)
  expect world.chunks_loaded() == 0
}

test "a removed viewer isn't mistaken for a new one" {
  var world = two_layers()
  gone = world.add_viewer([top.within(0)])
  world.remove_viewer(gone)
  _ = world.add_viewer([top.within(0)])
  expect world.look(gone, in_chunk(0)) fails :unknown_viewer
  expect world.remove_viewer(gone) fails :unknown_viewer
}

test "a view can still be read after its chunks are released" {
  var world = two_layers()
  viewer = world.add_viewer([top.within(0)])
  view = world.look(viewer, in_chunk(0))
  before = view.tiles(top, view.area)
  _ = world.look(viewer, in_chunk(50))
  expect view.tiles(top, view.area) == before
  expect world.look(viewer, in_chunk(0)).tiles(top, view.area) == before
}

test "a look that fails keeps the old chunks and none of the new" {
  var world = two_layers()
  viewer = world.add_viewer([top.within(0)])
  _ = world.look(viewer, in_chunk(96))
  expect world.look(viewer, in_chunk(99)) fails :chunk_failed("base", _, :gave_up(_))
  expect world.chunks_loaded() == 10
  made = world.chunks_made
  _ = world.look(viewer, in_chunk(96))
  expect world.chunks_made == made
  world.remove_viewer(viewer)
  expect world.chunks_loaded() == 0
}

test "a look that meets several bad chunks reports the same one, whatever was loaded" {
  var world = two_layers()
  viewer = world.add_viewer([top.within(0)])
  match each(0..4) {
    0 => {}
    1 => _ = world.look(viewer, Area(980, 10, 1, 1))
    2 => _ = world.look(world.add_viewer([base.within(0)]), Area(1010, -10, 10, 30))
    else => expect world.look(viewer, Area(990, 30, 1, 1)) fails :chunk_failed(_, _, _)
  }

  expect world.look(viewer, Area(980, 0, 40, 30)) fails :chunk_failed(
    "base",
    Point { x: 100, y: -1 },
    _,
  )
}

test "a layer can be added while viewers are looking" {
  var world = two_layers()
  early = world.add_viewer([top.within(0)])
  _ = world.look(early, in_chunk(0))
  extra = TileLayer { name: "extra" }
  world.add_tiles(extra, 10, make_seeds, reads: [top.within(0)])
  _ = world.look(world.add_viewer([extra.within(0)]), in_chunk(0))
  _ = world.look(early, in_chunk(0))
  world.remove_viewer(early)
  expect world.chunks_loaded() == 11 and world.chunks_made == 11
}
