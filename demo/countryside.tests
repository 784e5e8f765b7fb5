import strata { Viewer }

fn add_camera(edit world: World<Ground, Thing>, margin: Int) -> Viewer {
  world.add_viewer([terrain.within(0), villages.within(0), roads.within(0)], margin)
}

// Returns how many chunks are made by a thousand steps to and fro over a seam.
fn made_by_pacing(margin: Int) -> Int {
  var world = new_world(1)
  camera = add_camera(edit world, margin)
  _ = world.look(camera, Area(56, 0, 96, 40))
  expect world.chunks_made == 903
  for step in 0..1000 { _ = world.look(camera, Area(57 - step % 2, 0, 96, 40)) }
  world.chunks_made - 903
}

test "a margin stops a seam's chunks from being made again and again" {
  set_time_limit(120s)
  expect made_by_pacing(16) == 207 and made_by_pacing(0) == 103_500
}

test "a walk that prepares sixteen chunks a step never makes one in a look" {
  set_time_limit(120s)
  var fresh = new_world(1), world = new_world(1)
  whole = fresh.look(add_camera(edit fresh, 0), Area(0, 0, 2096, 40))
  camera = add_camera(edit world, 32)
  var calls = 1
  while world.prepare(camera, Area(-16, -16, 128, 72), 16) > 0 { calls += 1 }
  expect calls == 70

  var most_loaded = 0
  for x in 0..=2000 {
    _ = world.prepare(camera, Area(x - 16, -16, 128, 72), 16)
    most_loaded = max(most_loaded, world.chunks_loaded())
    (area, made) = (Area(x, 0, 96, 40), world.chunks_made)
    view = world.look(camera, area)
    expect world.chunks_made == made
    expect view.tiles(terrain, area) == whole.tiles(terrain, area)
    for layer in [villages, roads] {
      expect view.features(layer, area) == whole.features(layer, area)
    }
  }

  expect most_loaded == 1317 and world.chunks_made == 6527
}

test "asking for the nearest village makes no chunk, and needs the layer to be declared" {
  var world = new_world(1)
  area = Area(-200, -200, 400, 400)
  view = world.look(world.add_viewer([villages.within(0), roads.within(0)]), area)
  expect world.chunks_loaded() == 3460 and world.chunks_made == 3460
  for (point, anchor, distance) in [
    (Point { x: 0, y: 0 }, Point { x: -2, y: -10 }, 6),
    (Point { x: 100, y: 100 }, Point { x: 91, y: 105 }, 6),
    (Point { x: -100, y: 75 }, Point { x: -99, y: 76 }, 0),
  ] {
    found = view.nearest(villages, point)
    expect found.feature.anchor == anchor and found.distance == distance
  }

  expect world.chunks_loaded() == 3460 and world.chunks_made == 3460
  roads_only = world.look(world.add_viewer([roads.within(0)]), area)
  expect roads_only.nearest(villages, Point { x: 0, y: 0 }) fails :undeclared_read("villages")
}

const readme: [u8] = embed "../README.md"

// Returns the number that follows some words in README.md, so that its advice is what's tested.
fn advised(before: Str) -> Int {
  words = readme.utf8_lossy().words().map(word => copy word).join(" ")
  rest = words.cut_text(before).1 else panic("README.md doesn't say {before}")
  rest.words().first()?.to_int() else panic("README.md has no number after {before}")
}

// Walks as README.md advises, and checks that no look makes a chunk. Returns the most chunks that
// came in at once.
fn walk(start: Point, dx: Int, dy: Int) -> Int {
  budget = advised("16 tiles ahead and a budget of")
  var world = new_world(1), missing = 0, most = 0
  camera = add_camera(edit world, 32)
  while world.prepare(camera, Area(start.x, start.y, 96, 40).grown(16), budget) > 0 {}

  for t in 0..=1000 {
    screen = Area(start.x + t * dx, start.y + t * dy, 96, 40)
    wanted_before = world.chunks_made + missing
    missing = world.prepare(camera, screen.grown(16), budget)
    made = world.chunks_made
    most = max(most, made + missing - wanted_before)
    _ = world.look(camera, screen)
    expect world.chunks_made == made
  }

  most
}

test "README.md's budget keeps up in every direction, and its figure is the most that come in" {
  set_time_limit(120s)
  var most = 0
  Area(-1, -1, 3, 3).each(step => most = max(most, walk(Point { x: 0, y: 0 }, step.x, step.y)))
  expect most == advised("brings in up to")
}

// The seams repeat every 192 tiles. These are the starts from which most are crossed at once.
test "README.md's advice holds from the worst start for each diagonal" {
  set_time_limit(120s)
  (y, dx, dy) = each((0, -1, -1), (152, -1, 1), (96, 1, -1), (56, 1, 1))
  expect walk(Point { x: 0, y }, dx, dy) == advised("brings in up to")
}
