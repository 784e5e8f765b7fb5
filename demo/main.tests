// Draws an area of a world that has never been visited.
fn picture(seed: u64, area: Area) -> List<Text> {
  var world = new_world(seed)
  draw(world.look(world.add_viewer([terrain.within(0), villages.within(0), roads.within(0)]), area))
}

test "two halves from separate worlds join up into the whole map" {
  whole = picture(1, Area(-40, -20, 80, 40))
  expect whole.any(row => row.has('n')) and whole.any(row => row.has('#'))
  (west, east) = (picture(1, Area(-40, -20, 40, 40)), picture(1, Area(0, -20, 40, 40)))
  expect whole == List.filled_by(40, row => west[row] + east[row])
}

test "another seed gives another map" {
  expect picture(1, Area(0, 0, 40, 20)) != picture(2, Area(0, 0, 40, 20))
}
