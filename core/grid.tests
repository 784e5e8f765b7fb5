test "a grid is indexed by the world's own points" {
  grid = Grid.new(Area(-2, 5, 3, 2), point => point)
  grid.area.each(point => { expect grid.at(point) == point })
}

test "a cell can be changed in place" {
  var grid = Grid.new(Area(0, 0, 2, 2), _ => 0)
  grid.at(Point { x: 1, y: 0 }) = 7
  expect grid.cells == [0, 7, 0, 0]
}
