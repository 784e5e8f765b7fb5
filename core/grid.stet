// A value for each point of an area.

import ./geometry { Area, Point }

pub type Grid<T: Owned> { pub readonly area: Area, cells: List<T> }

// Makes a grid by calling cell_at for each point, row by row from the top left.
pub fn Grid.new<T: Owned, E>(area: Area, cell_at: fn(Point) -> T fails E) -> Grid<T> fails E {
  var cells = List<T>()
  cells.reserve(area.width() * area.height())
  area.each(point => cells.push(cell_at(point)))
  Grid { area, cells }
}

// Returns the value at a point, which can be changed in place if the grid can. Points are those of
// the world, and don't start again at the grid's corner.
pub fn Grid.at(self, point: Point) -> edit T {
  require @area.has(point)

  @cells[(point.y - @area.top) * @area.width() + (point.x - @area.left)]
}

Grid is Equal
