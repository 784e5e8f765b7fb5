// A value for each point of an area.

import ./geometry { Area, Point, is_before }

pub type Grid<T: Owned> { pub readonly area: Area, cells: List<T> }
  claim @cells.size == index_of(@area, @area.left, @area.bottom + 1)

// Makes a grid by calling cell_at for each point, row by row from the top left.
pub fn Grid.new<T: Owned, E>(area: Area, cell_at: fn(Point) -> T fails E) -> Grid<T> fails E {
  claim if succeeds {
    result.area == area and every point: Point {
      if area.has(point) { identical(result.cell(point), cell_at(point)) }
    }
  }

  var cells = List<T>()
  cells.reserve(area.width() * area.height())
  for y in area.top..=area.bottom {
    for x in area.left..=area.right {
      // The next cell to be pushed is the one for (x, y).
      invariant cells.size == index_of(area, x, y)
      invariant every point: Point {
        if is_before(point, area, x, y) {
          0 <= index_of(area, point.x, point.y) < cells.size
            and identical(cells[index_of(area, point.x, point.y)], cell_at(point))
        }
      }

      cells.push(cell_at(Point { x, y }))
    }
  }

  Grid { area, cells }
}

// Returns the value at a point, which can be changed in place if the grid can. Points are those of
// the world, and don't start again at the grid's corner.
pub fn Grid.at(self, point: Point) -> edit T {
  require @area.has(point)

  @cells[(point.y - @area.top) * @area.width() + (point.x - @area.left)]
}

Grid is Equal

// The value at a point, or none if the point is outside the grid.
pub spec fn Grid.cell(self, point: Point) -> T? {
  opaque

  claim (result is not none) == @area.has(point)

  if @area.has(point) { @cells[index_of(@area, point.x, point.y)] } else { none }
}

// `at` can't have a claim of its own, since it returns a place.
pub proof fn at_gives_cell<T: Owned>(grid: Grid<T>, point: Point) {
  require grid.area.has(point)

  claim identical(grid.cell(point), grid.at(point))
}

// A grid has nothing in it but a value for each point.
pub proof fn same_cells<T: Owned>(a: Grid<T>, b: Grid<T>) {
  require a.area == b.area
  require every point: Point { identical(a.cell(point), b.cell(point)) }

  claim identical(a, b)

  width = a.area.right - a.area.left + 1
  prove every index in 0..a.cells.size { identical(a.cells[index], b.cells[index]) } by {
    prove a.area.top + index / width <= a.area.bottom
    point = Point { x: a.area.left + index % width, y: a.area.top + index / width }
    prove index_of(a.area, point.x, point.y) == index
    prove identical(a.cell(point), a.cells[index]) by { unfold a.cell(point) }
    prove identical(b.cell(point), b.cells[index]) by { unfold b.cell(point) }
  }
}

spec fn index_of(area: Area, x: Int, y: Int) -> Int {
  (y - area.top) * (area.right - area.left + 1) + (x - area.left)
}
