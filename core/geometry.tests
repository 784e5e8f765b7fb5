test chunk_of {
  Point { x: 0, y: 15 }, 16    => Point { x: 0, y: 0 }
  Point { x: 16, y: -1 }, 16   => Point { x: 1, y: -1 }
  Point { x: -16, y: -17 }, 16 => Point { x: -1, y: -2 }
}

test "an area is rounded out to whole chunks, on both sides of zero" {
  chunks = chunks_under(Area { left: -1, top: 0, right: 10, bottom: 9 }, 10)
  expect chunks == Area { left: -1, top: 0, right: 1, bottom: 0 }
  expect ground_of(chunks, 10) == Area { left: -10, top: 0, right: 19, bottom: 9 }
}

test "areas that only lie side by side don't overlap" {
  area = Area(0, 0, 4, 4)
  expect area.overlaps(Area(3, 3, 4, 4))
  expect not area.overlaps(Area(4, 0, 4, 4)) and not area.overlaps(Area(0, -4, 4, 4))
}

test "the ways to make an area agree" {
  area = Area.around(Point { x: 5, y: -5 }, 2)
  expect area == Area(3, -7, 5, 5) and area.width() == 5 and area.height() == 5
  expect area == Area.between(Point { x: 7, y: -7 }, Point { x: 3, y: -3 })
  expect area.grown(1).covers(area) and not area.covers(area.grown(1))
}

test "points are visited row by row" {
  var visited = List<(Int, Int)>()
  Area(-1, 7, 2, 2).each(point => visited.push((point.x, point.y)))
  expect visited == [(-1, 7), (0, 7), (-1, 8), (0, 8)]
}

test "the distance to an area is that of the smallest square that touches it" {
  area = Area(-1, 2, 4, 2)
  Area(-8, -8, 17, 17).each(point => {
    distance = area.distance_to(point)
    expect Area.around(point, distance).overlaps(area)
    expect distance == 0 or not Area.around(point, distance - 1).overlaps(area)
  })
}
