// Points, areas, and how the plane is cut into chunks.

// These limits leave room to add a distance, a reach and a chunk's size to any coordinate inside
// the edge, and still fit in an Int.
pub const edge = 1 << 61
pub const max_length = 1 << 60

pub type ChunkSize = Int where 1 <= it <= max_length
pub type Distance = Int where 0 <= it <= max_length

// One tile's place in the world. x grows to the right, and y grows downward.
pub data Point { x: Int, y: Int }

// A rectangle of at least one tile. It includes all four of its bounds.
pub data Area { left: Int, top: Int, right: Int, bottom: Int } where left <= right, top <= bottom

Point is Shown {
  fn text(self) -> Text { "({@x}, {@y})" }
}

Area is Shown {
  fn text(self) -> Text { "({@left}, {@top}) to ({@right}, {@bottom})" }
}

pub fn Area.new(left: Int, top: Int, width: Int, height: Int) -> Area {
  require width >= 1, height >= 1

  Area { left, top, right: left + (width - 1), bottom: top + (height - 1) }
}

// Returns the square that extends this far from its center in each direction.
pub fn Area.around(center: Point, distance: Distance) -> Area {
  Area.between(center, center).grown(distance)
}

// Returns the smallest area that has both points.
pub fn Area.between(a: Point, b: Point) -> Area {
  claim result.has(a) and result.has(b)
  claim every other: Area {
    if other.has(a) and other.has(b) { other.covers(result) }
  }

  Area { left: min(a.x, b.x), top: min(a.y, b.y), right: max(a.x, b.x), bottom: max(a.y, b.y) }
}

pub fn Area.width(self) -> Int { @right - @left + 1 }
pub fn Area.height(self) -> Int { @bottom - @top + 1 }

pub fn Area.has(self, point: Point) -> Bool {
  @left <= point.x <= @right and @top <= point.y <= @bottom
}

pub fn Area.covers(self, other: Area) -> Bool {
  claim result == every point: Point {
    if other.has(point) { @has(point) }
  }

  @has(Point { x: other.left, y: other.top }) and @has(Point { x: other.right, y: other.bottom })
}

// Whether the two areas share a tile.
pub fn Area.overlaps(self, other: Area) -> Bool {
  claim result == any point: Point { @has(point) and other.has(point) }

  spec corner = Point { x: max(@left, other.left), y: max(@top, other.top) }
  prove @has(corner) and other.has(corner)
    or @right < other.left
    or other.right < @left
    or @bottom < other.top
    or other.bottom < @top

  @left <= other.right and other.left <= @right and @top <= other.bottom and other.top <= @bottom
}

// Returns how many steps it is from a point to the area's nearest tile. A diagonal step counts as
// one.
internal fn Area.distance_to(self, point: Point) -> Int {
  claim result == steps_to(self, point)

  max(max(max(@left - point.x, point.x - @right), max(@top - point.y, point.y - @bottom)), 0)
}

// Returns the tiles that are in both areas, if there are any.
internal fn Area.shared_with(self, other: Area) -> Area? {
  claim every point: Point {
    (result is some(both) and both.has(point)) == (@has(point) and other.has(point))
  }

  if not @overlaps(other) { return none }
  Area {
    left: max(@left, other.left),
    top: max(@top, other.top),
    right: min(@right, other.right),
    bottom: min(@bottom, other.bottom),
  }
}

// Returns the smallest area that covers both.
internal fn Area.joined(self, other: Area) -> Area {
  Area {
    left: min(@left, other.left),
    top: min(@top, other.top),
    right: max(@right, other.right),
    bottom: max(@bottom, other.bottom),
  }
}

// Returns the area with a margin added on every side.
pub fn Area.grown(self, margin: Distance) -> Area {
  claim @left - result.left == margin and result.right - @right == margin
  claim @top - result.top == margin and result.bottom - @bottom == margin

  Area {
    left: @left - margin,
    top: @top - margin,
    right: @right + margin,
    bottom: @bottom + margin,
  }
}

// Visits each point, row by row from the top left.
pub fn Area.each<E>(self, visit: fn(Point) fails E) fails E {
  for y in @top..=@bottom {
    for x in @left..=@right { visit(Point { x, y }) }
  }
}

// `Area.around` won't do, since in the widest views a radius can be more than a Distance.
pub fn square_around(point: Point, radius: Int) -> Area {
  Area {
    left: point.x - radius,
    top: point.y - radius,
    right: point.x + radius,
    bottom: point.y + radius,
  }
}

// A chunk's position counts chunks and not tiles, so the chunk to the right of (0, 0) is (1, 0).
// This returns the position of the one chunk that has a point.
pub fn chunk_of(point: Point, size: ChunkSize) -> Point {
  claim every chunk: Point { is_in_chunk(point, chunk, size) == (chunk == result) }

  Point { x: point.x.floor_div(size), y: point.y.floor_div(size) }
}

// Returns the positions of the chunks that an area touches.
pub fn chunks_under(area: Area, size: ChunkSize) -> Area {
  claim every point: Point {
    if area.has(point) { result.has(chunk_of(point, size)) }
  }

  Area.between(
    chunk_of(Point { x: area.left, y: area.top }, size),
    chunk_of(Point { x: area.right, y: area.bottom }, size),
  )
}

// Returns the positions of the chunks that can have a tile or a part of a feature in an area.
pub fn chunks_reaching(area: Area, chunk_size: ChunkSize, reach: Distance) -> Area {
  claim every owner: Point {
    result.has(owner) == can_reach(owner, chunk_size, reach, area)
  }

  chunks_under(area.grown(reach), chunk_size)
}

// Returns the tiles of the chunks at these positions.
pub fn ground_of(chunks: Area, size: ChunkSize) -> Area {
  claim every point: Point { result.has(point) == chunks.has(chunk_of(point, size)) }

  Area {
    left: chunks.left * size,
    top: chunks.top * size,
    right: chunks.right * size + (size - 1),
    bottom: chunks.bottom * size + (size - 1),
  }
}

// The fewest steps from a point to any tile of an area.
pub spec fn steps_to(area: Area, point: Point) -> Int {
  claim every tile: Point {
    if area.has(tile) { result <= steps_between(point, tile) }
  }

  claim any tile: Point { area.has(tile) and result == steps_between(point, tile) }

  steps_between(point, Point {
    x: min(max(point.x, area.left), area.right),
    y: min(max(point.y, area.top), area.bottom),
  })
}

spec fn steps_between(a: Point, b: Point) -> Int {
  max(max(a.x - b.x, b.x - a.x), max(a.y - b.y, b.y - a.y))
}

pub spec fn is_in_chunk(point: Point, chunk: Point, size: Int) -> Bool {
  chunk.x * size <= point.x < (chunk.x + 1) * size
    and chunk.y * size <= point.y < (chunk.y + 1) * size
}

// Whether some tile of the area is in a chunk, or no further from it than the reach.
pub spec fn can_reach(chunk: Point, size: Int, reach: Int, area: Area) -> Bool {
  chunk.x * size - reach <= area.right
    and area.left < (chunk.x + 1) * size + reach
    and chunk.y * size - reach <= area.bottom
    and area.top < (chunk.y + 1) * size + reach
}

// Whether a walk over an area, row by row, has passed a point by the time that it gets to (x, y).
pub spec fn is_before(point: Point, area: Area, x: Int, y: Int) -> Bool {
  area.has(point) and (point.y < y or (point.y == y and point.x < x))
}

// The same, for a walk that went over some other areas first.
pub spec fn is_passed(point: Point, earlier: [Area], area: Area, x: Int, y: Int) -> Bool {
  earlier.any(each => each.has(point)) or is_before(point, area, x, y)
}

// Whether no point is in two of the areas.
pub spec fn are_apart(areas: [Area]) -> Bool {
  every j in 0..areas.size {
    every i in 0..j {
      every point: Point { not (areas[i].has(point) and areas[j].has(point)) }
    }
  }
}

// Whether an area is exactly the tiles of a chunk.
pub spec fn is_square(area: Area, chunk: Point, size: Int) -> Bool {
  area.left == chunk.x * size
    and area.right == (chunk.x + 1) * size - 1
    and area.top == chunk.y * size
    and area.bottom == (chunk.y + 1) * size - 1
}
