// Where a window's features really are, so that a search needn't try every chunk that a long reach
// allows.

import ./geometry {
  Area, Point, are_apart, chunk_of, chunks_under, ground_of, is_before, is_passed,
}
import ./grid { Grid }

// A block is this many cells wide.
const block_size = 4

// The first level has the bounds of the features in each block of chunks, and each of the others
// has those in each block of the level before. A short reach needs no levels.
pub type Extents { levels: List<Grid<Area?>> }
  claim every level in 1..@levels.size { encloses(@levels[level], @levels[level - 1]) }

// The reach is in chunks. There are enough levels that it's less than two cells of the last.
pub fn Extents.new(chunks: Area, reach: Int, bounds_of: fn(Point) -> Area?) -> Extents {
  claim every chunk: Point {
    every area: Area {
      if chunks.has(chunk) and bounds_of(chunk) is some(bounds) and bounds.overlaps(area) {
        result.allows(chunk, area, 0)
      }
    }
  }

  if reach < 2 { return Extents { levels: [] } }
  var levels: List<Grid<Area?>> = [in_blocks(chunks, bounds_of)], span = reach / block_size
  while span >= 2 {
    decreases span

    last = levels[levels.size - 1]
    blocks = in_blocks(last.area, cell => bounds_of_block(last, cell))
    levels.push(blocks)
    span /= block_size
  }

  Extents { levels }
}

fn in_blocks(cells: Area, bounds_of: fn(Point) -> Area?) -> Grid<Area?> {
  claim every cell: Point {
    if cells.has(cell) { is_inside(bounds_of(cell), block_around(result, cell)) }
  }

  Grid.new(chunks_under(cells, block_size), block => joined(try cells_of(block, cells), bounds_of))
}

fn joined(cells: Area, bounds_of: fn(Point) -> Area?) -> Area? {
  claim every cell: Point {
    if cells.has(cell) { is_inside(bounds_of(cell), result) }
  }

  var all: Area? = none
  for y in cells.top..=cells.bottom {
    for x in cells.left..=cells.right {
      invariant every cell: Point {
        if is_before(cell, cells, x, y) { is_inside(bounds_of(cell), all) }
      }

      if bounds_of(Point { x, y }) is some(bounds) { all = bounds.joined(all else bounds) }
    }
  }

  all
}

// Returns those of some chunks whose features may overlap an area. They come in rectangular groups,
// so that a search that stops early hasn't paid for a list of them all. At the later levels, it
// does the same for blocks.
// allow(deep-input): Each level takes in four times the reach of the last, so there are 30 at most.
pub fn Extents.find(self, among: Area, area: Area, level: Size = 0) -> List<Area> {
  decreases @levels.size - level

  claim terminates
  claim are_apart(result)
  claim every cell: Point {
    result.any(group => group.has(cell)) == (among.has(cell) and @allows(cell, area, level))
  }

  if level >= @levels.size { return [among] }
  near = @find(chunks_under(among, block_size), area, level + 1)

  // A block's bounds take in its cells', so the next level drops none that this one allows.
  prove every cell: Point {
    if @allows(cell, area, level) { @allows(chunk_of(cell, block_size), area, level + 1) }
  }

  var groups = List<Area>()
  for done, blocks in near {
    for y in blocks.top..blocks.bottom + 1 {
      for x in blocks.left..blocks.right + 1 {
        invariant are_apart(groups)
        invariant every cell: Point {
          groups.any(group => group.has(cell))
            == (among.has(cell)
              and @allows(cell, area, level)
              and is_passed(chunk_of(cell, block_size), near[..done], blocks, x, y))
        }

        block = Point { x, y }
        if touches(@levels[level], block, area) and cells_of(block, among) is some(group) {
          groups.push(group)
        }
      }
    }
  }

  groups
}

fn touches(blocks: Grid<Area?>, block: Point, area: Area) -> Bool {
  bounds_of_block(blocks, block) is some(bounds) and bounds.overlaps(area)
}

fn bounds_of_block(blocks: Grid<Area?>, block: Point) -> Area? {
  claim result == (blocks.cell(block) else none)

  if blocks.area.has(block) { blocks.at(block) } else { none }
}

// Returns those of some cells that are in a block.
fn cells_of(block: Point, among: Area) -> Area? {
  claim every cell: Point {
    (result is some(cells) and cells.has(cell))
      == (among.has(cell) and chunk_of(cell, block_size) == block)
  }

  ground_of(Area.between(block, block), block_size).shared_with(among)
}

// Whether a cell may have a feature in an area, going by the bounds of its block.
pub spec fn Extents.allows(self, cell: Point, area: Area, level: Size) -> Bool {
  level >= @levels.size
    or (block_around(@levels[level], cell) is some(bounds) and bounds.overlaps(area))
}

spec fn block_around(blocks: Grid<Area?>, cell: Point) -> Area? {
  blocks.cell(chunk_of(cell, block_size)) else none
}

spec fn is_inside(inner: Area?, outer: Area?) -> Bool {
  if inner is some(part) { outer is some(whole) and whole.covers(part) } else { true }
}

spec fn encloses(blocks: Grid<Area?>, cells: Grid<Area?>) -> Bool {
  every cell: Point {
    is_inside(cells.cell(cell) else none, block_around(blocks, cell))
  }
}
