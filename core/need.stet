// How many chunks a plan needs. A chunk counts once, however many of the plan's blocks have it.

part proofs/need_proofs

import ./geometry { Area, Point, edge }
import ./plan { ChunkId, Plan, is_part_of, is_planned, is_within_edge }

pub type ChunkLimit = Int where it >= 1

// This never visits the chunks, so its time and memory don't depend on how many there are.
pub fn needs_more_than(plan: Plan, limit: ChunkLimit) -> Bool {
  claim result == (need_of(plan) > limit)
  claim never panics
  claim terminates
  claim never allocates

  // One stage can have 2^124 chunks, so stopping early is what keeps the sum in range.
  var need: i128 = 0
  for blocks in plan {
    need += count_positions(blocks)
    if need > limit { return true }
  }

  false
}

// The rows are all alike until a block starts or ends, so each such band is counted at once.
fn count_positions(blocks: [Area]) -> i128 {
  claim result == in_rows(blocks, edge) and 0 <= result <= 1 << 124

  var count: i128 = 0, top = -edge
  while top < edge {
    invariant -edge <= top <= edge and count == in_rows(blocks, top)
    decreases edge - top

    var bottom = edge - 1
    for block in blocks {
      if block.top > top {
        bottom = min(bottom, block.top - 1)
      } else if block.bottom >= top {
        bottom = min(bottom, block.bottom)
      }
    }

    proof band_adds(blocks, top, bottom)
    count += i128(count_in_row(blocks, top)) * i128(bottom - top + 1)
    top = bottom + 1
  }

  count
}

// Each step crosses a gap, or the block that goes furthest from here. A plan's blocks all lie
// around the same area, so a row takes only a few steps.
fn count_in_row(blocks: [Area], y: Int) -> Int {
  claim result == in_row(blocks, y, edge)

  var count = 0, x = -edge
  while x < edge {
    // The count is of the part of the row that's been crossed.
    invariant -edge <= x <= edge and count == in_row(blocks, y, x)
    decreases edge - x

    var run_end = x, gap_end = edge
    for done, block in blocks {
      invariant x <= run_end <= edge and x < gap_end <= edge
      invariant every each in x..run_end { is_in(blocks, each, y) }
      invariant run_end > x or every each in x..gap_end { not is_in(blocks[..done], each, y) }

      if y < block.top or block.bottom < y { continue }
      if block.left > x {
        gap_end = min(gap_end, block.left)
      } else {
        run_end = max(run_end, min(block.right, edge - 1) + 1)
      }
    }

    count += run_end - x
    x = if run_end > x { run_end } else { gap_end }
  }

  count
}

// This asks of every position in the world, in each stage, whether it's in a block.
pub spec fn need_of(plan: Plan) -> Int { plan.sum(blocks => in_rows(blocks, edge)) }

// How many positions are in a block, in the rows that are above this one.
spec fn in_rows(blocks: [Area], end: Int) -> Int {
  decreases end + edge

  claim 0 <= result <= max(end + edge, 0) * 2 * edge

  if end <= -edge { 0 } else { in_rows(blocks, end - 1) + in_row(blocks, end - 1, edge) }
}

// How many positions of a row are in a block, to the left of this column.
spec fn in_row(blocks: [Area], y: Int, end: Int) -> Int {
  decreases end + edge

  claim 0 <= result <= max(end + edge, 0)

  if end <= -edge { 0 } else { in_row(blocks, y, end - 1) + Int(is_in(blocks, end - 1, y)) }
}

spec fn is_in(blocks: [Area], x: Int, y: Int) -> Bool {
  any block in blocks {
    block.left <= x <= block.right and block.top <= y <= block.bottom
  }
}

// Whether each block has all of these rows or none of them.
spec fn is_band(blocks: [Area], top: Int, bottom: Int) -> Bool {
  every block in blocks {
    (block.top <= top and bottom <= block.bottom) or block.bottom < top or bottom < block.top
  }
}
