// How many chunks a plan needs. A chunk counts once, however many of the plan's blocks have it.

import ./geometry { Area, Point, edge }
import ./plan { ChunkId, Plan, is_planned, is_within_edge }

// This asks of every position in the world, in each stage, whether it's in a block.
pub spec fn need_of(plan: Plan) -> Int { plan.sum(blocks => in_rows(blocks, edge)) }

// How many positions are in a block, in the rows that are above this one.
spec fn in_rows(blocks: [Area], end: Int) -> Int {
  decreases end + edge

  claim result >= 0

  if end <= -edge { 0 } else { in_rows(blocks, end - 1) + in_row(blocks, end - 1, edge) }
}

// How many positions of a row are in a block, to the left of this column.
spec fn in_row(blocks: [Area], y: Int, end: Int) -> Int {
  decreases end + edge

  claim 0 <= result <= max(end + edge, 0)

  if end <= -edge { 0 } else { in_row(blocks, y, end - 1) + Int(is_in(blocks, end - 1, y)) }
}

spec fn is_in(blocks: [Area], x: Int, y: Int) -> Bool {
  any block in blocks {
    block.left <= x <= block.right and block.top <= y <= block.bottom
  }
}

// A plan's need is the size of any list that has each of its chunks once.
pub proof fn need_counts_each_once(plan: Plan, ids: [ChunkId]) {
  require is_within_edge(plan), lists_once(ids, plan)

  claim need_of(plan) == ids.size

  stages_count(plan, ids, plan.size)
}

spec fn lists_once(ids: [ChunkId], plan: Plan) -> Bool {
  ids.all_distinct(id => id) and every id: ChunkId { ids.has(id) == is_planned(plan, id) }
}

proof fn stages_count(plan: Plan, ids: [ChunkId], end: Int) {
  require is_within_edge(plan), lists_once(ids, plan), 0 <= end <= plan.size

  decreases end

  claim need_of(plan[..end]) == ids.count(id => id.stage < end)

  if end == 0 { return }
  stages_count(plan, ids, end - 1)
  rows_count(plan, ids, end - 1, edge)
}

proof fn rows_count(plan: Plan, ids: [ChunkId], stage: Size, end: Int) {
  require is_within_edge(plan), lists_once(ids, plan), stage < plan.size, -edge <= end <= edge

  decreases end + edge

  claim in_rows(plan[stage], end) == ids.count(id => id.stage == stage and id.position.y < end)

  if end == -edge { return }
  rows_count(plan, ids, stage, end - 1)
  row_counts(plan, ids, stage, end - 1, edge)
}

proof fn row_counts(plan: Plan, ids: [ChunkId], stage: Size, y: Int, end: Int) {
  require is_within_edge(plan), lists_once(ids, plan), stage < plan.size
  require -edge <= y < edge, -edge <= end <= edge

  decreases end + edge

  claim in_row(plan[stage], y, end)
    == ids.count(id => id.stage == stage and id.position.y == y and id.position.x < end)

  if end == -edge { return }
  row_counts(plan, ids, stage, y, end - 1)
  last = ChunkId { stage, position: Point { x: end - 1, y } }
  prove ids.count(id => id == last) == Int(is_in(plan[stage], end - 1, y))
}
