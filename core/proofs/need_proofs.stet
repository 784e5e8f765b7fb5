// Why counting by bands gives a plan's need, and why that's its number of chunks. Any plan
// that code can hold has at most 2^56 stages, so a ChunkId can name each of them.

part of need

proof fn band_adds(blocks: [Area], top: Int, bottom: Int) {
  require -edge <= top <= bottom, is_band(blocks, top, bottom)

  decreases bottom - top

  claim in_rows(blocks, bottom + 1)
    == in_rows(blocks, top) + in_row(blocks, top, edge) * (bottom - top + 1)

  if top == bottom { return }
  band_adds(blocks, top, bottom - 1)
}

// A plan's need is the size of any list that has each of its chunks once.
pub proof fn need_counts_each_once(plan: Plan, ids: [ChunkId]) {
  require is_within_edge(plan), lists_once(ids, plan), plan.size <= 1 << 56

  claim need_of(plan) == ids.size

  stages_count(plan, ids, plan.size)
}

spec fn lists_once(ids: [ChunkId], plan: Plan) -> Bool {
  ids.all_distinct(id => id) and every id: ChunkId { ids.has(id) == is_planned(plan, id) }
}

proof fn stages_count(plan: Plan, ids: [ChunkId], end: Int) {
  require is_within_edge(plan), lists_once(ids, plan), 0 <= end <= plan.size <= 1 << 56

  decreases end

  claim need_of(plan[..end]) == ids.count(id => id.stage < end)

  if end == 0 { return }
  stages_count(plan, ids, end - 1)
  rows_count(plan, ids, end - 1, edge)
}

proof fn rows_count(plan: Plan, ids: [ChunkId], stage: Size, end: Int) {
  require is_within_edge(plan), lists_once(ids, plan), 0 <= stage < plan.size, -edge <= end <= edge

  decreases end + edge

  claim in_rows(plan[stage], end) == ids.count(id => id.stage == stage and id.position.y < end)

  if end == -edge { return }
  rows_count(plan, ids, stage, end - 1)
  row_counts(plan, ids, stage, end - 1, edge)
}

proof fn row_counts(plan: Plan, ids: [ChunkId], stage: Size, y: Int, end: Int) {
  require is_within_edge(plan), lists_once(ids, plan), 0 <= stage < plan.size
  require -edge <= y < edge, -edge <= end <= edge

  decreases end + edge

  claim in_row(plan[stage], y, end)
    == ids.count(id => id.stage == stage and id.position.y == y and id.position.x < end)

  if end == -edge { return }
  row_counts(plan, ids, stage, y, end - 1)
  last = ChunkId { stage, position: Point { x: end - 1, y } }
  prove ids.count(id => id == last) == Int(is_in(plan[stage], end - 1, y))
}

// A plan needs no more chunks than one that has all of them. Either may have more stages.
pub proof fn a_part_needs_no_more(part: Plan, whole: Plan) {
  require is_part_of(part, whole), part.size <= 1 << 56

  claim need_of(part) <= need_of(whole)

  stages_need_no_more(part, whole, max(part.size, whole.size))
}

proof fn stages_need_no_more(part: Plan, whole: Plan, end: Int) {
  require is_part_of(part, whole), part.size <= 1 << 56, end >= 0
  decreases end

  claim need_of(part[..min(end, part.size)]) <= need_of(whole[..min(end, whole.size)])

  if end == 0 { return }
  stages_need_no_more(part, whole, end - 1)
  if end <= part.size { rows_need_no_more(part, whole, end - 1, edge) }
}

proof fn rows_need_no_more(part: Plan, whole: Plan, stage: Size, end: Int) {
  require is_part_of(part, whole), 0 <= stage < part.size, -edge <= end <= edge
  decreases end + edge

  claim in_rows(part[stage], end) <= if stage < whole.size { in_rows(whole[stage], end) } else { 0 }

  if end == -edge { return }
  rows_need_no_more(part, whole, stage, end - 1)
  row_needs_no_more(part, whole, stage, end - 1, edge)
}

proof fn row_needs_no_more(part: Plan, whole: Plan, stage: Size, y: Int, end: Int) {
  require is_part_of(part, whole), 0 <= stage < part.size, -edge <= y < edge, -edge <= end <= edge
  decreases end + edge

  claim in_row(part[stage], y, end)
    <= if stage < whole.size { in_row(whole[stage], y, end) } else { 0 }

  if end == -edge { return }
  row_needs_no_more(part, whole, stage, y, end - 1)
  last = ChunkId { stage, position: Point { x: end - 1, y } }
  prove if is_planned(part, last) { is_planned(whole, last) }
}
