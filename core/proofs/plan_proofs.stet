// Which chunks a plan should have, and why planning block by block gives just those.

part of plan

// Whether a plan has the chunks that are read around the area, those that its own chunks are made
// from, and no others. Stages only read earlier ones, so only one set of chunks can do that.
pub spec fn is_exact(plan: Plan, stages: [Outline], inputs: [Input], area: Area) -> Bool {
  plan.size == stages.size and every id: ChunkId {
    is_planned(plan, id)
      == (is_read(stages, inputs, area, id) or any reader: ChunkId {
        is_planned(plan, reader) and is_made_from(stages, reader, id)
      })
  }
}

// The same, but for what's only read by chunks that lie wholly past the edge.
pub spec fn is_exact_up_to_edge(
  plan: Plan,
  stages: [Outline],
  inputs: [Input],
  area: Area,
) -> Bool {
  plan.size == stages.size and every id: ChunkId {
    is_planned(plan, id)
      == (is_read(stages, inputs, area, id) or any reader: ChunkId {
        is_planned(plan, reader)
          and touches_world(stages, reader)
          and is_made_from(stages, reader, id)
      })
  }
}

// Whether a plan has at least what a look at the area needs, and none of it is beyond the edge.
pub spec fn suffices(plan: Plan, stages: [Outline], inputs: [Input], area: Area) -> Bool {
  opaque

  whole_world.covers(area)
    and every id: ChunkId {
      if is_planned(plan, id) { is_inside_edge(stages, id) }
    }
    and every id: ChunkId {
      if is_read(stages, inputs, area, id) { is_planned(plan, id) }
    }
    and has_own_sources(plan, stages)
}

// Whether a plan has every chunk that its own chunks are made from.
pub spec fn has_own_sources(plan: Plan, stages: [Outline]) -> Bool {
  every reader: ChunkId {
    every id: ChunkId {
      if is_planned(plan, reader) and is_made_from(stages, reader, id) { is_planned(plan, id) }
    }
  }
}

pub spec fn is_part_of(plan: Plan, other: Plan) -> Bool {
  every id: ChunkId {
    if is_planned(plan, id) { is_planned(other, id) }
  }
}

spec fn is_inside_edge(stages: [Outline], id: ChunkId) -> Bool {
  stages.get(id.stage) is some(stage)
    and -edge <= id.position.x * stage.chunk_size
    and (id.position.x + 1) * stage.chunk_size <= edge
    and -edge <= id.position.y * stage.chunk_size
    and (id.position.y + 1) * stage.chunk_size <= edge
}

spec fn touches_world(stages: [Outline], id: ChunkId) -> Bool {
  stages.get(id.stage) is some(stage) and can_reach(id.position, stage.chunk_size, 0, whole_world)
}

pub spec fn reads_only_earlier(stages: [Outline]) -> Bool {
  every index, stage in stages {
    every input in stage.inputs { input.stage < index }
  }
}

pub spec fn is_planned(plan: Plan, id: ChunkId) -> Bool {
  id.stage < plan.size and plan[id.stage].any(block => block.has(id.position))
}

// A chunk is at least a tile wide, so the edge bounds the positions of chunks as it does tiles.
pub spec fn is_within_edge(plan: Plan) -> Bool {
  every id: ChunkId {
    if is_planned(plan, id) { whole_world.has(id.position) }
  }
}

pub spec fn is_by_stage(ids: [ChunkId]) -> Bool {
  every j in 0..ids.size {
    every i in 0..j { ids[i].stage <= ids[j].stage }
  }
}

// Whether a chunk can have something within the distance of one of the inputs around an area.
pub spec fn is_read(stages: [Outline], inputs: [Input], area: Area, id: ChunkId) -> Bool {
  stages.get(id.stage) is some(stage) and any input in inputs {
    input.stage == id.stage
      and can_reach(id.position, stage.chunk_size, stage.reach + input.distance, area)
  }
}

// Whether the source is read around the reader's own tiles.
pub spec fn is_made_from(stages: [Outline], reader: ChunkId, source: ChunkId) -> Bool {
  stages.get(reader.stage) is some(later)
    and stages.get(source.stage) is some(earlier)
    and any input in later.inputs {
      input.stage == source.stage
        and are_near(
          reader.position.x,
          later.chunk_size,
          source.position.x,
          earlier.chunk_size,
          earlier.reach + input.distance,
        )
        and are_near(
          reader.position.y,
          later.chunk_size,
          source.position.y,
          earlier.chunk_size,
          earlier.reach + input.distance,
        )
    }
}

// Whether two chunks come within a distance of each other, along one axis.
spec fn are_near(a: Int, a_size: Int, b: Int, b_size: Int, distance: Int) -> Bool {
  b * b_size - distance < (a + 1) * a_size and a * a_size < (b + 1) * b_size + distance
}

spec fn is_source(stages: [Outline], stage: Size, block: Area, id: ChunkId) -> Bool {
  any position: Point {
    block.has(position) and is_made_from(stages, ChunkId { stage, position }, id)
  }
}

// This works back from the last stage, since a chunk is only planned for a later one's sake.
proof fn exact_is_least(
  plan: Plan,
  other: Plan,
  stages: [Outline],
  inputs: [Input],
  area: Area,
  first: Int,
) {
  require reads_only_earlier(stages), 0 <= first <= stages.size
  require is_exact_up_to_edge(plan, stages, inputs, area), suffices(other, stages, inputs, area)
  decreases stages.size - first

  claim every id: ChunkId {
    if id.stage >= first and is_planned(plan, id) { is_planned(other, id) }
  }

  if first < stages.size { exact_is_least(plan, other, stages, inputs, area, first + 1) }
}

// What's read around a whole block is just what's read around its chunks, one by one.
proof fn block_reads_as_its_chunks(
  stages: [Outline],
  index: Size,
  block: Area,
  ground: Area,
  id: ChunkId,
) {
  require index < stages.size
  require ground.left == block.left * stages[index].chunk_size,
    ground.right == (block.right + 1) * stages[index].chunk_size - 1
  require ground.top == block.top * stages[index].chunk_size,
    ground.bottom == (block.bottom + 1) * stages[index].chunk_size - 1

  claim is_read(stages, stages[index].inputs, ground, id) == is_source(stages, index, block, id)

  if id.stage >= stages.size { return }
  size = stages[index].chunk_size
  source_size = stages[id.stage].chunk_size
  position = Point {
    x: clamped_chunk(block.left, block.right, size, id.position.x * source_size),
    y: clamped_chunk(block.top, block.bottom, size, id.position.y * source_size),
  }

  prove if is_read(stages, stages[index].inputs, ground, id) {
    block.has(position) and is_made_from(stages, ChunkId { stage: index, position }, id)
  }

  prove every each: Point {
    if block.has(each) {
      ground.left <= each.x * size
        and (each.x + 1) * size - 1 <= ground.right
        and ground.top <= each.y * size
        and (each.y + 1) * size - 1 <= ground.bottom
    }
  }
}

// The chunk that has a tile, along one axis, or else the first or the last if it's outside those.
spec fn clamped_chunk(first: Int, last: Int, size: Int, tile: Int) -> Int {
  opaque

  require first <= last, size >= 1

  claim first <= result <= last
  claim result == first or result * size <= tile
  claim result == last or tile < (result + 1) * size

  max(first, min(last, tile.floor_div(size)))
}
