// Works out which chunks an area depends on, without making any.

import ./geometry {
  Area, ChunkSize, Distance, Point, can_reach, chunks_reaching, edge, ground_of, is_before,
}

// A stage is one pass over the world's chunks. This is all that planning has to know of one.
pub data Outline { chunk_size: ChunkSize, reach: Distance, inputs: List<Input> }

// A read of an earlier stage, by its index.
pub data Input { stage: Size, distance: Distance }

pub data ChunkId { stage: Size, position: Point }

// For each stage, the positions of the chunks that are needed. A stage that's read by several
// others may have several blocks of them, which can overlap.
pub type Plan = List<List<Area>>

const whole_world = Area { left: -edge, top: -edge, right: edge - 1, bottom: edge - 1 }

// Returns none if the area, or a chunk that it depends on, goes past the edge of the world.
pub fn plan_for(stages: [Outline], inputs: [Input], area: Area) -> Plan? {
  claim if reads_only_earlier(stages) and result is some(plan) {
    is_exact(plan, stages, inputs, area) and is_within_edge(plan)
  }

  claim if reads_only_earlier(stages) and result is some(plan) {
    suffices(plan, stages, inputs, area)
  }

  // No plan that would do for the area is smaller, and it's only refused if none would do.
  claim if reads_only_earlier(stages) {
    every other: Plan {
      if suffices(other, stages, inputs, area) { result is some(plan) and is_part_of(plan, other) }
    }
  }

  if not whole_world.covers(area) { return none }
  plan = plan_up_to_edge(stages, inputs, area)
  prove every other: Plan {
    if reads_only_earlier(stages) and suffices(other, stages, inputs, area) {
      is_part_of(plan, other)
    }
  } by {
    exact_is_least(plan, other, stages, inputs, area, 0)
  }

  for index, blocks in plan {
    invariant every id: ChunkId {
      if id.stage < index and is_planned(plan, id) { is_inside_edge(stages, id) }
    }

    for done, block in blocks {
      invariant every position: Point {
        if is_in_any(blocks[..done], position) {
          is_inside_edge(stages, ChunkId { stage: index, position })
        }
      }

      prove is_planned(plan, ChunkId {
        stage: index,
        position: Point { x: block.left, y: block.top },
      })

      prove is_planned(plan, ChunkId {
        stage: index,
        position: Point { x: block.right, y: block.bottom },
      })

      if not whole_world.covers(ground_of(block, stages[index].chunk_size)) { return none }
    }
  }

  plan
}

// Plans an area that may pass the edge. What's read by chunks that lie wholly past it is left out,
// which keeps the numbers in range however many stages there are.
pub fn plan_up_to_edge(stages: [Outline], inputs: [Input], area: Area) -> Plan {
  claim if reads_only_earlier(stages) { is_exact_up_to_edge(result, stages, inputs, area) }

  var plan = List.filled(stages.size, List<Area>())
  add_inputs(edit plan, stages, inputs, area)

  // A stage is only read by later ones, so its blocks are complete by the time that this gets to
  // it.
  for index, stage in reverse stages {
    invariant if reads_only_earlier(stages) {
      every id: ChunkId {
        is_planned(plan, id)
          == (is_read(stages, inputs, area, id) or any reader: ChunkId {
            reader.stage >= index
              and is_planned(plan, reader)
              and touches_world(stages, reader)
              and is_made_from(stages, reader, id)
          })
      }
    }

    spec before = plan
    blocks = copy plan[index]
    for done, block in blocks {
      invariant every id: ChunkId {
        is_planned(plan, id)
          == (is_planned(before, id) or any reader: ChunkId {
            reader.stage == index
              and is_in_any(blocks[..done], reader.position)
              and touches_world(stages, reader)
              and is_made_from(stages, reader, id)
          })
      }

      inside = part_in_world(block, stage.chunk_size) else continue
      ground = ground_of(inside, stage.chunk_size)
      add_inputs(edit plan, stages, stage.inputs, ground)
      prove every id: ChunkId {
        is_read(stages, stage.inputs, ground, id) == is_source(stages, index, inside, id)
      } by {
        block_reads_as_its_chunks(stages, index, inside, ground, id)
      }
    }
  }

  plan
}

// Returns the chunks of a block that have a tile inside the edge, if there are any.
fn part_in_world(block: Area, size: ChunkSize) -> Area? {
  claim every position: Point {
    (result is some(inside) and inside.has(position))
      == (block.has(position) and can_reach(position, size, 0, whole_world))
  }

  // Nearly every block is inside, and this saves it some divisions.
  if whole_world.covers(ground_of(block, size)) { return block }
  block.shared_with(chunks_reaching(whole_world, size, 0))
}

// Lists each chunk once, with a chunk's inputs ahead of it.
pub fn chunks_in(plan: Plan) -> List<ChunkId> {
  claim every id: ChunkId { result.count_of(id) == Int(is_planned(plan, id)) }
  claim is_by_stage(result)

  var ids = List<ChunkId>()
  for stage, blocks in plan {
    spec before = ids
    for done, block in blocks {
      invariant every id: ChunkId {
        ids.count_of(id)
          == before.count_of(id) + Int(id.stage == stage and is_in_any(blocks[..done], id.position))
      }

      add_chunks(edit ids, stage, block, blocks[..done])
    }
  }

  ids
}

// Adds the chunks of a block that aren't in the blocks before it.
fn add_chunks(edit ids: List<ChunkId>, stage: Size, block: Area, listed: [Area]) {
  spec was_in_order = is_by_stage(old ids) and every id in old ids { id.stage <= stage }

  claim if was_in_order {
    is_by_stage(ids) and every id in ids { id.stage <= stage }
  }

  claim every id: ChunkId {
    ids.count_of(id)
      == (old ids).count_of(id)
        + Int(id.stage == stage and block.has(id.position) and not is_in_any(listed, id.position))
  }

  for y in block.top..block.bottom + 1 {
    for x in block.left..block.right + 1 {
      invariant if was_in_order {
        is_by_stage(ids) and every id in ids { id.stage <= stage }
      }

      invariant every id: ChunkId {
        ids.count_of(id)
          == (old ids).count_of(id) + Int(
            id.stage == stage
              and is_before(id.position, block, x, y)
              and not is_in_any(listed, id.position)
          )
      }

      position = Point { x, y }
      if not is_in_any(listed, position) { ids.push(ChunkId { stage, position }) }
    }
  }
}

pub fn has_chunk(plan: Plan, id: ChunkId) -> Bool {
  claim result == is_planned(plan, id)

  id.stage < plan.size and is_in_any(plan[id.stage], id.position)
}

fn is_in_any(blocks: [Area], position: Point) -> Bool { blocks.any(block => block.has(position)) }

// Returns the positions of a stage's chunks that are needed to read it around an area.
pub fn Outline.chunks_read(self, area: Area, distance: Distance) -> Area {
  claim every position: Point {
    result.has(position) == can_reach(position, @chunk_size, @reach + distance, area)
  }

  chunks_reaching(area.grown(distance), @chunk_size, @reach)
}

fn add_inputs(edit plan: Plan, stages: [Outline], inputs: [Input], area: Area) {
  claim plan.size == old plan.size
  claim every id: ChunkId {
    is_planned(plan, id) == (is_planned(old plan, id) or is_read(stages, inputs, area, id))
  }

  for input in inputs {
    add_block(edit plan[input.stage], stages[input.stage].chunks_read(area, input.distance))
  }
}

// Blocks that lie inside others are dropped, or there would be one for each path between two
// stages.
fn add_block(edit blocks: List<Area>, block: Area) {
  claim every position: Point {
    blocks.any(each => each.has(position))
      == (block.has(position) or (old blocks).any(each => each.has(position)))
  }

  if blocks.any(other => other.covers(block)) { return }
  blocks.retain(other => not block.covers(other))
  blocks.push(block)
}

// Whether a plan has the chunks that are read around the area, those that its own chunks are made
// from, and no others. Stages only read earlier ones, so only one set of chunks can do that.
pub spec fn is_exact(plan: Plan, stages: [Outline], inputs: [Input], area: Area) -> Bool {
  plan.size == stages.size and every id: ChunkId {
    is_planned(plan, id)
      == (is_read(stages, inputs, area, id) or any reader: ChunkId {
        is_planned(plan, reader) and is_made_from(stages, reader, id)
      })
  }
}

// The same, but for what's only read by chunks that lie wholly past the edge.
pub spec fn is_exact_up_to_edge(
  plan: Plan,
  stages: [Outline],
  inputs: [Input],
  area: Area,
) -> Bool {
  plan.size == stages.size and every id: ChunkId {
    is_planned(plan, id)
      == (is_read(stages, inputs, area, id) or any reader: ChunkId {
        is_planned(plan, reader)
          and touches_world(stages, reader)
          and is_made_from(stages, reader, id)
      })
  }
}

// Whether a plan has at least what a look at the area needs, and none of it is beyond the edge.
pub spec fn suffices(plan: Plan, stages: [Outline], inputs: [Input], area: Area) -> Bool {
  opaque

  whole_world.covers(area)
    and every id: ChunkId {
      if is_planned(plan, id) { is_inside_edge(stages, id) }
    }
    and every id: ChunkId {
      if is_read(stages, inputs, area, id) { is_planned(plan, id) }
    }
    and every reader: ChunkId {
      every id: ChunkId {
        if is_planned(plan, reader) and is_made_from(stages, reader, id) { is_planned(plan, id) }
      }
    }
}

pub spec fn is_part_of(plan: Plan, other: Plan) -> Bool {
  every id: ChunkId {
    if is_planned(plan, id) { is_planned(other, id) }
  }
}

spec fn is_inside_edge(stages: [Outline], id: ChunkId) -> Bool {
  stages.get(id.stage) is some(stage)
    and -edge <= id.position.x * stage.chunk_size
    and (id.position.x + 1) * stage.chunk_size <= edge
    and -edge <= id.position.y * stage.chunk_size
    and (id.position.y + 1) * stage.chunk_size <= edge
}

spec fn touches_world(stages: [Outline], id: ChunkId) -> Bool {
  stages.get(id.stage) is some(stage) and can_reach(id.position, stage.chunk_size, 0, whole_world)
}

pub spec fn reads_only_earlier(stages: [Outline]) -> Bool {
  every index, stage in stages {
    every input in stage.inputs { input.stage < index }
  }
}

pub spec fn is_planned(plan: Plan, id: ChunkId) -> Bool {
  id.stage < plan.size and plan[id.stage].any(block => block.has(id.position))
}

// A chunk is at least a tile wide, so the edge bounds the positions of chunks as it does tiles.
pub spec fn is_within_edge(plan: Plan) -> Bool {
  every id: ChunkId {
    if is_planned(plan, id) { whole_world.has(id.position) }
  }
}

pub spec fn is_by_stage(ids: [ChunkId]) -> Bool {
  every j in 0..ids.size {
    every i in 0..j { ids[i].stage <= ids[j].stage }
  }
}

// Whether a chunk can have something within the distance of one of the inputs around an area.
pub spec fn is_read(stages: [Outline], inputs: [Input], area: Area, id: ChunkId) -> Bool {
  stages.get(id.stage) is some(stage) and any input in inputs {
    input.stage == id.stage
      and can_reach(id.position, stage.chunk_size, stage.reach + input.distance, area)
  }
}

// Whether the source is read around the reader's own tiles.
pub spec fn is_made_from(stages: [Outline], reader: ChunkId, source: ChunkId) -> Bool {
  stages.get(reader.stage) is some(later)
    and stages.get(source.stage) is some(earlier)
    and any input in later.inputs {
      input.stage == source.stage
        and are_near(
          reader.position.x,
          later.chunk_size,
          source.position.x,
          earlier.chunk_size,
          earlier.reach + input.distance,
        )
        and are_near(
          reader.position.y,
          later.chunk_size,
          source.position.y,
          earlier.chunk_size,
          earlier.reach + input.distance,
        )
    }
}

// Whether two chunks come within a distance of each other, along one axis.
spec fn are_near(a: Int, a_size: Int, b: Int, b_size: Int, distance: Int) -> Bool {
  b * b_size - distance < (a + 1) * a_size and a * a_size < (b + 1) * b_size + distance
}

spec fn is_source(stages: [Outline], stage: Size, block: Area, id: ChunkId) -> Bool {
  any position: Point {
    block.has(position) and is_made_from(stages, ChunkId { stage, position }, id)
  }
}

// This works back from the last stage, since a chunk is only planned for a later one's sake.
proof fn exact_is_least(
  plan: Plan,
  other: Plan,
  stages: [Outline],
  inputs: [Input],
  area: Area,
  first: Int,
) {
  require reads_only_earlier(stages), 0 <= first <= stages.size
  require is_exact_up_to_edge(plan, stages, inputs, area), suffices(other, stages, inputs, area)
  decreases stages.size - first

  claim every id: ChunkId {
    if id.stage >= first and is_planned(plan, id) { is_planned(other, id) }
  }

  if first < stages.size { exact_is_least(plan, other, stages, inputs, area, first + 1) }
}

// What's read around a whole block is just what's read around its chunks, one by one.
proof fn block_reads_as_its_chunks(
  stages: [Outline],
  index: Size,
  block: Area,
  ground: Area,
  id: ChunkId,
) {
  require index < stages.size
  require ground.left == block.left * stages[index].chunk_size,
    ground.right == (block.right + 1) * stages[index].chunk_size - 1
  require ground.top == block.top * stages[index].chunk_size,
    ground.bottom == (block.bottom + 1) * stages[index].chunk_size - 1

  claim is_read(stages, stages[index].inputs, ground, id) == is_source(stages, index, block, id)

  if id.stage >= stages.size { return }
  size = stages[index].chunk_size
  source_size = stages[id.stage].chunk_size
  position = Point {
    x: nearest(block.left, block.right, size, id.position.x * source_size),
    y: nearest(block.top, block.bottom, size, id.position.y * source_size),
  }

  prove if is_read(stages, stages[index].inputs, ground, id) {
    block.has(position) and is_made_from(stages, ChunkId { stage: index, position }, id)
  }

  prove every each: Point {
    if block.has(each) {
      ground.left <= each.x * size
        and (each.x + 1) * size - 1 <= ground.right
        and ground.top <= each.y * size
        and (each.y + 1) * size - 1 <= ground.bottom
    }
  }
}

// The chunk from first to last that's nearest to a tile, along one axis.
spec fn nearest(first: Int, last: Int, size: Int, tile: Int) -> Int {
  opaque

  require first <= last, size >= 1

  claim first <= result <= last
  claim result == first or result * size <= tile
  claim result == last or tile < (result + 1) * size

  max(first, min(last, tile.floor_div(size)))
}
