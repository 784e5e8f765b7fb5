// Works out which chunks an area depends on, without making any.

part proofs/plan_proofs

import ./geometry {
  Area, ChunkSize, Distance, Point, can_reach, chunks_reaching, edge, ground_of, is_before,
}

// A stage is one pass over the world's chunks. This is all that planning has to know of one.
pub data Outline { chunk_size: ChunkSize, reach: Distance, inputs: List<Input> }

// A read of an earlier stage, by its index.
pub data Input { stage: Size, distance: Distance }

pub data ChunkId { stage: Size, position: Point }

// For each stage, the positions of the chunks that are needed. A stage that's read by several
// others may have several blocks of them, which can overlap.
pub type Plan = List<List<Area>>

const whole_world = Area { left: -edge, top: -edge, right: edge - 1, bottom: edge - 1 }

// Returns none if the area, or a chunk that it depends on, goes past the edge of the world.
pub fn plan_for(stages: [Outline], inputs: [Input], area: Area) -> Plan? {
  claim if reads_only_earlier(stages) and result is some(plan) {
    is_exact(plan, stages, inputs, area) and is_within_edge(plan)
  }

  claim if reads_only_earlier(stages) and result is some(plan) {
    suffices(plan, stages, inputs, area)
  }

  // No plan that would do for the area is smaller, and it's only refused if none would do.
  claim if reads_only_earlier(stages) {
    every other: Plan {
      if suffices(other, stages, inputs, area) { result is some(plan) and is_part_of(plan, other) }
    }
  }

  if not whole_world.covers(area) { return none }
  plan = plan_up_to_edge(stages, inputs, area)
  prove every other: Plan {
    if reads_only_earlier(stages) and suffices(other, stages, inputs, area) {
      is_part_of(plan, other)
    }
  } by {
    exact_is_least(plan, other, stages, inputs, area, 0)
  }

  for index, blocks in plan {
    invariant every id: ChunkId {
      if id.stage < index and is_planned(plan, id) { is_inside_edge(stages, id) }
    }

    for done, block in blocks {
      invariant every position: Point {
        if is_in_any(blocks[..done], position) {
          is_inside_edge(stages, ChunkId { stage: index, position })
        }
      }

      prove is_planned(plan, ChunkId {
        stage: index,
        position: Point { x: block.left, y: block.top },
      })

      prove is_planned(plan, ChunkId {
        stage: index,
        position: Point { x: block.right, y: block.bottom },
      })

      if not whole_world.covers(ground_of(block, stages[index].chunk_size)) { return none }
    }
  }

  plan
}

// Plans an area that may pass the edge. What's read by chunks that lie wholly past it is left out,
// which keeps the numbers in range however many stages there are.
pub fn plan_up_to_edge(stages: [Outline], inputs: [Input], area: Area) -> Plan {
  claim if reads_only_earlier(stages) { is_exact_up_to_edge(result, stages, inputs, area) }

  var plan = List.filled(stages.size, List<Area>())
  add_inputs(edit plan, stages, inputs, area)

  // A stage is only read by later ones, so its blocks are complete by the time that this gets to
  // it.
  for index, stage in reverse stages {
    invariant if reads_only_earlier(stages) {
      every id: ChunkId {
        is_planned(plan, id)
          == (is_read(stages, inputs, area, id) or any reader: ChunkId {
            reader.stage >= index
              and is_planned(plan, reader)
              and touches_world(stages, reader)
              and is_made_from(stages, reader, id)
          })
      }
    }

    spec before = plan
    blocks = copy plan[index]
    for done, block in blocks {
      invariant every id: ChunkId {
        is_planned(plan, id)
          == (is_planned(before, id) or any reader: ChunkId {
            reader.stage == index
              and is_in_any(blocks[..done], reader.position)
              and touches_world(stages, reader)
              and is_made_from(stages, reader, id)
          })
      }

      inside = part_in_world(block, stage.chunk_size) else continue
      ground = ground_of(inside, stage.chunk_size)
      add_inputs(edit plan, stages, stage.inputs, ground)
      prove every id: ChunkId {
        is_read(stages, stage.inputs, ground, id) == is_source(stages, index, inside, id)
      } by {
        block_reads_as_its_chunks(stages, index, inside, ground, id)
      }
    }
  }

  plan
}

// Returns the chunks of a block that have a tile inside the edge, if there are any.
fn part_in_world(block: Area, size: ChunkSize) -> Area? {
  claim every position: Point {
    (result is some(inside) and inside.has(position))
      == (block.has(position) and can_reach(position, size, 0, whole_world))
  }

  // Nearly every block is inside, and this saves it some divisions.
  if whole_world.covers(ground_of(block, size)) { return block }
  block.shared_with(chunks_reaching(whole_world, size, 0))
}

// Lists each chunk once, with a chunk's inputs ahead of it.
pub fn chunks_in(plan: Plan) -> List<ChunkId> {
  claim every id: ChunkId { result.count_of(id) == Int(is_planned(plan, id)) }
  claim is_by_stage(result)

  var ids = List<ChunkId>()
  for stage, blocks in plan {
    spec before = ids
    for done, block in blocks {
      invariant every id: ChunkId {
        ids.count_of(id)
          == before.count_of(id) + Int(id.stage == stage and is_in_any(blocks[..done], id.position))
      }

      add_chunks(edit ids, stage, block, blocks[..done])
    }
  }

  ids
}

// Adds the chunks of a block that aren't in the blocks before it.
fn add_chunks(edit ids: List<ChunkId>, stage: Size, block: Area, listed: [Area]) {
  spec was_in_order = is_by_stage(old ids) and every id in old ids { id.stage <= stage }

  claim if was_in_order {
    is_by_stage(ids) and every id in ids { id.stage <= stage }
  }

  claim every id: ChunkId {
    ids.count_of(id)
      == (old ids).count_of(id)
        + Int(id.stage == stage and block.has(id.position) and not is_in_any(listed, id.position))
  }

  for y in block.top..block.bottom + 1 {
    for x in block.left..block.right + 1 {
      invariant if was_in_order {
        is_by_stage(ids) and every id in ids { id.stage <= stage }
      }

      invariant every id: ChunkId {
        ids.count_of(id)
          == (old ids).count_of(id) + Int(
            id.stage == stage
              and is_before(id.position, block, x, y)
              and not is_in_any(listed, id.position)
          )
      }

      position = Point { x, y }
      if not is_in_any(listed, position) { ids.push(ChunkId { stage, position }) }
    }
  }
}

pub fn has_chunk(plan: Plan, id: ChunkId) -> Bool {
  claim result == is_planned(plan, id)

  id.stage < plan.size and is_in_any(plan[id.stage], id.position)
}

fn is_in_any(blocks: [Area], position: Point) -> Bool { blocks.any(block => block.has(position)) }

// Returns the positions of a stage's chunks that are needed to read it around an area.
pub fn Outline.chunks_read(self, area: Area, distance: Distance) -> Area {
  claim every position: Point {
    result.has(position) == can_reach(position, @chunk_size, @reach + distance, area)
  }

  chunks_reaching(area.grown(distance), @chunk_size, @reach)
}

fn add_inputs(edit plan: Plan, stages: [Outline], inputs: [Input], area: Area) {
  claim plan.size == old plan.size
  claim every id: ChunkId {
    is_planned(plan, id) == (is_planned(old plan, id) or is_read(stages, inputs, area, id))
  }

  for input in inputs {
    add_block(edit plan[input.stage], stages[input.stage].chunks_read(area, input.distance))
  }
}

// Blocks that lie inside others are dropped, or there would be one for each path between two
// stages.
fn add_block(edit blocks: List<Area>, block: Area) {
  claim every position: Point {
    blocks.any(each => each.has(position))
      == (block.has(position) or (old blocks).any(each => each.has(position)))
  }

  if blocks.any(other => other.covers(block)) { return }
  blocks.retain(other => not block.covers(other))
  blocks.push(block)
}
