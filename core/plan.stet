// Works out which chunks an area depends on, without making any.

import ./geometry { Area, ChunkSize, Distance, Point, edge, ground_of }
import ./view { chunks_reaching }

// A stage is one pass over the world's chunks. This is all that planning has to know of one.
pub data Outline { chunk_size: ChunkSize, reach: Distance, inputs: List<Input> }

// A read of an earlier stage, by its index.
pub data Input { stage: Size, distance: Distance }

pub data ChunkId { stage: Size, position: Point }

// For each stage, the positions of the chunks that are needed. A stage that's read by several
// others may have several blocks of them, which can overlap.
pub type Plan = List<List<Area>>

const whole_world = Area { left: -edge, top: -edge, right: edge - 1, bottom: edge - 1 }

// Returns none if the area, or a chunk that it depends on, goes past the edge of the world.
pub fn plan_for(stages: [Outline], inputs: [Input], area: Area) -> Plan? {
  if not whole_world.covers(area) { return none }
  var plan = List.filled(stages.size, List<Area>())
  add_inputs(edit plan, stages, inputs, area)

  // A stage is only read by later ones, so its blocks are complete by the time that this gets to
  // it.
  for index, stage in reverse stages {
    for block in copy plan[index] {
      ground = ground_of(block, stage.chunk_size)
      if not whole_world.covers(ground) { return none }
      add_inputs(edit plan, stages, stage.inputs, ground)
    }
  }

  plan
}

// Lists a chunk once for each block that has it, with a chunk's inputs ahead of it.
pub fn chunks_in(plan: Plan) -> List<ChunkId> {
  var ids = List<ChunkId>()
  for stage, blocks in plan {
    for block in blocks {
      block.each(position => ids.push(ChunkId { stage, position }))
    }
  }

  ids
}

// Returns the positions of a stage's chunks that are needed to read it around an area.
pub fn Outline.chunks_read(self, area: Area, distance: Distance) -> Area {
  chunks_reaching(area.grown(distance), @chunk_size, @reach)
}

fn add_inputs(edit plan: Plan, stages: [Outline], inputs: [Input], area: Area) {
  for input in inputs {
    add_block(edit plan[input.stage], stages[input.stage].chunks_read(area, input.distance))
  }
}

// Blocks that lie inside others are dropped, or there would be one for each path between two
// stages.
fn add_block(edit blocks: List<Area>, block: Area) {
  if blocks.any(other => other.covers(block)) { return }
  blocks.retain(other => not block.covers(other))
  blocks.push(block)
}
