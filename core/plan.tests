fn stage(chunk_size: ChunkSize, reads: [(Size, Distance)], reach: Distance = 0) -> Outline {
  Outline { chunk_size, reach, inputs: reads.map(((stage, distance)) => Input { stage, distance }) }
}

fn plan_of_last(stages: [Outline], area: Area) -> Plan? {
  plan_for(stages, [Input { stage: stages.size - 1, distance: 0 }], area)
}

test "each stage is needed around the whole chunks of the one that reads it" {
  plan = try plan_of_last([stage(4, []), stage(7, []), stage(10, [(0, 3)])], Area(5, 5, 1, 1))
  expect plan[2] == [Area(0, 0, 1, 1)] and plan[1].is_empty()
  expect plan[0] == [Area { left: -1, top: -1, right: 3, bottom: 3 }]
}

test "chunks whose features can reach the area are needed too" {
  expect plan_of_last([stage(10, [], reach: 2)], Area(1, 2, 7, 6)) == [[Area(-1, 0, 2, 1)]]
}

test "a wide need and a tall one don't add the corners between them" {
  stages = [stage(1, []), stage(4, [(0, 0)]), stage(6, [(0, 0)])]
  inputs = [Input { stage: 1, distance: 0 }, Input { stage: 2, distance: 0 }]
  plan = try plan_for(stages, inputs, Area(4, 6, 1, 1))
  expect plan[0] == [Area(0, 6, 6, 6), Area(4, 4, 4, 4)]
}

test "sixty stages that each read all earlier ones are planned at once" {
  stages = List.filled_by(60, n => stage(3 + n % 7, List.filled_by(n, i => (i, (i + n) % 4))))
  expect (try plan_of_last(stages, Area(0, 0, 9, 9))).all(blocks => 1 <= blocks.size <= 10)
}

test "a plan stops at the edge of the world, however large the numbers are" {
  expect plan_of_last([stage(16, [])], Area(edge - 1, -edge, 1, 1)) is not none
  expect plan_of_last([stage(16, [])], Area(edge, 0, 1, 1)) is none
  expect plan_of_last([stage(16, []), stage(16, [(0, 1)])], Area(0, -edge, 1, 1)) is none
  huge = [stage(1 << 60, [], reach: 1 << 60), stage(1 << 60, [(0, 1 << 60)])]
  expect plan_of_last(huge, Area(each(edge - 1, -edge, Int.max_value()), 0, 1, 1)) is none
}

test "where two blocks cross, their chunk is listed once, with the first of them" {
  ids = chunks_in([[Area(-1, 0, 3, 1), Area(0, -1, 1, 3)]])
  expect ids.map(id => (id.position.x, id.position.y)) == [(-1, 0), (0, 0), (1, 0), (0, -1), (0, 1)]
}

test "past the edge, a chunk that straddles it still has all of its sources planned" {
  // The last chunk of ten tiles starts two tiles inside the edge, and reads three tiles back.
  stages = [stage(1, []), stage(10, [(0, 3)])]
  plan = plan_up_to_edge(stages, [Input { stage: 1, distance: 0 }], Area(edge - 1, 0, 1000, 1))
  expect plan[0] == [Area(edge - 5, -3, 16, 16)]
}

test "planning up to the edge doesn't overflow, in twenty stages of the largest numbers" {
  (size, most) = (each(1, 3, (1 << 60) - 1, 1 << 60), 1 << 60)
  stages = List.filled_by(20, n => stage(size, List.filled_by(n, i => (i, most)), reach: most))
  plan = plan_up_to_edge(stages, [Input { stage: 19, distance: most }], whole_world.grown(most))
  expect plan.all(blocks => blocks is [block] and ground_of(block, size).covers(whole_world))
}
