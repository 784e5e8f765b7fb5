import ./plan { Input, Outline, plan_for }

fn needs_just(plan: Plan, need: ChunkLimit) -> Bool {
  needs_more_than(plan, need - 1) and not needs_more_than(plan, need)
}

test "where a wide block and a tall one cross, their chunks count once" {
  cross = [Area(-2, 0, 5, 1), Area(0, -2, 1, 5)]
  expect needs_just([copy cross, [], copy cross], 18)
}

test "a reach of 1,024 in chunks of 16 needs 164,866 chunks to settle one" {
  proposals = Outline { chunk_size: 16, reach: 1024, inputs: [] }
  survivors = Outline { ..proposals, inputs: [Input { stage: 0, distance: 1024 }] }
  plan = try plan_for([proposals, survivors], [Input { stage: 1, distance: 0 }], Area(0, 0, 16, 16))
  expect needs_just(plan, 164_866)
}

// Each block is wider and shorter than the one before, so none lies inside another.
test "a thousand vast blocks around one area are counted at once" {
  unit = 1_000_000
  blocks = List.filled_by(1000, n => Area(0, 0, (n + 1) * unit, (1000 - n) * unit))
  expect needs_just([blocks], 500_500 * unit * unit)
}
