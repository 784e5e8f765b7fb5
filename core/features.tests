import ./chunk { chunk_at }

// This covers (-10, 0) to (-1, 9).
fn west_chunk() -> Chunk { chunk_at(Point { x: -1, y: 0 }, 10, 0) }

fn hut(x: Int, y: Int, radius: Distance) -> Feature<Text> {
  anchor = Point { x, y }
  Feature { anchor, area: Area.around(anchor, radius), thing: "hut" }
}

test "each feature gets its owner's position, and an index and a seed of its own" {
  [first, second] = place(west_chunk(), 2, [hut(-1, 9, 2), hut(-1, 9, 2)]) else panic("two huts")
  expect first.id == FeatureId { owner: Point { x: -1, y: 0 }, index: 0 } and first.thing == "hut"
  expect second.id.index == 1 and first.seed != second.seed
}

test "a chunk can't place a feature that's anchored in its neighbor" {
  expect place(west_chunk(), 5, [hut(-1, 0, 0), hut(0, 0, 0)]) fails :not_owner(_, _)
}

test "a feature can't stick out further than the reach" {
  expect place(west_chunk(), 2, [hut(-1, 5, 3)]) fails :beyond_reach(_, _)
}
