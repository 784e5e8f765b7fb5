fn terrain_chunk(x: Int, y: Int) -> Chunk {
  chunk_at(Point { x, y }, 16, layer_seed(42, "terrain"))
}

// These numbers came from a separate implementation. If they change, so do the users' worlds.
test "seeds stay the same from one release to the next" {
  chunk = terrain_chunk(-3, 7)
  expect chunk.area == Area(-48, 112, 16, 16)
  expect chunk.seed == 0x4a1bf44a6acc640d
  expect chunk.seed_at(Point { x: -3, y: 7 }) == 0xb64f28644774adc2
}

test "seeds differ between worlds, layers and positions" {
  var seeds = Set<u64>()
  for world_seed in [u64(0), 1] {
    for name in ["", "terrain", "villages"] {
      Area(-10, -10, 20, 20).each(position => {
        chunk = chunk_at(position, 1, layer_seed(world_seed, name))
        seeds.add(chunk.seed)
        seeds.add(chunk.seed_at(position))
      })
    }
  }

  expect seeds.size == 2 * 3 * 400 * 2
}

test "a layer's chunks agree on the seed at a point" (point: Point) {
  expect terrain_chunk(0, 0).seed_at(point) == terrain_chunk(-9, 4).seed_at(point)
}
