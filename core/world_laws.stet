// The rules of NOTES.md that are about a whole world, or that compare several calls. Each is proved
// for any world, whatever has been done to it.

part of world

// The chunks in memory are exactly those in some viewer's plan.
pub proof fn keeps_just_what_is_needed<Tile: Owned, Thing: Owned>(
  world: World<Tile, Thing>,
  id: ChunkId,
) {
  claim (world.store.get(id) is not none)
    == any _, watch in world.viewers { is_planned(watch.plan, id) }

  prove world.store.holds(id) == holds_by(world.viewers, id)
}

// Two worlds with the same layers give the same view of an area, whatever each has visited or
// released. The second may have more layers, which were added at any time.
pub fn history_is_ignored<Tile: Owned, Thing: Owned>(
  edit a: World<Tile, Thing>,
  in_a: Viewer,
  edit b: World<Tile, Thing>,
  in_b: Viewer,
  area: Area,
) -> ProofOnly<Bool> fails LookError {
  proved require a.stages.grows_into(b.stages)
  proved require a.viewers.get(in_a) is some(one)
    and b.viewers.get(in_b) is some(other)
    and one.reads == other.reads

  claim if succeeds { result }

  (seen_in_a, seen_in_b) = (a.look(in_a, area), b.look(in_b, area))
  spec inputs = a.viewers[in_a].inputs
  prove b.stages.declares(inputs, a.viewers[in_a].reads)
  prove inputs == b.viewers[in_b].inputs
  proof a.stages.still_shows(b.stages, a.stages.all.size, inputs, seen_in_a)
  proof b.stages.one_view(a.stages.all.size, inputs, seen_in_a, seen_in_b)
  proof_only(identical(seen_in_a, seen_in_b))
}

// A chunk's seeds depend only on the world's seed, its layer's name and its position. They don't
// depend on the other layers, or on its own layer's settings.
pub proof fn seeds_ignore_the_rest<Tile: Owned, Thing: Owned>(
  a: World<Tile, Thing>,
  in_a: Size,
  b: World<Tile, Thing>,
  in_b: Size,
  position: Point,
  point: Point,
) {
  require in_a < a.stages.all.size, in_b < b.stages.all.size
  require a.seed == b.seed, a.stages.all[in_a].layer == b.stages.all[in_b].layer

  claim if a.stages.chunk(ChunkId { stage: in_a, position }) returns one
      and b.stages.chunk(ChunkId { stage: in_b, position }) returns other {
    one.seed == other.seed and one.seed_at(point) == other.seed_at(point)
  }
}
