// The rules of NOTES.md that are about a whole world, or that compare several calls. Each is proved
// for any world, whatever has been done to it.

part of world

// The chunks in memory are exactly those in some viewer's plan.
pub proof fn keeps_just_what_is_needed<Tile: Owned, Thing: Owned>(
  world: World<Tile, Thing>,
  id: ChunkId,
) {
  claim (world.store.get(id) is not none)
    == any _, watch in world.viewers { is_planned(watch.plan, id) }

  prove world.store.holds(id) == holds_by(world.viewers, id)
}

// Two worlds with the same layers give the same view of an area, whatever each has visited or
// released. The second may have more layers, which were added at any time.
pub fn history_is_ignored<Tile: Owned, Thing: Owned>(
  edit a: World<Tile, Thing>,
  in_a: Viewer,
  edit b: World<Tile, Thing>,
  in_b: Viewer,
  area: Area,
) -> ProofOnly<Bool> fails LookError {
  proved require a.stages.is_start_of(b.stages)
  proved require a.viewers.get(in_a)?.inputs == b.viewers.get(in_b)?.inputs

  claim if succeeds { result }

  (seen_in_a, seen_in_b) = (a.look(in_a, area), b.look(in_b, area))
  spec inputs = a.viewers[in_a].inputs
  proof a.stages.still_shows(b.stages, a.stages.all.size, inputs, seen_in_a)
  proof b.stages.one_view(a.stages.all.size, inputs, seen_in_a, seen_in_b)
  proof_only(identical(seen_in_a, seen_in_b))
}
