// The terms that a world's claims use, and the steps in the proofs of `look` and `prepare`.

part of world

// This is true of a new world, and every method keeps it true.
spec fn World.is_sound(self) -> Bool { @stages.are_sound(@store) }

// Whether a viewer's prepared area lacks nothing, and has all that a look at this area would need.
spec fn World.is_ready(self, viewer: Viewer, area: Area) -> Bool {
  @viewers.get(viewer) is some(watch)
    and watch.missing.is_empty()
    and suffices(watch.prepared, @stages.outlines, watch.inputs, area)
}

// How many holds the viewers have on a chunk.
spec fn holds_by(viewers: Map<Viewer, Watch>, id: ChunkId) -> Int {
  claim result >= 0
  claim (result > 0) == any _, watch in viewers { watch.holds(id) }
  claim every _, watch in viewers { watch.holds_on(id) <= result }

  viewers.values().sum(watch => watch.holds_on(id))
}

// A plan that's part of a ready area is within the limit, and all of it is in memory.
proof fn World.has_loaded_part(self, viewer: Viewer, plan: Plan) {
  require @viewers.has(viewer), @viewers[viewer].missing.is_empty()
  require is_part_of(plan, @viewers[viewer].prepared), plan.size <= 1 << 56

  claim need_of(plan) <= @chunk_limit
  claim every id: ChunkId {
    if is_planned(plan, id) { @store.get(id) is not none }
  }

  a_part_needs_no_more(plan, @viewers[viewer].prepared)
}

// Whether a list has a plan's chunks, once each and in order, though it may leave out any that the
// viewer holds. A new plan's own list does, and so does what was missing from it last time.
spec fn lists_the_rest(wanted: [ChunkId], plan: Plan, watch: Watch) -> Bool {
  is_by_stage(wanted)
    and every id: ChunkId { wanted.count_of(id) <= Int(is_planned(plan, id)) }
    and every id: ChunkId {
      if is_planned(plan, id) { wanted.has(id) or watch.holds(id) }
    }
}

spec fn has_all_held<T: Owned>(store: Store<T>, watch: Watch) -> Bool {
  every id: ChunkId {
    if watch.holds(id) { store.get(id) is not none }
  }
}

// Each source of a wanted chunk is either wanted before it, or held already.
proof fn sources_come_first<Tile: Owned, Thing: Owned>(
  stages: Stages<Tile, Thing>,
  store: Store<Content<Tile, Thing>>,
  watch: Watch,
  plan: Plan,
  wanted: [ChunkId],
) {
  require has_own_sources(plan, stages.outlines)
  require lists_the_rest(wanted, plan, watch), has_all_held(store, watch)

  claim has_sources_first(stages, wanted, store)
  claim every id in wanted { is_planned(plan, id) }
}

// Whatever wasn't wanted was held already, so the plan lacks just the wanted chunks that are
// missing.
proof fn counts_what_is_missing<T: Owned>(
  store: Store<T>,
  watch: Watch,
  plan: Plan,
  wanted: [ChunkId],
  missing: [ChunkId],
) {
  require lists_the_rest(wanted, plan, watch), has_all_held(store, watch)
  require every id: ChunkId {
    missing.count_of(id) == if store.get(id) is none { wanted.count_of(id) } else { 0 }
  }

  claim every id: ChunkId {
    missing.count_of(id) == Int(is_planned(plan, id) and store.get(id) is none)
  }

  claim missing.is_empty() or (is_planned(plan, missing[0]) and store.get(missing[0]) is none)
}
