// Takes hold of the chunks that a viewer wants, and makes those that aren't in memory.

import ./content { Content }
import ./plan { ChunkId, Plan, chunks_in, has_own_sources, is_by_stage, is_made_from, is_planned }
import ./problem { LookError }
import ./stages { Stages }
import ./store { Store }

// How many chunks one call may make.
pub type Budget = Int where it >= 0

// Holds each of a plan's chunks, and makes all those that are missing.
pub fn hold_all<Tile: Owned, Thing: Owned>(
  stages: Stages<Tile, Thing>,
  plan: Plan,
  edit store: Store<Content<Tile, Thing>>,
  edit chunks_made: Int,
) fails LookError {
  spec has_sources = stages.are_sound(old store) and has_own_sources(plan, stages.outlines)

  claim if has_sources { stages.are_sound(store) }
  claim if has_sources {
    succeeds == every id: ChunkId {
      if is_planned(plan, id) { stages.can_make(id) }
    }
  }

  claim every id: ChunkId {
    store.holds(id) == (old store).holds(id) + Int(succeeds and is_planned(plan, id))
  }

  claim if every id: ChunkId {
    if is_planned(plan, id) { (old store).get(id) is not none }
  } {
    succeeds and chunks_made == old chunks_made and Stages.make never called
  }

  needed = chunks_in(plan)

  // A budget that would cover every chunk never runs out.
  _ = hold_in_order(stages, needed, needed.size, edit store, edit chunks_made)
}

// Holds the chunks that are in memory, and as many others as the budget lets it make. Returns
// those, and then the rest.
pub fn hold_on_budget<Tile: Owned, Thing: Owned>(
  stages: Stages<Tile, Thing>,
  wanted: [ChunkId],
  budget: Budget,
  edit store: Store<Content<Tile, Thing>>,
  edit chunks_made: Int,
) -> (List<ChunkId>, List<ChunkId>) fails LookError {
  spec has_sources = stages.are_sound(old store) and has_sources_first(stages, wanted, old store)

  claim if has_sources { stages.are_sound(store) }
  claim if fails { fails :chunk_failed(_, _, _) }
  claim if has_sources and fails {
    any id in wanted { not stages.can_make(id) }
  }

  claim every id: ChunkId {
    store.holds(id) == (old store).holds(id) + if succeeds { result.0.count_of(id) } else { 0 }
  }

  claim if succeeds {
    every id: ChunkId {
      result.0.count_of(id) == (if store.get(id) is none { 0 } else { wanted.count_of(id) })
        and result.1.count_of(id) == (if store.get(id) is none { wanted.count_of(id) } else { 0 })
        and result.0.has(id) == (wanted.has(id) and store.get(id) is not none)
    }
  }

  claim if every id in wanted { (old store).get(id) is not none } { chunks_made == old chunks_made }
  claim if succeeds and is_by_stage(wanted) { is_by_stage(result.1) }
  claim 0 <= chunks_made - old chunks_made <= budget
  claim if succeeds and not result.1.is_empty() { chunks_made == old chunks_made + budget }

  reached = hold_in_order(stages, wanted, budget, edit store, edit chunks_made)
  (loaded, missing) = store.hold_loaded(wanted[reached..])
  prove every id: ChunkId {
    wanted.count_of(id) == wanted[..reached].count_of(id) + wanted[reached..].count_of(id)
  }

  prove if not missing.is_empty() { missing.count_of(missing[0]) > 0 }
  (wanted[..reached] + loaded, missing)
}

// Holds each chunk, and makes those that are missing, until it comes to one that the budget doesn't
// cover. Returns how many it held. If one fails, it lets go of them again. The order is fixed by
// the plan, so the same chunk is the first to fail whatever was loaded before.
fn hold_in_order<Tile: Owned, Thing: Owned>(
  stages: Stages<Tile, Thing>,
  needed: [ChunkId],
  budget: Budget,
  edit store: Store<Content<Tile, Thing>>,
  edit chunks_made: Int,
) -> Size fails LookError {
  spec has_sources = stages.are_sound(old store) and has_sources_first(stages, needed, old store)

  claim if has_sources { stages.are_sound(store) }
  claim if fails { fails :chunk_failed(_, _, _) }
  claim if has_sources and fails {
    any id in needed { not stages.can_make(id) }
  }

  claim every id: ChunkId {
    store.holds(id)
      == (old store).holds(id) + if succeeds { needed[..result].count_of(id) } else { 0 }
  }

  claim Stages.make.calls.size <= budget
  claim 0 <= chunks_made - old chunks_made <= budget
  claim if succeeds {
    result == needed.size
      or (result < needed.size and budget <= result and chunks_made == old chunks_made + budget)
  }

  claim if every id in needed { (old store).get(id) is not none } {
    succeeds and chunks_made == old chunks_made and Stages.make never called
  }

  var made = 0
  for at, id in needed {
    invariant 0 <= made <= min(at, budget) and chunks_made == old chunks_made + made
    invariant every each: ChunkId {
      store.holds(each) == (old store).holds(each) + needed[..at].count_of(each)
    }

    if store.hold(id) { continue }
    if made == budget { return at }
    content = stages.make(id, store) catch problem {
      store.let_go(needed[..at])
      fail LookError.chunk_failed(stages.all[id.stage].layer, id.position, problem)
    }

    store.add(id, content)
    chunks_made += 1
    made += 1
  }

  needed.size
}

// Whether each chunk comes after all those that it's made from, unless they're in memory.
pub spec fn has_sources_first<Tile: Owned, Thing: Owned>(
  stages: Stages<Tile, Thing>,
  ids: [ChunkId],
  store: Store<Content<Tile, Thing>>,
) -> Bool {
  every at, id in ids {
    every source: ChunkId {
      if is_made_from(stages.outlines, id, source) {
        ids[..at].has(source) or store.get(source) is not none
      }
    }
  }
}
