// What one viewer reads, and which chunks it holds.

import ./geometry { Area, Distance }
import ./layers { Read }
import ./plan {
  ChunkId, Input, Outline, Plan, chunks_in, has_chunk, is_by_stage, is_planned, plan_up_to_edge,
}
import ./store { Store }

pub data Watch {
  reads: ProofOnly<List<Read>>,
  inputs: List<Input>,
  margin: Distance,
  // What its last look needed. It has a hold on each of these chunks.
  looked: Plan = [],
  // What that look would have needed if it were grown by the margin. With no margin, it's empty.
  nearby: Plan = [],
  // What a look at its prepared area would need.
  prepared: Plan = [],
  // The chunks of that plan that weren't in memory when it last prepared, in the order to make
  // them.
  missing: List<ChunkId> = [],
  // It has another hold for each item here. A chunk that it both saw and prepared can be here
  // twice.
  kept: List<ChunkId> = [],
}

// Returns what a look at an area would need if it were grown by the margin, or nothing if there's
// no margin.
pub fn Watch.plan_margin(self, stages: [Outline], area: Area) -> Plan {
  if @margin == 0 { [] } else { plan_up_to_edge(stages, @inputs, area.grown(@margin)) }
}

// Moves to a plan whose chunks have just been held. Of the rest, it keeps those that have a use.
pub fn Watch.move_to<T: Owned>(
  edit self,
  take plan: Plan,
  take nearby: Plan,
  edit store: Store<T>,
) {
  claim identical(self, Watch { ..old self, looked: old plan, nearby: old nearby, kept: @kept })
  claim every id: ChunkId {
    @kept.has(id) == ((old self).holds(id) and @has_use_for(id) and not is_planned(@looked, id))
  }

  claim every id: ChunkId {
    store.holds(id) == (old store).holds(id) - (old self).holds_on(id) + @kept.count_of(id)
  }

  claim every id: ChunkId {
    store.get(id) is none or identical(store.get(id), (old store).get(id))
  }

  var earlier = chunks_in(@looked)
  earlier.extend(@kept)

  // With no margin and nothing prepared, none of them has a use. The other branch would find that
  // too, but it asks about each chunk, which slows down the plainest kind of walk.
  if nearby.is_empty() and @prepared.is_empty() {
    store.let_go(earlier)
    @kept = []
  } else {
    @kept = store.let_go_unless(
      earlier,
      id => (has_chunk(nearby, id) or has_chunk(@prepared, id)) and not has_chunk(plan, id),
    )
  }

  @looked = plan
  @nearby = nearby
}

// Changes the prepared area, or cancels it if the plan is empty. The plan's own chunks have just
// been held again, so their earlier holds go too, or they would pile up.
pub fn Watch.prepare_for<T: Owned>(edit self, take plan: Plan, edit store: Store<T>) {
  claim identical(self, Watch { ..old self, prepared: old plan, missing: [], kept: @kept })
  claim every id: ChunkId {
    @kept.has(id)
      == ((old @kept).has(id) and is_planned(@nearby, id) and not is_planned(@prepared, id))
  }

  claim every id: ChunkId {
    store.holds(id) == (old store).holds(id) - (old @kept).count_of(id) + @kept.count_of(id)
  }

  claim every id: ChunkId {
    store.get(id) is none or identical(store.get(id), (old store).get(id))
  }

  @kept = store.let_go_unless(@kept, id => has_chunk(@nearby, id) and not has_chunk(plan, id))
  @prepared = plan
  @missing = []
}

// Notes which chunks of the prepared area have just been held, and which are still missing.
pub fn Watch.record_progress(edit self, take held: List<ChunkId>, take missing: List<ChunkId>) {
  claim identical(self, Watch { ..old self, missing: old missing, kept: @kept })
  claim every id: ChunkId {
    @holds_on(id) == (old self).holds_on(id) + (old held).count_of(id)
  }

  claim every id: ChunkId { @kept.has(id) == ((old @kept).has(id) or (old held).has(id)) }

  @kept.append(held)
  @missing = missing
}

pub spec fn Watch.holds(self, id: ChunkId) -> Bool { is_planned(@looked, id) or @kept.has(id) }

pub spec fn Watch.holds_on(self, id: ChunkId) -> Int {
  claim result >= 0 and (result > 0) == @holds(id)

  Int(is_planned(@looked, id)) + @kept.count_of(id)
}

// Whether its look, its margin or its prepared area has a use for a chunk.
pub spec fn Watch.has_use_for(self, id: ChunkId) -> Bool {
  is_planned(@looked, id) or is_planned(@nearby, id) or is_planned(@prepared, id)
}

// Whether it keeps nothing that it has no use for, and knows what its prepared area lacks.
pub spec fn Watch.is_tidy(self) -> Bool {
  (@margin > 0 or @nearby.is_empty())
    and every id: ChunkId {
      if @kept.has(id) { is_planned(@nearby, id) or is_planned(@prepared, id) }
    }
    and every id: ChunkId {
      if is_planned(@prepared, id) { @holds(id) or @missing.has(id) }
    }
    and every id: ChunkId { @missing.count_of(id) <= Int(is_planned(@prepared, id)) }
    and is_by_stage(@missing)
}
