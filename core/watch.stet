// What one viewer reads, and which chunks it holds.

import ./geometry { Distance }
import ./layers { Read }
import ./plan { ChunkId, Input, Plan, chunks_in, has_chunk, is_planned }
import ./store { Store }

pub data Watch {
  reads: ProofOnly<List<Read>>,
  inputs: List<Input>,
  margin: Distance,
  // What its last look needed. It has a hold on each of these chunks.
  plan: Plan = [],
  // What that look would have needed if it were grown by the margin. With no margin, it's empty.
  nearby: Plan = [],
  // What a look at its prepared area would need.
  prepared: Plan = [],
  // The chunks of that plan that weren't in memory when it last prepared, in the order to make
  // them.
  missing: List<ChunkId> = [],
  // It has another hold for each item here. A chunk that it both saw and prepared can be here
  // twice.
  kept: List<ChunkId> = [],
}

// Moves to a plan whose chunks have just been held. Of the rest, it keeps those that have a use.
pub fn Watch.move_to<T: Owned>(
  edit self,
  take plan: Plan,
  take nearby: Plan,
  edit store: Store<T>,
) {
  var earlier = chunks_in(@plan)
  earlier.extend(@kept)
  if nearby.is_empty() and @prepared.is_empty() {
    store.let_go(earlier)
    @kept = []
  } else {
    @kept = store.let_go_unless(
      earlier,
      id => (has_chunk(nearby, id) or has_chunk(@prepared, id)) and not has_chunk(plan, id),
    )
  }

  @plan = plan
  @nearby = nearby
}

// Changes the prepared area, or cancels it if the plan is empty. The plan's own chunks have just
// been held again, so their earlier holds go too, or they would pile up.
pub fn Watch.prepare_for<T: Owned>(edit self, take plan: Plan, edit store: Store<T>) {
  @kept = store.let_go_unless(@kept, id => has_chunk(@nearby, id) and not has_chunk(plan, id))
  @prepared = plan
  @missing = []
}

pub spec fn Watch.holds(self, id: ChunkId) -> Bool { is_planned(@plan, id) or @kept.has(id) }

pub spec fn Watch.holds_on(self, id: ChunkId) -> Int {
  claim result >= 0 and (result > 0) == @holds(id)

  Int(is_planned(@plan, id)) + @kept.count_of(id)
}
