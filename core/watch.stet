// What one viewer reads, and which chunks it holds.

import ./layers { Read }
import ./plan { ChunkId, Input, Plan, chunks_in, has_chunk, is_planned }
import ./store { Store }

pub data Watch {
  reads: ProofOnly<List<Read>>,
  inputs: List<Input>,
  // What its last look needed. It has a hold on each of these chunks.
  plan: Plan = [],
  // What a look at its prepared area would need.
  prepared: Plan = [],
  // The chunks of that plan that weren't in memory when it last prepared, in the order to make
  // them.
  missing: List<ChunkId> = [],
  // It has another hold for each item here. A chunk that it both saw and prepared can be here
  // twice.
  kept: List<ChunkId> = [],
}

// Moves to a plan whose chunks have just been held. Of the rest, it keeps those that have a use.
pub fn Watch.move_to<T: Owned>(edit self, take plan: Plan, edit store: Store<T>) {
  var earlier = chunks_in(@plan)
  earlier.extend(@kept)
  @kept = store.let_go_unless(earlier, id => has_chunk(@prepared, id) and not has_chunk(plan, id))
  @plan = plan
}

// Changes the prepared area, before the holds on its chunks are added to `kept`. An empty plan
// cancels it.
pub fn Watch.prepare_for<T: Owned>(edit self, take plan: Plan, edit store: Store<T>) {
  store.let_go(@kept)
  @kept = []
  @prepared = plan
  @missing = []
}

pub spec fn Watch.holds(self, id: ChunkId) -> Bool { is_planned(@plan, id) or @kept.has(id) }

pub spec fn Watch.holds_on(self, id: ChunkId) -> Int {
  claim result >= 0 and (result > 0) == @holds(id)

  Int(is_planned(@plan, id)) + @kept.count_of(id)
}
