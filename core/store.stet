// The chunks that are in memory. Each stays for as long as something holds it.

import ./plan { ChunkId, is_by_stage }

pub type Store<T: Owned> { chunks: Map<ChunkId, Loaded<T>> }
  claim every _, loaded in @chunks { loaded.holds > 0 }

type Loaded<T: Owned> { content: Frozen<T>, holds: Size }

pub fn Store.new() -> Store<T> {
  claim every id: ChunkId { result.holds(id) == 0 }

  Store { chunks: Map() }
}

pub fn Store.size(self) -> Int { @chunks.size }

pub fn Store.get(self, id: ChunkId) -> Frozen<T>? { @chunks.get(id)?.content }

// Adds a hold to a chunk, or returns false if it isn't in memory.
pub fn Store.hold(edit self, id: ChunkId) -> Bool {
  claim result == (@get(id) is not none)
  claim every other: ChunkId { identical(@get(other), (old self).get(other)) }
  claim every other: ChunkId {
    @holds(other) == (old self).holds(other) + if result and other == id { 1 } else { 0 }
  }

  edit loaded = @chunks.get(id) else return false
  loaded.holds += 1
  true
}

// Adds a hold to each of these chunks that's in memory. Returns those, and then the others.
pub fn Store.hold_loaded(edit self, ids: [ChunkId]) -> (List<ChunkId>, List<ChunkId>) {
  claim every id: ChunkId { identical(@get(id), (old self).get(id)) }
  claim every id: ChunkId { @holds(id) == (old self).holds(id) + result.0.count_of(id) }
  claim every id: ChunkId {
    result.0.count_of(id) == if @get(id) is none { 0 } else { ids.count_of(id) }
  }

  claim every id: ChunkId {
    result.1.count_of(id) == if @get(id) is none { ids.count_of(id) } else { 0 }
  }

  claim if is_by_stage(ids) { is_by_stage(result.1) }

  var held = List<ChunkId>(), missing = List<ChunkId>()
  for done, id in ids {
    invariant every each: ChunkId {
      held.count_of(each) == if @get(each) is none { 0 } else { ids[..done].count_of(each) }
    }

    invariant every each: ChunkId {
      missing.count_of(each) == if @get(each) is none { ids[..done].count_of(each) } else { 0 }
    }

    if @hold(id) { held.push(id) } else { missing.push(id) }
  }

  (held, missing)
}

// Adds a chunk that isn't in memory, with one hold.
pub fn Store.add(edit self, id: ChunkId, take content: T) {
  claim @get(id) is some(added) and identical(added.value, content)
  claim every other: ChunkId { other == id or identical(@get(other), (old self).get(other)) }
  claim every other: ChunkId {
    @holds(other) == if other == id { 1 } else { (old self).holds(other) }
  }

  @chunks[id] = Loaded { content: Frozen.of(content), holds: 1 }
}

// Takes a hold off each of these chunks, and releases those that are left with none.
pub fn Store.let_go(edit self, ids: [ChunkId]) {
  claim every id: ChunkId { @holds(id) == (old self).holds(id) - ids.count_of(id) }
  claim every id: ChunkId { @get(id) is none or identical(@get(id), (old self).get(id)) }

  for done, id in ids {
    invariant every _, loaded in @chunks { loaded.holds > 0 }
    invariant every each: ChunkId {
      (@chunks.get(each)?.holds else 0) == (old self).holds(each) - ids[..done].count_of(each)
    }

    edit loaded = @chunks[id]
    if loaded.holds == 1 { @chunks.swap_remove(id) } else { loaded.holds -= 1 }
  }
}

// Returns the chunks that have a use, and takes a hold off each of the others.
pub fn Store.let_go_unless(
  edit self,
  ids: [ChunkId],
  has_use: fn(ChunkId) -> Bool,
) -> List<ChunkId> {
  claim every id: ChunkId {
    result.count_of(id) == if has_use(id) { ids.count_of(id) } else { 0 }
  }

  claim every id: ChunkId {
    @holds(id) == (old self).holds(id) - ids.count_of(id) + result.count_of(id)
  }

  claim every id: ChunkId { @get(id) is none or identical(@get(id), (old self).get(id)) }

  var kept = List<ChunkId>()
  for done, id in ids {
    // Each chunk so far has either lost a hold or been kept.
    invariant every each: ChunkId {
      @holds(each) == (old self).holds(each) - ids[..done].count_of(each) + kept.count_of(each)
    }

    if has_use(id) { kept.push(id) } else { @let_go([id]) }
  }

  kept
}

pub spec fn Store.ids(self) -> [ChunkId] {
  claim result.size == @size() and result.all_distinct(id => id)
  claim every id: ChunkId { result.has(id) == (@get(id) is not none) }

  @chunks.keys()
}

pub spec fn Store.holds(self, id: ChunkId) -> Int {
  claim result >= 0 and (result > 0) == (@get(id) is not none)

  @chunks.get(id)?.holds else 0
}
