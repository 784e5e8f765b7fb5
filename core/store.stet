// The chunks that are in memory. Each stays for as long as something holds it.

import ./plan { ChunkId }

pub type Store<T: Owned> { chunks: Map<ChunkId, Loaded<T>> }

type Loaded<T: Owned> { content: Frozen<T>, holds: Size }

pub fn Store.new() -> Store<T> { Store { chunks: Map() } }

pub fn Store.size(self) -> Int { @chunks.size }

pub fn Store.get(self, id: ChunkId) -> Frozen<T>? { @chunks.get(id)?.content }

// Adds a hold to a chunk, or returns false if it isn't in memory.
pub fn Store.hold(edit self, id: ChunkId) -> Bool {
  edit loaded = @chunks.get(id) else return false
  loaded.holds += 1
  true
}

// Adds a chunk that isn't in memory, with one hold.
pub fn Store.add(edit self, id: ChunkId, take content: T) {
  @chunks[id] = Loaded { content: Frozen.of(content), holds: 1 }
}

// Takes a hold off each of these chunks, and releases those that are left with none.
pub fn Store.let_go(edit self, ids: [ChunkId]) {
  for id in ids {
    edit loaded = @chunks[id]
    if loaded.holds == 1 { @chunks.swap_remove(id) } else { loaded.holds -= 1 }
  }
}
