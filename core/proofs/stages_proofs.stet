// What a chunk should hold, and why there's only one answer. What's right is defined without a
// store or a viewer, so it can't depend on what has been visited or released.

part of stages

// Whether this is what a chunk's job makes of some view whose chunks are all right in their turn,
// as `unfold_right` shows. It can't be defined that way, since the prover refuses a recursion
// inside an `any` once a user's tile or feature type holds its own kind.
pub spec fn Stages.is_right(self, id: ChunkId, content: Content<Tile, Thing>) -> Bool {
  opaque

  claim if result { @fits(id, content) }

  any lineage: Lineage<Tile, Thing> { @explains(lineage) and lineage.has(id, content) }
}

pub spec fn Stages.can_make(self, id: ChunkId) -> Bool {
  any content: Content<Tile, Thing> { @is_right(id, content) }
}

// Whether a view has just these inputs, and the right content in each of its chunks.
pub spec fn Stages.shows(self, inputs: [Input], view: View<Tile, Thing>) -> Bool {
  @frames(inputs, view) and every i, input in inputs { @is_filled(input.stage, view.windows[i]) }
}

pub spec fn Stages.is_filled(self, stage: Size, window: Window<Tile, Thing>) -> Bool {
  every position: Point {
    if window.chunks.cell(position) is some(content) {
      @is_right(ChunkId { stage, position }, content.value)
    }
  }
}

spec fn Stages.frames(self, inputs: [Input], view: View<Tile, Thing>) -> Bool {
  view.is_sound()
    and view.windows.size == inputs.size
    and every i, input in inputs { @is_window_on(input, view.windows[i]) }
}

spec fn Stages.makes(
  self,
  id: ChunkId,
  earlier: View<Tile, Thing>,
  content: Content<Tile, Thing>,
) -> Bool {
  id.stage < @all.size
    and is_square(earlier.area, id.position, @outlines[id.stage].chunk_size)
    and @frames(@outlines[id.stage].inputs, earlier)
    and yields(@all[id.stage], @outlines[id.stage], id.position, earlier, content)
}

spec fn yields<Tile: Owned, Thing: Owned>(
  stage: Stage<Tile, Thing>,
  outline: Outline,
  position: Point,
  earlier: View<Tile, Thing>,
  content: Content<Tile, Thing>,
) -> Bool {
  opaque

  any chunk: Chunk {
    chunk_at(position, outline.chunk_size, stage.seed) returns _
      and identical(chunk, chunk_at(position, outline.chunk_size, stage.seed))
      and stage.job.run(chunk, outline, earlier) returns _
      and identical(stage.job.run(chunk, outline, earlier), content)
  }
}

// Whether these stages are the first of the others.
pub spec fn Stages.is_start_of(self, other: Stages<Tile, Thing>) -> Bool {
  @all.size <= other.all.size and every i in 0..@all.size {
    identical(@all[i], other.all[i]) and identical(@outlines[i], other.outlines[i])
  }
}

// Whether the others are these with more layers added, which have new names.
pub spec fn Stages.grows_into(self, other: Stages<Tile, Thing>) -> Bool {
  @is_start_of(other) and every i in @all.size..other.all.size {
    every stage in @all { stage.layer != other.all[i].layer }
  }
}

// Adding layers never changes what's right for the earlier ones.
pub proof fn Stages.stays_right(
  self,
  later: Stages<Tile, Thing>,
  id: ChunkId,
  content: Content<Tile, Thing>,
) {
  require @is_start_of(later), @is_right(id, content)
  decreases (id.stage, 1)

  claim later.is_right(id, content)

  // The view that it was made from serves for the later stages too.
  @unfold_right(id, content)
  later.unfold_right(id, content)
  inputs = @outlines[id.stage].inputs
  prove every earlier: View<Tile, Thing> {
    if @makes(id, earlier, content) and @shows(inputs, earlier) {
      later.makes(id, earlier, content) and later.shows(inputs, earlier)
    }
  } by {
    @still_shows(later, id.stage, inputs, earlier)
  }
}

// The same goes for a view, whose inputs are among the first `count` stages.
pub proof fn Stages.still_shows(
  self,
  later: Stages<Tile, Thing>,
  count: Size,
  inputs: [Input],
  view: View<Tile, Thing>,
) {
  require every input in inputs { input.stage < count }
  require @is_start_of(later), @shows(inputs, view)
  decreases (count, 0)

  claim later.shows(inputs, view)

  prove every i in 0..inputs.size { later.is_filled(inputs[i].stage, view.windows[i]) } by {
    prove every position: Point {
      if view.windows[i].chunks.cell(position) is some(source) {
        later.is_right(ChunkId { stage: inputs[i].stage, position }, source.value)
      }
    } by {
      if view.windows[i].chunks.cell(position) is some(source) {
        @stays_right(later, ChunkId { stage: inputs[i].stage, position }, source.value)
      }
    }
  }
}

// So it goes for all that's in a store.
pub proof fn Stages.stay_sound(
  self,
  later: Stages<Tile, Thing>,
  store: Store<Content<Tile, Thing>>,
) {
  require @is_start_of(later), @are_sound(store)

  claim later.are_sound(store) by {
    prove every id: ChunkId {
      if store.get(id) is some(content) { later.is_right(id, content.value) }
    } by {
      if store.get(id) is some(content) { @stays_right(later, id, content.value) }
    }
  }
}

// A chunk has only one right content, since its job is given the same view each time.
pub proof fn Stages.one_content(
  self,
  id: ChunkId,
  a: Content<Tile, Thing>,
  b: Content<Tile, Thing>,
) {
  require @is_right(id, a), @is_right(id, b)
  decreases (id.stage, 1)

  claim identical(a, b)

  // Each was made from some view, and the two views turn out to be the same.
  @unfold_right(id, a)
  @unfold_right(id, b)
  inputs = @outlines[id.stage].inputs
  prove every for_a: View<Tile, Thing> {
    if @makes(id, for_a, a) and @shows(inputs, for_a) { identical(a, b) }
  } by {
    prove every for_b: View<Tile, Thing> {
      if @makes(id, for_b, b) and @shows(inputs, for_b) { identical(a, b) }
    } by {
      @one_view(id.stage, inputs, for_a, for_b)
    }
  }
}

// If a chunk's job fails once, it would fail after any other history too.
proof fn Stages.never_made(self, id: ChunkId, earlier: View<Tile, Thing>) {
  require id.stage < @all.size, is_square(earlier.area, id.position, @outlines[id.stage].chunk_size)
  require @shows(@outlines[id.stage].inputs, earlier)
  require every content: Content<Tile, Thing> {
    not yields(@all[id.stage], @outlines[id.stage], id.position, earlier, content)
  }

  claim not @can_make(id)

  inputs = @outlines[id.stage].inputs
  prove every content: Content<Tile, Thing> { not @is_right(id, content) } by {
    @unfold_right(id, content)
    prove every other: View<Tile, Thing> {
      not (@makes(id, other, content) and @shows(inputs, other))
    } by {
      @one_view(id.stage, inputs, earlier, other)
    }
  }
}

// There's only one right view of an area. Its inputs are among the first `count` stages.
pub proof fn Stages.one_view(
  self,
  count: Size,
  inputs: [Input],
  a: View<Tile, Thing>,
  b: View<Tile, Thing>,
) {
  require every input in inputs { input.stage < count }
  require a.area == b.area, @shows(inputs, a), @shows(inputs, b)
  decreases (count, 0)

  claim identical(a, b)

  prove every i in 0..inputs.size { identical(a.windows[i], b.windows[i]) } by {
    (in_a, in_b) = (a.windows[i].chunks, b.windows[i].chunks)
    prove in_a.area.covers(in_b.area) and in_b.area.covers(in_a.area)
    prove every position: Point { identical(in_a.cell(position), in_b.cell(position)) } by {
      if in_a.cell(position) is some(x) and in_b.cell(position) is some(y) {
        @one_content(ChunkId { stage: inputs[i].stage, position }, x.value, y.value)
      }
    }

    same_cells(in_a, in_b)
  }
}

// A view of some inputs can be read just as far as they were declared.
pub proof fn Stages.gives_declared(self, inputs: [Input], reads: [Read], view: View<Tile, Thing>) {
  require @declares(inputs, reads), @frames(inputs, view)

  claim view.allows_just(reads)
}
