// Why a chunk is right: it's one of some chunks that were each made from others among them.

part of stages

spec data Lineage<Tile: Owned, Thing: Owned> { chunks: List<(ChunkId, Content<Tile, Thing>)> }

spec fn Lineage.has(self, id: ChunkId, content: Content<Tile, Thing>) -> Bool {
  opaque

  @chunks.any(each => each.0 == id and identical(each.1, content))
}

spec fn Lineage.joined(self, other: Lineage<Tile, Thing>) -> Lineage<Tile, Thing> {
  opaque

  claim every id: ChunkId {
    every content: Content<Tile, Thing> {
      result.has(id, content) == (@has(id, content) or other.has(id, content))
    }
  }

  Lineage { chunks: @chunks + other.chunks }
}

// Whether it has the chunks of a window that come before (x, y).
spec fn Lineage.has_before(self, stage: Size, window: Window<Tile, Thing>, x: Int, y: Int) -> Bool {
  every position: Point {
    if window.chunks.cell(position) is some(source)
        and is_before(position, window.chunks.area, x, y) {
      @has(ChunkId { stage, position }, source.value)
    }
  }
}

// Whether it has every chunk of a view's first windows.
spec fn Lineage.has_windows(self, inputs: [Input], view: View<Tile, Thing>, count: Int) -> Bool {
  count <= min(inputs.size, view.windows.size) and every i in 0..count {
    every position: Point {
      if view.windows[i].chunks.cell(position) is some(source) {
        @has(ChunkId { stage: inputs[i].stage, position }, source.value)
      }
    }
  }
}

// Whether a chunk is what its job makes of some view of the lineage's chunks.
spec fn Stages.follows_from(
  self,
  lineage: Lineage<Tile, Thing>,
  id: ChunkId,
  content: Content<Tile, Thing>,
) -> Bool {
  @fits(id, content) and any earlier: View<Tile, Thing> {
    @makes(id, earlier, content)
      and lineage.has_windows(@outlines[id.stage].inputs, earlier, earlier.windows.size)
  }
}

// A stage only reads earlier ones, so no chunk can be its own explanation.
spec fn Stages.explains(self, lineage: Lineage<Tile, Thing>) -> Bool {
  opaque

  every id: ChunkId {
    every content: Content<Tile, Thing> {
      if lineage.has(id, content) { @follows_from(lineage, id, content) }
    }
  }
}

// A chunk is right just when its job makes it of some view whose chunks are right.
proof fn Stages.unfold_right(self, id: ChunkId, content: Content<Tile, Thing>) {
  claim @is_right(id, content)
    == (@fits(id, content) and any earlier: View<Tile, Thing> {
      @makes(id, earlier, content) and @shows(@outlines[id.stage].inputs, earlier)
    })

  prove every lineage: Lineage<Tile, Thing> {
    if @explains(lineage) and lineage.has(id, content) {
      any earlier: View<Tile, Thing> {
        @makes(id, earlier, content) and @shows(@outlines[id.stage].inputs, earlier)
      }
    }
  } by {
    prove @follows_from(lineage, id, content)
  }

  prove every earlier: View<Tile, Thing> {
    if @fits(id, content)
        and @makes(id, earlier, content)
        and @shows(@outlines[id.stage].inputs, earlier) {
      @is_right(id, content)
    }
  } by {
    inputs = @outlines[id.stage].inputs
    @gather_windows(inputs, earlier, inputs.size)
    prove every sources: Lineage<Tile, Thing> {
      if @explains(sources) and sources.has_windows(inputs, earlier, inputs.size) {
        @is_right(id, content)
      }
    } by {
      own = Lineage { chunks: [(id, content)] }
      @add_to(sources, own)
    }
  }
}

// A lineage can take in chunks that follow from it, or from one another.
proof fn Stages.add_to(self, lineage: Lineage<Tile, Thing>, more: Lineage<Tile, Thing>) {
  require @explains(lineage)
  require every id: ChunkId {
    every content: Content<Tile, Thing> {
      if more.has(id, content) {
        @follows_from(lineage, id, content) or @follows_from(more, id, content)
      }
    }
  }

  claim @explains(lineage.joined(more))

  prove every id: ChunkId {
    every content: Content<Tile, Thing> {
      if @follows_from(lineage, id, content) or @follows_from(more, id, content) {
        @follows_from(lineage.joined(more), id, content)
      }
    }
  }
}

// Each chunk of a right view has a lineage, and those can be joined into one.
proof fn Stages.gather_windows(self, inputs: [Input], view: View<Tile, Thing>, count: Int) {
  require @shows(inputs, view), 0 <= count <= inputs.size
  decreases count

  claim any lineage: Lineage<Tile, Thing> {
    @explains(lineage) and lineage.has_windows(inputs, view, count)
  }

  if count == 0 {
    @explains_nothing()
    return
  }

  (stage, window) = (inputs[count - 1].stage, view.windows[count - 1])
  (x, y) = (window.chunks.area.right + 1, window.chunks.area.bottom)
  @gather_windows(inputs, view, count - 1)
  @gather_before(stage, window, x, y)
  prove every first: Lineage<Tile, Thing> {
    every last: Lineage<Tile, Thing> {
      if @explains(first)
          and first.has_windows(inputs, view, count - 1)
          and @explains(last)
          and last.has_before(stage, window, x, y) {
        @explains(first.joined(last)) and first.joined(last).has_windows(inputs, view, count)
      }
    }
  } by {
    @add_to(first, last)
  }
}

proof fn Stages.gather_before(self, stage: Size, window: Window<Tile, Thing>, x: Int, y: Int) {
  spec area = window.chunks.area

  require @is_filled(stage, window)
  require area.left <= x <= area.right + 1, area.top <= y <= area.bottom
  decreases (y - area.top, x - area.left)

  claim any lineage: Lineage<Tile, Thing> {
    @explains(lineage) and lineage.has_before(stage, window, x, y)
  }

  if x == area.left {
    if y == area.top {
      @explains_nothing()
    } else {
      @gather_before(stage, window, area.right + 1, y - 1)
    }

    return
  }

  @gather_before(stage, window, x - 1, y)
  id = ChunkId { stage, position: Point { x: x - 1, y } }
  if window.chunks.cell(id.position) is some(source) {
    prove every first: Lineage<Tile, Thing> {
      every last: Lineage<Tile, Thing> {
        if @explains(first)
            and first.has_before(stage, window, x - 1, y)
            and @explains(last)
            and last.has(id, source.value) {
          @explains(first.joined(last)) and first.joined(last).has_before(stage, window, x, y)
        }
      }
    } by {
      @add_to(first, last)
    }
  }
}

proof fn Stages.explains_nothing(self) { claim @explains(Lineage<Tile, Thing> { chunks: [] }) }
