// Keeps a world's layers, makes the chunks that its viewers need, and releases the rest.

import ./chunk { Chunk, chunk_at, layer_seed }
import ./features { Feature, FeatureSet, Placed, place }
import ./geometry { Area, ChunkSize, Distance, Point }
import ./grid { Grid }
import ./layers { FeatureLayer, Kind, Read, TileLayer }
import ./plan { Input, Outline, Plan, each_chunk, plan_for }
import ./problem { LookError, Problem, SetupError }
import ./settle { Overlap, survivors }
import ./view { Content, View, Window, view_of }

pub type World<Tile: Owned, Thing: Owned> {
  pub readonly seed: u64,
  // How many chunks have been made so far, including those that were made again after a release.
  pub readonly chunks_made: Int = 0,
  // These two have an item for each stage, in the order that the stages were added.
  outlines: List<Outline> = [],
  stages: List<Stage<Tile, Thing>> = [],
  viewers: Map<Viewer, Watch> = Map(),
  viewers_added: Int = 0,
}

type Stage<Tile: Owned, Thing: Owned> {
  layer: Text,
  seed: u64,
  job: Job<Tile, Thing>,
  chunks: Map<Point, Loaded<Tile, Thing>> = Map(),
}

// `holds` counts the blocks in the viewers' plans that have this chunk. It's only 0 during a look.
type Loaded<Tile: Owned, Thing: Owned> { content: Frozen<Content<Tile, Thing>>, holds: Size = 0 }

// Generators are stored functions, which can't use a port or keep any state. That's what leaves a
// chunk with nothing to depend on but its seed, its position and its view.
type Job<Tile: Owned, Thing: Owned> =
  | fill(fn(Chunk, View<Tile, Thing>) -> Grid<Tile> fails Problem)
  | propose(fn(Chunk, View<Tile, Thing>) -> List<Feature<Thing>> fails Problem)
  | settle(Overlap<Thing>)

// Stands for a player, a camera or anything else that looks at a world. Use it only with the world
// that it came from.
pub type Viewer { number: Int }

// What a viewer reads, and the chunks that it needs where it last looked.
type Watch { inputs: List<Input>, plan: Plan = [] }

pub fn World.new(seed: u64) -> World<Tile, Thing> { World { seed } }

// Adds a layer of tiles, whose generator returns a grid of exactly its chunk's area.
pub fn World.add_tiles(
  edit self,
  layer: TileLayer,
  chunk_size: ChunkSize,
  take generate: fn(Chunk, View<Tile, Thing>) -> Grid<Tile> fails Problem,
  reads: [Read] = [],
) fails SetupError {
  @refuse_duplicate(layer.name)
  @add_stage(layer.name, Outline { chunk_size, reach: 0, inputs: @inputs(reads) }, :fill(generate))
}

// Adds a layer of features, which may stick out of their own chunks by as much as the reach.
pub fn World.add_features(
  edit self,
  layer: FeatureLayer,
  chunk_size: ChunkSize,
  take generate: fn(Chunk, View<Tile, Thing>) -> List<Feature<Thing>> fails Problem,
  reads: [Read] = [],
  reach: Distance = 0,
  take overlap: Overlap<Thing> = :settle,
) fails SetupError {
  @refuse_duplicate(layer.name)
  @add_stage(layer.name, Outline { chunk_size, reach, inputs: @inputs(reads) }, :propose(generate))
  if overlap is :allow { return }

  // A second stage reads the proposals wherever a chunk's own features can be, and keeps the
  // survivors. Only the last stage of a layer can be read by name.
  proposals = Input { stage: @stages.size - 1, distance: reach }
  @add_stage(layer.name, Outline { chunk_size, reach, inputs: [proposals] }, :settle(overlap))
}

// Adds a viewer of some of the layers. It needs no chunks until it looks somewhere.
pub fn World.add_viewer(edit self, reads: [Read]) -> Viewer fails SetupError {
  viewer = Viewer { number: @viewers_added }
  @viewers[viewer] = Watch { inputs: @inputs(reads) }
  @viewers_added += 1
  viewer
}

// Removes a viewer, and releases the chunks that only it needed.
pub fn World.remove_viewer(edit self, viewer: Viewer) fails LookError {
  watch = @viewers.swap_remove(viewer) else fail :unknown_viewer
  @let_go(watch.plan)
}

// Moves a viewer to an area, and returns the view from there. It makes the chunks that are missing,
// and releases those that no viewer needs any longer. If it fails, the viewer stays where it was.
pub fn World.look(edit self, viewer: Viewer, area: Area) -> View<Tile, Thing> fails LookError {
  watch = @viewers.get(viewer) else fail :unknown_viewer
  plan = plan_for(@outlines, watch.inputs, area) else fail :beyond_edge
  if plan != watch.plan {
    @make_missing(plan) catch e {
      @release_unheld(plan)
      fail e
    }

    // The new chunks are held first, so that those in both plans aren't released.
    @add_holds(plan, 1)
    @let_go(watch.plan)
    @viewers[viewer].plan = plan
  }

  @view(watch.inputs, area)
}

// Returns how many chunks are in memory. A layer that settles overlaps has one chunk for the
// proposals and another for the survivors.
pub fn World.chunks_loaded(self) -> Int { @stages.sum(stage => stage.chunks.size) }

// Two layers of one name would get the same seeds, and a read couldn't say which it meant.
fn World.refuse_duplicate(self, name: Str) fails SetupError {
  if @stages.any(stage => stage.layer == name) { fail :duplicate_layer(name) }
}

fn World.add_stage(edit self, layer: Str, take outline: Outline, take job: Job<Tile, Thing>) {
  @outlines.push(outline)
  @stages.push(Stage { layer, seed: layer_seed(@seed, layer), job })
}

// Only the layers that are already there can be found, so reads never form a cycle.
fn World.inputs(self, reads: [Read]) -> List<Input> fails SetupError {
  var inputs = List<Input>()
  for wanted in reads {
    stage = @stages.find_last_where(
      each => each.layer == wanted.layer and each.kind() == wanted.kind
    ) else fail :unknown_layer(wanted.layer)

    if inputs.any(input => input.stage == stage) { fail :read_twice(wanted.layer) }
    inputs.push(Input { stage, distance: wanted.distance })
  }

  inputs
}

fn Stage.kind(self) -> Kind {
  match @job {
    :fill(_) => :tiles
    :propose(_) | :settle(_) => :features
  }
}

// The order is fixed by the plan, so the same chunk is the first to fail whatever was loaded
// before.
fn World.make_missing(edit self, plan: Plan) fails LookError {
  each_chunk(plan, (stage, position) => {
    if @stages[stage].chunks.has(position) { return }
    content = @make(stage, position) catch problem {
      fail LookError.chunk_failed(@stages[stage].layer, position, problem)
    }

    @stages[stage].chunks[position] = Loaded { content: Frozen.of(content) }
    @chunks_made += 1
  })
}

fn World.add_holds(edit self, plan: Plan, change: Int) {
  each_chunk(plan, (stage, position) => @stages[stage].chunks[position].holds += change)
}

fn World.let_go(edit self, plan: Plan) {
  @add_holds(plan, -1)
  @release_unheld(plan)
}

fn World.release_unheld(edit self, plan: Plan) {
  each_chunk(plan, (stage, position) => {
    edit chunks = @stages[stage].chunks
    if chunks.get(position)?.holds == 0 { chunks.swap_remove(position) }
  })
}

fn World.make(self, stage: Size, position: Point) -> Content<Tile, Thing> fails Problem {
  outline = @outlines[stage]
  chunk = chunk_at(position, outline.chunk_size, @stages[stage].seed)
  match @stages[stage].job {
    :fill(generate) => {
      grid = generate(chunk, @view(outline.inputs, chunk.area))
      if grid.area != chunk.area { fail :wrong_area(grid.area, chunk.area) }
      :tiles(grid)
    }
    :propose(generate) => {
      proposed = generate(chunk, @view(outline.inputs, chunk.area))
      placed = place(chunk, outline.reach, proposed)
      var shared = List<Frozen<Placed<Thing>>>()
      for feature in take placed { shared.push(Frozen.of(feature)) }
      :features(FeatureSet.new(shared))
    }
    :settle(overlap) => {
      proposals = @window(outline.inputs[0], chunk.area)
      :features(FeatureSet.new(survivors(proposals, position, overlap)))
    }
  }
}

fn World.view(self, inputs: [Input], area: Area) -> View<Tile, Thing> {
  view_of(area, inputs.map(input => @window(input, area)))
}

fn World.window(self, input: Input, area: Area) -> Window<Tile, Thing> {
  outline = @outlines[input.stage]
  stage = @stages[input.stage]
  Window {
    layer: stage.layer,
    kind: stage.kind(),
    distance: input.distance,
    chunk_size: outline.chunk_size,
    reach: outline.reach,
    chunks: Grid.new(outline.chunks_read(area, input.distance), position => {
      stage.chunks.get(position)?.content else panic("the plan has every chunk that's read")
    }),
  }
}
