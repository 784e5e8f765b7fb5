// A world's layers, as the stages that make their chunks. Nothing here changes when a viewer looks.

part proofs/stages_proofs, proofs/stages_lineage, proofs/stages_features

import ./chunk { Chunk, chunk_at, layer_seed }
import ./content { Content, belongs_to }
import ./feature_set { FeatureSet }
import ./features { Feature, Placed, are_own, are_placed, has_distinct_ids, place }
import ./geometry { Area, ChunkSize, Distance, Point, is_before, is_square, steps_to }
import ./grid { Grid, same_cells }
import ./layers { Kind, Read, is_each_once }
import ./plan { ChunkId, Input, Outline, is_made_from, is_read, reads_only_earlier }
import ./problem { Problem, SetupError }
import ./settle { Overlap, are_survivors, beats, has_victor, survivors }
import ./store { Store }
import ./view { View, view_of }
import ./window { Window }

// Both lists have an item for each stage, in the order that the stages were added.
pub type Stages<Tile: Owned, Thing: Owned> {
  pub readonly outlines: List<Outline>,
  pub readonly all: List<Stage<Tile, Thing>>,
}
  claim @outlines.size == @all.size and reads_only_earlier(@outlines)
  claim every index, stage in @all {
    if stage.job is :settle(_) { settles_proposals(@outlines, @all, index) }
  }

pub data Stage<Tile: Owned, Thing: Owned> { layer: Text, seed: u64, job: Job<Tile, Thing> }

// Generators are stored functions, which can't use a port or keep any state. That's what leaves a
// chunk with nothing to depend on but its seed, its position and its view.
pub type Job<Tile: Owned, Thing: Owned> =
  | fill(fn(Chunk, View<Tile, Thing>) -> Grid<Tile> fails Problem)
  | propose(fn(Chunk, View<Tile, Thing>) -> List<Feature<Thing>> fails Problem)
  | settle(Overlap<Thing>)

pub fn Stages.new() -> Stages<Tile, Thing> { Stages { outlines: [], all: [] } }

pub fn Stages.add_tiles(
  edit self,
  world_seed: u64,
  layer: Str,
  chunk_size: ChunkSize,
  take generate: fn(Chunk, View<Tile, Thing>) -> Grid<Tile> fails Problem,
  reads: [Read],
) fails SetupError {
  @refuse_duplicate(layer)
  @outlines.push(Outline { chunk_size, reach: 0, inputs: @inputs(reads) })
  @all.push(Stage { layer, seed: layer_seed(world_seed, layer), job: :fill(generate) })
}

pub fn Stages.add_features(
  edit self,
  world_seed: u64,
  layer: Str,
  chunk_size: ChunkSize,
  take generate: fn(Chunk, View<Tile, Thing>) -> List<Feature<Thing>> fails Problem,
  reads: [Read],
  reach: Distance,
  take overlap: Overlap<Thing>,
) fails SetupError {
  @refuse_duplicate(layer)
  seed = layer_seed(world_seed, layer)
  @outlines.push(Outline { chunk_size, reach, inputs: @inputs(reads) })
  @all.push(Stage { layer, seed, job: :propose(generate) })
  if overlap is :allow { return }

  // A second stage reads the proposals wherever a chunk's own features can be, and keeps the
  // survivors. Only the last stage of a layer can be read by name.
  proposals = Input { stage: @all.size - 1, distance: reach }
  @outlines.push(Outline { chunk_size, reach, inputs: [proposals] })
  @all.push(Stage { layer, seed, job: :settle(overlap) })
}

// Two layers of one name would get the same seeds, and a read couldn't say which it meant.
fn Stages.refuse_duplicate(self, name: Str) fails SetupError {
  if @all.any(stage => stage.layer == name) { fail :duplicate_layer(name) }
}

// Only the layers that are already there can be found, so reads never form a cycle.
pub fn Stages.inputs(self, reads: [Read]) -> List<Input> fails SetupError {
  claim if succeeds { @declares(result, reads) }
  claim succeeds
    == (is_each_once(reads)
      and every wanted in reads { @all.any(stage => stage.is_named(wanted.layer, wanted.kind)) })

  var inputs = List<Input>()
  for done, wanted in reads {
    invariant @declares(inputs, reads[..done])

    stage = @all.find_last_where(each => each.is_named(wanted.layer, wanted.kind))
      else fail :unknown_layer(wanted.layer)

    if inputs.any(input => input.stage == stage) { fail :read_twice(wanted.layer) }
    inputs.push(Input { stage, distance: wanted.distance })
  }

  inputs
}

// Returns what a chunk's generator is told about it.
pub fn Stages.chunk(self, id: ChunkId) -> Chunk {
  chunk_at(id.position, @outlines[id.stage].chunk_size, @all[id.stage].seed)
}

// Makes a chunk from those that it reads, which have to be in the store.
pub fn Stages.make(self, id: ChunkId, store: Store<Content<Tile, Thing>>) -> Content<Tile, Thing>
    fails Problem {
  spec has_sources = @are_sound(store) and every source: ChunkId {
    if is_made_from(@outlines, id, source) { store.get(source) is not none }
  }

  claim if has_sources and succeeds { @is_right(id, result) }
  claim if has_sources and fails { not @can_make(id) }

  outline = @outlines[id.stage]
  chunk = @chunk(id)
  earlier = @view(outline.inputs, chunk.area, store)
  content = @all[id.stage].job.run(chunk, outline, earlier) catch problem {
    proof if has_sources { @never_made(id, earlier) }
    fail problem
  }

  prove yields(@all[id.stage], outline, id.position, earlier, content)
  proof @unfold_right(id, content)
  content
}

pub fn Stages.view(
  self,
  inputs: [Input],
  area: Area,
  store: Store<Content<Tile, Thing>>,
) -> View<Tile, Thing> {
  claim result.area == area
  claim if @has_loaded(inputs, area, store) { @shows(inputs, result) }

  view_of(area, inputs.map(input => @window(input, area, store)))
}

fn Stages.window(
  self,
  input: Input,
  area: Area,
  store: Store<Content<Tile, Thing>>,
) -> Window<Tile, Thing> {
  claim if @has_loaded([input], area, store) {
    @is_window_on(input, result) and result.surrounds(area) and @is_filled(input.stage, result)
  }

  outline = @outlines[input.stage]
  stage = @all[input.stage]
  chunks = Grid.new(outline.chunks_read(area, input.distance), position => {
    store.get(ChunkId { stage: input.stage, position })
      else panic("the plan has every chunk that's read")
  })

  Window(stage.layer, stage.job.kind(), input.distance, outline.chunk_size, outline.reach, chunks)
}

pub fn Stage.is_named(self, layer: Str, kind: Kind) -> Bool {
  @layer == layer and @job.kind() == kind
}

pub fn Job.kind(self) -> Kind {
  match self {
    :fill(_) => :tiles
    :propose(_) | :settle(_) => :features
  }
}

// This isn't given the store, so it can't tell what else is loaded.
fn Job.run(self, chunk: Chunk, outline: Outline, earlier: View<Tile, Thing>) -> Content<Tile, Thing>
    fails Problem {
  claim if succeeds and @suits(chunk, outline, earlier) {
    result.fits(@kind(), chunk.position, outline.chunk_size, outline.reach)
  }

  // It only fails if the generator does, or returns something that isn't the chunk's own.
  claim if self is :fill(generate)
      and generate(chunk, earlier) returns grid
      and grid.area == chunk.area {
    succeeds
  }

  claim if self is :propose(generate)
      and generate(chunk, earlier) returns proposed
      and are_own(chunk, outline.reach, proposed) {
    succeeds
  }

  claim if self is :settle(_) { succeeds }

  // A chunk holds just what its generator returned, or just the proposals that weren't beaten.
  claim if succeeds {
    match self {
      :fill(generate) => result is :tiles(grid) and identical(grid, generate(chunk, earlier))
      :propose(generate) => are_placed(result.all_features(), chunk, generate(chunk, earlier))
      :settle(overlap) => earlier.windows.first() is some(proposals)
        and are_survivors(result.all_features(), proposals, chunk.position, overlap)
    }
  }

  match self {
    :fill(generate) => {
      grid = generate(chunk, earlier)
      if grid.area != chunk.area { fail :wrong_area(grid.area, chunk.area) }
      :tiles(grid)
    }
    :propose(generate) => :features(accepted(chunk, outline, generate(chunk, earlier)))
    :settle(overlap) => :features(settled(earlier.windows[0], chunk.position, overlap))
  }
}

// Returns a chunk's proposals, or fails if one of them isn't the chunk's own.
fn accepted<Thing: Owned>(
  chunk: Chunk,
  outline: Outline,
  take proposed: List<Feature<Thing>>,
) -> FeatureSet<Thing> fails Problem {
  claim succeeds == are_own(chunk, outline.reach, proposed)
  claim if succeeds {
    are_placed(result.all, chunk, proposed) and has_distinct_ids(result.all)
  }

  claim if succeeds and is_square(chunk.area, chunk.position, outline.chunk_size) {
    every feature in result.all {
      belongs_to(feature, chunk.position, outline.chunk_size, outline.reach)
    }
  }

  placed = place(chunk, outline.reach, proposed)
  var shared = List<Frozen<Placed<Thing>>>()
  for feature in take placed { shared.push(Frozen.of(feature)) }
  FeatureSet.new(shared)
}

// Returns the proposals of a chunk that survive.
fn settled<Tile: Owned, Thing: Owned>(
  proposals: Window<Tile, Thing>,
  position: Point,
  overlap: Overlap<Thing>,
) -> FeatureSet<Thing> {
  claim are_survivors(result.all, proposals, position, overlap)
  claim if has_distinct_ids(proposals.features_at(position)) { has_distinct_ids(result.all) }

  FeatureSet.new(survivors(proposals, position, overlap))
}

// Whether a job is given a chunk of its stage's size, and if it settles, the proposals to settle.
spec fn Job.suits(self, chunk: Chunk, outline: Outline, earlier: View<Tile, Thing>) -> Bool {
  is_square(chunk.area, chunk.position, outline.chunk_size)
    and (self is not :settle(_)
      or (earlier.windows.first() is some(window)
        and window.is_sound()
        and window.chunk_size == outline.chunk_size
        and window.reach == outline.reach))
}

// Whether a stage reads just the proposals before it, as far as its own features can reach.
spec fn settles_proposals<Tile: Owned, Thing: Owned>(
  outlines: [Outline],
  stages: [Stage<Tile, Thing>],
  index: Int,
) -> Bool {
  0 < index < min(stages.size, outlines.size)
    and stages[index - 1].job is :propose(_)
    and outlines[index - 1].chunk_size == outlines[index].chunk_size
    and outlines[index - 1].reach == outlines[index].reach
    and outlines[index].inputs is [input]
    and input.stage == index - 1
    and input.distance == outlines[index].reach
}

pub spec fn Stages.fits(self, id: ChunkId, content: Content<Tile, Thing>) -> Bool {
  id.stage < @all.size
    and content.fits(
      @all[id.stage].job.kind(),
      id.position,
      @outlines[id.stage].chunk_size,
      @outlines[id.stage].reach,
    )
}

// Whether every chunk in the store holds what it should.
pub spec fn Stages.are_sound(self, store: Store<Content<Tile, Thing>>) -> Bool {
  every id: ChunkId {
    if store.get(id) is some(content) { @is_right(id, content.value) }
  }
}

// Whether the store has each chunk that's read around an area, and holds what it should.
pub spec fn Stages.has_loaded(
  self,
  inputs: [Input],
  area: Area,
  store: Store<Content<Tile, Thing>>,
) -> Bool {
  @are_sound(store) and every id: ChunkId {
    if is_read(@outlines, inputs, area, id) { store.get(id) is not none }
  }
}

pub spec fn Stages.is_window_on(self, input: Input, window: Window<Tile, Thing>) -> Bool {
  input.stage < @all.size
    and window.layer == @all[input.stage].layer
    and window.kind == @all[input.stage].job.kind()
    and window.distance == input.distance
    and window.chunk_size == @outlines[input.stage].chunk_size
    and window.reach == @outlines[input.stage].reach
}

// Whether each input is the last stage of the layer that its read names, at the read's distance.
pub spec fn Stages.declares(self, inputs: [Input], reads: [Read]) -> Bool {
  inputs.size == reads.size and is_each_once(reads) and every i, wanted in reads {
    @is_last_of(inputs[i].stage, wanted.layer, wanted.kind)
      and inputs[i].distance == wanted.distance
  }
}

pub spec fn Stages.is_last_of(self, stage: Int, layer: Str, kind: Kind) -> Bool {
  0 <= stage < @all.size
    and @all[stage].is_named(layer, kind)
    and every later in stage + 1..@all.size { not @all[later].is_named(layer, kind) }
}

// Whether there's a stage at this index, with just these settings.
pub spec fn Stages.has_at(
  self,
  stage: Int,
  layer: Str,
  chunk_size: Int,
  reach: Int,
  job: Job<Tile, Thing>,
) -> Bool {
  0 <= stage < @all.size
    and @all[stage].layer == layer
    and identical(@all[stage].job, job)
    and @outlines[stage].chunk_size == chunk_size
    and @outlines[stage].reach == reach
}
