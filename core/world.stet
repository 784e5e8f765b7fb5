// Keeps a world's layers, makes the chunks that its viewers need, and releases the rest.

part proofs/world_proofs, proofs/world_laws

import ./chunk { Chunk, layer_seed }
import ./content { Content }
import ./features { Feature, Placed, outranks }
import ./geometry { Area, ChunkSize, Distance, Point, steps_to }
import ./grid { Grid }
import ./layers { FeatureLayer, Read, TileLayer }
import ./loading { Budget, has_sources_first, hold_all, hold_on_budget }
import ./need { ChunkLimit, a_part_needs_no_more, need_counts_each_once, need_of, needs_more_than }
import ./plan {
  ChunkId, Plan, chunks_in, has_own_sources, is_by_stage, is_exact, is_exact_up_to_edge, is_part_of,
  is_planned, is_within_edge, plan_for, suffices,
}
import ./problem { LookError, Problem, SetupError }
import ./settle { Overlap, beats }
import ./stages { Stages }
import ./store { Store }
import ./view { View }
import ./watch { Watch }

pub type World<Tile: Owned, Thing: Owned> {
  pub readonly seed: u64,
  pub readonly name: Text,
  // The most chunks that one look may need, whether or not they're in memory.
  pub readonly chunk_limit: ChunkLimit,
  // How many chunks have been made so far, including those that were made again after a release.
  pub readonly chunks_made: Int = 0,
  stages: Stages<Tile, Thing>,
  store: Store<Content<Tile, Thing>>,
  viewers: Map<Viewer, Watch> = Map(),
  viewers_added: Int = 0,
}
  // Each chunk in memory holds what it should. That depends on the generators, so if it were
  // claimed of every value, each importer's release would have to prove it again, as it would any
  // `proved require` that it reaches.
  claim every pub method {
    if (old self).is_sound() { @is_sound() }
  }

  // A chunk's holds are just those of the viewers.
  claim every id: ChunkId { @store.holds(id) == holds_by(@viewers, id) }
  claim every _, watch in @viewers { watch.is_tidy() }
  claim every viewer, _ in @viewers { viewer.number < @viewers_added }
  claim every viewer, _ in @viewers { viewer.world_seed == @seed and viewer.world_name == @name }
  claim every _, watch in @viewers { @stages.declares(watch.inputs, watch.reads) }

  // No viewer ever needs more chunks than the limit.
  claim every _, watch in @viewers {
    is_within_edge(watch.looked) and need_of(watch.looked) <= @chunk_limit
  }

  claim every _, watch in @viewers { need_of(watch.prepared) <= @chunk_limit }

  // A stage's seed comes from the world's seed and its layer's name, and from nothing else.
  claim every stage in @stages.all { stage.seed == layer_seed(@seed, stage.layer) }

  // Only adding a layer changes the layers, and it leaves those that were there as they were.
  claim every pub method except [add_tiles, add_features] { identical(@stages, old @stages) }
  claim every pub method { (old @stages).grows_into(@stages) }
  claim every pub method {
    @seed == old @seed and @name == old @name and @chunk_limit == old @chunk_limit
  }

  // Only looking, preparing and leaving change what a viewer holds.
  claim every pub method except [look, prepare, cancel_preparing, remove_viewer] {
    every viewer, watch in old @viewers { identical(@viewers.get(viewer), watch) }
  }

  // An area stays ready through any looks, and any new layers or viewers. These three calls claim
  // that they leave the other viewers alone.
  claim every pub method except [prepare, cancel_preparing, remove_viewer] {
    every viewer: Viewer {
      every area: Area {
        if (old self).is_ready(viewer, area) { @is_ready(viewer, area) }
      }
    }
  }

// Stands for a player, a camera or anything else that looks at a world. A world with another seed
// or name refuses it. It holds the whole name, since two names could share a hash.
pub type Viewer { world_seed: u64, world_name: Text, number: Int }

pub Viewer is Equal

// The name tells this world's viewers from those of other worlds with its seed. It changes nothing
// that's generated.
pub fn World.new(
  seed: u64,
  name: Str = "",
  chunk_limit: ChunkLimit = 100_000,
) -> World<Tile, Thing> {
  claim result.seed == seed and result.name == name and result.chunk_limit == chunk_limit
  claim result.stages.all.is_empty() and result.viewers.is_empty()
  claim result.is_sound()

  World { seed, name, chunk_limit, stages: Stages.new(), store: Store.new() }
}

// Adds a layer of tiles, whose generator returns a grid of exactly its chunk's area.
pub fn World.add_tiles(
  edit self,
  layer: TileLayer,
  chunk_size: ChunkSize,
  take generate: fn(Chunk, View<Tile, Thing>) -> Grid<Tile> fails Problem,
  reads: [Read] = [],
) fails SetupError {
  spec first = old @stages.all.size

  claim if fails { identical(self, old self) }
  claim if succeeds {
    @stages.has_at(first, layer.name, chunk_size, 0, :fill(generate))
      and (old @stages).declares(@stages.outlines[first].inputs, reads)
      and @stages.all.size == first + 1
  }

  spec before = @stages
  @stages.add_tiles(@seed, layer.name, chunk_size, generate, reads)
  proof if before.are_sound(@store) { before.stay_sound(@stages, @store) }
}

// Adds a layer of features, which may stick out of their own chunks by as much as the reach.
pub fn World.add_features(
  edit self,
  layer: FeatureLayer,
  chunk_size: ChunkSize,
  take generate: fn(Chunk, View<Tile, Thing>) -> List<Feature<Thing>> fails Problem,
  reads: [Read] = [],
  reach: Distance = 0,
  take overlap: Overlap<Thing> = :settle,
) fails SetupError {
  spec first = old @stages.all.size

  claim if fails { identical(self, old self) }
  claim if succeeds {
    @stages.has_at(first, layer.name, chunk_size, reach, :propose(generate))
      and (old @stages).declares(@stages.outlines[first].inputs, reads)
      and @stages.all.size == first + if overlap is :allow { 1 } else { 2 }
      and (overlap is :allow
        or @stages.has_at(first + 1, layer.name, chunk_size, reach, :settle(overlap)))
  }

  spec before = @stages
  @stages.add_features(@seed, layer.name, chunk_size, generate, reads, reach, overlap)
  proof if before.are_sound(@store) { before.stay_sound(@stages, @store) }
}

// Adds a viewer of some of the layers. It holds no chunks until it looks or prepares. It keeps one
// that it holds while a look at its area, grown by the margin, would need it.
pub fn World.add_viewer(edit self, reads: [Read], margin: Distance = 0) -> Viewer fails SetupError {
  claim if succeeds {
    not (old @viewers).has(result)
      and @viewers.get(result) is some(watch)
      and watch.reads == reads
      and watch.margin == margin
      and watch.looked.is_empty()
      and watch.nearby.is_empty()
      and watch.prepared.is_empty()
  }

  claim every other, _ in @viewers { (old @viewers).has(other) or (succeeds and other == result) }

  viewer = Viewer { world_seed: @seed, world_name: @name, number: @viewers_added }
  @viewers[viewer] = Watch { reads: proof_only(reads), inputs: @stages.inputs(reads), margin }
  @viewers_added += 1
  viewer
}

// Removes a viewer, and releases the chunks that only it held.
pub fn World.remove_viewer(edit self, viewer: Viewer) fails LookError {
  claim succeeds == (old @viewers).has(viewer) and not @viewers.has(viewer)
  claim if fails { fails :unknown_viewer and identical(self, old self) }
  claim every other: Viewer {
    other == viewer or identical(@viewers.get(other), (old @viewers).get(other))
  }

  watch = @viewers.swap_remove(viewer) else fail :unknown_viewer
  @store.let_go(chunks_in(watch.looked))
  @store.let_go(watch.kept)
}

// Moves a viewer to an area, and returns the view from there. It makes the chunks that are missing,
// and releases those that no viewer holds any longer. If it fails, the viewer stays where it was.
// A look that needs more chunks than the limit is refused before any is made.
pub fn World.look(edit self, viewer: Viewer, area: Area) -> View<Tile, Thing> fails LookError {
  // The viewer now needs just the chunks that it reads, and all that those are made from.
  claim if succeeds {
    (old @viewers).get(viewer) is some(before)
      and @viewers.get(viewer) is some(after)
      and after.reads == before.reads
      and after.inputs == before.inputs
      and is_exact(after.looked, @stages.outlines, before.inputs, area)
  }

  // Of the other chunks that it held, it keeps just those that its margin or its prepared area has
  // a use for. It takes hold of no others.
  claim if succeeds {
    (old @viewers).get(viewer) is some(before)
      and @viewers.get(viewer) is some(after)
      and after.margin == before.margin
      and after.prepared == before.prepared
      and after.missing == before.missing
      and (after.margin == 0
        or is_exact_up_to_edge(
          after.nearby,
          @stages.outlines,
          before.inputs,
          area.grown(after.margin),
        ))
      and every id: ChunkId {
        after.holds(id)
          == (is_planned(after.looked, id) or (before.holds(id) and after.has_use_for(id)))
      }
  }

  // The view has the right chunks, and can be read just as far as the viewer declared.
  claim if succeeds and (old self).is_sound() {
    result.area == area and @stages.shows(@viewers[viewer].inputs, result)
  }

  claim if succeeds and (old self).is_sound() { result.allows_just(@viewers[viewer].reads) }

  // In an area that the viewer has ready, it succeeds and makes nothing.
  claim if (old self).is_sound() and (old self).is_ready(viewer, area) {
    succeeds and @chunks_made == old @chunks_made and Stages.make never called
  }

  // Whether it fails doesn't depend on what's in memory.
  claim (fails :unknown_viewer) == not (old @viewers).has(viewer)
  claim if (old @viewers).get(viewer) is some(before)
      and plan_for(@stages.outlines, before.inputs, area) returns planned {
    (fails :beyond_edge) == (planned is none)
      and (fails :too_large(_)) == (planned is some(plan) and need_of(plan) > @chunk_limit)
  }

  claim if (old self).is_sound()
      and (old @viewers).get(viewer) is some(before)
      and plan_for(@stages.outlines, before.inputs, area) returns some(plan) {
    succeeds
      == (need_of(plan) <= @chunk_limit and every id: ChunkId {
        if is_planned(plan, id) { @stages.can_make(id) }
      })
  }

  claim if fails { identical(@viewers, old @viewers) }
  claim if fails :unknown_viewer { identical(self, old self) }
  claim if fails :too_large(limit) { limit == @chunk_limit and identical(self, old self) }
  claim if fails :too_large(_) { Stages.make never called }
  claim every other: Viewer {
    other == viewer or identical(@viewers.get(other), (old @viewers).get(other))
  }

  edit watch = @viewers.get(viewer) else fail :unknown_viewer
  plan = plan_for(@stages.outlines, watch.inputs, area) else fail :beyond_edge
  nearby = watch.plan_margin(@stages.outlines, area)
  proof if (old self).is_ready(viewer, area) { (old self).has_loaded_part(viewer, plan) }

  if plan != watch.looked or nearby != watch.nearby {
    // A plan that the viewer already has was within the limit, so standing still counts nothing.
    if needs_more_than(plan, @chunk_limit) { fail :too_large(@chunk_limit) }

    // The new chunks are held first, so that those in both plans aren't released.
    hold_all(@stages, plan, edit @store, edit @chunks_made)
    watch.move_to(plan, nearby, edit @store)
  }

  view = @stages.view(watch.inputs, area, @store)
  proof if (old self).is_sound() { @stages.gives_declared(watch.inputs, watch.reads, view) }
  view
}

// Holds the chunks in memory that a look at an area would need, and makes as many of the rest as
// the budget allows. Returns how many are still missing. This replaces the area that the viewer had
// prepared, but doesn't move it. If it fails, the viewer is as it was.
pub fn World.prepare(edit self, viewer: Viewer, area: Area, budget: Budget) -> Int fails LookError {
  // Only the prepared area changes, and it has just the chunks that a look there would need.
  claim if succeeds {
    (old @viewers).get(viewer) is some(before)
      and @viewers.get(viewer) is some(after)
      and identical(after, Watch {
        ..before,
        prepared: after.prepared,
        missing: after.missing,
        kept: after.kept,
      })
      and is_exact(after.prepared, @stages.outlines, before.inputs, area)
  }

  // The viewer holds each of those that's in memory, and none of them was released. Of the others
  // that it held, it keeps just those that its look or its margin has a use for.
  claim if succeeds {
    (old @viewers).get(viewer) is some(before)
      and @viewers.get(viewer) is some(after)
      and every id: ChunkId {
        if is_planned(after.prepared, id) {
          after.holds(id) == (@store.get(id) is not none)
            and (after.holds(id) or (old @store).get(id) is none)
        } else {
          after.holds(id) == (before.holds(id) and after.has_use_for(id))
        }
      }
  }

  // The result counts each of those that isn't in memory once.
  claim if succeeds {
    @viewers.get(viewer) is some(after) and result == after.missing.size and every id: ChunkId {
      after.missing.count_of(id) == Int(is_planned(after.prepared, id) and @store.get(id) is none)
    }
  }

  // When none is missing the area is ready. If all of it was in memory, nothing is made.
  claim if succeeds and result == 0 { @is_ready(viewer, area) }
  claim if succeeds and every id: ChunkId {
    if is_planned(@viewers[viewer].prepared, id) { (old @store).get(id) is not none }
  } {
    result == 0 and @chunks_made == old @chunks_made
  }

  // It never goes over its budget, even if it fails, and it spends all of it unless none is
  // missing.
  claim Stages.make.calls.size <= budget
  claim 0 <= @chunks_made - old @chunks_made <= budget
  claim if succeeds and result > 0 { @chunks_made == old @chunks_made + budget }

  // It's refused just as a look would be, and otherwise only fails if a look would.
  claim (fails :unknown_viewer) == not (old @viewers).has(viewer)
  claim if (old @viewers).get(viewer) is some(before)
      and plan_for(@stages.outlines, before.inputs, area) returns planned {
    (fails :beyond_edge) == (planned is none)
      and (fails :too_large(_)) == (planned is some(plan) and need_of(plan) > @chunk_limit)
  }

  claim if (old self).is_sound()
      and (old @viewers).get(viewer) is some(before)
      and plan_for(@stages.outlines, before.inputs, area) returns some(plan)
      and (fails :chunk_failed(_, _, _)) {
    any id: ChunkId { is_planned(plan, id) and not @stages.can_make(id) }
  }

  claim if fails { identical(@viewers, old @viewers) }
  claim if fails :unknown_viewer { identical(self, old self) }
  claim if fails :too_large(limit) { limit == @chunk_limit and identical(self, old self) }
  claim if fails :too_large(_) { Stages.make never called }
  claim every other: Viewer {
    other == viewer or identical(@viewers.get(other), (old @viewers).get(other))
  }

  edit watch = @viewers.get(viewer) else fail :unknown_viewer
  plan = plan_for(@stages.outlines, watch.inputs, area) else fail :beyond_edge
  is_new = plan != watch.prepared
  if is_new and needs_more_than(plan, @chunk_limit) { fail :too_large(@chunk_limit) }

  // Asking again only visits the chunks that were missing, so an area that's ready costs little.
  wanted = if is_new { chunks_in(plan) } else { copy watch.missing }
  proof sources_come_first(@stages, @store, watch, plan, wanted)
  (held, missing) = hold_on_budget(@stages, wanted, budget, edit @store, edit @chunks_made)
  proof counts_what_is_missing(@store, watch, plan, wanted, missing)

  // The earlier area goes last, so that the chunks in both aren't released.
  if is_new { watch.prepare_for(plan, edit @store) }
  watch.record_progress(held, missing)
  watch.missing.size
}

// Forgets a viewer's prepared area, if it has one, and releases the chunks that only that held.
pub fn World.cancel_preparing(edit self, viewer: Viewer) fails LookError {
  claim succeeds == (old @viewers).has(viewer)
  claim if fails { fails :unknown_viewer and identical(self, old self) }
  claim @chunks_made == old @chunks_made
  claim if (old @viewers).get(viewer) is some(before) {
    @viewers.get(viewer) is some(after)
      and identical(after, Watch { ..before, prepared: [], missing: [], kept: after.kept })
      and every id: ChunkId {
        after.holds(id) == (before.holds(id) and after.has_use_for(id))
      }
  }

  claim every other: Viewer {
    other == viewer or identical(@viewers.get(other), (old @viewers).get(other))
  }

  edit watch = @viewers.get(viewer) else fail :unknown_viewer
  watch.prepare_for([], edit @store)
}

// Returns how many chunks are in memory. A layer that settles overlaps has one chunk for the
// proposals and another for the survivors.
pub fn World.chunks_loaded(self) -> Int { @store.size() }
