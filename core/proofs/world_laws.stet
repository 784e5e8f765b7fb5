// The rules of NOTES.md that are about a whole world, or that compare several calls. Each is proved
// for any world, whatever has been done to it.
//
// A law that has a `proved require` mustn't be `pub`. Each importer's release would then prove
// World's claims again at its own types, though it never calls the law.

part of world

// The chunks in memory are exactly those that some viewer holds.
pub proof fn keeps_just_what_is_held<Tile: Owned, Thing: Owned>(
  world: World<Tile, Thing>,
  id: ChunkId,
) {
  claim (world.store.get(id) is not none) == any _, watch in world.viewers { watch.holds(id) }

  claim every _, watch in world.viewers {
    if watch.holds(id) { watch.has_use_for(id) }
  }
}

// What the limit counts is just what would be in memory if the viewer were the only one, and had
// no margin and nothing prepared.
pub proof fn a_lone_viewer_loads_its_need<Tile: Owned, Thing: Owned>(
  world: World<Tile, Thing>,
  viewer: Viewer,
) {
  require every other: Viewer { world.viewers.has(other) == (other == viewer) }
  require world.viewers[viewer].margin == 0, world.viewers[viewer].prepared.is_empty()

  claim world.chunks_loaded() == need_of(world.viewers[viewer].looked)
  claim world.chunks_loaded() <= world.chunk_limit

  need_counts_each_once(world.viewers[viewer].looked, world.store.ids())
}

// If an area is ready then so is any part of it, where `look` claims to succeed and make nothing.
pub proof fn a_ready_area_has_ready_parts<Tile: Owned, Thing: Owned>(
  world: World<Tile, Thing>,
  viewer: Viewer,
  area: Area,
  part: Area,
) {
  require world.is_ready(viewer, area), area.covers(part)

  claim world.is_ready(viewer, part)
}

// Asking again for an area that's ready succeeds, makes nothing and leaves it ready.
fn a_ready_area_stays_ready<Tile: Owned, Thing: Owned>(
  edit world: World<Tile, Thing>,
  viewer: Viewer,
  area: Area,
  budget: Budget,
) -> Int fails LookError {
  proved require world.is_sound() and world.is_ready(viewer, area)

  claim succeeds and result == 0 and world.is_ready(viewer, area)
  claim world.chunks_made == old world.chunks_made

  watch = world.viewers[viewer]
  plan = plan_for(world.stages.outlines, watch.inputs, area) else fail LookError.beyond_edge
  proof a_part_needs_no_more(plan, watch.prepared)
  prove every id: ChunkId {
    if is_planned(plan, id) {
      world.store.get(id) is not none and world.stages.can_make(id)
    }
  }

  world.prepare(viewer, area, budget)
}

// A viewer never changes a world of another seed or name. The two worlds may have had any history,
// so this covers a viewer that's used long after it was added, or after it was removed.
pub fn strangers_are_refused<Tile: Owned, Thing: Owned>(
  edit home: World<Tile, Thing>,
  edit other: World<Tile, Thing>,
  reads: [Read],
  area: Area,
) -> Bool fails SetupError {
  require home.seed != other.seed or home.name != other.name

  claim identical(other, old other)
  claim if succeeds { result }

  stranger = home.add_viewer(reads)
  var refusals = 0
  _ = other.look(stranger, area) catch e {
    if e is :unknown_viewer { refusals += 1 }
  }

  other.remove_viewer(stranger) catch e {
    if e is :unknown_viewer { refusals += 1 }
  }

  refusals == 2
}

// Two worlds that differ in seed or name never add equal viewers.
pub fn viewers_differ<Tile: Owned, Thing: Owned>(
  edit a: World<Tile, Thing>,
  a_reads: [Read],
  edit b: World<Tile, Thing>,
  b_reads: [Read],
) -> Bool fails SetupError {
  require a.seed != b.seed or a.name != b.name

  claim if succeeds { result }

  a.add_viewer(a_reads) != b.add_viewer(b_reads)
}

// Two worlds with the same layers give the same view of an area, whatever each has visited or
// released. The second may have more layers, which were added at any time.
fn history_is_ignored<Tile: Owned, Thing: Owned>(
  edit a: World<Tile, Thing>,
  in_a: Viewer,
  edit b: World<Tile, Thing>,
  in_b: Viewer,
  area: Area,
) -> ProofOnly<Bool> fails LookError {
  proved require a.is_sound() and b.is_sound() and a.stages.grows_into(b.stages)
  proved require a.viewers.get(in_a) is some(one)
    and b.viewers.get(in_b) is some(other)
    and one.reads == other.reads

  claim if succeeds { result }

  (seen_in_a, seen_in_b) = (a.look(in_a, area), b.look(in_b, area))
  spec inputs = a.viewers[in_a].inputs
  prove b.stages.declares(inputs, a.viewers[in_a].reads)
  prove inputs == b.viewers[in_b].inputs
  proof a.stages.still_shows(b.stages, a.stages.all.size, inputs, seen_in_a)
  proof b.stages.one_view(a.stages.all.size, inputs, seen_in_a, seen_in_b)
  proof_only(identical(seen_in_a, seen_in_b))
}

// A chunk's seeds depend only on the world's seed, its layer's name and its position. They don't
// depend on the other layers, or on its own layer's settings.
pub proof fn seeds_ignore_the_rest<Tile: Owned, Thing: Owned>(
  a: World<Tile, Thing>,
  in_a: Size,
  b: World<Tile, Thing>,
  in_b: Size,
  position: Point,
  point: Point,
) {
  require in_a < a.stages.all.size, in_b < b.stages.all.size
  require a.seed == b.seed, a.stages.all[in_a].layer == b.stages.all[in_b].layer

  claim if a.stages.chunk(ChunkId { stage: in_a, position }) returns one
      and b.stages.chunk(ChunkId { stage: in_b, position }) returns other {
    one.seed == other.seed and one.seed_at(point) == other.seed_at(point)
  }
}

// A viewer finds just those features of the whole endless layer that overlap its area. So none is
// lost at a seam, and any two viewers agree on a feature that touches both of their areas.
fn features_seen<Tile: Owned, Thing: Owned + Copy>(
  edit world: World<Tile, Thing>,
  viewer: Viewer,
  area: Area,
  layer: FeatureLayer,
  stage: Size,
) -> List<Placed<Thing>> fails LookError | Problem {
  proved require world.is_sound() and world.stages.is_last_of(stage, layer.name, :features)

  claim world.is_sound() and identical(world.stages, old world.stages)
  claim if succeeds {
    every feature: Placed<Thing> {
      result.any(each => identical(each, feature))
        == (world.stages.has_feature(stage, feature) and feature.area.overlaps(area))
    }
  }

  view = world.look(viewer, area)
  found = view.features(layer, area)
  spec watch = world.viewers[viewer]
  proof world.stages.finds_all(watch.inputs, watch.reads, view, stage, layer.name, area, found)
  found.map(feature => copy feature)
}

// The answer is the nearest of the whole endless layer, and not just of the view. There's an answer
// whenever the layer has a feature whose square the view may read.
fn nearest_seen<Tile: Owned, Thing: Owned + Copy>(
  edit world: World<Tile, Thing>,
  viewer: Viewer,
  area: Area,
  layer: FeatureLayer,
  stage: Size,
  point: Point,
) -> (View<Tile, Thing>, (Placed<Thing>, Int)?) fails LookError {
  proved require world.is_sound() and world.stages.is_last_of(stage, layer.name, :features)

  claim if succeeds and result.1 is some((found, distance)) {
    world.stages.has_feature(stage, found)
      and distance == steps_to(found.area, point)
      and every other: Placed<Thing> {
        if world.stages.has_feature(stage, other) {
          steps_to(other.area, point) > distance
            or (steps_to(other.area, point) == distance and not outranks(other, found))
        }
      }
  }

  claim if succeeds {
    (result.1 is not none) == any feature: Placed<Thing> {
      world.stages.has_feature(stage, feature)
        and result.0.may_read_around(layer.name, point, steps_to(feature.area, point))
    }
  }

  view = world.look(viewer, area)
  spec watch = world.viewers[viewer]
  proof world.stages.sees_all_around(watch.inputs, watch.reads, view, stage, layer.name, point)
  found = view.nearest(layer, point) catch _ { return (view, none) }
  (view, (copy found.feature, found.distance))
}

// Whoever looks at a settled layer, and wherever, no feature that's seen beats another that's seen.
// Under the default rule, no two of them overlap.
fn rivals_are_never_both_seen<Tile: Owned, Thing: Owned + Copy>(
  edit world: World<Tile, Thing>,
  one: Viewer,
  here: Area,
  other: Viewer,
  there: Area,
  layer: FeatureLayer,
  stage: Size,
  overlap: Overlap<Thing>,
) -> (List<Placed<Thing>>, List<Placed<Thing>>) fails LookError | Problem {
  proved require world.is_sound() and world.stages.is_last_of(stage, layer.name, :features)
  proved require identical(world.stages.all[stage].job, :settle(overlap))

  claim if succeeds {
    every a in result.0 {
      every b in result.1 {
        not beats(a, b, overlap)
          and not beats(b, a, overlap)
          and (overlap is not :settle or identical(a, b) or not a.area.overlaps(b.area))
      }
    }
  }

  first = features_seen(edit world, one, here, layer, stage)
  second = features_seen(edit world, other, there, layer, stage)
  prove every a in first {
    every b in second {
      not beats(a, b, overlap) and not beats(b, a, overlap) and (a.id != b.id or identical(a, b))
    }
  } by {
    world.stages.has_no_clash(stage, overlap, a, b)
    if a.id == b.id { world.stages.has_unique_ids(stage, a, b) }
  }

  (first, second)
}
