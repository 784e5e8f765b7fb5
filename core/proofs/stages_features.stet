// Which features an endless layer has, and why every view and every chunk agrees on that.

part of stages

// Whether a stage has a feature anywhere in the world, in memory or not.
pub spec fn Stages.has_feature(self, stage: Size, feature: Placed<Thing>) -> Bool {
  opaque

  any content: Content<Tile, Thing> {
    @is_right(ChunkId { stage, position: feature.id.owner }, content) and content.has(feature)
  }
}

// A feature is in its owner's chunk, and in no other.
pub proof fn Stages.is_in_its_owner(
  self,
  id: ChunkId,
  content: Content<Tile, Thing>,
  feature: Placed<Thing>,
) {
  require @is_right(id, content)

  claim content.has(feature)
    == (feature.id.owner == id.position and @has_feature(id.stage, feature))

  prove every other: Content<Tile, Thing> {
    if @is_right(id, other) { identical(other, content) }
  } by {
    @one_content(id, other, content)
  }
}

proof fn Stages.is_within_reach(self, stage: Size, feature: Placed<Thing>) {
  require @has_feature(stage, feature)

  claim stage < @all.size
    and belongs_to(feature, feature.id.owner, @outlines[stage].chunk_size, @outlines[stage].reach)
}

// A window has each feature of its stage that comes within its distance, and none that's made up.
proof fn Stages.window_has(
  self,
  input: Input,
  window: Window<Tile, Thing>,
  area: Area,
  feature: Placed<Thing>,
) {
  require @is_window_on(input, window), @is_filled(input.stage, window), window.surrounds(area)

  claim if window.has(feature) { @has_feature(input.stage, feature) }
  claim if @has_feature(input.stage, feature) and comes_within(feature.area, input.distance, area) {
    window.has(feature)
  }

  if window.chunks.cell(feature.id.owner) is some(content) {
    @is_in_its_owner(
      ChunkId { stage: input.stage, position: feature.id.owner },
      content.value,
      feature,
    )
  }
}

spec fn comes_within(a: Area, distance: Int, b: Area) -> Bool {
  a.left - distance <= b.right
    and b.left <= a.right + distance
    and a.top - distance <= b.bottom
    and b.top <= a.bottom + distance
}

// A search of a view finds just the features of the whole layer that overlap the area.
pub proof fn Stages.finds_all(
  self,
  inputs: [Input],
  reads: [Read],
  view: View<Tile, Thing>,
  stage: Size,
  layer: Str,
  area: Area,
  found: [read Placed<Thing>],
) {
  require @declares(inputs, reads), @shows(inputs, view), @is_last_of(stage, layer, :features)
  require view.may_read(layer, :features, area)
  require view.window_on(layer, :features) is some(window) and window.finds(area, found)

  claim every feature: Placed<Thing> {
    found.any(each => identical(each, feature))
      == (@has_feature(stage, feature) and feature.area.overlaps(area))
  } by {
    if view.windows.find_where(each => each.kind == :features and each.layer == layer) is some(i) {
      @window_has(inputs[i], view.windows[i], view.area, feature)
    }
  }
}

// Nothing that's outside a view is as near to a point as a feature whose square the view may read.
pub proof fn Stages.sees_all_around(
  self,
  inputs: [Input],
  reads: [Read],
  view: View<Tile, Thing>,
  stage: Size,
  layer: Str,
  point: Point,
) {
  require @declares(inputs, reads), @shows(inputs, view), @is_last_of(stage, layer, :features)

  claim every feature: Placed<Thing> {
    if view.window_on(layer, :features) is some(window) {
      if window.has(feature) {
        @has_feature(stage, feature)
      } else {
        not (@has_feature(stage, feature)
          and view.may_read_around(layer, point, steps_to(feature.area, point)))
      }
    }
  } by {
    if view.windows.find_where(each => each.kind == :features and each.layer == layer) is some(i) {
      @window_has(inputs[i], view.windows[i], view.area, feature)
    }
  }
}

// No two features of a stage have one id.
pub proof fn Stages.has_unique_ids(self, stage: Size, a: Placed<Thing>, b: Placed<Thing>) {
  require @has_feature(stage, a), @has_feature(stage, b), a.id == b.id

  claim identical(a, b)

  id = ChunkId { stage, position: a.id.owner }
  prove every content: Content<Tile, Thing> {
    if @is_right(id, content) and content.has(a) { identical(a, b) }
  } by {
    @is_in_its_owner(id, content, b)
  }
}

// Whether any proposal in the whole world beats a feature.
pub spec fn Stages.is_beaten(
  self,
  proposals: Size,
  feature: Placed<Thing>,
  overlap: Overlap<Thing>,
) -> Bool {
  any rival: Placed<Thing> {
    @has_feature(proposals, rival) and beats(rival, feature, overlap)
  }
}

// A settled chunk keeps just those of its proposals that none in the whole world beats, though it
// only sees those nearby.
pub proof fn Stages.settles_as_the_whole_world(
  self,
  id: ChunkId,
  content: Content<Tile, Thing>,
  overlap: Overlap<Thing>,
  feature: Placed<Thing>,
) {
  require @is_right(id, content),
    identical(@all[id.stage].job, :settle(overlap)),
    feature.id.owner == id.position

  claim id.stage > 0
    and content.has(feature)
      == (@has_feature(id.stage - 1, feature) and not @is_beaten(id.stage - 1, feature, overlap))

  @unfold_right(id, content)
  inputs = @outlines[id.stage].inputs
  prove every earlier: View<Tile, Thing> {
    if @makes(id, earlier, content) and @shows(inputs, earlier) {
      content.has(feature)
        == (@has_feature(id.stage - 1, feature) and not @is_beaten(id.stage - 1, feature, overlap))
    }
  } by {
    unfold yields(@all[id.stage], @outlines[id.stage], id.position, earlier, content)
    proposals = earlier.windows[0]
    prove are_survivors(content.all_features(), proposals, id.position, overlap)
    prove content.has(feature)
      == (proposals.has(feature) and not has_victor(feature, proposals, overlap))
    @window_has(inputs[0], proposals, earlier.area, feature)
    if @has_feature(id.stage - 1, feature) {
      @is_within_reach(id.stage - 1, feature)
      @sees_every_rival(inputs[0], proposals, earlier.area, feature, overlap)
    }
  }
}

proof fn Stages.sees_every_rival(
  self,
  input: Input,
  window: Window<Tile, Thing>,
  area: Area,
  feature: Placed<Thing>,
  overlap: Overlap<Thing>,
) {
  require @is_window_on(input, window), @is_filled(input.stage, window), window.surrounds(area)
  require area.left - input.distance <= feature.area.left,
    feature.area.right <= area.right + input.distance
  require area.top - input.distance <= feature.area.top,
    feature.area.bottom <= area.bottom + input.distance

  claim has_victor(feature, window, overlap) == @is_beaten(input.stage, feature, overlap)

  prove every rival: Placed<Thing> {
    if @has_feature(input.stage, rival) and beats(rival, feature, overlap) {
      has_victor(feature, window, overlap)
    }
  } by {
    @window_has(input, window, area, rival)
    @is_within_reach(input.stage, rival)
  }

  prove every owner: Point {
    every rival in window.features_at(owner) { @has_feature(input.stage, rival.value) }
  }
}

// Of two features that both survive, neither beats the other.
pub proof fn Stages.has_no_clash(
  self,
  stage: Size,
  overlap: Overlap<Thing>,
  a: Placed<Thing>,
  b: Placed<Thing>,
) {
  require stage < @all.size, identical(@all[stage].job, :settle(overlap))
  require @has_feature(stage, a), @has_feature(stage, b)

  claim not beats(a, b, overlap)

  @survivor_is_unbeaten(stage, overlap, a)
  @survivor_is_unbeaten(stage, overlap, b)
}

proof fn Stages.survivor_is_unbeaten(
  self,
  stage: Size,
  overlap: Overlap<Thing>,
  feature: Placed<Thing>,
) {
  require stage < @all.size,
    identical(@all[stage].job, :settle(overlap)),
    @has_feature(stage, feature)

  claim stage > 0
    and @has_feature(stage - 1, feature)
    and not @is_beaten(stage - 1, feature, overlap)

  id = ChunkId { stage, position: feature.id.owner }
  prove every content: Content<Tile, Thing> {
    if @is_right(id, content) and content.has(feature) {
      @has_feature(stage - 1, feature) and not @is_beaten(stage - 1, feature, overlap)
    }
  } by {
    @settles_as_the_whole_world(id, content, overlap, feature)
  }
}
