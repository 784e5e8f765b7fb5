// The part of one layer that a view may read, and the searches of its features.

part proofs/window_specs

import ./content { Content }
import ./extents { Extents }
import ./feature_set { FeatureSet }
import ./features { Nearest, Placed, has_no_repeats, rules_out }
import ./geometry {
  Area, ChunkSize, Distance, Point, are_apart, can_reach, chunk_of, chunks_reaching, is_passed,
  square_around, steps_to,
}
import ./grid { Grid }
import ./layers { Kind }

// Its chunks are indexed by their positions.
pub type Window<Tile: Owned, Thing: Owned> {
  pub readonly layer: Text,
  pub readonly kind: Kind,
  pub readonly distance: Distance,
  pub readonly chunk_size: ChunkSize,
  pub readonly reach: Distance,
  pub readonly chunks: Grid<Frozen<Content<Tile, Thing>>>,
  extents: Extents,
}
  // The extents follow from the chunks, so two windows with the same chunks are the same.
  claim extents_of(@chunks, @chunk_size, @reach) returns _
    and identical(@extents, extents_of(@chunks, @chunk_size, @reach))

  claim allows_for(@extents, @chunks)

pub fn Window.new(
  layer: Str,
  kind: Kind,
  distance: Distance,
  chunk_size: ChunkSize,
  reach: Distance,
  take chunks: Grid<Frozen<Content<Tile, Thing>>>,
) -> Window<Tile, Thing> {
  extents = extents_of(chunks, chunk_size, reach)
  Window { layer, kind, distance, chunk_size, reach, chunks, extents }
}

fn extents_of<Tile: Owned, Thing: Owned>(
  chunks: Grid<Frozen<Content<Tile, Thing>>>,
  chunk_size: ChunkSize,
  reach: Distance,
) -> Extents {
  claim allows_for(result, chunks)

  Extents.new(chunks.area, reach / chunk_size, position => bounds_of_chunk(chunks, position))
}

fn bounds_of_chunk<Tile: Owned, Thing: Owned>(
  chunks: Grid<Frozen<Content<Tile, Thing>>>,
  position: Point,
) -> Area? {
  claim if chunks.cell(position) is some(content) {
    every feature in content.value.all_features() {
      result is some(bounds) and bounds.covers(feature.area)
    }
  }

  if chunks.area.has(position) and chunks.at(position) is :features(set) {
    set.bounds
  } else {
    none
  }
}

// Returns none if the window doesn't have that tile.
pub fn Window.tile(self, point: Point) -> read Tile? {
  claim never panics
  claim identical(result, @tile_at(point))

  position = chunk_of(point, @chunk_size)
  if not @chunks.area.has(position) { return none }
  :tiles(grid) = @chunks.at(position) else return none
  if grid.area.has(point) { grid.at(point) } else { none }
}

pub fn Window.features_of(self, position: Point) -> read FeatureSet<Thing> {
  claim identical(result.all, @features_at(position))

  :features(set) = @chunks.at(position) else panic("a feature layer has only features")
  set
}

// Returns the positions of the chunks that a search of an area has to try, in groups.
pub fn Window.groups_near(self, area: Area) -> List<Area> {
  claim are_apart(result)
  claim every owner: Point {
    if result.any(group => group.has(owner)) {
      can_reach(owner, @chunk_size, @reach, area)
    } else {
      not @has_any_in(owner, area)
    }
  }

  @extents.find(chunks_reaching(area, @chunk_size, @reach), area)
}

// Returns the features that overlap an area, chunk by chunk.
pub fn Window.overlapping(self, area: Area) -> List<read Placed<Thing>> {
  from self

  claim if @is_sound() { @finds(area, result) and has_no_repeats(result) }

  groups = @groups_near(area)
  var found = List<read Placed<Thing>>()
  for done, group in groups {
    for y in group.top..group.bottom + 1 {
      for x in group.left..group.right + 1 {
        invariant if @is_sound() { @has_found(area, found, groups[..done], group, x, y) }

        found.append(@features_of(Point { x, y }).overlapping(area))
      }
    }
  }

  found
}

// Returns the best of the features within a radius of a point, if there are any.
pub fn Window.nearest(self, point: Point, radius: Int) -> Nearest<Thing>? {
  from self

  claim @may_offer(result, point, radius)
  claim if @is_sound() {
    every owner: Point { @has_no_better(owner, result, point, radius) }
  }

  groups = @groups_near(square_around(point, radius))
  var best: Nearest<Thing>? = none
  for done, group in groups {
    for y in group.top..group.bottom + 1 {
      for x in group.left..group.right + 1 {
        invariant @may_offer(best, point, radius)
        invariant every owner: Point {
          if is_passed(owner, groups[..done], group, x, y) {
            @has_no_better(owner, best, point, radius)
          }
        }

        best = @features_of(Point { x, y }).nearest(point, radius, best)
      }
    }
  }

  best
}
