// The only way to read a world, for generators and viewers alike. A view holds just the chunks that
// were declared, and so it can't reveal what else happens to be loaded.

import ./extents { Extents }
import ./feature_set { FeatureSet }
import ./features { Nearest, Placed, has_distinct_ids, has_no_repeats, outranks, rules_out }
import ./geometry {
  Area, ChunkSize, Distance, Point, can_reach, chunk_of, chunks_reaching, is_in_chunk, is_square,
  square_around, steps_to,
}
import ./grid { Grid }
import ./layers { FeatureLayer, Kind, Read, TileLayer }
import ./problem { Problem }

// What one chunk holds.
pub type Content<Tile: Owned, Thing: Owned> = tiles(Grid<Tile>) | features(FeatureSet<Thing>)

// The part of one layer that a view may read. Its chunks are indexed by their positions.
pub type Window<Tile: Owned, Thing: Owned> {
  pub readonly layer: Text,
  pub readonly kind: Kind,
  pub readonly distance: Distance,
  pub readonly chunk_size: ChunkSize,
  pub readonly reach: Distance,
  pub readonly chunks: Grid<Frozen<Content<Tile, Thing>>>,
  extents: Extents,
}
  // The extents follow from the chunks, so two windows with the same chunks are the same.
  claim extents_of(@chunks, @chunk_size, @reach) returns _
    and identical(@extents, extents_of(@chunks, @chunk_size, @reach))

  claim allows_for(@extents, @chunks)

// A view shares its chunks with the world, and stays as it is whatever the world does later.
pub type View<Tile: Owned, Thing: Owned> {
  pub readonly area: Area,
  internal readonly windows: List<Window<Tile, Thing>>,
}

pub fn Window.new(
  layer: Str,
  kind: Kind,
  distance: Distance,
  chunk_size: ChunkSize,
  reach: Distance,
  take chunks: Grid<Frozen<Content<Tile, Thing>>>,
) -> Window<Tile, Thing> {
  extents = extents_of(chunks, chunk_size, reach)
  Window { layer, kind, distance, chunk_size, reach, chunks, extents }
}

fn extents_of<Tile: Owned, Thing: Owned>(
  chunks: Grid<Frozen<Content<Tile, Thing>>>,
  chunk_size: ChunkSize,
  reach: Distance,
) -> Extents {
  claim allows_for(result, chunks)

  Extents.new(chunks.area, reach / chunk_size, position => bounds_at(chunks, position))
}

fn bounds_at<Tile: Owned, Thing: Owned>(
  chunks: Grid<Frozen<Content<Tile, Thing>>>,
  position: Point,
) -> Area? {
  claim if chunks.cell(position) is some(content) {
    every feature in content.value.all_features() {
      result is some(bounds) and bounds.covers(feature.area)
    }
  }

  if chunks.area.has(position) and chunks.at(position) is :features(set) {
    set.bounds
  } else {
    none
  }
}

pub fn view_of<Tile: Owned, Thing: Owned>(
  area: Area,
  take windows: List<Window<Tile, Thing>>,
) -> View<Tile, Thing> {
  View { area, windows }
}

pub fn View.tile(self, layer: TileLayer, point: Point) -> read Tile fails Problem {
  from self

  claim succeeds == @may_read(layer.name, :tiles, Area.between(point, point))
  claim if succeeds { identical(@tile_at(layer.name, point), result) }

  @window(layer.name, :tiles, Area.between(point, point)).tile(point)
    else panic("a window has every tile within its distance")
}

// Returns a copy of an area's tiles, in one grid that has no seams.
pub fn View.tiles<Tile: Owned + Copy, Thing: Owned>(
  self,
  layer: TileLayer,
  area: Area,
) -> Grid<Tile> fails Problem {
  claim succeeds == @may_read(layer.name, :tiles, area)
  claim if succeeds and @is_sound() {
    result.area == area and every point: Point {
      if area.has(point) { identical(result.cell(point), @tile_at(layer.name, point)) }
    }
  }

  window = @window(layer.name, :tiles, area)
  prove every point: Point {
    if @is_sound() and area.has(point) { window.tile(point) is not none }
  }

  Grid.new(
    area,
    point => window.tile(point) else panic("a window has every tile within its distance"),
  )
}

// Returns each feature that overlaps an area once, wherever its anchor is, with the strongest
// first.
pub fn View.features(self, layer: FeatureLayer, area: Area) -> List<read Placed<Thing>>
    fails Problem {
  from self

  claim succeeds == @may_read(layer.name, :features, area)
  claim if succeeds and @is_sound() {
    @window_on(layer.name, :features) is some(window) and window.finds(area, result)
  }

  claim if succeeds and @is_sound() {
    every j in 0..result.size {
      every i in 0..j {
        outranks(result[i], result[j])
          and result[i].priority >= result[j].priority
          and result[i].id != result[j].id
      }
    }
  }

  var found = @window(layer.name, :features, area).overlapping(area)
  found.sort_with((a, b) => outranks(a, b))
  found
}

// Returns the positions of the chunks that a search of an area has to try.
fn Window.owners_near(self, area: Area) -> List<Point> {
  claim result.all_distinct(owner => owner)
  claim every owner in result { can_reach(owner, @chunk_size, @reach, area) }
  claim every owner: Point {
    if @has_any_in(owner, area) { result.has(owner) }
  }

  @extents.find(chunks_reaching(area, @chunk_size, @reach), area)
}

// Returns the same chunks in groups, for a search that may stop early.
pub fn Window.groups_near(self, area: Area) -> List<Area> {
  claim every owner: Point {
    if result.any(group => group.has(owner)) {
      can_reach(owner, @chunk_size, @reach, area)
    } else {
      not @has_any_in(owner, area)
    }
  }

  @extents.find_groups(chunks_reaching(area, @chunk_size, @reach), area)
}

// Returns the features that overlap an area, chunk by chunk.
fn Window.overlapping(self, area: Area) -> List<read Placed<Thing>> {
  from self

  claim if @is_sound() { @finds(area, result) and has_no_repeats(result) }

  owners = @owners_near(area)
  var found = List<read Placed<Thing>>()
  for done, owner in owners {
    invariant if @is_sound() { @has_found(area, found, owners[..done]) }

    found.append(@features_of(owner).overlapping(area))
  }

  found
}

// Returns the layer's nearest feature to a point, or the strongest of those that are equally near.
// That reads the square around the point as far out as the feature, since a better one could be
// anywhere in it. So it fails if the square passes the declared distance.
pub fn View.nearest(self, layer: FeatureLayer, point: Point) -> Nearest<Thing> fails Problem {
  from self

  claim if succeeds { @may_read_around(layer.name, point, result.distance) }
  claim if succeeds and @is_sound() {
    @window_on(layer.name, :features) is some(window) and window.has_as_nearest(result, point)
  }

  // It only fails if the view has no feature that's near enough.
  claim if fails and @is_sound() and @window_on(layer.name, :features) is some(window) {
    every feature: Placed<Thing> {
      if window.has(feature) {
        not @may_read_around(layer.name, point, steps_to(feature.area, point))
      }
    }
  }

  claim (fails :undeclared_read(_)) == (@window_on(layer.name, :features) is none)
  claim if fails {
    (fails :undeclared_read(_)) or (fails :beyond_distance(_, _, _))
  }

  window = @window(layer.name, :features, Area.between(point, point))
  allowed = @area.grown(window.distance)
  max_radius = min(
    min(point.x - allowed.left, allowed.right - point.x),
    min(point.y - allowed.top, allowed.bottom - point.y),
  )

  // The search widens by doubling, so it never goes much further than the answer.
  var radius = 0
  loop {
    if window.nearest(point, radius) is some(found) { return found }
    if radius == max_radius {
      fail Problem.beyond_distance(layer.name, square_around(point, radius + 1), allowed)
    }

    radius = min(2 * radius + 1, max_radius)
  }
}

// Returns the best of the features within a radius of a point, if there are any.
fn Window.nearest(self, point: Point, radius: Int) -> Nearest<Thing>? {
  from self

  claim @may_offer(result, point, radius)
  claim if @is_sound() {
    every owner: Point { @has_no_better(owner, result, point, radius) }
  }

  owners = @owners_near(square_around(point, radius))
  var best: Nearest<Thing>? = none
  for done, owner in owners {
    invariant @may_offer(best, point, radius)
    invariant every each in owners[..done] { @has_no_better(each, best, point, radius) }

    best = @features_of(owner).nearest(point, radius, best)
  }

  best
}

fn View.window(self, layer: Str, kind: Kind, area: Area) -> read Window<Tile, Thing> fails Problem {
  from self

  window = @windows.first_where(each => each.kind == kind and each.layer == layer)
    else fail Problem.undeclared_read(layer)

  allowed = @area.grown(window.distance)
  if not allowed.covers(area) { fail Problem.beyond_distance(layer, area, allowed) }
  window
}

// Returns none if the window doesn't have that tile.
fn Window.tile(self, point: Point) -> read Tile? {
  claim never panics
  claim identical(result, @tile_at(point))

  position = chunk_of(point, @chunk_size)
  if not @chunks.area.has(position) { return none }
  :tiles(grid) = @chunks.at(position) else return none
  if grid.area.has(point) { grid.at(point) } else { none }
}

pub fn Window.features_of(self, position: Point) -> read FeatureSet<Thing> {
  claim identical(result.all, @features_at(position))

  :features(set) = @chunks.at(position) else panic("a feature layer has only features")
  set
}

// Whether each window has just the chunks around the view. Every view that a world gives out does.
internal spec fn View.is_sound(self) -> Bool {
  every window in @windows { window.surrounds(@area) }
}

// Whether the layer was declared, with a distance that takes in all of the area.
pub spec fn View.may_read(self, layer: Str, kind: Kind, area: Area) -> Bool {
  @window_on(layer, kind) is some(window)
    and @area.left - area.left <= window.distance
    and @area.top - area.top <= window.distance
    and area.right - @area.right <= window.distance
    and area.bottom - @area.bottom <= window.distance
}

// Whether a feature layer was declared, with a distance that takes in the square around a point.
pub spec fn View.may_read_around(self, layer: Str, point: Point, radius: Int) -> Bool {
  @window_on(layer, :features) is some(window)
    and @area.left - window.distance <= point.x - radius
    and @area.top - window.distance <= point.y - radius
    and point.x + radius <= @area.right + window.distance
    and point.y + radius <= @area.bottom + window.distance
}

// Whether the view allows the reads that were declared, and no others.
internal spec fn View.allows_just(self, reads: [Read]) -> Bool {
  every layer: Text {
    every kind: Kind {
      every area: Area {
        @may_read(layer, kind, area) == any declared in reads {
          declared.layer == layer
            and declared.kind == kind
            and @area.left - declared.distance <= area.left
            and area.right <= @area.right + declared.distance
            and @area.top - declared.distance <= area.top
            and area.bottom <= @area.bottom + declared.distance
        }
      }
    }
  }
}

internal spec fn View.window_on(self, layer: Str, kind: Kind) -> Window<Tile, Thing>? {
  @windows.first_where(each => each.kind == kind and each.layer == layer)
}

internal spec fn View.tile_at(self, layer: Str, point: Point) -> Tile? {
  window = try @window_on(layer, :tiles)
  window.tile_at(point)
}

// What the one chunk that has a point holds there.
pub spec fn Window.tile_at(self, point: Point) -> Tile? {
  content = try @chunks.cell(chunk_of(point, @chunk_size))
  if content.value is :tiles(grid) { grid.cell(point) } else { none }
}

// The features of the chunk at a position, or none if the window doesn't have it.
pub spec fn Window.features_at(self, position: Point) -> [Frozen<Placed<Thing>>] {
  if @chunks.cell(position) is some(content) { content.value.all_features() } else { [] }
}

pub spec fn Content.all_features(self) -> [Frozen<Placed<Thing>>] {
  if self is :features(set) { set.all } else { [] }
}

pub spec fn Content.has(self, feature: Placed<Thing>) -> Bool {
  @all_features().any(each => identical(each.value, feature))
}

pub spec fn Window.has(self, feature: Placed<Thing>) -> Bool {
  @features_at(feature.id.owner).any(each => identical(each.value, feature))
}

// Whether these are just the window's features that overlap the area, from any of its chunks.
pub spec fn Window.finds(self, area: Area, found: [read Placed<Thing>]) -> Bool {
  every each in found { each.area.overlaps(area) and @has(each) }
    and every owner: Point { is_searched(@features_at(owner), area, found) }
}

// What a search has found once it has tried these chunks.
spec fn Window.has_found(self, area: Area, found: [read Placed<Thing>], owners: [Point]) -> Bool {
  has_no_repeats(found)
    and every each in found {
      each.area.overlaps(area) and @has(each) and owners.has(each.id.owner)
    }
    and every owner in owners { is_searched(@features_at(owner), area, found) }
}

spec fn is_searched<Thing: Owned>(
  features: [Frozen<Placed<Thing>>],
  area: Area,
  found: [read Placed<Thing>],
) -> Bool {
  every feature in features {
    if feature.area.overlaps(area) { found.any(each => identical(each, feature.value)) }
  }
}

// Whether the answer is one of the window's features, at its true distance, and no other is better.
pub spec fn Window.has_as_nearest(self, found: Nearest<Thing>, point: Point) -> Bool {
  @has(found.feature)
    and found.distance == steps_to(found.feature.area, point)
    and every other: Placed<Thing> {
      if @has(other) { found.is_as_good_as(other, point) }
    }
}

// Whether the answer, if there is one, is a feature of the window that's within the radius.
spec fn Window.may_offer(self, best: Nearest<Thing>?, point: Point, radius: Int) -> Bool {
  if best is some(found) {
    steps_to(found.feature.area, point) == found.distance <= radius
      and (not @is_sound() or @has(found.feature))
  } else {
    true
  }
}

spec fn Window.has_no_better(
  self,
  owner: Point,
  best: Nearest<Thing>?,
  point: Point,
  radius: Int,
) -> Bool {
  every feature in @features_at(owner) { rules_out(best, feature, point, radius) }
}

// Whether a chunk is within reach of an area, and has a feature there.
pub spec fn Window.has_any_in(self, owner: Point, area: Area) -> Bool {
  can_reach(owner, @chunk_size, @reach, area)
    and @features_at(owner).any(feature => feature.area.overlaps(area))
}

// Whether the extents rule out no chunk that has a feature in an area.
spec fn allows_for<Tile: Owned, Thing: Owned>(
  extents: Extents,
  chunks: Grid<Frozen<Content<Tile, Thing>>>,
) -> Bool {
  every position: Point {
    every area: Area {
      if chunks.cell(position) is some(content)
          and content.value.all_features().any(feature => feature.area.overlaps(area)) {
        extents.allows(position, area, 0)
      }
    }
  }
}

// Whether the window has just the chunks that can reach within its distance of an area.
pub spec fn Window.surrounds(self, area: Area) -> Bool {
  @is_sound() and every position: Point {
    @chunks.area.has(position) == can_reach(position, @chunk_size, @reach + @distance, area)
  }
}

pub spec fn Window.is_sound(self) -> Bool {
  every position: Point {
    if @chunks.cell(position) is some(content) {
      content.value.fits(@kind, position, @chunk_size, @reach)
    }
  }
}

// Whether a chunk holds just what's its own: a tile for each of its points, or features that are
// anchored in it and stay within reach.
pub spec fn Content.fits(self, kind: Kind, position: Point, size: Int, reach: Int) -> Bool {
  match self {
    :tiles(grid) => kind is :tiles and is_square(grid.area, position, size)
    :features(set) => kind is :features
      and has_distinct_ids(set.all)
      and every feature in set.all { belongs_to(feature, position, size, reach) }
  }
}

pub spec fn belongs_to<Thing: Owned>(
  feature: Placed<Thing>,
  chunk: Point,
  size: Int,
  reach: Int,
) -> Bool {
  feature.id.owner == chunk
    and is_in_chunk(feature.anchor, chunk, size)
    and chunk.x * size - reach <= feature.area.left
    and feature.area.right < (chunk.x + 1) * size + reach
    and chunk.y * size - reach <= feature.area.top
    and feature.area.bottom < (chunk.y + 1) * size + reach
}
