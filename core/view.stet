// The only way to read a world, for generators and viewers alike. A view holds just the chunks that
// were declared, and so it can't reveal what else happens to be loaded.

import ./features { FeatureSet, Placed, outranks }
import ./geometry { Area, ChunkSize, Distance, Point, chunk_of, chunks_under }
import ./grid { Grid }
import ./layers { FeatureLayer, Kind, TileLayer }
import ./problem { Problem }

// What one chunk holds.
pub type Content<Tile: Owned, Thing: Owned> = tiles(Grid<Tile>) | features(FeatureSet<Thing>)

// The part of one layer that a view may read. Its chunks are indexed by their positions.
pub data Window<Tile: Owned, Thing: Owned> {
  layer: Text,
  kind: Kind,
  distance: Distance,
  chunk_size: ChunkSize,
  reach: Distance,
  chunks: Grid<Frozen<Content<Tile, Thing>>>,
}

// A view shares its chunks with the world, and stays as it is whatever the world does later.
pub type View<Tile: Owned, Thing: Owned> {
  pub readonly area: Area,
  internal readonly windows: List<Window<Tile, Thing>>,
}

pub fn view_of<Tile: Owned, Thing: Owned>(
  area: Area,
  take windows: List<Window<Tile, Thing>>,
) -> View<Tile, Thing> {
  View { area, windows }
}

// Returns the positions of the chunks that can have a tile or a part of a feature in an area.
pub fn chunks_reaching(area: Area, chunk_size: ChunkSize, reach: Distance) -> Area {
  claim every owner: Point {
    result.has(owner) == can_reach(owner, chunk_size, reach, area)
  }

  chunks_under(area.grown(reach), chunk_size)
}

pub fn View.tile(self, layer: TileLayer, point: Point) -> read Tile fails Problem {
  from self

  claim succeeds == @may_read(layer.name, :tiles, Area.between(point, point))

  @window(layer.name, :tiles, Area.between(point, point)).tile(point)
}

// Returns a copy of an area's tiles, in one grid that has no seams.
pub fn View.tiles<Tile: Owned + Copy, Thing: Owned>(
  self,
  layer: TileLayer,
  area: Area,
) -> Grid<Tile> fails Problem {
  claim succeeds == @may_read(layer.name, :tiles, area)

  window = @window(layer.name, :tiles, area)
  Grid.new(area, point => window.tile(point))
}

// Returns each feature that overlaps an area once, wherever its anchor is, with the strongest
// first.
pub fn View.features(self, layer: FeatureLayer, area: Area) -> List<read Placed<Thing>>
    fails Problem {
  from self

  claim succeeds == @may_read(layer.name, :features, area)

  window = @window(layer.name, :features, area)
  owners = chunks_reaching(area, window.chunk_size, window.reach)
  var found = List<read Placed<Thing>>()
  for y in owners.top..=owners.bottom {
    for x in owners.left..=owners.right {
      for feature in window.features_of(Point { x, y }).near(area) {
        if feature.area.overlaps(area) { found.push(feature.value) }
      }
    }
  }

  found.sort_with((a, b) => outranks(a, b))
  found
}

fn View.window(self, layer: Str, kind: Kind, area: Area) -> read Window<Tile, Thing> fails Problem {
  from self

  window = @windows.first_where(each => each.kind == kind and each.layer == layer)
    else fail Problem.undeclared_read(layer)

  allowed = @area.grown(window.distance)
  if not allowed.covers(area) { fail Problem.beyond_distance(layer, area, allowed) }
  window
}

fn Window.tile(self, point: Point) -> read Tile {
  :tiles(grid) = @chunks.at(chunk_of(point, @chunk_size)) else panic("a tile layer has only tiles")
  grid.at(point)
}

pub fn Window.features_of(self, position: Point) -> read FeatureSet<Thing> {
  :features(set) = @chunks.at(position) else panic("a feature layer has only features")
  set
}

// Whether the layer was declared, with a distance that takes in all of the area.
pub spec fn View.may_read(self, layer: Str, kind: Kind, area: Area) -> Bool {
  @windows.first_where(each => each.kind == kind and each.layer == layer) is some(window)
    and @area.left - area.left <= window.distance
    and @area.top - area.top <= window.distance
    and area.right - @area.right <= window.distance
    and area.bottom - @area.bottom <= window.distance
}

// Whether some tile of the area is in a chunk, or no further from it than the reach.
pub spec fn can_reach(chunk: Point, size: Int, reach: Int, area: Area) -> Bool {
  chunk.x * size - reach <= area.right
    and area.left < (chunk.x + 1) * size + reach
    and chunk.y * size - reach <= area.bottom
    and area.top < (chunk.y + 1) * size + reach
}
