// The only way to read a world, for generators and viewers alike. A view holds just the chunks that
// were declared, and so it can't reveal what else happens to be loaded.

part proofs/view_specs

import ./features { Nearest, Placed, outranks }
import ./geometry { Area, Point, square_around, steps_to }
import ./grid { Grid }
import ./layers { FeatureLayer, Kind, Read, TileLayer }
import ./problem { Problem }
import ./window { Window }

// A view shares its chunks with the world, and stays as it is whatever the world does later.
pub type View<Tile: Owned, Thing: Owned> {
  pub readonly area: Area,
  internal readonly windows: List<Window<Tile, Thing>>,
}

pub fn view_of<Tile: Owned, Thing: Owned>(
  area: Area,
  take windows: List<Window<Tile, Thing>>,
) -> View<Tile, Thing> {
  View { area, windows }
}

pub fn View.tile(self, layer: TileLayer, point: Point) -> read Tile fails Problem {
  from self

  claim succeeds == @may_read(layer.name, :tiles, Area.between(point, point))
  claim if succeeds { identical(@tile_at(layer.name, point), result) }

  @window(layer.name, :tiles, Area.between(point, point)).tile(point)
    else panic("a window has every tile within its distance")
}

// Returns a copy of an area's tiles, in one grid that has no seams.
pub fn View.tiles<Tile: Owned + Copy, Thing: Owned>(
  self,
  layer: TileLayer,
  area: Area,
) -> Grid<Tile> fails Problem {
  claim succeeds == @may_read(layer.name, :tiles, area)
  claim if succeeds and @is_sound() {
    result.area == area and every point: Point {
      if area.has(point) { identical(result.cell(point), @tile_at(layer.name, point)) }
    }
  }

  window = @window(layer.name, :tiles, area)
  prove every point: Point {
    if @is_sound() and area.has(point) { window.tile(point) is not none }
  }

  Grid.new(
    area,
    point => window.tile(point) else panic("a window has every tile within its distance"),
  )
}

// Returns each feature that overlaps an area once, wherever its anchor is, with the strongest
// first.
pub fn View.features(self, layer: FeatureLayer, area: Area) -> List<read Placed<Thing>>
    fails Problem {
  from self

  claim succeeds == @may_read(layer.name, :features, area)
  claim if succeeds and @is_sound() {
    @window_on(layer.name, :features) is some(window) and window.finds(area, result)
  }

  claim if succeeds and @is_sound() {
    every j in 0..result.size {
      every i in 0..j {
        outranks(result[i], result[j])
          and result[i].priority >= result[j].priority
          and result[i].id != result[j].id
      }
    }
  }

  var found = @window(layer.name, :features, area).overlapping(area)
  found.sort_with((a, b) => outranks(a, b))
  found
}

// Returns the layer's nearest feature to a point, or the strongest of those that are equally near.
// That reads the square around the point as far out as the feature, since a better one could be
// anywhere in it. So it fails if the square passes the declared distance.
pub fn View.nearest(self, layer: FeatureLayer, point: Point) -> Nearest<Thing> fails Problem {
  from self

  claim if succeeds { @may_read_around(layer.name, point, result.distance) }
  claim if succeeds and @is_sound() {
    @window_on(layer.name, :features) is some(window) and window.has_as_nearest(result, point)
  }

  // It only fails if the view has no feature that's near enough.
  claim if fails and @is_sound() and @window_on(layer.name, :features) is some(window) {
    every feature: Placed<Thing> {
      if window.has(feature) {
        not @may_read_around(layer.name, point, steps_to(feature.area, point))
      }
    }
  }

  claim (fails :undeclared_read(_)) == (@window_on(layer.name, :features) is none)
  claim if fails {
    (fails :undeclared_read(_)) or (fails :beyond_distance(_, _, _))
  }

  window = @window(layer.name, :features, Area.between(point, point))
  allowed = @area.grown(window.distance)
  max_radius = min(
    min(point.x - allowed.left, allowed.right - point.x),
    min(point.y - allowed.top, allowed.bottom - point.y),
  )

  // The search widens by doubling, so it never goes much further than the answer.
  var radius = 0
  loop {
    if window.nearest(point, radius) is some(found) { return found }
    if radius == max_radius {
      fail Problem.beyond_distance(layer.name, square_around(point, radius + 1), allowed)
    }

    radius = min(2 * radius + 1, max_radius)
  }
}

fn View.window(self, layer: Str, kind: Kind, area: Area) -> read Window<Tile, Thing> fails Problem {
  from self

  window = @windows.first_where(each => each.kind == kind and each.layer == layer)
    else fail Problem.undeclared_read(layer)

  allowed = @area.grown(window.distance)
  if not allowed.covers(area) { fail Problem.beyond_distance(layer, area, allowed) }
  window
}
