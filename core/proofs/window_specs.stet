// The terms that a window's claims use: what it has, and what a search of it should find.

part of window

// What the one chunk that has a point holds there.
pub spec fn Window.tile_at(self, point: Point) -> Tile? {
  content = try @chunks.cell(chunk_of(point, @chunk_size))
  if content.value is :tiles(grid) { grid.cell(point) } else { none }
}

// The features of the chunk at a position, or none if the window doesn't have it.
pub spec fn Window.features_at(self, position: Point) -> [Frozen<Placed<Thing>>] {
  if @chunks.cell(position) is some(content) { content.value.all_features() } else { [] }
}

pub spec fn Window.has(self, feature: Placed<Thing>) -> Bool {
  @features_at(feature.id.owner).any(each => identical(each.value, feature))
}

// Whether these are just the window's features that overlap the area, from any of its chunks.
pub spec fn Window.finds(self, area: Area, found: [read Placed<Thing>]) -> Bool {
  every each in found { each.area.overlaps(area) and @has(each) }
    and every owner: Point { is_searched(@features_at(owner), area, found) }
}

// What a search has found once it has tried the earlier groups, and this one as far as (x, y).
spec fn Window.has_found(
  self,
  area: Area,
  found: [read Placed<Thing>],
  earlier: [Area],
  group: Area,
  x: Int,
  y: Int,
) -> Bool {
  has_no_repeats(found)
    and every each in found {
      each.area.overlaps(area) and @has(each) and is_passed(each.id.owner, earlier, group, x, y)
    }
    and every owner: Point {
      if is_passed(owner, earlier, group, x, y) { is_searched(@features_at(owner), area, found) }
    }
}

spec fn is_searched<Thing: Owned>(
  features: [Frozen<Placed<Thing>>],
  area: Area,
  found: [read Placed<Thing>],
) -> Bool {
  every feature in features {
    if feature.area.overlaps(area) { found.any(each => identical(each, feature.value)) }
  }
}

// Whether the answer is one of the window's features, at its true distance, and no other is better.
pub spec fn Window.has_as_nearest(self, found: Nearest<Thing>, point: Point) -> Bool {
  @has(found.feature)
    and found.distance == steps_to(found.feature.area, point)
    and every other: Placed<Thing> {
      if @has(other) { found.is_as_good_as(other, point) }
    }
}

// Whether the answer, if there is one, is a feature of the window that's within the radius.
spec fn Window.may_offer(self, best: Nearest<Thing>?, point: Point, radius: Int) -> Bool {
  if best is some(found) {
    steps_to(found.feature.area, point) == found.distance <= radius
      and (not @is_sound() or @has(found.feature))
  } else {
    true
  }
}

spec fn Window.has_no_better(
  self,
  owner: Point,
  best: Nearest<Thing>?,
  point: Point,
  radius: Int,
) -> Bool {
  every feature in @features_at(owner) { rules_out(best, feature, point, radius) }
}

// Whether a chunk is within reach of an area, and has a feature there.
pub spec fn Window.has_any_in(self, owner: Point, area: Area) -> Bool {
  can_reach(owner, @chunk_size, @reach, area)
    and @features_at(owner).any(feature => feature.area.overlaps(area))
}

// Whether the extents rule out no chunk that has a feature in an area.
spec fn allows_for<Tile: Owned, Thing: Owned>(
  extents: Extents,
  chunks: Grid<Frozen<Content<Tile, Thing>>>,
) -> Bool {
  every position: Point {
    every area: Area {
      if chunks.cell(position) is some(content)
          and content.value.all_features().any(feature => feature.area.overlaps(area)) {
        extents.allows(position, area, 0)
      }
    }
  }
}

// Whether the window has just the chunks that can reach within its distance of an area.
pub spec fn Window.surrounds(self, area: Area) -> Bool {
  @is_sound() and every position: Point {
    @chunks.area.has(position) == can_reach(position, @chunk_size, @reach + @distance, area)
  }
}

pub spec fn Window.is_sound(self) -> Bool {
  every position: Point {
    if @chunks.cell(position) is some(content) {
      content.value.fits(@kind, position, @chunk_size, @reach)
    }
  }
}
