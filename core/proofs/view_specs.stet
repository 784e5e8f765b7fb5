// The terms that a view's claims use: what it may read, and what it should find there.

part of view

// Whether each window has just the chunks around the view. Every view that a world gives out does.
internal spec fn View.is_sound(self) -> Bool {
  every window in @windows { window.surrounds(@area) }
}

// Whether the layer was declared, with a distance that takes in all of the area.
pub spec fn View.may_read(self, layer: Str, kind: Kind, area: Area) -> Bool {
  @window_on(layer, kind) is some(window)
    and @area.left - area.left <= window.distance
    and @area.top - area.top <= window.distance
    and area.right - @area.right <= window.distance
    and area.bottom - @area.bottom <= window.distance
}

// Whether a feature layer was declared, with a distance that takes in the square around a point.
pub spec fn View.may_read_around(self, layer: Str, point: Point, radius: Int) -> Bool {
  @window_on(layer, :features) is some(window)
    and @area.left - window.distance <= point.x - radius
    and @area.top - window.distance <= point.y - radius
    and point.x + radius <= @area.right + window.distance
    and point.y + radius <= @area.bottom + window.distance
}

// Whether the view allows the reads that were declared, and no others.
internal spec fn View.allows_just(self, reads: [Read]) -> Bool {
  every layer: Text {
    every kind: Kind {
      every area: Area {
        @may_read(layer, kind, area) == any declared in reads {
          declared.layer == layer
            and declared.kind == kind
            and @area.left - declared.distance <= area.left
            and area.right <= @area.right + declared.distance
            and @area.top - declared.distance <= area.top
            and area.bottom <= @area.bottom + declared.distance
        }
      }
    }
  }
}

internal spec fn View.window_on(self, layer: Str, kind: Kind) -> Window<Tile, Thing>? {
  @windows.first_where(each => each.kind == kind and each.layer == layer)
}

internal spec fn View.tile_at(self, layer: Str, point: Point) -> Tile? {
  window = try @window_on(layer, :tiles)
  window.tile_at(point)
}
