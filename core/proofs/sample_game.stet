// A sample game for the prover, which is never run. A game whose own claims are about a world
// proves the package's again, at its own types. The prover assumes less of a type that holds its
// own kind, so this has them all proved at one.

import ../chunk { Chunk }
import ../features { Feature }
import ../geometry { Area, Point }
import ../grid { Grid }
import ../layers { FeatureLayer, TileLayer }
import ../problem { Problem }
import ../settle { Overlap }
import ../view { View }
import ../world { World }

pub type Item = coin | bag(List<Item>) | cave(World<Int, Int>)

pub fn make_every_call(
  take make_tiles: fn(Chunk, View<Item, Item>) -> Grid<Item> fails Problem,
  take make_features: fn(Chunk, View<Item, Item>) -> List<Feature<Item>> fails Problem,
  take overlap: Overlap<Item>,
  area: Area,
  point: Point,
) {
  (floor, loot) = (TileLayer { name: "floor" }, FeatureLayer { name: "loot" })
  var world = World<Item, Item>.new(1)
  world.add_tiles(floor, 16, make_tiles)
  world.add_features(loot, 16, make_features, overlap: overlap)
  viewer = world.add_viewer([floor.within(0), loot.within(0)])
  _ = world.prepare(viewer, area, 1)
  view = world.look(viewer, area)
  world.cancel_preparing(viewer)
  world.remove_viewer(viewer)
  _ = (view.tile(floor, point), view.tiles(floor, area))
  _ = (view.features(loot, area), view.nearest(loot, point))
}
