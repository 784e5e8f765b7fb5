// What a user is told when a call or a generator breaks a rule.

import strata { Area, Chunk, Feature, FeatureLayer, Point, Problem, View, World }
import ./helpers/plain { ground, plain_world, with_ground }

const huts = FeatureLayer { name: "huts" }

type Mistake = stray_anchor | too_wide | own_layer | giving_up

fn make_huts(chunk: Chunk, earlier: View<Int, Int>, mistake: Mistake) -> List<Feature<Int>> {
  anchor = Point { x: chunk.area.left, y: chunk.area.top }
  match mistake {
    :stray_anchor => [Feature { anchor: Point { x: 10, y: 0 }, area: chunk.area, thing: 0 }]
    :too_wide => [Feature { anchor, area: Area.around(anchor, 1), thing: 0 }]
    :own_layer => [
      Feature { anchor, area: chunk.area, thing: earlier.features(huts, chunk.area).size },
    ]
    :giving_up => fail Problem.gave_up("no timber")
  }
}

fn complaint(mistake: Mistake) -> Text {
  var world = World<Int, Int>.new(1)
  world.add_features(huts, 10, make_huts(_, _, mistake))
  _ = world.look(world.add_viewer([huts.within(0)]), Area(0, 0, 1, 1)) catch e {
    return "{e}".trim_prefix("chunk (0, 0) of huts failed: ")
  }

  "none"
}

test complaint {
  :stray_anchor => "a feature's anchor, (10, 0), is outside its chunk, (0, 0) to (9, 9)"
  :too_wide     => "a feature covers (-1, -1) to (1, 1), but its layer's reach only allows (0, 0) to (9, 9)"
  :own_layer    => "huts was read, but isn't among the declared reads"
  :giving_up    => "no timber"
}

test "a layer or a viewer that's refused says why" {
  var world = plain_world()
  expect with_ground(world) fails twin and "{twin}" == "there's already a layer named ground"
  expect world.add_viewer([FeatureLayer { name: "ground" }.within(0)]) fails unknown
    and "{unknown}" == "no layer of that kind named ground has been added yet"

  expect world.add_viewer([ground.within(0), ground.within(1)]) fails twice
    and "{twice}" == "ground is among the declared reads twice"
}

test "a read or a look that's refused says why" {
  var world = plain_world()
  (viewer, area) = (world.add_viewer([ground.within(2)]), Area(0, 0, 16, 16))
  view = world.look(viewer, area)
  expect view.tile(ground, Point { x: 18, y: 0 }) fails too_far
    and "{too_far}"
      == "ground was read from (18, 0) to (18, 0), "
        + "but the declared distance only allows (-2, -2) to (17, 17)"

  expect world.look(viewer, Area(1 << 61, 0, 1, 1)) fails outside
    and "{outside}" == "the area needs ground that's more than 2^61 tiles from the origin"

  world.remove_viewer(viewer)
  expect world.look(viewer, area) fails gone and "{gone}" == "the viewer isn't in this world"
}
