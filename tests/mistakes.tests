// What a user is told when a generator breaks a rule.

import strata { Area, Chunk, Feature, FeatureLayer, Point, Problem, View, World }

const huts = FeatureLayer { name: "huts" }

type Mistake = stray_anchor | too_wide | own_layer | giving_up

fn make_huts(chunk: Chunk, earlier: View<Int, Int>, mistake: Mistake) -> List<Feature<Int>> {
  anchor = Point { x: chunk.area.left, y: chunk.area.top }
  match mistake {
    :stray_anchor => [Feature { anchor: Point { x: 10, y: 0 }, area: chunk.area, thing: 0 }]
    :too_wide => [Feature { anchor, area: Area.around(anchor, 1), thing: 0 }]
    :own_layer => [
      Feature { anchor, area: chunk.area, thing: earlier.features(huts, chunk.area).size },
    ]
    :giving_up => fail Problem.gave_up("no timber")
  }
}

fn complaint(mistake: Mistake) -> Text {
  var world = World<Int, Int>.new(1)
  world.add_features(huts, 10, make_huts(_, _, mistake))
  _ = world.look(world.add_viewer([huts.within(0)]), Area(0, 0, 1, 1)) catch e {
    return "{e}".trim_prefix("chunk (0, 0) of huts failed: ")
  }

  "none"
}

test complaint {
  :stray_anchor => "a feature's anchor, (10, 0), is outside its chunk, (0, 0) to (9, 9)"
  :too_wide     => "a feature covers (-1, -1) to (1, 1), but its layer's reach only allows (0, 0) to (9, 9)"
  :own_layer    => "huts was read, but isn't among the declared reads"
  :giving_up    => "no timber"
}
