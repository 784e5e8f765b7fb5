#!/bin/sh
# Releases a game that has a claim on a record with a world in it, and so proves the package's claims
# again at its own types. Run this from the project's top.
set -eu

. test/helpers/importer.sh
start_importer "$package"

for item in '= coin | bag(List<Item>)' '{ properties: json.Tree? }' '{ cave: World<Int, Int> }'; do
  case $item in *json*) imports='import json' ;; *) imports= ;; esac
  cat > src/main.stet << END
$imports
import worlds/strata { Area, Chunk, Feature, FeatureLayer, View, Viewer, World }

type Item $item

const loot = FeatureLayer { name: "loot" }

fn make_loot(_chunk: Chunk, _earlier: View<Item, Item>) -> List<Feature<Item>> { [] }

type Game { world: World<Item, Item>, player: Viewer, score: Int }
  claim @score >= 0

fn Game.step(edit self) {
  view = @world.look(@player, Area(0, 0, 1, 1))
  @score += view.features(loot, view.area).size
}

fn main() {
  var world = World<Item, Item>.new(1)
  world.add_features(loot, 16, make_loot)
  player = world.add_viewer([loot.within(0)])
  var game = Game { world, player, score: 0 }
  game.step()
}
END
  release
  out/main
done
