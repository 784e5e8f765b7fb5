#!/bin/sh
# Releases games whose tiles or features hold values of their own kind.
set -eu

. test/helpers/importer.sh
start_importer "$package"

# Takes the type that a feature carries, and any imports that it needs.
release_with_features() {
  cat > src/main.stet << END
${2:-}
import worlds/strata { Area, Chunk, Feature, FeatureLayer, View, World }

$1

const loot = FeatureLayer { name: "loot" }

fn make_loot(_chunk: Chunk, _earlier: View<Int, Item>) -> List<Feature<Item>> { [] }

fn main() {
  var world = World<Int, Item>.new(1)
  world.add_features(loot, 16, make_loot)
  _ = world.look(world.add_viewer([loot.within(0)]), Area(0, 0, 1, 1))
}
END
  release
  out/main
}

release_with_features 'type Item = coin | bag(List<Item>)'
release_with_features 'type Item { properties: json.Tree? }' 'import json'
release_with_features 'type Item { cave: World<Int, Int> }'

cat > src/main.stet << 'END'
import worlds/strata { Area, Chunk, Grid, TileLayer, View, World }

type Item = coin | bag(List<Item>)

const floor = TileLayer { name: "floor" }

fn make_floor(chunk: Chunk, _earlier: View<Item, Int>) -> Grid<Item> {
  Grid.new(chunk.area, _ => Item.bag([:coin]))
}

fn main() {
  var world = World<Item, Int>.new(1)
  world.add_tiles(floor, 16, make_floor)
  _ = world.look(world.add_viewer([floor.within(0)]), Area(0, 0, 1, 1))
}
END
release
out/main
