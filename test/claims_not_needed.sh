#!/bin/sh
# A game with no claims of its own mustn't depend on any of the package's, or its release would
# hang on a search at its own types. So it has to release even if they can't be proved.
set -eu

. test/helpers/importer.sh

# In this copy, each function and type that has a claim also has a false one.
mkdir -p "$scratch/strata/core/proofs"
cp package.stet strata.stet "$scratch/strata"
for file in core/*.stet core/proofs/*.stet; do
  awk '
    /^[a-z]/ { falsehood = /^(pub )?type / ? "not identical(self, self)" : "1 == 2" }
    /^  claim / { print "  claim " falsehood }
    { print }
  ' "$file" > "$scratch/strata/$file"
done

start_importer "$scratch/strata"

# This makes every call that README.md lists.
cat > src/main.stet << 'END'
import worlds/strata { Area, Chunk, Feature, FeatureLayer, Grid, Point, TileLayer, View, World }

const ground = TileLayer { name: "ground" }
const huts = FeatureLayer { name: "huts" }
const origin = Point { x: 0, y: 0 }

fn make_ground(chunk: Chunk, _earlier: View<Int, Int>) -> Grid<Int> {
  var grid = Grid.new(chunk.area, point => Int(chunk.seed_at(point) % 2))
  if chunk.area.has(origin) { grid.at(origin) = 7 }
  grid
}

fn make_huts(chunk: Chunk, earlier: View<Int, Int>) -> List<Feature<Int>> {
  anchor = Point { x: chunk.area.left, y: chunk.area.top }
  [Feature { anchor, area: Area.around(anchor, 0), thing: earlier.tile(ground, anchor) }]
}

fn main() {
  var world = World<Int, Int>.new(1)
  world.add_tiles(ground, 16, make_ground)
  world.add_features(huts, 16, make_huts, reads: [ground.within(0)])
  (viewer, area) = (world.add_viewer([ground.within(0), huts.within(0)]), Area(0, 0, 16, 16))
  _ = world.prepare(viewer, area, 1)
  view = world.look(viewer, area)
  world.cancel_preparing(viewer)
  world.remove_viewer(viewer)
  (tiles, listed) = (view.tiles(ground, area), view.features(huts, area))
  nearest = view.nearest(huts, origin).feature
  Console.print("{tiles.at(origin)} {listed.size} {nearest.thing} {world.chunks_loaded()}")
}
END
release
out/main > ../answers.txt
echo "7 1 7 0" | diff - ../answers.txt
