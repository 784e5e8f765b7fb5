# Reviews

## 2027-01-07, at 6aafff2
No wrong tile, survivor or nearest feature was found. There are three bugs, all about speed. The first
two need an unusual crowd. Times are from built programs that import the package.

**What was tried**
- 3,000 random worlds against a separate brute-force model, under all three rules for overlaps, with
  many ties, extreme priorities, margins and preparing, at the origin and near the edge. All listings
  agreed, as did 300,000 calls of `nearest`, failures included, and the answers that generators got.
- Times as one argument changes: reach, chunk size, budget, margin, up to 100,000 viewers, large bound
  settings, 600 layers, and crowds of some thirty shapes.
- A world inside a generator, the fairness of 40,000 ties, generators that try to keep state or use a
  port (the compiler refuses both), and the demo with bad arguments and at the edge.

### Bugs
The first two use this crowd, in a world with a seed of 1 and one feature layer, in chunks of 8,192
with no reach. Each feature is anchored at its top left tile, and the viewer reads `within(0)`.
- For each (x, y) of `Area(0, 0, 200, 200)`, two strips with a priority of 1: `Area(x, y, 4000, 300)`
  and `Area(x, y, 300, 4000)`.
- For each tile of `Area(1000, 1000, 400, 200)`, a tree of one tile with a priority of 0. No tree is
  within 500 tiles of a strip.

1. **Settling one chunk of 160,000 features takes over 40 seconds.**
   - Input: that crowd under the default rule, and a look at `Area(0, 0, 8192, 8192)`.
   - Right: well under a second. README.md says that settling and searching "stay quick with 160,000
     features in a chunk, even if they're long, piled up or mixed with vast ones". With strips 5,000
     long in place of 4,000, it takes 0.17 s.
   - Seen: the right 80,001 survivors, after 42 s and 46 s in two runs. With 100 rows of each in place
     of 200 it takes 10 s, and with 50 rows 2.7 s, so twice the features take four times as long.
2. **`nearest` takes 5 ms a call with a feature on the very point.**
   - Input: that crowd with `overlap: :allow`, the same look, and `nearest` at each of the 1,000 points
     of `Area(1000, 1000, 40, 25)`. Each point has a tree, and nothing else.
   - Right: a few milliseconds in all. The ticket says that "where a feature is close by, the answer is
     quick, however many others the view has". README.md only excepts a long reach, and a pile that's
     on the point. With strips 5,000 long, the 1,000 calls take 3 ms.
   - Seen: the right answers, after 4.9 s. `view.features` of those single tiles is slow too, at 486 ms
     against 1 ms.
3. **README.md's budget for the demo's countryside doesn't keep up with a diagonal walk.**
   - Input: `new_world(1)`, and a viewer of its three layers `within(0)`, with a margin of 32. Prepare
     `Area(0, 0, 96, 40).grown(16)` until none is missing. Then for each t from 0 to 1,000, with
     `screen = Area(-t, -t, 96, 40)`, call `prepare(viewer, screen.grown(16), 16)` and look at the screen.
   - Right: no look makes a chunk. README.md says that the countryside "brings in up to 207 at once, so
     at a tile a frame, 16 tiles ahead and a budget of 16 are enough".
   - Seen: up to 470 come in at once, and 16 looks make chunks, the first at t = 25 and the worst 166 of
     them. A budget of 24 still stalls, and 28 doesn't. Walking straight up or down brings in 235,
     though it keeps up.

### For the owner to decide
README.md or NOTES.md names each of these, so none is counted as a bug. Each could hurt a user.
- **`nearest` fails near a view's side, even when the feature is in plain sight.** A viewer that reads
  `within(0)` looks at `Area(0, 0, 80, 24)`, which has one feature, at (3, 12). Asking at (1, 12), two
  steps away, fails as `:beyond_distance`, and so does asking at the middle, (40, 12). In a generator
  that doesn't catch it, one empty stretch fails the whole look. This is NOTES.md's open question.
- **A long reach slows every call of `nearest`, even if no feature uses it.** The ticket's case 7, with
  `:allow`, takes 0.03 s with a reach of 0, 1.5 s with 128, 5.5 s with 256 and 46 s with 512. A pile of
  40,000 on the point, where the smaller are stronger, costs 1.4 ms a call.
- **Two worlds with one seed and the default name take each other's viewers.** With one viewer in each,
  `b.remove_viewer(viewer_of_a)` succeeds and releases all of b's chunks. b's own viewer is then unknown.
- **A feature that lost still removes others.** Of 1,000 in a row, each stronger than the last and
  overlapping only its neighbors, one survives. A priority that follows a slope can clear a hillside.
- **Preparing a large area on a small budget costs far more than making it.** 100,000 chunks of one
  tile take 0.07 s with a budget of 1,000, 4 s with 16, and 19 s with 4.
- **`chunk_limit` doesn't bound memory.** With a limit of 100 and a margin of 2^40, a walk left 50,090
  chunks loaded. A tile layer is accepted with chunks of 2^27 or 2^40, and its first look then ends the
  program, out of memory or with an overflow.

## 2027-01-07, at 0fd852e
This review looked mostly at the package from an importer's side. It found one bug, which blocks a
release, and no wrong answer. The code is as it was at the review above, so those bugs are still open.

**What was tried**
- Releasing over thirty programs that add the package. Their tiles and features had floats, ranged
  numbers, Maps, Sets, grids, stored functions, and unique and recursive types. Some had claims of
  their own.
- A web page, and libraries for JavaScript and Wasm. Those two libraries and a native build agree on 42
  views of the countryside, out to 2^60. An export for Python is refused if it passes on the package's
  errors, which README.md doesn't promise.
- Copies of a world on several cores and in tasks, one view read from several cores, and a generator
  that's bound to shared memory (the compiler refuses it).
- Planning for up to 160 layers of mixed chunk sizes, tiles and features of 80 KB, and 50,000 chunks
  that are far apart. None was slow. Memory stayed at 14 MB over 100,000 frames.
- 3.2 million seeds, with no repeat, and 11,839 of the demo's roads against a brute-force model.

### Bugs
1. **A program can't be released if its tile or feature type has a recursive type in it,** such as a
   bag of items, a tree of rooms, or a `json.Tree` of properties.
   - Input: `stet new app tool empty`, then `stet add` this package as worlds/strata, and delete
     src/main.tests. Run `stet release` with this as src/main.stet:
     ```stet
     import worlds/strata { Area, Chunk, Feature, FeatureLayer, View, World }

     type Item = coin | bag(List<Item>)

     const loot = FeatureLayer { name: "loot" }

     fn make_loot(_chunk: Chunk, _earlier: View<Int, Item>) -> List<Feature<Item>> { [] }

     fn main() {
       var world = World<Int, Item>.new(1)
       world.add_features(loot, 16, make_loot)
       _ = world.look(world.add_viewer([loot.within(0)]), Area(0, 0, 1, 1))
     }
     ```
   - Right: it's released, as it is in 9 s with `bag(List<Int>)`. README.md puts no such limit on a
     user's types, and says of the proofs that "your release doesn't prove them again".
   - Seen, with stet 20270105: after 34 s, `release: FAILED: the claim at
     deps/worlds.strata/core/world.stet:42 isn't proved`. It says that the search got stuck at
     need_proofs.stet:109, and doesn't name the user's type.
   - It's the same for a tile type, for a record with a list of itself, through a `Box` or a `Frozen`,
     and for a record with a `json.Tree?`. A tile or a feature that holds a `World<Int, Int>`, as a
     cave's entrance might, fails too, at grid.stet:6 or feature_set.stet:11.
   - `stet prove` fails as well, but `stet check` and `stet build` pass, and the built program runs. So
     a user may only find out when they come to ship.

### For the owner to decide
README.md names both of these, so neither is counted as a bug.
- **Going back to a saved copy of a world gives out the same viewers again.** Copy a world, add Ann,
  restore the copy, and add Bo. Ann now equals Bo, and removing Ann releases Bo's chunks and makes him
  unknown. README.md's cure is to give the worlds different names, but a copy can't be renamed.
- **The default limit lets through a look that takes a minute and a half.** README.md says that a reach
  of 784 in chunks of 16 "takes a few seconds". A first look at `Area(0, 0, 16, 16)` takes 5 s with one
  feature in each chunk, but 26 s with 10 and 91 s with 50. Each was a single tile, placed at random.
