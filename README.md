# strata
A package that generates endless worlds chunk by chunk, in layers, so that the order of exploration
never changes the result. You declare each layer with a chunk size, a generating function, and how
far that reads into earlier layers. strata runs the chunks that an area needs, gives each a stable
seed, settles overlapping features by priority, and releases the chunks that no viewer still holds.

Add it to your program with `stet add path/to/this/folder worlds/strata`.

```stet
import random
import worlds/strata { Area, Chunk, Feature, FeatureLayer, Grid, Point, TileLayer, View, World }

const heights = TileLayer { name: "heights" }
const towns = FeatureLayer { name: "towns" }

// This world's tiles are Ints, and each feature carries a Text. Use a variant for several kinds.
fn make_heights(chunk: Chunk, _earlier: View<Int, Text>) -> Grid<Int> {
  Grid.new(chunk.area, point => Int(chunk.seed_at(point) % 100))
}

// Proposes a town, which may straddle a seam. Where two overlap, the one on higher ground stays.
fn make_towns(chunk: Chunk, earlier: View<Int, Text>) -> List<Feature<Text>> {
  var rng = random.new(chunk.seed), total_height = 0
  anchor = Point { x: chunk.area.left + rng.below(16), y: chunk.area.top + rng.below(16) }
  area = Area.around(anchor, 5)
  area.each(point => total_height += earlier.tile(heights, point))
  [Feature { anchor, area, priority: total_height, thing: "Town {rng.below(100)}" }]
}

fn main() {
  var world = World<Int, Text>.new(42)
  world.add_tiles(heights, 32, make_heights)
  world.add_features(towns, 16, make_towns, reads: [heights.within(5)], reach: 5)

  player = world.add_viewer([towns.within(0)])
  for x in [0, 1_000_000, 0] {  // The first and last lines are the same.
    view = world.look(player, Area(x, 0, 24, 24))
    Console.print(view.features(towns, view.area).map(t => "{t.thing} at {t.anchor}").join(", "))
  }
}
```

demo/ prints a countryside with terrain, villages and roads. Build it with
`stet build demo/main.stet -o tmp/demo`, and run `tmp/demo`, or `tmp/demo 7 -500 90` to choose the
seed and the top left corner.

## Streaming a world smoothly
A look makes all of its missing chunks at once, which can stall a frame. So prepare a larger area a few
chunks at a time, and give the viewer a margin, to keep what's just behind it. Try this `main` in the
example above:

```stet
fn main() {
  var world = World<Int, Text>.new(42)
  world.add_tiles(heights, 32, make_heights)
  world.add_features(towns, 16, make_towns, reads: [heights.within(5)], reach: 5)
  player = world.add_viewer([towns.within(0)], margin: 32)

  loop {  // The loading screen.
    missing = world.prepare(player, Area(0, 0, 24, 24).grown(16), budget: 40)
    if missing == 0 { break }
    Console.print("{missing} chunks to go")
  }

  for x in 0..=1000 {  // One frame for each step.
    screen = Area(x, 0, 24, 24)
    _ = world.prepare(player, screen.grown(16), budget: 4)
    view = world.look(player, screen)
    if x % 500 == 0 { Console.print("{view.features(towns, screen).size} towns at {x}") }
  }
}
```

- **The budget** is the most chunks that one call may make. Divide the time that a frame can spare by
  the time of your slowest chunk. To keep up, it has to cover the chunks that crossing a seam brings in,
  in the frames that it takes to get from the prepared area's side to the screen's. Allow for a diagonal,
  which can cross two seams at once. On a screen of 96 by 40, the demo's countryside brings in up to 470
  at once. So for a straight walk at a tile a frame, in any of the eight directions, 16 tiles ahead and
  a budget of 32 are enough. If preparing falls behind, the look makes the rest, and shows the same.
- **The margin** is in tiles from where the viewer last looked. Make it how far ahead you prepare, plus
  how far a player may turn back with nothing being made again. A wider one holds more memory, and the
  limit doesn't bound that. It makes no chunk, takes none from other viewers, and doesn't widen what a
  view may read.
- **A viewer has one prepared area at most.** It lasts, through any looks, until it's replaced or
  cancelled, or the viewer is removed. Preparing doesn't move the viewer, and can come before its first
  look.
- **Asking again for an area that's ready** costs less than repeating a look. Until then, each call
  checks all the chunks that are still missing. A call that needs other chunks than the last one checks
  all that the viewer holds. With 100,000 chunks those checks take 1 to 5 ms.

## Finding the nearest feature
Viewers and generators ask in the same way. Here's another `main` for the first example:

```stet
fn main() {
  var world = World<Int, Text>.new(42)
  world.add_tiles(heights, 32, make_heights)
  world.add_features(towns, 16, make_towns, reads: [heights.within(5)], reach: 5)
  player = world.add_viewer([towns.within(40)])  // The compass works for at least 40 steps.
  view = world.look(player, Area(0, 0, 24, 24))

  found = view.nearest(towns, Point { x: 0, y: 0 }) catch :beyond_distance(_, _, _) {
    Console.print("No town is in range")
    return
  }

  Console.print("{found.feature.thing} is {found.distance} steps away")
}
```

- **The answer** is the nearest survivor of the whole layer, under any rule for overlaps, with the same
  id and seed as when it's listed. Of several that are equally near, it's the one that's listed first.
- **Distance is in steps,** and a diagonal step counts as one. It's measured to the nearest tile of the
  feature's area, and not to its anchor, so it's 0 inside that area.
- **Asking reads the square around the point, as far out as the answer.** If that passes the declared
  distance it fails as `:beyond_distance`, since a better feature could be just outside. So it can fail
  though the view lists some feature, and always does if it lists none. A layer that wasn't declared
  fails as `:undeclared_read`.
- **To be sure of finding a feature that's up to n steps away,** read its layer `within(n)`. That covers
  every point of the chunk or the viewer's area, and points in the middle see further. So a generator
  that catches the failure should also ignore answers beyond n, or its chunks' seams will show.
- **Asking makes no chunk and changes nothing.** It only searches around the chunks whose features come
  within twice the answer's distance, and skips most features of a crowded one. With a feature close by,
  that takes about 0.3 us in a view of 160,000, or 2 us if the layer has a reach of 512 in chunks of 16.
  A failure searches out to the view's nearest side.

## What's quick, and what isn't
A chunk of 160,000 features usually settles in under a second, and asking in it takes from 1 to
100 us, even if they're long, piled up or mixed with vast ones. A long reach costs an ask little if few
features use it, as with a rare lake. These are slow:
- **Many features that each overlap thousands of others.** Listing takes time for each one that it
  returns, and `:settle_if` asks your function about each stronger one until one clashes. Under any rule
  that settles, it's also slow if the thousands are weaker, and lie among stronger ones of a like size
  that just miss. With 50,000 strips that each cross 50,000 such, settling takes half a minute.
- **A long reach that many features use.** An ask searches each chunk whose features, taken together,
  span the place. In chunks of 16, that takes about 20 us with a lake 1,000 wide in one chunk of 50, and
  1 ms with one in every chunk. Scattered or thin features that go as far cost as much as lakes.
- **Making chunks that are much smaller than a layer's reach or distances,** even if no feature uses
  them. Each chunk is handed all the chunks that it may read, so the time grows with the fourth power of
  that ratio. A first look at a layer that settles, with a reach of 1,024, takes under 1 ms in chunks of
  256. In chunks of 16 the default limit refuses it, but lets through a reach of 512, which takes 2 s,
  and 784, which takes 10 s or more. `:allow` avoids that, but a layer that reads this one still pays.

## The calls
| Call | What it does |
|-|-|
| `World.new(seed, name, chunk_limit)` | Makes a world with no layers. The name is empty by default, and changes nothing that's generated. The limit is on the chunks that one look may need, and is 100,000 by default. |
| `world.add_tiles(layer, chunk_size, generate, reads)` | Adds a layer with a tile at each point. Its generator returns a `Grid` of exactly its chunk. |
| `world.add_features(layer, chunk_size, generate, reads, reach, overlap)` | Adds a layer of features, which may stick out of their chunks by `reach`. |
| `layer.within(distance)` | Declares a read, up to this far beyond each side of a chunk or a viewer's area. |
| `world.add_viewer(reads, margin)` | Adds a viewer of some layers. It keeps a chunk that it holds while a look at its area, grown by the margin, would need it. The margin is 0 by default. |
| `world.look(viewer, area)` | Moves the viewer, makes and releases chunks, and returns a `View`. If it fails, the viewer stays where it was. |
| `world.prepare(viewer, area, budget)` | Holds the chunks in memory that a look there would need, makes up to `budget` of the rest, and returns how many are still missing. If it fails, the viewer keeps its earlier prepared area. |
| `world.cancel_preparing(viewer)` | Forgets the viewer's prepared area, if it has one. |
| `world.remove_viewer(viewer)` | Releases the chunks that only this viewer held. |
| `view.tile(layer, point)`, `view.tiles(layer, area)` | Return a tile, or an area's tiles as one `Grid`. |
| `view.features(layer, area)` | Returns each surviving feature that overlaps the area, whole, with the strongest first. Each has a stable `id` and `seed`. |
| `view.nearest(layer, point)` | Returns a `Nearest`, with the layer's nearest surviving `feature`, whole, and its `distance` in steps. It fails if the view doesn't go far enough to tell. |
| `chunk.seed`, `chunk.seed_at(point)` | A seed for the chunk, and one for any point, on which all of the layer's chunks agree. |
| `world.chunks_loaded()`, `world.chunks_made` | Count the chunks in memory, and all that were ever made. |

- **Generators** are named functions, with any settings bound as in `make_towns(_, _, settings)`. The
  compiler keeps them from the clock, files and other state. One can stop a look with
  `fail Problem.gave_up("why")`.
- **Reading** a layer that wasn't declared, or beyond its distance, fails. That goes for viewers too.
- **A feature belongs to the chunk that has its anchor.** Proposing one that's anchored elsewhere
  fails, so if two chunks can work out the same road, filter by `chunk.area.has(anchor)`.
- **A feature is removed if a stronger proposal of its layer overlaps it,** even one that's removed
  too. A higher priority is stronger, and ties go by a stable lot. Pass `overlap: :allow` to keep them
  all, or `overlap: :settle_if(clash)` to test shapes more closely than by their areas.
- **A viewer belongs to the world that added it,** and to later copies of that world. One from a world
  with another seed or name is refused as `:unknown_viewer`, and never equals one of this world's, so
  you can compare viewers and key a Map by them. Worlds with the same seed and the same name, such as
  a world and its copy, can mistake each other's viewers for their own with no error. So if two worlds
  share a seed, give them different names.
- **Choose chunks that aren't much smaller than a layer's reach and distances,** or making them is slow.
- **Size.** The world extends 2^61 tiles from the origin each way, and a look that needs more fails.
- **A look that needs more chunks than `chunk_limit`** fails at once as `:too_large`. It runs no
  generator and changes nothing. Its need is what `chunks_loaded()` would be afterwards if its viewer
  were the only one, with no margin and nothing prepared. So chunks count even if they're in memory, and
  a world can hold more than the limit. The limit counts chunks and not bytes, so one vast chunk can
  still exhaust memory.
- **Where several errors apply,** `:unknown_viewer` comes first, then `:beyond_edge`, then
  `:too_large`, then `:chunk_failed`.
- **Preparing has the errors of a look at that area.** The limit is on the area's whole need, whatever
  the budget. A chunk that can't be made fails the call whose budget reaches it.

## What's proved, and what's tested
Proved, for any stack of layers and after any series of calls:
- **History doesn't matter.** Two worlds with the same seed, and the same layers in the same order,
  give the same view of an area, whatever each has visited, prepared or released, and whatever the
  margins. That still holds if one of them adds more layers after those.
- **A look fails exactly when** its viewer is unknown, it's beyond the edge, it's too large, or it needs
  a chunk that could never be made. What was visited, and what other viewers hold, make no difference.
- **A tile** is the one that the generator made for the one chunk that has its point.
- **A feature belongs to one chunk.** A chunk accepts its proposals exactly when each is anchored in
  it and within reach, and keeps them as they were given. `view.features` returns just the layer's
  features that overlap the area, each once, with the highest priority first.
- **All chunks agree on what survives.** A chunk keeps exactly those of its proposals that none in the
  whole world beats. Under the default rule, exactly one of two overlapping features beats the other,
  so no viewers ever see both. `:settle_if` also asks your function, with the stronger one first.
  Under no rule does a lower priority win.
- **The nearest feature** is one of the layer's survivors, at its true distance. None in the whole world
  is nearer, and none that's as near is stronger. Asking succeeds exactly when the layer was declared, and
  the square around the point, out to that feature, is within the declared distance. It can't make a
  chunk or change anything, since the compiler only lets it read the view.
- **A read succeeds exactly when it's within a declared distance,** for generators and viewers alike.
- **A chunk's seeds** depend only on the world's seed, its layer's name and its position.
- **The chunks that a world keeps** are exactly those that some viewer holds. A look holds the chunks
  that it can read, and all that those are made from. Preparing holds the chunks that its area needs, if
  they're in memory or it makes them. A viewer lets go of a chunk as soon as its look, its margin and its
  prepared area all have no use for it. A call that fails changes no viewer, and leaves the same chunks
  in memory. A `View` that you keep holds on to its own chunks as well.
- **Preparing never makes more chunks than its budget,** even if it fails. It returns the number of the
  area's chunks that aren't in memory. If that isn't 0, it has added its whole budget to `chunks_made`.
  That the budget goes on the missing chunks, so that a loading loop ends, is only tested.
- **Preparing only fails where a look would.** It's refused as unknown, beyond the edge or too large
  exactly when a look would be. Otherwise it only fails if the area needs a chunk that could never be
  made.
- **Once none is missing, the viewer's looks within that area succeed and make no chunk,** until it
  prepares another area, cancels or is removed.
- **A viewer from a world with another seed or name** is refused, and leaves this world just as it
  was. The viewers of two such worlds are never equal.
- **A look is refused as too large exactly when it needs more chunks than the limit,** unless its viewer
  is unknown or it's beyond the edge. Its need is what its viewer would load if it were the only one,
  with no margin and nothing prepared. A refusal runs no generator and leaves the world just as it was.
  Counting the needed chunks always ends, never overflows and allocates nothing. That working out which
  chunks are needed doesn't overflow is only tested.

Where the proofs stop:
- They're about calls that return or fail. Apart from that counting, they don't rule out a panic, such
  as an overflow. They say nothing of time.
- Where a margin passes the edge, they leave out what chunks that lie wholly past it would read. That
  this changes nothing is only tested.
- They're checked at the tile and feature types of this package's own code and its demo, and not at
  yours. Those about a single call are also checked at an item that can hold other items or a world.
- If your program has no claims, its release proves none of these again. If it has one about a world or
  a view, or a record that holds one, it may prove them again at your types, in a minute or so.
- core/proofs/world_laws.stet has the rules that compare calls, and the others are claims in core/world.stet,
  core/watch.stet, core/plan.stet, core/stages.stet, core/need.stet, core/geometry.stet and
  core/view.stet.

Only tested:
- Seeds differ between worlds, layers and chunks. Chunks' seeds, features' seeds and the winners of
  ties match recorded values, and a tie favors neither side.
- A look that fails reports the same chunk whatever was loaded before, and says what went wrong.
- Preparing fails just when its budget reaches a bad chunk, and reports the one that a look would.
- A margin never overflows, even at 2^60 and past the edge, and a vast one isn't slow in itself.
- A look is only refused as `:beyond_edge` at the edge, and nothing overflows there or at the largest
  sizes. A layer or a viewer is only refused for a bad name or a bad read.
- A copy of a world accepts the viewers that it had, and an importer can key a Map by viewers.
- A game releases if its tiles or features hold their own kind, a tree of JSON or a whole world, with or
  without a claim of its own.
- A new layer that's put in ahead of others doesn't change them.
- Settling, listing and asking for the nearest are quick in a range of crowds of 160,000 features, and a
  search of a gap in a generated crowd skips nearly all of it. Listing and asking are quick among 26,896
  chunks with a reach of 512, if one feature uses it or none does.
- Asking for the nearest doesn't overflow in a view of the whole world. When it fails, the error names
  the right layer and areas.
- The budget that's advised above keeps up with the countryside in all eight directions.
- A look that's too large is refused quickly, however vast it is, and the default limit is 100,000.
- No chunk is made again while it's in memory, and the two counts of chunks are right.

The tests also compare generated stacks of layers with a plain model and with a new world, while
several viewers move about and prepare, with and without margins, generators fail, looks are too large
and layers are added.

Checked at run time, with a panic: a chunk size (1 to 2^60), or a distance or a margin (0 to 2^60), out
of range, a `chunk_limit` below 1, a budget below 0, an empty `Area` or one that overflows an Int, and
`grid.at` of a point outside the grid.
