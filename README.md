# strata
strata is a Stet package that generates endless two-dimensional worlds, a piece at a time. Such maps
tend to break at the seams, where a village or a road straddles two pieces. With strata, an area comes
out the same whatever was explored before it. You write the functions that make each piece, and it runs
them in the right order and frees the pieces that are no longer in use.

Add it to your program with `stet add path/to/this/folder worlds/strata`.

## Making a world
A world is a stack of **layers**. A tile layer has a value at every point, such as a height. A feature
layer has things that each cover a rectangle, such as towns. Each layer is cut into square **chunks**,
and you give it a **generator**, which is a function that makes one chunk from that chunk's seed. A
generator can also read earlier layers, up to a distance that you declare.

The features that a generator returns are only **proposals**. Each may stick out of its chunk by as much
as the layer's **reach**, so it may overlap another. strata then **settles** the overlaps, by removing
the proposal with the lower priority. Those that are left are the **survivors**.

To see the world, add a **viewer**, which stands for a player or a camera. When a viewer **looks** at an
area, strata makes any missing chunks, and returns a **view** from which you read tiles and survivors.

```stet
import random
import worlds/strata { Area, Chunk, Feature, FeatureLayer, Grid, Point, TileLayer, View, World }

const heights = TileLayer { name: "heights" }
const towns = FeatureLayer { name: "towns" }

// This world's tiles are Ints, and each feature carries a Text. Use a variant for several kinds.
fn make_heights(chunk: Chunk, _earlier: View<Int, Text>) -> Grid<Int> {
  Grid.new(chunk.area, point => Int(chunk.seed_at(point) % 100))
}

// Proposes a town, which may straddle a seam. Where two overlap, the one on higher ground stays.
fn make_towns(chunk: Chunk, earlier: View<Int, Text>) -> List<Feature<Text>> {
  var rng = random.new(chunk.seed), total_height = 0
  anchor = Point { x: chunk.area.left + rng.below(16), y: chunk.area.top + rng.below(16) }
  area = Area.around(anchor, 5)
  area.each(point => total_height += earlier.tile(heights, point))
  [Feature { anchor, area, priority: total_height, thing: "Town {rng.below(100)}" }]
}

// The world's seed is 42, and its layers' chunks are 32 and 16 tiles wide.
fn new_world() -> World<Int, Text> {
  var world = World<Int, Text>.new(42)
  world.add_tiles(heights, 32, make_heights)
  world.add_features(towns, 16, make_towns, reads: [heights.within(5)], reach: 5)
  world
}

fn main() {
  var world = new_world()
  player = world.add_viewer([towns.within(0)])
  for x in [0, 1_000_000, 0] {
    view = world.look(player, Area(x, 0, 24, 24))  // Left, top, width and height.
    Console.print(view.features(towns, view.area).map(t => "{t.thing} at {t.anchor}").join(", "))
  }
}
```

The player goes a million tiles away, and comes back to the same towns:

```text
Town 17 at (6, 20), Town 55 at (17, 17), Town 78 at (16, 6)
Town 17 at (1000020, -4), Town 26 at (1000006, 17), Town 32 at (1000026, 22), Town 21 at (1000009, 2)
Town 17 at (6, 20), Town 55 at (17, 17), Town 78 at (16, 6)
```

A look **needs** the chunks that its view can read, and all those that they were made from. Its viewer
**holds** them in memory, and the world releases a chunk once no viewer holds it. A view that you keep
stays readable, since it keeps its own chunks alive.

For a larger example, demo/ prints a countryside with terrain, villages and roads. Build it with
`stet build demo/main.stet -o tmp/demo`, and run `tmp/demo`, or `tmp/demo 7 -500 90` to choose the seed
and the top left corner.

## Writing layers
- **A generator is a named function.** For a tile layer, it returns a `Grid` of exactly its chunk. Bind
  any settings as in `make_towns(_, _, settings)`. The compiler keeps it from the clock, files and other
  state. It can stop a look with `fail Problem.gave_up("why")`.
- **Declare what it reads.** `heights.within(5)` lets it read five tiles beyond each side of its chunk.
  Reading any further fails as `:beyond_distance`, and reading another layer as `:undeclared_read`. The
  same goes for a viewer and its area.
- **Layers can be added at any time.** Each must have a name of its own, and can declare each earlier
  layer once.
- **A feature belongs to the chunk that has its `anchor`.** Proposing one that's anchored elsewhere
  fails, so if two chunks can work out the same road, filter by `chunk.area.has(anchor)`.
- **A proposal is removed if a stronger one of its layer shares a tile with it,** even one that's
  removed too. A higher priority is stronger, and ties go by a stable lot. Pass `overlap: :allow` to
  keep them all, or `overlap: :settle_if(clash)` to test shapes more closely than by their rectangles.
  To keep out of an earlier layer's way, read that layer.

## Streaming a world smoothly
A look makes all of its missing chunks at once, which can stall a frame. So **prepare** a larger area
ahead of time, with a **budget**, which is the most chunks that one call may make. A viewer also lets go
of chunks as soon as it leaves them, so pacing over a seam has them made again and again. Give it a
**margin**, and it keeps those that a look would need if its area were that many tiles larger on each
side. Replace the `main` above with this one:

```stet
fn main() {
  var world = new_world()
  player = world.add_viewer([towns.within(0)], margin: 32)

  loop {  // The loading screen.
    missing = world.prepare(player, Area(0, 0, 24, 24).grown(16), budget: 40)
    if missing == 0 { break }
    Console.print("{missing} chunks to go")
  }

  for x in 0..=1000 {  // One frame for each step.
    screen = Area(x, 0, 24, 24)
    _ = world.prepare(player, screen.grown(16), budget: 4)
    view = world.look(player, screen)
    if x % 500 == 0 { Console.print("{view.features(towns, screen).size} towns at {x}") }
  }
}
```

It prints:

```text
59 chunks to go
19 chunks to go
3 towns at 0
2 towns at 500
3 towns at 1000
```

- **To choose a budget,** divide the time that a frame can spare by the time of your slowest chunk. To
  keep up, it has to make the chunks that a seam brings in before the screen gets there, and a diagonal
  can cross two seams at once. On a screen of 96 by 40, the demo's countryside brings in up to 470 at
  once. So for a straight walk at a tile a frame, in any of the eight directions, 16 tiles ahead and a
  budget of 32 are enough. If preparing falls behind, the look makes the rest.
- **To choose a margin,** add how far ahead you prepare to how far a player may turn back. A wider one
  holds more memory. It makes no chunk, takes none from other viewers, and doesn't widen what a view may
  read.
- **A viewer has one prepared area at most.** It lasts until it's replaced or cancelled, or the viewer
  is removed. Preparing doesn't move the viewer, and can come before its first look.

## Finding the nearest feature
Any view can be asked for the survivor that's nearest to a point, so generators can ask too. Here's
another `main` for the first example:

```stet
fn main() {
  var world = new_world()
  player = world.add_viewer([towns.within(40)])  // The compass works for at least 40 steps.
  view = world.look(player, Area(0, 0, 24, 24))

  found = view.nearest(towns, Point { x: 0, y: 0 }) catch :beyond_distance(_, _, _) {
    Console.print("No town is in range")
    return
  }

  Console.print("{found.feature.thing} is {found.distance} steps away")
}
```

It prints:

```text
Town 59 is 4 steps away
```

- **Distance is in steps,** and a diagonal step counts as one. It's measured to the nearest tile of the
  feature's area, so it's 0 inside that area.
- **Asking reads the square around the point, as far out as the answer.** If that passes the declared
  distance, it fails as `:beyond_distance`, since a better feature could be just outside. So it can fail
  though the view lists some feature, and it always does if the view lists none.
- **To be sure of finding a feature that's up to n steps away,** read its layer `within(n)`. Points in
  the middle of a view see further than that. So a generator that catches the failure should also ignore
  answers beyond n, or its chunks' seams will show.

## Other calls
| Call | What it does |
|-|-|
| `World.new(seed, name, chunk_limit)` | Makes a world. The name is empty by default, and changes nothing that's generated. The next section explains it and the limit. |
| `world.cancel_preparing(viewer)` | Forgets the viewer's prepared area, if it has one. |
| `world.remove_viewer(viewer)` | Removes the viewer, and releases the chunks that only it held. |
| `view.tile(layer, point)`, `view.tiles(layer, area)` | Return a tile, or an area's tiles as one `Grid`. |
| `view.features(layer, area)` | Returns each survivor that overlaps the area, whole, with the strongest first. Each has a stable `id` and `seed`. |
| `chunk.seed_at(point)` | Returns a seed for any point, on which all of the layer's chunks agree. |
| `world.chunks_loaded()`, `world.chunks_made` | Count the chunks in memory, and all that were ever made. A layer that settles has one chunk for its proposals and another for its survivors. |

## Limits and errors
A look can fail in four ways. If several apply, it reports the first of these:
1. `:unknown_viewer` means that the viewer was removed, or is from a world with another seed or name.
2. `:beyond_edge` means that the look needs ground that's more than 2^61 tiles from the origin.
3. `:too_large` means that it needs more chunks than the world's `chunk_limit`, which is 100,000 by
   default. Chunks count even if they're already in memory.
4. `:chunk_failed` means that a generator gave up or broke a rule.

Preparing has the same errors. The limit applies to the whole area, whatever the budget, but a chunk
that can't be made only fails the call whose budget gets to it.

**The limit doesn't bound memory.** Several viewers, a margin or a prepared area can make a world hold
more than the limit. It also counts chunks and not bytes, so one vast chunk can still exhaust memory.

**Worlds with the same seed and name can mistake each other's viewers,** with no error. So if two worlds
share a seed, give them different names. A copy of a world accepts the viewers that it had, but it can't
be renamed. So after going back to a saved copy, a game has to drop the viewers that were added since,
or they may be mistaken for new ones.

**These mistakes panic:** a chunk size outside 1 to 2^60, a distance, reach or margin outside 0 to 2^60,
a `chunk_limit` below 1, a budget below 0, an `Area` that's empty or overflows an Int, and `grid.at` of
a point outside the grid.

## What's quick, and what isn't
A chunk of 160,000 features usually settles in under a second, and asking for the nearest in it takes
from 1 to 100 us, even if they're long, piled up or mixed with vast ones. In a view of that many, with
one close by, an ask takes about 0.3 us. A long reach adds little if few features use it: with 512 in
chunks of 16, an ask takes 2 us. Preparing an area that's already complete costs less than repeating a
look. These are slow:
- **Chunks that are much smaller than a layer's reach or distances are slow to make,** even if no
  feature uses them. The time grows with the fourth power of that ratio. A first look at a layer that
  settles, with a reach of 1,024, takes under 1 ms in chunks of 256. In chunks of 16 the default limit
  refuses it, but lets through a reach of 512, which takes 2 s, and 784, which takes 10 s or more.
  `:allow` avoids that, but a layer that reads this one still pays.
- **A long reach that many features use slows every ask.** In chunks of 16, one takes about 20 us with a
  lake 1,000 wide in one chunk of 50, and 1 ms with a lake in every chunk. Scattered or thin features
  that go as far cost as much as lakes.
- **Features that each overlap thousands of others are slow to list, and can be slow to settle.**
  `:settle_if` asks your function about each stronger one until one clashes. Under any rule that
  settles, it's also slow if the thousands are weaker, and lie among stronger ones of a like size that
  just miss. With 50,000 strips that each cross 50,000 such, settling takes half a minute.
- **A large area is slow to prepare on a small budget.** Each call checks all the chunks that are still
  missing, and one that needs other chunks than the last checks all that the viewer holds. With 100,000
  chunks, those checks take 1 to 5 ms a call.

## What's proved, and what's tested
These are proved, for any stack of layers and after any series of calls:
- **History doesn't matter.** Two worlds with the same seed, and the same layers in the same order, give
  the same view of an area, whatever each has visited, prepared or released, and whatever the margins.
  That still holds if one of them adds more layers after those.
- **A chunk's seeds** depend only on the world's seed, its layer's name and its position.
- **A tile** is the one that the generator made for the one chunk that has its point.
- **A feature belongs to one chunk.** A chunk accepts its proposals exactly when each is anchored in it
  and within reach, and keeps them as they were given. `view.features` returns just the layer's
  survivors that overlap the area, each once, with the highest priority first.
- **All chunks agree on what survives.** A chunk keeps exactly those of its proposals that none in the
  whole world beats. Under the default rule, exactly one of two overlapping features beats the other, so
  no viewers ever see both. `:settle_if` also asks your function, with the stronger one first. Under no
  rule does a lower priority win.
- **A read succeeds exactly when it's within a declared distance.**
- **The nearest feature** is one of the layer's survivors, at its true distance. None in the whole world
  is nearer, and none that's as near is stronger. Asking succeeds exactly when the view may read the
  square out to that feature. It can't make a chunk or change anything, since the compiler only lets it
  read the view.
- **A look fails exactly when** it meets one of the first three errors above, or needs a chunk that
  could never be made. What was visited, and what other viewers hold, make no difference.
- **The limit is exact.** It counts what the look's viewer would load if it were the only one, with no
  margin and nothing prepared. A look that's too large runs no generator and changes nothing. Counting
  always ends, never overflows and allocates nothing.
- **A viewer from a world with another seed or name** is refused, and changes nothing. The viewers of
  two such worlds are never equal.
- **A world keeps exactly the chunks that some viewer holds.** A look holds those that it needs, and
  preparing holds those of its area that are in memory or that it makes. A viewer lets go of a chunk as
  soon as its look, its margin and its prepared area all have no use for it. A call that fails changes
  no viewer, and leaves the same chunks in memory.
- **Preparing keeps to its budget,** even if it fails, and only fails where a look would. It has the
  first three errors exactly when a look would. It returns the number of the area's chunks that aren't
  in memory. If that isn't 0, it has added its whole budget to `chunks_made`.
- **Once none is missing, the viewer's looks within that area succeed and make no chunk,** for as long
  as the area stays prepared.

These are only tested:
- Seeds differ between worlds, layers and chunks. Seeds and the winners of ties match recorded values,
  and a tie favors neither side.
- A new layer that's put in ahead of others doesn't change them.
- No chunk is made again while it's in memory, and the two counts of chunks are right.
- The budget goes on the missing chunks, so that a loading loop ends.
- A look that fails reports the same chunk whatever was loaded before. Preparing fails just when its
  budget gets to a bad chunk, and reports the one that a look would.
- Errors say what went wrong, and name the right layers and areas. A look is only refused as
  `:beyond_edge` at the edge, and a layer or a viewer only for a bad name or a bad read.
- Nothing overflows at the edge or at the largest sizes, whether in working out a look's need, in a
  margin or in asking for the nearest.
- The default limit is 100,000, a copy of a world accepts its viewers, and a game can compare viewers
  and key a Map by them.
- Settling, listing and asking are quick in a range of crowds, and listing and asking are quick with a
  long reach that few features use. A vast look is refused quickly, and a vast margin isn't slow in
  itself.
- The examples print what's shown, and the advised budget keeps up with the countryside.
- `stet release` accepts a game whose tiles or features hold their own kind, a tree of JSON or a whole
  world, with or without a claim of its own.

The tests also compare generated stacks of layers with a plain model and with a new world, while several
viewers move about and prepare, generators fail, looks are too large and layers are added.

The proofs have these limits:
- They're about calls that return or fail. Apart from the counting for the limit, they don't rule out a
  panic, such as an overflow. They say nothing of time.
- Where a margin passes the edge, they leave out what chunks that lie wholly past it would read. That
  this changes nothing is only tested.
- They're checked at the tile and feature types of this package's own code and its demo, and not at
  yours. Those about a single call are also checked at an item that can hold other items or a world.
- If your program has no claims, `stet release` proves none of these again. If it has one about a world
  or a view, or a record that holds one, it may prove them again at your types, in a minute or so.

To read the claims, start with core/world.stet and core/view.stet, which have those about single calls.
core/proofs/world_laws.stet has the laws that compare calls, and core/proofs/settle_laws.stet has those
on which of two features wins. They rest on claims throughout core/, and on the lemmas in core/proofs/.
