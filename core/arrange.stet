// Puts a chunk's features in an order that's quick to search. It affects nothing but speed.

import ./features { Placed }
import ./geometry { Area }

// It's quicker to look through this many features than to arrange them.
const few = 7

// A feature's area, and the index that it comes from.
type Spot { area: Area, source: Size }

table Side | next: Side {
  left     | :top
  top      | :right
  right    | :bottom
  bottom   | :left
}

pub fn arrange<Thing: Owned>(edit features: [Frozen<Placed<Thing>>]) {
  claim is_permutation(features, old features)

  if features.size <= few { return }
  var spots = List.filled_by(features.size, at => Spot { area: features[at].area, source: at })
  divide(edit spots, :left)

  // The features move to their spots a cycle at a time. One that has arrived is its own source.
  for start in 0..features.size {
    var at = start
    for _ in start..features.size {
      source = replace(edit spots[at].source, at)
      if source == start { break }
      features.swap(at, source)
      at = source
    }
  }
}

// Divides the areas by each of their four sides in turn, as a k-d tree does. If a side were left
// out, areas that end on either side of a gap could share every run, and no search there could skip
// one. The parts are the runs of a FeatureSet, whose lengths are all one less than a power of two.
// allow(deep-input): The parts halve, so this goes 56 deep at most.
fn divide(edit spots: [Spot], turn: Side) {
  decreases spots.size

  claim terminates

  if spots.size <= few { return }

  // Stacked strips are alike along their length. Dividing them that way would send a search into
  // both parts, where the next side lets it skip one.
  side = if are_alike(spots, turn) and not are_alike(spots, turn.next) { turn.next } else { turn }

  // `sorted.select_nth` would do, but would oblige every importer to ship a license notice.
  spots.sort_by_int(spot => side.position(spot.area))
  run = (1 << (spots.size.bit_width() - 1)) - 1
  divide(edit spots[..run], side.next)
  divide(edit spots[run..min(2 * run, spots.size)], side.next)
}

// Whether, along a side's axis, what the areas all share is at least a sixteenth of what they span.
// The fraction is a compromise, and needn't be exact. A much larger one would miss strips that are
// stacked a little askew. A much smaller one would take in areas that only meet at one spot, whose
// ends are far enough apart to be worth dividing by.
fn are_alike(spots: [Spot], side: Side) -> Bool {
  var span = side.ends(spots[0].area), common = span
  for spot in spots {
    (low, high) = side.ends(spot.area)
    span = (min(span.0, low), max(span.1, high))
    common = (max(common.0, low), min(common.1, high))
    if common.1 - common.0 < (span.1 - span.0) / 16 { return false }
  }

  true
}

fn Side.position(self, area: Area) -> Int {
  if self is :left | :top { @ends(area).0 } else { @ends(area).1 }
}

// Returns where an area starts and ends along the side's axis.
fn Side.ends(self, area: Area) -> (Int, Int) {
  if self is :left | :right { (area.left, area.right) } else { (area.top, area.bottom) }
}
