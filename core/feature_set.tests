import random
import ./features { FeatureId }

type Small = Int where -8 <= it <= 8

// A stretched sample can be a long strip, so that a set has a mix of shapes.
data Sample { x: (Small, Small), y: (Small, Small), is_stretched: Bool, priority: Small }

fn Sample.placed(self, index: Int) -> Placed<Int> {
  anchor = Point { x: @x.0, y: @y.0 }
  area = Area.between(anchor, Point { x: @x.1 * if @is_stretched { 100 } else { 1 }, y: @y.1 })
  id = FeatureId { owner: Point { x: 0, y: 0 }, index }
  Placed { id, seed: 0, anchor, area, priority: @priority, thing: index }
}

test "a search finds just what a scan of every feature does" (
  samples: List<Sample>,
  searched: Sample,
) {
  features = List.filled_by(samples.size, index => samples[index].placed(index))
  set = FeatureSet.new(features.map(feature => Frozen.of(feature)))
  target = searched.placed(-1)
  touching = features.filter(feature => feature.area.overlaps(target.area))
  expect set.overlapping(target.area).map(found => found.thing).sorted()
    == touching.map(feature => feature.thing)

  for feature in features {
    expect set.any_rival(target, rival => rival.id == feature.id)
      == (touching.has(feature) and feature.priority >= target.priority)
  }
}

type Radius = Int where 0 <= it <= 20

// The features are split between two sets, as they would be between chunks.
test "the nearest is the one that a scan of every feature finds" (
  samples: List<Sample>,
  x: Small,
  y: Small,
  radius: Radius,
) {
  point = Point { x: 2 * x, y: 2 * y }
  features = List.filled_by(samples.size, index => samples[index].placed(index))
  shared = features.map(feature => Frozen.of(feature))
  split = each(0, shared.size / 2)
  (one, other) = (FeatureSet.new(copy shared[..split]), FeatureSet.new(copy shared[split..]))
  found = other.nearest(point, radius, one.nearest(point, radius, none))

  // The seeds are all alike, so the higher index wins a tie.
  expected = features
    .map(feature => (feature.area.distance_to(point), -feature.priority, -feature.id.index))
    .filter(key => key.0 <= radius)
    .min_by(key => key)

  expect found.map(best => (best.distance, -best.feature.priority, -best.feature.id.index))
    == expected
}

type Bits = Int where 0 <= it <= 24

// The features of one family have each side at about the same distance from the origin.
data Family { left: Spread, top: Spread, right: Spread, bottom: Spread, stops_at: Edge }
data Spread { least: Bits, range: Bits }
type Edge = left | top | right | bottom

fn Spread.draw(self, edit rng: random.Rng) -> Int { (1 << @least) + rng.below(1 << @range) }

// Returns an area that's wholly beyond one edge of the origin's tile.
fn Family.draw(self, edit rng: random.Rng) -> Area {
  (left, top) = (-@left.draw(edit rng), -@top.draw(edit rng))
  (right, bottom) = (@right.draw(edit rng), @bottom.draw(edit rng))
  match @stops_at {
    :left => Area { left: left - right, top, right: -right, bottom }
    :top => Area { left, top: top - bottom, right, bottom: -bottom }
    :right => Area { left: -left, top, right: right - left, bottom }
    :bottom => Area { left, top: -top, right, bottom: bottom - top }
  }
}

// A search goes into just the runs whose bounds it overlaps. So this is its cost, with no clock.
test "a search of a gap in any crowd goes into few runs" (families: [Family; 4], seed: u64) {
  side = 64
  var rng = random.new(seed), features = List<Frozen<Placed<Int>>>()
  origin = Point { x: 0, y: 0 }
  for index in 0..side * side {
    (id, area) = (FeatureId { owner: origin, index }, families[index % 4].draw(edit rng))
    features.push(Frozen.of(Placed { id, seed: 0, anchor: origin, area, priority: 0, thing: 0 }))
  }

  set = FeatureSet.new(features)
  expect set.overlapping(Area.around(origin, 0)).is_empty()
  expect set.runs.count(run => run.bounds.has(origin)) <= 4 * side
}
