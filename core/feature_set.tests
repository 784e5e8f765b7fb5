import ./features { FeatureId }

type Small = Int where -8 <= it <= 8

// A stretched sample has another shape, and so is listed apart from the others.
data Sample { x: (Small, Small), y: (Small, Small), is_stretched: Bool, priority: Small }

fn Sample.placed(self, index: Int) -> Placed<Int> {
  anchor = Point { x: @x.0, y: @y.0 }
  area = Area.between(anchor, Point { x: @x.1 * if @is_stretched { 100 } else { 1 }, y: @y.1 })
  id = FeatureId { owner: Point { x: 0, y: 0 }, index }
  Placed { id, seed: 0, anchor, area, priority: @priority, thing: index }
}

test "a search finds just what a scan of every feature does" (
  samples: List<Sample>,
  searched: Sample,
) {
  features = List.filled_by(samples.size, index => samples[index].placed(index))
  set = FeatureSet.new(features.map(feature => Frozen.of(feature)))
  target = searched.placed(-1)
  touching = features.filter(feature => feature.area.overlaps(target.area))
  expect set.overlapping(target.area).map(found => found.thing).sorted()
    == touching.map(feature => feature.thing)

  for feature in features {
    expect set.any_rival(target, rival => rival.id == feature.id)
      == (touching.has(feature) and feature.priority >= target.priority)
  }
}

type Radius = Int where 0 <= it <= 20

// The features are split between two sets, as they would be between chunks.
test "the nearest is the one that a scan of every feature finds" (
  samples: List<Sample>,
  x: Small,
  y: Small,
  radius: Radius,
) {
  point = Point { x: 2 * x, y: 2 * y }
  features = List.filled_by(samples.size, index => samples[index].placed(index))
  shared = features.map(feature => Frozen.of(feature))
  split = each(0, shared.size / 2)
  (one, other) = (FeatureSet.new(copy shared[..split]), FeatureSet.new(copy shared[split..]))
  found = other.nearest(point, radius, one.nearest(point, radius, none))

  // The seeds are all alike, so the higher index wins a tie.
  expected = features
    .map(feature => (feature.area.distance_to(point), -feature.priority, -feature.id.index))
    .filter(key => key.0 <= radius)
    .min_by(key => key)

  expect found.map(best => (best.distance, -best.feature.priority, -best.feature.id.index))
    == expected
}
