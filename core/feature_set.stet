// One chunk's features, arranged so that a search passes over most of those that it doesn't want.

import ./arrange { arrange }
import ./features {
  Nearest, Placed, has_distinct_ids, has_no_repeats, is_better, outranks, rules_out,
}
import ./geometry { Area, Point, steps_to }

// Neighbors are mostly close together in the list, and a run of them ends at each feature. The runs
// nest as a binary tree does, so a search that goes backward can skip a long one in a single step.
pub type FeatureSet<Thing: Owned> {
  pub readonly all: List<Frozen<Placed<Thing>>>,
  // This is none if there are no features.
  pub readonly bounds: Area?,
  runs: List<Run>,
}
  claim every feature in @all { @bounds is some(bounds) and bounds.covers(feature.area) }
  claim @runs.size == @all.size and are_runs_of(@runs, @all) and are_nested(@runs)

// No feature of a run goes outside its bounds, or outranks the one at the index of its strongest.
type Run { start: Size, bounds: Area, strongest: Size }

pub fn FeatureSet.new(take features: List<Frozen<Placed<Thing>>>) -> FeatureSet<Thing> {
  claim is_permutation(result.all, old features)
  claim if has_distinct_ids(old features) { has_distinct_ids(result.all) }

  arrange(edit features)
  var runs = List<Run>(), bounds: Area? = none
  runs.reserve(features.size)
  for at, feature in features {
    invariant runs.size == at and are_runs_of(runs, features) and are_nested(runs)

    bounds = feature.area.joined(bounds else feature.area)
    var run = Run { start: at, bounds: feature.area, strongest: at }

    // A run takes in the two before it if they're equally long.
    if runs.last() is some(second)
        and runs[..second.start].last() is some(first)
        and second.start - first.start == at - second.start {
      run = first.joined(second, features).joined(run, features)
    }

    runs.push(run)
  }

  FeatureSet { all: features, bounds, runs }
}

fn Run.joined<Thing: Owned>(self, next: Run, features: [Frozen<Placed<Thing>>]) -> Run {
  is_next_stronger = outranks(features[next.strongest], features[@strongest])
  Run {
    start: @start,
    bounds: @bounds.joined(next.bounds),
    strongest: if is_next_stronger { next.strongest } else { @strongest },
  }
}

// Returns the features that overlap an area, in no useful order.
pub fn FeatureSet.overlapping(self, area: Area) -> List<read Placed<Thing>> {
  from self

  claim every feature in @all {
    if feature.area.overlaps(area) { result.any(each => identical(each, feature.value)) }
  }

  claim every each in result {
    each.area.overlaps(area) and @all.any(feature => identical(each, feature.value))
  }

  claim if has_distinct_ids(@all) { has_no_repeats(result) }

  var found = List<read Placed<Thing>>(), end = @all.size
  while @find_last(area, Int.min_value(), end) is some(at) {
    invariant every each in found {
      each.area.overlaps(area) and any i in end..@all.size { identical(each, @all[i].value) }
    }

    found.push(@all[at].value)
    end = at
  }

  found
}

// Whether a test passes for any feature that overlaps this one, and whose priority isn't lower.
pub fn FeatureSet.any_rival(
  self,
  feature: Placed<Thing>,
  passes: fn(Placed<Thing>) -> Bool,
) -> Bool {
  claim result == any rival in @all {
    is_wanted(rival, feature.area, feature.priority) and passes(rival)
  }

  var end = @all.size
  while @find_last(feature.area, feature.priority, end) is some(at) {
    if passes(@all[at]) { return true }
    end = at
  }

  false
}

// Finds the last feature before an index that overlaps the area, and has at least this priority.
fn FeatureSet.find_last(self, area: Area, min_priority: Int, before: Size) -> Size? {
  require before <= @all.size

  claim if result is some(at) { at < before and is_wanted(@all[at], area, min_priority) }
  claim every i in (result else -1) + 1..before { not is_wanted(@all[i], area, min_priority) }

  var end = before
  while end > 0 {
    // Nothing that was skipped is wanted, since it's within the bounds and priority of its run.
    invariant end <= before
      and every i in end..before { not is_wanted(@all[i], area, min_priority) }

    run = @runs[end - 1]
    if not run.bounds.overlaps(area) or @all[run.strongest].priority < min_priority {
      end = run.start
      continue
    }

    end -= 1
    if @all[end].priority >= min_priority and @all[end].area.overlaps(area) { return end }
  }

  none
}

// Returns the best of the features within a radius of a point, and the best that was found before.
pub fn FeatureSet.nearest(
  self,
  point: Point,
  radius: Int,
  take earlier: Nearest<Thing>?,
) -> Nearest<Thing>? {
  claim @builds_on(earlier, result, point, radius)
  claim every feature in @all { rules_out(result, feature, point, radius) }

  bounds = @bounds else return earlier
  if bounds.distance_to(point) > radius { return earlier }
  var best = earlier, end = @all.size
  while end > 0 {
    invariant every i in end..@all.size { rules_out(best, @all[i], point, radius) }

    best = @nearest_in_run(end - 1, point, radius, best)
    end = @runs[end - 1].start
  }

  best
}

// Does the same for the run that ends at an index.
// allow(deep-input): An inner run is under half as long, so this goes 56 deep at most.
fn FeatureSet.nearest_in_run(
  self,
  last: Size,
  point: Point,
  radius: Int,
  take earlier: Nearest<Thing>?,
) -> Nearest<Thing>? {
  require last < @all.size

  decreases last

  claim terminates
  claim @builds_on(earlier, result, point, radius)
  claim every i in @runs[last].start..last + 1 { rules_out(result, @all[i], point, radius) }

  if not improves(@best_case(last, point), radius, earlier) { return earlier }
  own = Nearest { feature: @all[last].value, distance: @all[last].area.distance_to(point) }
  var best = if improves(own, radius, earlier) { own } else { earlier }
  if @runs[last].start == last { return best }

  // The more promising of the two inner runs goes first, so that the other can usually be skipped.
  var first = @runs[last - 1].start - 1, second = last - 1
  if is_better(@best_case(second, point), @best_case(first, point)) {
    swap(edit first, edit second)
  }

  best = @nearest_in_run(first, point, radius, best)
  @nearest_in_run(second, point, radius, best)
}

// No feature of a run is a better answer than its strongest would be if it filled the run's bounds.
fn FeatureSet.best_case(self, last: Size, point: Point) -> Nearest<Thing> {
  run = @runs[last]
  Nearest { feature: @all[run.strongest].value, distance: run.bounds.distance_to(point) }
}

fn improves<Thing: Owned>(candidate: Nearest<Thing>, radius: Int, best: Nearest<Thing>?) -> Bool {
  if best is some(found) { is_better(candidate, found) } else { candidate.distance <= radius }
}

// Whether a search kept its earlier answer, or took a better one from this set.
pub spec fn FeatureSet.builds_on(
  self,
  earlier: Nearest<Thing>?,
  later: Nearest<Thing>?,
  point: Point,
  radius: Int,
) -> Bool {
  identical(later, earlier)
    or (later is some(found)
      and @all.any(feature => identical(feature.value, found.feature))
      and found.distance == steps_to(found.feature.area, point)
      and improves(found, radius, earlier))
}

spec fn is_wanted<Thing: Owned>(feature: Placed<Thing>, area: Area, min_priority: Int) -> Bool {
  feature.priority >= min_priority and feature.area.overlaps(area)
}

// Whether each run is just its last feature, or else that and the two runs before it.
spec fn are_nested(runs: [Run]) -> Bool {
  every last, run in runs {
    run.start == last
      or (last > 0
        and 0 < runs[last - 1].start < last
        and runs[runs[last - 1].start - 1].start == run.start)
  }
}

// Whether each run holds for the features from its start up to its own index.
spec fn are_runs_of<Thing: Owned>(runs: [Run], features: [Frozen<Placed<Thing>>]) -> Bool {
  runs.size <= features.size and every last, run in runs {
    run.start <= last and run.strongest <= last and every i in run.start..last + 1 {
      not outranks(features[i], features[run.strongest])
        and run.bounds.left <= features[i].area.left
        and run.bounds.top <= features[i].area.top
        and features[i].area.right <= run.bounds.right
        and features[i].area.bottom <= run.bounds.bottom
    }
  }
}
