import strata { Area, Feature, FeatureLayer, Overlap, Placed, Point, World }
import ./helpers/listed { own_share }

const camps = FeatureLayer { name: "camps" }

// A camp on the x axis, which is anchored at x and covers left to right.
fn camp(name: Str, x: Int, left: Int, right: Int, priority: Int) -> Feature<Text> {
  area = Area { left, top: 0, right, bottom: 0 }
  Feature { anchor: Point { x, y: 0 }, area, priority, thing: name }
}

// Looks at an area of a new world that has just these features, in chunks of 10 with a reach of 8.
fn seen(
  all: [Feature<Text>],
  area: Area,
  overlap: Overlap<Text> = :settle,
  seed: u64 = 0,
) -> List<Text> {
  var world = World<Int, Text>.new(seed)
  world.add_features(camps, 10, own_share(_, _, all), reach: 8, overlap: overlap)
  view = world.look(world.add_viewer([camps.within(0)]), area)
  view.features(camps, area).map(feature => feature.thing)
}

const everywhere = Area { left: -50, top: 0, right: 50, bottom: 0 }

test "the higher priority wins, seen from either side of a seam" {
  all = [camp("weak", -1, -5, 2, 1), camp("strong", 0, -2, 5, 2)]
  expect seen(all, everywhere) == ["strong"] and seen(all, Area(-1, 0, 1, 1)) == ["strong"]
  expect seen(all, Area(-5, 0, 1, 1)).is_empty()
}

test "features meet in a chunk that owns neither of them" {
  all = [camp("west", 9, 0, 15, 1), camp("east", 20, 15, 29, 2)]
  expect seen(all, everywhere) == ["east"] and seen(all, Area(0, 0, 1, 1)).is_empty()
}

test "features that only lie side by side both stay, with the strongest first" {
  all = [camp("weak", 9, 5, 9, Int.min_value()), camp("strong", 10, 10, 12, Int.max_value())]
  expect seen(all, everywhere) == ["strong", "weak"]
}

test "a feature that lost still removes a weaker one" {
  all = [camp("a", 0, 0, 10, 3), camp("b", 10, 10, 20, 2), camp("c", 20, 20, 30, 1)]
  expect seen(all, everywhere) == ["a"]
}

test "a tie has one winner, and neither side is favored" {
  all = [camp("west", 9, 9, 10, 0), camp("east", 10, 9, 10, 0)]
  var west_wins = 0
  for seed in 0..200 {
    winners = seen(all, Area(9, 0, 1, 1), seed: u64(seed))
    expect winners.size == 1 and winners == seen(all, Area(10, 0, 1, 1), seed: u64(seed))
    if winners == ["west"] { west_wins += 1 }
  }

  expect 70 < west_wins < 130
}

test "a feature that's proposed twice survives once" {
  expect seen([camp("twin", 0, 0, 0, 0), camp("twin", 0, 0, 0, 0)], everywhere) == ["twin"]
}

test "a layer can allow overlaps" {
  expect seen([camp("a", 9, 5, 12, 1), camp("b", 10, 5, 12, 2)], everywhere, :allow) == ["b", "a"]
}

fn is_fire(stronger: Placed<Text>, _weaker: Placed<Text>) -> Bool { stronger.thing == "fire" }

test "a layer's own test for a clash is asked about the stronger feature first" {
  all = [camp("lake", 9, 5, 12, 3), camp("fire", 10, 5, 12, 2), camp("wood", 9, 5, 12, 1)]
  expect seen(all, everywhere, :settle_if(is_fire)) == ["lake", "fire"]
}
