// An endless countryside in three layers: terrain, villages on dry land, and roads between them.

import random
import strata { Area, Chunk, Feature, FeatureLayer, Grid, Placed, Point, TileLayer, View, World }

pub type Ground = water | sand | grass | forest | hills
pub type Thing = village | road(List<Point>)
pub type Land = View<Ground, Thing>

pub const terrain = TileLayer { name: "terrain" }
pub const villages = FeatureLayer { name: "villages" }
pub const roads = FeatureLayer { name: "roads" }

const max_village_radius = 4
const max_road_span = 40

pub fn new_world(seed: u64) -> World<Ground, Thing> {
  var world = World<Ground, Thing>.new(seed)
  world.add_tiles(terrain, chunk_size: 16, generate: make_terrain)
  world.add_features(
    villages,
    chunk_size: 24,
    generate: make_villages,
    reads: [terrain.within(max_village_radius)],
    reach: max_village_radius,
  )

  world.add_features(
    roads,
    chunk_size: 64,
    generate: make_roads,
    reads: [terrain.within(max_road_span), villages.within(max_road_span)],
    reach: max_road_span,
    overlap: :allow,
  )

  world
}

fn make_terrain(chunk: Chunk, _earlier: Land) -> Grid<Ground> {
  Grid.new(
    chunk.area,
    point => ground_at(0.7 * noise(chunk, point, 20) + 0.3 * noise(chunk, point, 6)),
  )
}

fn ground_at(height: F64) -> Ground {
  if height < 0.3 { return :water }
  if height < 0.34 { return :sand }
  if height < 0.6 { return :grass }
  if height < 0.74 { :forest } else { :hills }
}

// Blends random heights on a lattice. They come from seed_at, so neighboring chunks agree on them.
fn noise(chunk: Chunk, point: Point, spacing: Int) -> F64 {
  (x, y) = (point.x.floor_div(spacing), point.y.floor_div(spacing))
  across = F64(point.x.floor_mod(spacing)) / F64(spacing)
  down = F64(point.y.floor_mod(spacing)) / F64(spacing)
  upper = blend(height_at(chunk, x, y), height_at(chunk, x + 1, y), across)
  lower = blend(height_at(chunk, x, y + 1), height_at(chunk, x + 1, y + 1), across)
  blend(upper, lower, down)
}

fn height_at(chunk: Chunk, x: Int, y: Int) -> F64 {
  F64(chunk.seed_at(Point { x, y }) % 1000) / 1000.0
}

fn blend(a: F64, b: F64, t: F64) -> F64 { a + (b - a) * t * t * (3.0 - 2.0 * t) }

// A chunk needn't know where its neighbors build. Where two villages overlap, the larger one stays.
fn make_villages(chunk: Chunk, earlier: Land) -> List<Feature<Thing>> {
  var rng = random.new(chunk.seed), found = List<Feature<Thing>>()
  for _ in 0..3 {
    anchor = Point {
      x: rng.between(chunk.area.left, chunk.area.right),
      y: rng.between(chunk.area.top, chunk.area.bottom),
    }

    radius = rng.between(2, max_village_radius)
    area = Area.around(anchor, radius)
    var is_dry = true
    area.each(point => if earlier.tile(terrain, point) is :water { is_dry = false })
    if is_dry {
      found.push(Feature { anchor, area, priority: radius, thing: :village })
    }
  }

  found
}

// Joins two villages if no third is closer to both. The chunks at either end could each work out
// the road, so it's left to the one that has the western village.
fn make_roads(chunk: Chunk, earlier: Land) -> List<Feature<Thing>> {
  centers = earlier.features(villages, chunk.area.grown(max_road_span)).map(each => each.anchor)
  var found = List<Feature<Thing>>()
  for start in centers.filter(center => chunk.area.has(center)) {
    for end in centers {
      span = steps(start, end)
      if (start.x, start.y) >= (end.x, end.y) or span > max_road_span { continue }
      if centers.any(other => max(steps(start, other), steps(other, end)) < span) { continue }
      area = Area.between(start, end)
      found.push(Feature { anchor: start, area, thing: :road(drier_route(earlier, start, end)) })
    }
  }

  found
}

fn steps(a: Point, b: Point) -> Int { (a.x - b.x).abs() + (a.y - b.y).abs() }

// A road has one bend, at whichever corner needs less bridging.
fn drier_route(land: Land, start: Point, end: Point) -> List<Point> {
  across_first = route(start, Point { x: end.x, y: start.y }, end)
  down_first = route(start, Point { x: start.x, y: end.y }, end)
  if bridging(land, across_first) <= bridging(land, down_first) { across_first } else { down_first }
}

fn route(start: Point, bend: Point, end: Point) -> List<Point> {
  var points = List<Point>()
  Area.between(start, bend).each(point => points.push(point))
  Area.between(bend, end).each(point => if point != bend { points.push(point) })
  points
}

fn bridging(land: Land, points: [Point]) -> Int {
  points.count(point => land.tile(terrain, point) is :water)
}
