import ./chunk { Chunk, chunk_at }
import ./content { Content }
import ./feature_set { FeatureSet }
import ./features { Feature, place }

const ground = TileLayer { name: "ground" }
const huts = FeatureLayer { name: "huts" }

// Each tile is its own point.
fn ground_in(chunk: Chunk) -> Content<Point, Text> { :tiles(Grid.new(chunk.area, point => point)) }

// Each chunk has a hut on its top left corner, which sticks out by one tile.
fn huts_in(chunk: Chunk) -> Content<Point, Text> {
  anchor = Point { x: chunk.area.left, y: chunk.area.top }
  hut = Feature { anchor, area: Area.around(anchor, 1), thing: "{anchor}" }
  placed = place(chunk, 1, [hut]) catch _ { panic("the hut is in reach") }
  :features(FeatureSet.new(placed.map(each => Frozen.of(each))))
}

// It's of (0, 0) to (9, 9), and reads 2 tiles further. Its chunks go well beyond that.
fn sample_view() -> View<Point, Text> {
  view_of(Area(0, 0, 10, 10), [
    window_of(ground.name, :tiles, ground_in),
    window_of(huts.name, :features, huts_in),
  ])
}

fn window_of(
  layer: Str,
  kind: Kind,
  make: fn(Chunk) -> Content<Point, Text>,
) -> Window<Point, Text> {
  chunks = Grid.new(Area(-2, -2, 5, 5), position => Frozen.of(make(chunk_at(position, 10, 0))))
  Window(layer, kind, distance: 2, chunk_size: 10, reach: 1, chunks: chunks)
}

test "tiles are read across the seams" {
  view = sample_view()
  expect view.tile(ground, Point { x: -2, y: 11 }) == Point { x: -2, y: 11 }
  expect view.tiles(ground, Area(-2, -2, 14, 14)) == Grid.new(Area(-2, -2, 14, 14), point => point)
}

test "a feature is found from the chunks that it sticks into, and only once" {
  view = sample_view()
  expect view.features(huts, Area(9, 9, 1, 1)).map(hut => hut.thing) == ["(10, 10)"]
  expect view.features(huts, Area(-2, -2, 5, 5)).map(hut => hut.thing) == ["(0, 0)"]
  expect view.features(huts, Area(2, 2, 7, 7)).is_empty()
}

test "one tile past the distance is an error on every side, though the chunk is there" {
  view = sample_view()
  (x, y) = each((-3, 5), (12, 5), (5, -3), (5, 12), (Int.max_value(), Int.min_value()))
  area = Area.between(Point { x: 5, y: 5 }, Point { x, y })
  expect view.tile(ground, Point { x, y }) fails :beyond_distance(_, _, _)
  expect view.tiles(ground, area) fails :beyond_distance(_, _, _)
  expect view.features(huts, area) fails :beyond_distance(_, _, _)
  expect view.nearest(huts, Point { x, y }) fails :beyond_distance(_, _, _)
}

test "a layer that wasn't declared can't be read at all" {
  view = sample_view()
  expect view.tiles(TileLayer { name: "sky" }, view.area) fails :undeclared_read("sky")
  expect view.tiles(TileLayer { name: "huts" }, view.area) fails :undeclared_read("huts")
}
