// Prints part of an endless countryside. Give it a seed and the map's top left corner, or nothing.

import random
import strata { Area, Grid, Point }
import ./countryside { Ground, Land, new_world, roads, terrain, villages }

const width = 96
const height = 40

fn main() -> u8 {
  (seed, area) = parse(Env.args()) else {
    Log.line("usage: demo [SEED X Y]")
    return 2
  }

  var world = new_world(seed)
  camera = world.add_viewer([terrain.within(0), villages.within(0), roads.within(0)])
  for row in draw(world.look(camera, area)) { Console.print(row) }
  0
}

fn parse(args: [Setting]) -> (u64, Area)? {
  if args.is_empty() { return (1, Area(0, 0, width, height)) }
  [seed, x, y] = args else return none
  (left, top) = (try x.to_int(), try y.to_int())
  area = Area {
    left,
    top,
    right: try left.checked_add(width - 1),
    bottom: try top.checked_add(height - 1),
  }

  (try seed.to_u64(), area)
}

table symbol(ground: Ground) -> Char {
  :water  => '~'
  :sand   => '.'
  :grass  => ' '
  :forest => '"'
  :hills  => '^'
}

// Features are returned whole, so only the part that's in view is painted.
fn draw(land: Land) -> List<Text> {
  area = land.area
  var canvas = Grid.new(area, point => symbol(land.tile(terrain, point)))
  for village in land.features(villages, area) {
    // The houses come from the village's own seed, so they're the same from wherever it's seen.
    var rng = random.new(village.seed)
    village.area.each(point => paint(edit canvas, point, if rng.chance(0.55) { 'n' } else { ',' }))
  }

  for road in land.features(roads, area) {
    :road(points) = road.thing else panic("the roads layer has only roads")
    for point in points { paint(edit canvas, point, '#') }
  }

  List.filled_by(area.height(), row => {
    var line = ""
    Area(area.left, area.top + row, area.width(), 1).each(point => line.push_char(canvas.at(point)))
    line
  })
}

fn paint(edit canvas: Grid<Char>, point: Point, mark: Char) {
  if canvas.area.has(point) { canvas.at(point) = mark }
}
