// Drives a world through generated steps, in which several viewers come, move, prepare and go.

import strata { Area, LookError, Point, Viewer, World }
import /core/world { is_loaded }
import ./model { Need }
import ./recipes { Distances, Recipe, add_last, read_all, reads_of, world_of }

pub type Who = ann | bo | cy | di
type Coordinate = Int where -20 <= it <= 20
type Extent = Int where 1 <= it <= 9
pub data Place { x: Coordinate, y: Coordinate, width: Extent, height: Extent }
type Budget = Int where 0 <= it <= 60

// A viewer's goal is the area that it last asked to prepare. It can ask again, or look inside it.
pub type Step =
  | look(Who, Place)
  | prepare(Who, Place, Budget)
  | prepare_again(Who, Budget)
  | look_at_goal(Who, Extent)
  | cancel(Who)
  | leave(Who)
  | add_layer

pub type Steps = List<Step> where it.size <= 24
pub type LayerCount = Int where 1 <= it <= 3

pub const center = Point { x: 0, y: 0 }

pub fn Place.area(self, origin: Point = center) -> Area {
  Area(origin.x + @x, origin.y + @y, @width, @height)
}

// Each viewer reads its own choice of layers, and two read them all.
pub fn distances_of(who: Who) -> Distances {
  match who {
    :ann | :di => [0, 1, 2]
    :bo => [none, none, 0]
    :cy => [3, 0, none]
  }
}

pub table margin_of(who: Who) -> Int {
  :ann or :bo => 0
  :di         => 4
  :cy         => 11
}

// A world that takes generated steps. A viewer only reads the layers that were there when it came.
pub data Tour {
  recipes: List<Recipe>,
  layers: Int,
  world: World<u64, u64>,
  viewers: Map<Who, (Viewer, Int)> = Map(),
  goals: Map<Who, Place> = Map(),
}

pub type Outcome = saw(List<u64>) | lacks(Int) | refused(LookError)

pub fn Tour.new(recipes: [Recipe], layers: Int, seed: u64, limit: Int = 100_000) -> Tour {
  Tour { recipes: copy recipes, layers, world: world_of(recipes[..layers], seed, limit) }
}

// Returns a viewer and how many layers it knows of, and adds it if it's new.
pub fn Tour.viewer(edit self, who: Who) -> (Viewer, Int) {
  if not @viewers.has(who) {
    reads = reads_of(@recipes[..@layers], distances_of(who))
    @viewers[who] = (@world.add_viewer(reads, margin_of(who)), @layers)
  }

  @viewers[who]
}

pub fn Tour.look(edit self, who: Who, area: Area) -> Outcome {
  (viewer, layers) = @viewer(who)
  view = @world.look(viewer, area) catch e { return :refused(e) }
  :saw(read_all(view, reads_of(@recipes[..layers], distances_of(who))))
}

pub fn Tour.prepare(edit self, who: Who, area: Area, budget: Int) -> Outcome {
  (viewer, _) = @viewer(who)
  :lacks(@world.prepare(viewer, area, budget) catch e { return :refused(e) })
}

pub fn Tour.cancel(edit self, who: Who) {
  (viewer, _) = @viewer(who)
  @world.cancel_preparing(viewer)
}

pub fn Tour.leave(edit self, who: Who) {
  if @viewers.swap_remove(who) is some((viewer, _)) { @world.remove_viewer(viewer) }
}

pub fn Tour.add_layer(edit self) {
  if @layers == @recipes.size { return }
  @layers += 1
  add_last(edit @world, @recipes[..@layers])
}

// What a step comes to, once its viewer's goal is known.
pub type Call = look(Who, Area) | prepare(Who, Area, Int) | cancel(Who) | leave(Who) | add_layer

pub fn Tour.call_for(edit self, step: Step, origin: Point = center) -> Call {
  if step is :prepare(who, place, _) { @goals[who] = place }
  match step {
    :look(who, place) => :look(who, place.area(origin))
    :prepare(who, _, budget) | :prepare_again(who, budget) =>
      :prepare(who, @goal(who).area(origin), budget)
    :look_at_goal(who, width) => {
      goal = @goal(who)
      :look(who, Place { ..goal, width: min(width, goal.width) }.area(origin))
    }
    :cancel(who) => :cancel(who)
    :leave(who) => :leave(who)
    :add_layer => :add_layer
  }
}

fn Tour.goal(self, who: Who) -> Place {
  @goals.get(who) else Place { x: 0, y: 0, width: 9, height: 9 }
}

// A layer that settles overlaps has two stages.
pub fn Tour.has_loaded(self, need: Need) -> Bool {
  first = @recipes[..need.layer()].sum(recipe => 1 + Int(recipe.is_settled()))
  match need {
    :generated(_, chunk) => is_loaded(@world, first, chunk)
    :settled(_, chunk) => is_loaded(@world, first + 1, chunk)
  }
}
