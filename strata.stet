// Generates endless worlds chunk by chunk, in layers, so that the order of exploration never
// changes the result.
//
//     var world = World<Tile, Thing>.new(seed)
//     world.add_tiles(terrain, 16, make_terrain)
//     world.add_features(villages, 32, make_villages, reads: [terrain.within(4)], reach: 4)
//     player = world.add_viewer([terrain.within(0), villages.within(0)])
//     view = world.look(player, Area(0, 0, 80, 40))

pub module

import ./core/chunk as chunks
import ./core/features
import ./core/geometry
import ./core/grid
import ./core/layers
import ./core/loading
import ./core/need
import ./core/problem
import ./core/settle
import ./core/view
import ./core/world

// The world, and looking at it.
pub type World<Tile: Owned, Thing: Owned> = world.World<Tile, Thing>
pub type ChunkLimit = need.ChunkLimit
pub type Budget = loading.Budget
pub type Viewer = world.Viewer
pub type View<Tile: Owned, Thing: Owned> = view.View<Tile, Thing>
pub type Nearest<Thing: Owned> = features.Nearest<Thing>

// Declaring layers.
pub type TileLayer = layers.TileLayer
pub type FeatureLayer = layers.FeatureLayer
pub type Kind = layers.Kind
pub type Read = layers.Read
pub type Overlap<Thing: Owned> = settle.Overlap<Thing>

// What generators are given, and what they make.
pub type Chunk = chunks.Chunk
pub type Grid<T: Owned> = grid.Grid<T>
pub type Feature<Thing: Owned> = features.Feature<Thing>
pub type FeatureId = features.FeatureId
pub type Placed<Thing: Owned> = features.Placed<Thing>

// Geometry.
pub type Point = geometry.Point
pub type Area = geometry.Area
pub type ChunkSize = geometry.ChunkSize
pub type Distance = geometry.Distance

// Failures.
pub type SetupError = problem.SetupError
pub type LookError = problem.LookError
pub type Problem = problem.Problem
