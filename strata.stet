// Generates endless worlds chunk by chunk, in layers, so that the order of exploration never
// changes the result.

pub module

import ./core/chunk as chunks
import ./core/features
import ./core/geometry
import ./core/grid
import ./core/layers
import ./core/problem
import ./core/settle
import ./core/view
import ./core/world

pub type Kind = layers.Kind

pub type Point = geometry.Point
pub type Area = geometry.Area
pub type ChunkSize = geometry.ChunkSize
pub type Distance = geometry.Distance
pub type Grid<T: Owned> = grid.Grid<T>
pub type Chunk = chunks.Chunk
pub type Feature<Thing: Owned> = features.Feature<Thing>
pub type FeatureId = features.FeatureId
pub type Placed<Thing: Owned> = features.Placed<Thing>
pub type Overlap<Thing: Owned> = settle.Overlap<Thing>
pub type Problem = problem.Problem
pub type TileLayer = layers.TileLayer
pub type FeatureLayer = layers.FeatureLayer
pub type Read = layers.Read
pub type View<Tile: Owned, Thing: Owned> = view.View<Tile, Thing>
pub type World<Tile: Owned, Thing: Owned> = world.World<Tile, Thing>
pub type Viewer = world.Viewer
pub type SetupError = problem.SetupError
pub type LookError = problem.LookError
