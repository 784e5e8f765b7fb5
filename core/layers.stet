// How layers are named, and how far one is read.

import ./geometry { Distance }

// Names a layer that has one tile at each point, such as terrain.
pub data TileLayer { name: Text }

// Names a layer of features that each cover an area, such as villages.
pub data FeatureLayer { name: Text }

pub type Kind = tiles | features

// Declares that a chunk or a viewer reads a layer, up to a distance beyond each side of its own
// area.
pub data Read { layer: Text, kind: Kind, distance: Distance }

pub fn TileLayer.within(self, distance: Distance) -> Read {
  claim result.layer == @name and result.kind == :tiles and result.distance == distance

  Read { layer: @name, kind: :tiles, distance }
}

pub fn FeatureLayer.within(self, distance: Distance) -> Read {
  claim result.layer == @name and result.kind == :features and result.distance == distance

  Read { layer: @name, kind: :features, distance }
}

pub spec fn is_each_once(reads: [Read]) -> Bool {
  every j in 0..reads.size {
    every i in 0..j {
      reads[i].layer != reads[j].layer or reads[i].kind != reads[j].kind
    }
  }
}
