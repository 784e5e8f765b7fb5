// What can go wrong, and how to say so.

import ./geometry { Area, Point }

// A layer or a viewer was refused, and the world is as it was.
pub type SetupError = duplicate_layer(Text) | unknown_layer(Text) | read_twice(Text)

SetupError is Shown {
  fn text(self) -> Text {
    match self {
      :duplicate_layer(name) => "there's already a layer named {name}"
      :unknown_layer(name) => "no layer of that kind named {name} has been added yet"
      :read_twice(name) => "{name} is among the declared reads twice"
    }
  }
}

pub type LookError =
  | unknown_viewer
  | beyond_edge
  | too_large(chunk_limit: Int)
  | chunk_failed(layer: Text, position: Point, problem: Problem)

LookError is Shown {
  fn text(self) -> Text {
    match self {
      :unknown_viewer => "the viewer isn't in this world"
      :beyond_edge => "the area needs ground that's more than 2^61 tiles from the origin"
      :too_large(limit) => "the look needs more chunks than the world's chunk_limit of {limit}"
      :chunk_failed(layer, position, problem) => "chunk {position} of {layer} failed: {problem}"
    }
  }
}

// A view was misread, or a chunk couldn't be made. `gave_up` is for a generator's own reasons.
pub type Problem =
  | undeclared_read(layer: Text)
  | beyond_distance(layer: Text, asked: Area, allowed: Area)
  | not_owner(anchor: Point, chunk: Area)
  | beyond_reach(feature: Area, allowed: Area)
  | wrong_area(grid: Area, chunk: Area)
  | gave_up(reason: Text)

Problem is Shown {
  fn text(self) -> Text {
    match self {
      :undeclared_read(layer) => "{layer} was read, but isn't among the declared reads"
      :beyond_distance(layer, asked, allowed) =>
        "{layer} was read from {asked}, but the declared distance only allows {allowed}"
      :not_owner(anchor, chunk) => "a feature's anchor, {anchor}, is outside its chunk, {chunk}"
      :beyond_reach(feature, allowed) =>
        "a feature covers {feature}, but its layer's reach only allows {allowed}"
      :wrong_area(grid, chunk) => "the grid covers {grid}, but its chunk covers {chunk}"
      :gave_up(reason) => reason
    }
  }
}
