// What can go wrong while a chunk is made or a view is read.

import ./geometry { Area, Point }

pub type Problem =
  | undeclared_read(layer: Text)
  | beyond_distance(layer: Text, asked: Area, allowed: Area)
  | not_owner(anchor: Point, chunk: Area)
  | beyond_reach(feature: Area, allowed: Area)

Problem is Shown {
  fn text(self) -> Text {
    match self {
      :undeclared_read(layer) => "{layer} was read, but isn't among the declared reads"
      :beyond_distance(layer, asked, allowed) =>
        "{layer} was read from {asked}, but the declared distance only allows {allowed}"
      :not_owner(anchor, chunk) => "a feature's anchor, {anchor}, is outside its chunk, {chunk}"
      :beyond_reach(feature, allowed) =>
        "a feature covers {feature}, but its layer's reach only allows {allowed}"
    }
  }
}
