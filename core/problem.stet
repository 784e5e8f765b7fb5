// What can go wrong while a chunk is made or a view is read.

import ./geometry { Area, Point }

pub type Problem =
  | not_owner(anchor: Point, chunk: Area)
  | beyond_reach(feature: Area, allowed: Area)

Problem is Shown {
  fn text(self) -> Text {
    match self {
      :not_owner(anchor, chunk) => "a feature's anchor, {anchor}, is outside its chunk, {chunk}"
      :beyond_reach(feature, allowed) =>
        "a feature covers {feature}, but its layer's reach only allows {allowed}"
    }
  }
}
