// These write the text of SVG's attributes.
import ../rules/chart { point_at }
import ../rules/orbit { Point }

pub fn pair(point: Point) -> Text { "{point.x.to_fixed(2)},{point.y.to_fixed(2)}" }
pub fn moved_to(point: Point) -> Text { "translate({pair(point)})" }

// This is a piece of a ring, from one direction counterclockwise to another, under half a turn on.
pub fn sector(inside: F64, outside: F64, from: F64, to: F64) -> Text {
  "M{pair(point_at(outside, from))} A{outside},{outside} 0 0 0 {pair(point_at(outside, to))} "
    + "L{pair(point_at(inside, to))} A{inside},{inside} 0 0 1 {pair(point_at(inside, from))} Z"
}
