// A move in words, as in "13 mm right and 7 mm down".
import ./axis { Axis }
import ./plan { Point }

// `by` is to the right or up. A negative one is to the left or down.
pub fn describe(axis: Axis, by: Int) -> Text { "{by.abs()} mm {direction(axis, by < 0)}" }

pub fn describe_between(from: Point, to: Point) -> Text {
  [(Axis.sideways, to.x - from.x), (Axis.vertical, to.y - from.y)]
    .filter(((_, by)) => by != 0)
    .map(((axis, by)) => describe(axis, by))
    .join(" and ")
}

table direction(axis: Axis, is_negative: Bool) -> Str {
  :sideways | true  => "left"
  :sideways | false => "right"
  :vertical | true  => "down"
  :vertical | false => "up"
}
