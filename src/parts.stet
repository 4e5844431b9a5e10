// What's done in the same way to each kind of part: putting one among a wall's others, taking one
// out, and saying how one was changed.
import ../share/fitting { Fitting }
import ../share/grid { Grid }
import ../share/moves
import ../share/opening { Opening }
import ../share/pipe { Pipe }
import ../share/plan { Point }

// A new one goes last, and one that's replaced keeps its place in the list.
pub fn with_one<T: Copy + Equal>(parts: Map<Text, T>, id: Str, part: T) -> Map<Text, T> {
  claim result.get(id) == part
  claim every other: Text { other == id or result.get(other) == parts.get(other) }

  var all = copy parts
  all[id] = part
  all
}

pub fn without<T: Copy + Equal>(parts: Map<Text, T>, id: Str) -> Map<Text, T> {
  claim not result.has(id)
  claim every other: Text { other == id or result.get(other) == parts.get(other) }

  var rest = copy parts
  rest.retain((other, _) => other != id)
  rest
}

// The words for a wall's history. The two are compared in the corner, since moving one to the other
// could lift a door off the floor.
pub fn describe_change<T: Placed + Equal>(title: Str, was: T, now: T) -> Text {
  if was.place() == now.place() { return "changed {title}" }
  move = moves.describe_between(was.place(), now.place())
  is_only_moved = was.in_corner() == now.in_corner()
  if is_only_moved { "moved {title} {move}" } else { "changed {title}, and moved it {move}" }
}

trait Placed {
  place(self) -> Point
  in_corner(self) -> Self
}

Pipe is Placed {
  fn place(self) -> Point { Point { x: @x, y: @y } }
  fn in_corner(self) -> Pipe { Pipe { ..self, x: 0, y: 0 } }
}

Fitting is Placed {
  fn place(self) -> Point { Point { x: @x, y: @y } }
  fn in_corner(self) -> Fitting { Fitting { ..self, x: 0, y: 0 } }
}

Opening is Placed {
  fn place(self) -> Point { Point { x: @x, y: @y } }
  fn in_corner(self) -> Opening { Opening { ..self, x: 0, y: 0 } }
}

Grid is Placed {
  fn place(self) -> Point { Point { x: @start_x, y: @start_y } }
  fn in_corner(self) -> Grid { Grid { ..self, start_x: 0, start_y: 0 } }
}
