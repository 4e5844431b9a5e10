// A wall's flags on its drawing, each with its number.
import ../../share/flags { Flag }
import ../../share/plan { NamedHole, Point }
import ../../share/tiling { Tiling }
import ./frame { Frame }

// `spot` is the point that a flag is about, and `head` is where its number is drawn.
data Pin { spot: Point, head: Point }

pub view FlagPins(frame: Frame, laid: Tiling, holes: List<NamedHole>, found: List<Flag>) {
  for i, pin in pins(frame, laid, holes, found) key i {
    (dx, dy) = (pin.head.x - pin.spot.x, pin.spot.y - pin.head.y)
    <g class="pin" transform="translate({pin.spot.x} {-pin.spot.y})">
      <path d="M0 0L{dx} {dy}"/>
      <circle class="head" cx={dx} cy={dy}/>
      <text x={dx} y={dy}>"{i + 1}"</text>
    </g>
  }
}

// A ring around each hole that's flagged.
pub view HoleAlarms(frame: Frame, found: List<Flag>) {
  for i, flag in found key i {
    if flag is :tight(_, named, _) {
      <circle class="alarm" cx={named.hole.x} cy={-named.hole.y} r={alarm_radius(frame, named)}/>
    }
  }
}

fn alarm_radius(frame: Frame, named: NamedHole) -> Int { named.hole.radius() + frame.unit * 2 / 3 }

// In tenths, around the compass.
const directions: List<(Int, Int)> = [
  (7, -7), (-7, -7), (7, 7), (-7, 7), (10, 0), (-10, 0), (0, -10), (0, 10),
]

// Outlets come in clusters, so each head goes on whichever side of its spot has the most room.
fn pins(frame: Frame, laid: Tiling, holes: [NamedHole], found: [Flag]) -> List<Pin> {
  var taken = holes.map(named => Point { x: named.hole.x, y: named.hole.y })
  var placed = List<Pin>()
  for flag in found {
    spot = spot_of(laid, flag)
    ring = if flag is :tight(_, named, _) { alarm_radius(frame, named) } else { 0 }
    reach = ring + frame.unit * 2
    choices =
      directions.map(((x, y)) => Point { x: spot.x + reach * x / 10, y: spot.y + reach * y / 10 })
    others = taken.filter(other => other != spot)
    head = choices.min_by(choice => crowding(frame, choice, others)) else panic("there are eight")
    taken.push(head)
    placed.push(Pin { spot, head })
  }

  placed
}

// This is 0 for a point on the wall that has nothing near it. The measurements are off the wall.
fn crowding(frame: Frame, at: Point, taken: [Point]) -> Int {
  room = frame.unit * 3
  is_on_wall = 0 <= at.x <= frame.area.width and 0 <= at.y <= frame.area.height
  overlap = taken.sum(other => max(0, room - max((other.x - at.x).abs(), (other.y - at.y).abs())))
  if is_on_wall { overlap } else { overlap + room }
}

// A sliver runs along a whole edge, so its spot is partway along that.
fn spot_of(laid: Tiling, flag: Flag) -> Point {
  (width, height) = (laid.width(), laid.up.length)
  match flag {
    :thin(:sideways, line, end, size) => Point {
      x: if end is :near { size } else { width - size },
      y: height_in_course(laid, line),
    }
    :thin(:vertical, _, end, size) => Point {
      x: width / 3,
      y: if end is :near { size } else { height - size },
    }
    :tight(_, named, _) => Point { x: named.hole.x, y: named.hole.y }
  }
}

// The middle of a row that's about a third of the way up, and has this course.
fn height_in_course(laid: Tiling, course: Int) -> Int {
  rows = laid.up.spans().filter(span => span.kind is not :joint)
  row = rows[rows.size / 6 * 2 + course]
  (row.from + row.to) / 2
}
