// A wall's flags on its drawing, each with its number.
import ../../share/axis { Axis }
import ../../share/flags { Flag }
import ../../share/plan { NamedHole, Point }
import ../../share/tiling { Tiling }
import ../../share/ways { Way }
import ./frame { Frame }
import ./name_tags { Tag }

// `spot` is the point that a flag is about, and `head` is where its number is drawn.
data Pin { spot: Point, head: Point }

pub view FlagPins(
  frame: Frame,
  laid: Tiling,
  holes: List<NamedHole>,
  tags: List<Tag>,
  found: List<Flag>,
) {
  for i, pin in pins(frame, laid, holes, tags, found) key i {
    (dx, dy) = (pin.head.x - pin.spot.x, pin.spot.y - pin.head.y)
    <g class="pin" transform="translate({pin.spot.x} {-pin.spot.y})">
      <path d="M0 0L{dx} {dy}"/>
      <circle class="head" cx={dx} cy={dy}/>
      <text x={dx} y={dy}>"{i + 1}"</text>
    </g>
  }
}

// A ring around each hole that's flagged.
pub view HoleAlarms(frame: Frame, found: List<Flag>) {
  for i, flag in found key i {
    if flag.hole() is some(named) {
      <circle class="alarm" cx={named.hole.x} cy={-named.hole.y} r={alarm_radius(frame, named)}/>
    }
  }
}

fn alarm_radius(frame: Frame, named: NamedHole) -> Int { named.hole.radius() + frame.unit * 2 / 3 }

// In tenths, around the compass.
const directions: List<(Int, Int)> = [
  (7, -7), (-7, -7), (7, 7), (-7, 7), (10, 0), (-10, 0), (0, -10), (0, 10),
]

// Outlets come in clusters, so each head goes on whichever side of its spot has the most room.
fn pins(frame: Frame, laid: Tiling, holes: [NamedHole], tags: [Tag], found: [Flag]) -> List<Pin> {
  var taken = holes.map(named => Point { x: named.hole.x, y: named.hole.y })
    + tags.flat_map(tag => tag.points())
  var placed = List<Pin>()
  for flag in found {
    spot = spot_of(laid, flag)
    ring = if flag.hole() is some(named) { alarm_radius(frame, named) } else { 0 }
    reach = ring + frame.unit * 2
    choices =
      directions.map(((x, y)) => Point { x: spot.x + reach * x / 10, y: spot.y + reach * y / 10 })
    others = taken.filter(other => other != spot)
    head = choices.min_by(choice => crowding(frame, choice, others)) else panic("there are eight")
    taken.push(head)
    placed.push(Pin { spot, head })
  }

  placed
}

// This is 0 for a point on the wall that has nothing near it. The measurements are off the wall.
fn crowding(frame: Frame, at: Point, taken: [Point]) -> Int {
  room = frame.unit * 3
  is_on_wall = 0 <= at.x <= frame.area.width and 0 <= at.y <= frame.area.height
  overlap = taken.sum(other => max(0, room - max((other.x - at.x).abs(), (other.y - at.y).abs())))
  if is_on_wall { overlap } else { overlap + room }
}

// A sliver runs along an edge, so its spot is partway along that.
fn spot_of(laid: Tiling, flag: Flag) -> Point {
  thinnest = laid.thinnest_piece
  match flag {
    :thin(axis, i, end, size) => {
      line = flags.lines(laid, axis)[i]
      usual = if axis is :sideways { height_in_course(laid, i) } else { laid.width() / 3 }
      level = level_showing(laid, axis, usual, way => {
        way.line == line and flags.sliver_at_end(way, end, thinnest) == size
      })

      point_on(axis, level, if end is :near { size } else { line.length - size })
    }
    :beside(axis, opening, end, size) => {
      middle = (ways.from_of(opening, axis.other()) + ways.to_of(opening, axis.other())) / 2
      level = level_showing(laid, axis, middle, way => {
        flags.sliver_beside(way, opening, end, thinnest) == size
      })

      edge = if end is :near { ways.from_of(opening, axis) } else { ways.to_of(opening, axis) }
      point_on(axis, level, edge)
    }
    :near_edge(_, named, _) | :near_opening(named, _, _) | :near_hole(named, _, _) => Point {
      x: named.hole.x,
      y: named.hole.y,
    }
  }
}

fn point_on(axis: Axis, level: Int, at: Int) -> Point {
  if axis is :sideways { Point { x: at, y: level } } else { Point { x: level, y: at } }
}

// Returns `usual` if the sliver is there, and else the middle of a run of levels that have it.
fn level_showing(laid: Tiling, axis: Axis, usual: Int, has_sliver: fn(Way) -> Bool) -> Int {
  if ways.is_level(laid, axis, usual) and has_sliver(Way(laid, axis, usual)) { return usual }
  first = ways.levels(laid, axis).first_where(level => has_sliver(Way(laid, axis, level)))
    else panic("a flag has a sliver")

  var last = first
  while ways.is_level(laid, axis, last + 1) and has_sliver(Way(laid, axis, last + 1)) { last += 1 }
  (first + last) / 2
}

// The middle of a row that's about a third of the way up, and has this course.
fn height_in_course(laid: Tiling, course: Int) -> Int {
  rows = laid.up.spans().filter(span => span.kind is not :joint)
  row = rows[rows.size / 6 * 2 + course]
  (row.from + row.to) / 2
}
