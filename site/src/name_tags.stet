// The names of a wall's openings and outlets, on its drawing. They're what tells hot from cold on
// paper, so each is put where it covers nothing, with a line to what it names.
import ../../share/pipe { Pipe }
import ../../share/plan { Plan, Point }
import ./fixtures
import ./frame { Frame }

// `spot` is the middle of what's named.
pub data Tag { text: Text, spot: Point, box: Box }

// By its center, and half of its size each way.
pub data Box { x: Int, y: Int, half_width: Int, half_height: Int }

pub view NameTags(tags: List<Tag>) {
  <g class="names">
    for i, tag in tags key i {
      end = tag.box.nearest_to(tag.spot)
      if end != tag.spot { <path d="M{tag.spot.x} {-tag.spot.y}L{end.x} {-end.y}"/> }
    }
    for i, tag in tags key i { <text x={tag.box.x} y={-tag.box.y}>{tag.text}</text> }
  </g>
}

pub fn tags(frame: Frame, plan: Plan) -> List<Tag> {
  rings = plan.pipes.values().map(pipe => ring_of(frame, pipe))
  var taken = rings + plan.fittings.values().map(fitting => {
    box_for(frame, fitting.title(), fixtures.title_place(frame, fitting))
  })

  var found = List<Tag>()
  for _, opening in plan.openings {
    middle = Point { x: opening.x + opening.width / 2, y: opening.y + opening.height / 2 }
    found.push(place(frame, opening.title(), middle, 0, edit taken))
  }

  for i, pipe in plan.pipes.values() {
    spot = Point { x: pipe.x, y: pipe.y }
    found.push(place(frame, name_of(pipe), spot, rings[i].half_width, edit taken))
  }

  found
}

// A label such as "Basin" doesn't say which pipe it is.
fn name_of(pipe: Pipe) -> Text {
  kind = pipe.kind.title
  if pipe.title() == kind { kind } else { "{pipe.title()} ({kind.lower_ascii()})" }
}

fn ring_of(frame: Frame, pipe: Pipe) -> Box {
  radius = pipe.hole().radius() + frame.unit * 2 / 3
  Box { x: pipe.x, y: pipe.y, half_width: radius, half_height: radius }
}

// The size is a guess, which leaves room for the larger lettering of a phone.
fn box_for(frame: Frame, text: Str, at: Point) -> Box {
  half_width = text.char_count() * frame.unit * 2 / 5
  Box { x: at.x, y: at.y, half_width, half_height: frame.unit * 4 / 5 }
}

// Tries the spot itself, each side of it, and then ever further up and down.
fn place(frame: Frame, text: Str, spot: Point, radius: Int, edit taken: List<Box>) -> Tag {
  centered = box_for(frame, text, spot)
  (across, up) = (radius + centered.half_width, radius + centered.half_height)
  var moves: List<(Int, Int)> = [(0, 0), (0, up), (0, -up), (-across, 0), (across, 0)]
  for line in 0..12 {
    rise = up + line * 2 * centered.half_height
    for dx in [0, -across, across] { moves.extend([(dx, rise), (dx, -rise)]) }
  }

  box = moves
      .map(((dx, dy)) => Box { ..centered, x: spot.x + dx, y: spot.y + dy }.kept_on(frame))
      .min_by(choice => taken.sum(other => choice.overlap_with(other)))
    else panic("there's always a move")

  taken.push(box)
  Tag { text, spot, box }
}

// The measurements are off the wall. A name that's wider than the wall is centered on it.
fn Box.kept_on(self, frame: Frame) -> Box {
  (width, height) = (frame.area.width, frame.area.height)
  (across, up) = (min(@half_width, width / 2), min(@half_height, height / 2))
  Box { ..self, x: @x.clamp(across, width - across), y: @y.clamp(up, height - up) }
}

fn Box.overlap_with(self, other: Box) -> Int {
  across = @half_width + other.half_width - (@x - other.x).abs()
  up = @half_height + other.half_height - (@y - other.y).abs()
  max(across, 0) * max(up, 0)
}

// A line ends at the middle half of a name, which is sure to have letters in it.
fn Box.nearest_to(self, point: Point) -> Point {
  Point {
    x: point.x.clamp(@x - @half_width / 2, @x + @half_width / 2),
    y: point.y.clamp(@y - @half_height, @y + @half_height),
  }
}

// Points along a name, for a flag's pin to keep away from.
pub fn Tag.points(self) -> List<Point> {
  [-2, -1, 0, 1, 2].map(step => Point { x: @box.x + step * @box.half_width / 3, y: @box.y })
}
