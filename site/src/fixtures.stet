// The drawing of what's on a wall.
import ../../share/fitting { Fitting }
import ../../share/opening { Opening }
import ../../share/pipe { Pipe }
import ../../share/plan { Point }
import ./frame { Frame }

// A ring around the hole makes it easy to find, since most are tiny at this scale.
pub view PipeShape(frame: Frame, pipe: Pipe) {
  live radius = F64(pipe.diameter) / 2.0

  <g class="pipe {pipe.kind.name}" transform="translate({pipe.x} {-pipe.y})">
    <title>{pipe.title()}</title>
    <circle class="ring" r={@radius + F64(frame.unit) / 2.0}/>
    <circle class="bore" r={@radius}/>
  </g>
}

// It's drawn see-through, since what matters is where its screws meet the tiles behind it.
pub view FittingShape(frame: Frame, fitting: Fitting) {
  live top = fitting.y + fitting.height
  live title_at = title_place(frame, fitting)

  <g class="fitting {fitting.kind.name}">
    <title>{fitting.title()}</title>
    <rect
      x={fitting.x}
      y={-@top}
      width={fitting.width}
      height={fitting.height}
      rx={frame.unit / 5}
    />
    for (name, hole) in fitting.holes() key name {
      <circle class="screw" cx={hole.x} cy={-hole.y} r={max(hole.radius(), frame.unit / 5)}/>
    }
    <text x={@title_at.x} y={-@title_at.y}>{fitting.title()}</text>
  </g>
}

pub fn title_place(frame: Frame, fitting: Fitting) -> Point {
  top = fitting.y + fitting.height
  has_room = fitting.height > frame.unit * 6
  Point {
    x: fitting.x + fitting.width / 2,
    y: if has_room { top - fitting.height / 2 } else { top + frame.unit },
  }
}

pub view OpeningShape(opening: Opening) {
  live top = opening.y + opening.height

  <g class="opening {opening.kind.name}">
    <title>{opening.title()}</title>
    <rect x={opening.x} y={-@top} width={opening.width} height={opening.height}/>
  </g>
}
