// A wall's flags on its drawing, each with its number.
import ../../share/flags { Flag }
import ./frame { Frame }

pub view FlagPins(frame: Frame, found: List<Flag>) {
  for i, flag in found key i {
    (x, y) = spot(frame, flag)
    (dx, dy) = pin_offset(frame, flag)
    <g class="pin" transform="translate({x} {-y})">
      if flag is :tight(_, named, _) {
        <circle class="alarm" r={named.hole.radius() + frame.unit * 2 / 3}/>
      }
      <path d="M0 0L{dx} {-dy}"/>
      <circle class="head" cx={dx} cy={-dy}/>
      <text x={dx} y={-dy}>"{i + 1}"</text>
    </g>
  }
}

// The point on the wall that a flag is about. A sliver runs along a whole edge, so its pin is put
// partway along that, with each course's in a different place.
fn spot(frame: Frame, flag: Flag) -> (Int, Int) {
  (width, height) = (frame.area.width, frame.area.height)
  match flag {
    :thin(:sideways, line, end, size) =>
      (if end is :near { size } else { width - size }, height * (line + 1) / 3)
    :thin(:vertical, _, end, size) => (width / 3, if end is :near { size } else { height - size })
    :tight(_, named, _) => (named.hole.x, named.hole.y)
  }
}

// A pin points toward the middle of the wall. One hole may have two, so each axis has its own side.
fn pin_offset(frame: Frame, flag: Flag) -> (Int, Int) {
  (x, y) = spot(frame, flag)
  (axis, reach) = match flag {
    :thin(axis, _, _, _) => (axis, frame.unit * 2)
    :tight(axis, named, _) => (axis, frame.unit * 2 + named.hole.radius())
  }

  match axis {
    :sideways => (if x < frame.area.width / 2 { reach } else { -reach }, 0)
    :vertical => (0, if y < frame.area.height / 2 { reach } else { -reach })
  }
}
