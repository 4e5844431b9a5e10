// The drawing of what's on a wall.
import ../../share/pipe { Pipe }
import ./frame { Frame }

// A ring around the hole makes it easy to find, since most are tiny at this scale.
pub view PipeShape(frame: Frame, pipe: Pipe, ...g) {
  live radius = F64(pipe.diameter) / 2.0

  <g class="pipe {pipe.kind.name}" transform="translate({pipe.x} {-pipe.y})" ...>
    <title>{pipe.title()}</title>
    <circle class="ring" r={@radius + F64(frame.unit) / 2.0}/>
    <circle class="bore" r={@radius}/>
  </g>
}
