// A wall's flags in words. Their numbers match the pins on the drawing.
import icons { Icon }
import ../../share/axis { Axis }
import ../../share/flags { End, Flag }
import ../../share/plan { Part, Plan }
import ../../share/roles { Role }
import ../../src/walls { ShownWall }
import ./advice { Advice, Nudge }
import ./sketch { sketch }

pub view FlagBadge(plan: Plan) {
  live count = flags.of_plan(plan).size

  if plan.grid is none {
    <span class="badge">"No grid yet"</span>
  } else if @count == 0 {
    <span class="badge success">"All clear"</span>
  } else {
    <span class="badge danger">{@count.with_noun("flag", "flags")}</span>
  }
}

pub view FlagsCard(wall: ShownWall, role: Role, sketch: sketch) {
  <div class="card stack">
    <div class="row"><h2>"Flags"</h2> <FlagBadge plan={sketch.plan}/></div>
    if wall.started_at is none {
      for axis in Axis.all key axis {
        <Advice wall={wall} axis={axis} may_shift={role.may(:tile)} sketch={sketch}/>
      }
    } else if sketch.flags.any(flag => flag.hole() is not none) {
      <p class="advice">"The grid is fixed now, but outlets and fittings can still move."</p>
    }
    <FlagList is_started={wall.started_at is not none} sketch={sketch}/>
  </div>
}

view FlagList(is_started: Bool, sketch: sketch) {
  live found = sketch.flags
  live course_count = sketch.plan.tiling()?.courses().size else 0

  if @found.is_empty() {
    <p class="all-clear">
      <Icon name={icons.circle_check}/>
      "No slivers, and no holes too close to an edge."
    </p>
  } else {
    <ol class="flags">
      for i, flag in @found key i {
        <li>
          <div>
            <p>{describe(flag, @course_count)}</p>
            if part_of(flag) is some(part)
                and @found.find_where(other => part_of(other) == part) == i
                and (is_started or sketch.may_move(part)) {
              <Nudge part={part} sketch={sketch}/>
            }
          </div>
        </li>
      }
    </ol>
  }
}

fn part_of(flag: Flag) -> Part? { flag.hole()?.part }

fn describe(flag: Flag, course_count: Int) -> Text {
  match flag {
    :thin(axis, line, end, size) => {
      rows = if axis is :sideways and course_count > 1 { rows_of(line) } else { "" }
      "{size} mm sliver {place(axis, end)}{rows}"
    }
    :beside(axis, opening, end, size) => "{size} mm sliver {side(axis, end)} {opening.title()}"
    :near_edge(axis, named, gap) if gap < 0 => "{named.name} breaks through {edge(axis)}"
    :near_edge(axis, named, gap) => "{named.name} is {gap} mm from {edge(axis)}"
    :near_opening(named, opening, gap) if gap < 0 => "{named.name} overlaps {opening.title()}"
    :near_opening(named, opening, gap) => "{named.name} is {gap} mm from {opening.title()}"
    :near_hole(named, other, gap) if gap < 0 => "{named.name} overlaps {other.name}"
    :near_hole(named, other, gap) => "{named.name} is {gap} mm from {other.name}"
  }
}

table place(axis: Axis, end: End) -> Str {
  :sideways | :near => "at the left end"
  :sideways | :far  => "at the right end"
  :vertical | :near => "along the floor"
  :vertical | :far  => "along the top"
}

table side(axis: Axis, end: End) -> Str {
  :sideways | :near => "at the left of"
  :sideways | :far  => "at the right of"
  :vertical | :near => "below"
  :vertical | :far  => "above"
}

table rows_of(course: Int) -> Str {
  0    => " of rows 1, 3, 5…"
  else => " of rows 2, 4, 6…"
}

table edge(axis: Axis) -> Str {
  :sideways => "a tile's side"
  :vertical => "a tile's top or bottom"
}
