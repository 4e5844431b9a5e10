// A wall's flags in words. Their numbers match the pins on the drawing.
import icons { Icon }
import ../../share/flags { Axis, End, Flag }
import ../../share/plan { Plan }

pub view FlagBadge(plan: Plan) {
  live count = flags.of_plan(plan).size

  if plan.grid is none {
    <span class="badge">"No grid yet"</span>
  } else if @count == 0 {
    <span class="badge success">"All clear"</span>
  } else {
    <span class="badge danger">{@count.with_noun("flag", "flags")}</span>
  }
}

pub view FlagList(found: List<Flag>, course_count: Int) {
  if found.is_empty() {
    <p class="all-clear">
      <Icon name={icons.circle_check}/>
      "No slivers, and no holes too close to an edge."
    </p>
  } else {
    <ol class="flags">
      for i, flag in found key i { <li>{describe(flag, course_count)}</li> }
    </ol>
  }
}

fn describe(flag: Flag, course_count: Int) -> Text {
  match flag {
    :thin(axis, line, end, size) => {
      rows = if axis is :sideways and course_count > 1 { rows_of(line) } else { "" }
      "{size} mm sliver {place(axis, end)}{rows}"
    }
    :tight(axis, named, gap) if gap < 0 => "{named.name} breaks through {edge(axis)}"
    :tight(axis, named, gap) => "{named.name} is {gap} mm from {edge(axis)}"
  }
}

table place(axis: Axis, end: End) -> Str {
  :sideways | :near => "at the left end"
  :sideways | :far  => "at the right end"
  :vertical | :near => "along the floor"
  :vertical | :far  => "along the top"
}

table rows_of(course: Int) -> Str {
  0    => " of rows 1, 3, 5…"
  else => " of rows 2, 4, 6…"
}

table edge(axis: Axis) -> Str {
  :sideways => "a tile's side"
  :vertical => "a tile's top or bottom"
}
