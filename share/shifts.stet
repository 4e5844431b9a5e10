// The smallest shift of a grid that clears its flags.
import ./flags { Axis, is_clear }
import ./grid { Grid, Start }
import ./plan { Area, NamedHole, Plan, Point }
import ./tiling { Tiling }

// Millimeters to the right or up. A negative one is to the left or down.
pub type Shift = Int where -10_000 <= it <= 10_000

fn pitch(grid: Grid, axis: Axis) -> Int {
  grid.joint + if axis is :sideways { grid.tile_width } else { grid.tile_height }
}

fn start(grid: Grid, axis: Axis) -> Start {
  if axis is :sideways { grid.start_x } else { grid.start_y }
}

fn starting_at(grid: Grid, axis: Axis, at: Start) -> Grid {
  if axis is :sideways { Grid { ..grid, start_x: at } } else { Grid { ..grid, start_y: at } }
}

pub fn shifted(grid: Grid, axis: Axis, by: Shift) -> Grid {
  at = start(grid, axis) + by

  // A start that would be out of range moves to another tile. Even a brick pattern repeats after
  // two, so the tiles fall in the same places.
  starting_at(grid, axis, Start.of(at) else at.floor_mod(2 * pitch(grid, axis)))
}

fn clears(area: Area, grid: Grid, holes: [NamedHole], axis: Axis) -> Bool {
  is_clear(Tiling(area, grid), holes, axis)
}

// Returns the smallest shift along `axis` that clears all the flags on that axis, or none if there
// isn't one. It's 0 if there are no such flags. Of two that are as small, it's the negative one.
pub fn smallest(area: Area, grid: Grid, holes: [NamedHole], axis: Axis) -> Shift? {
  claim if result is some(by) { clears(area, shifted(grid, axis, by), holes, axis) }
  spec limit = if result is some(by) { by.abs() } else { pitch(grid, axis) / 2 + 1 }
  claim every less: Shift {
    if less.abs() < limit { not clears(area, shifted(grid, axis, less), holes, axis) }
  }

  // The grid repeats, so half a tile each way covers every place that it can be in.
  for distance in 0..=pitch(grid, axis) / 2 {
    if clears(area, shifted(grid, axis, -distance), holes, axis) { return -distance }
    if clears(area, shifted(grid, axis, distance), holes, axis) { return distance }
  }

  none
}

pub fn suggested(plan: Plan, axis: Axis) -> Shift? {
  smallest(plan.area, try plan.grid, plan.holes(), axis)
}

pub fn applied(plan: Plan, axis: Axis, by: Shift) -> Plan {
  Plan { ..plan, grid: plan.grid.map(grid => shifted(grid, axis, by)) }
}

pub fn describe(axis: Axis, by: Int) -> Text { "{by.abs()} mm {direction(axis, by < 0)}" }

pub fn describe_move(from: Point, to: Point) -> Text {
  [(Axis.sideways, to.x - from.x), (Axis.vertical, to.y - from.y)]
    .filter(((_, by)) => by != 0)
    .map(((axis, by)) => describe(axis, by))
    .join(" and ")
}

table direction(axis: Axis, is_negative: Bool) -> Str {
  :sideways | true  => "left"
  :sideways | false => "right"
  :vertical | true  => "down"
  :vertical | false => "up"
}

// ## What follows

// If no sideways shift is suggested, then no starting point at all would clear those flags.
pub proof fn none_is_overlooked(area: Area, grid: Grid, holes: [NamedHole], start_x: Start) {
  require smallest(area, grid, holes, :sideways) is none
  claim not is_clear(Tiling(area, Grid { ..grid, start_x }), holes, :sideways)

  step = pitch(grid, :sideways)
  ahead = (start_x - grid.start_x).floor_mod(step)
  by = if ahead <= step / 2 { ahead } else { ahead - step }
  moves_the_tiles(grid, by)
  prove (grid.start_x + by).floor_mod(step) == start_x.floor_mod(step)
  prove Tiling(area, shifted(grid, :sideways, by)) == Tiling(area, Grid { ..grid, start_x })
}

// A sideways shift moves the tiles by just that much, and changes nothing else.
pub proof fn moves_the_tiles(grid: Grid, by: Shift) {
  spec moved = shifted(grid, :sideways, by)
  spec step = grid.tile_width + grid.joint
  claim moved.start_x.floor_mod(step) == (grid.start_x + by).floor_mod(step)
  claim moved == Grid { ..grid, start_x: moved.start_x }
}

// Following a sideways suggestion never brings a flag on the top or the bottom of a tile.
pub proof fn brings_no_other_flag(area: Area, grid: Grid, holes: [NamedHole], by: Shift) {
  claim clears(area, shifted(grid, :sideways, by), holes, :vertical)
    == clears(area, grid, holes, :vertical)
}
