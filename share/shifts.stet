// The smallest shift of a grid that clears its flags, or else the next best.
import ./axis { Axis }
import ./flags { Flag, count_on, is_clear }
import ./grid { Grid, Start }
import ./line
import ./opening { Opening }
import ./plan { Area, NamedHole, Plan }
import ./tiling { Tiling }

// Millimeters to the right or up. A negative one is to the left or down.
pub type Shift = Int where -10_000 <= it <= 10_000

fn pitch(grid: Grid, axis: Axis) -> Int {
  grid.joint + if axis is :sideways { grid.tile_width } else { grid.tile_height }
}

fn start(grid: Grid, axis: Axis) -> Start {
  if axis is :sideways { grid.start_x } else { grid.start_y }
}

fn starting_at(grid: Grid, axis: Axis, at: Start) -> Grid {
  if axis is :sideways { Grid { ..grid, start_x: at } } else { Grid { ..grid, start_y: at } }
}

pub fn shifted(grid: Grid, axis: Axis, by: Shift) -> Grid {
  claim is_shift_of(result, grid, axis, by)

  at = start(grid, axis) + by

  // A start that would be out of range moves to another tile. Even a brick pattern repeats after
  // two, so the tiles fall in the same places.
  starting_at(grid, axis, Start.of(at) else at.floor_mod(2 * pitch(grid, axis)))
}

// Whether `moved` is `grid` with its starting point moved by that much, and nothing else changed.
pub spec fn is_shift_of(moved: Grid, grid: Grid, axis: Axis, by: Int) -> Bool {
  match axis {
    :sideways => moved == Grid { ..grid, start_x: moved.start_x }
      and stands_for(moved.start_x, grid.start_x + by, grid.tile_width + grid.joint)
    :vertical => moved == Grid { ..grid, start_y: moved.start_y }
      and stands_for(moved.start_y, grid.start_y + by, grid.tile_height + grid.joint)
  }
}

spec fn stands_for(at: Int, wanted: Int, step: Int) -> Bool {
  if -10_000 <= wanted <= 10_000 { return at == wanted }
  at.floor_mod(2 * step) == wanted.floor_mod(2 * step)
}

// All that a search for a shift along one axis depends on.
data Search { area: Area, grid: Grid, openings: List<Opening>, holes: List<NamedHole>, axis: Axis }

fn Search.new(plan: Plan, grid: Grid, axis: Axis) -> Search {
  Search { area: plan.area, grid, openings: plan.openings.values(), holes: plan.holes(), axis }
}

// The grid repeats, so half a tile each way covers every place that it can be in.
fn Search.reach(self) -> Int { pitch(@grid, @axis) / 2 }

fn Search.laid_after(self, by: Shift) -> Tiling {
  Tiling(@area, shifted(@grid, @axis, by), @openings)
}

fn Search.is_clear_after(self, by: Shift) -> Bool { is_clear(@laid_after(by), @holes, @axis) }

// Returns the smallest shift that clears all the flags on this axis, or none if there isn't one.
// It's 0 if there are no such flags. Of two that are as small, it's the negative one.
fn Search.smallest(self) -> Shift? {
  claim if result is some(by) { @is_clear_after(by) }
  spec limit = if result is some(by) { by.abs() } else { @reach() + 1 }
  claim every less: Shift {
    if less.abs() < limit { not @is_clear_after(less) }
  }

  claim if result is some(by) and by > 0 { not @is_clear_after(-by) }

  for distance in 0..=@reach() {
    if @is_clear_after(-distance) { return -distance }
    if @is_clear_after(distance) { return distance }
  }

  none
}

pub fn suggested(plan: Plan, axis: Axis) -> Shift? {
  claim never panics
  claim if plan.grid is none { result is none }
  claim if result is some(by) { count_on(flags.of_plan(applied(plan, axis, by)), axis) == 0 }

  // Any better shift leaves a flag. If there's no suggestion, every shift does.
  claim every other: Shift {
    if plan.grid is not none and is_better(other, result) {
      count_on(flags.of_plan(applied(plan, axis, other)), axis) > 0
    }
  } by {
    if plan.grid is some(grid) { none_is_better(Search(plan, grid, axis), other) }
  }

  Search(plan, try plan.grid, axis).smallest()
}

// Whether it's smaller, or as small and to the left or down.
pub spec fn is_better(other: Shift, suggestion: Shift?) -> Bool {
  by = suggestion else return true
  other.abs() < by.abs() or (other.abs() == by.abs() and other < by)
}

// How bad one direction's flags are: how many are for slivers, how many for holes, and then how
// narrow the narrowest sliver is. Less is better.
fn badness(found: [Flag]) -> (Int, Int, Int) {
  sizes = found.filter_map(flag => flag.sliver())
  (sizes.size, found.size - sizes.size, -(sizes.min() else 0))
}

// Returns the smallest of the shifts that leave the least bad flags on this axis.
fn Search.least_bad(self) -> Shift {
  claim result.abs() <= @reach()
  claim every other: Shift {
    if other.abs() <= @reach() {
      @badness_after(other) returns _
        and is_no_worse(@badness_after(result), result, @badness_after(other), other)
    }
  }

  var best: Shift = 0, least = @badness_after(0)
  for distance in 1..@reach() + 1 {
    invariant best.abs() < distance and least == @badness_after(best)
    invariant every other: Shift {
      if other.abs() < distance {
        @badness_after(other) returns _ and is_no_worse(least, best, @badness_after(other), other)
      }
    }

    back = @badness_after(-distance)
    if back < least { (best, least) = (-distance, back) }
    ahead = @badness_after(distance)
    if ahead < least { (best, least) = (distance, ahead) }
  }

  best
}

// Whether shifting `by` leaves less bad flags than `other` does, or as bad and isn't a worse shift.
spec fn is_no_worse(
  left: (Int, Int, Int),
  by: Shift,
  others: (Int, Int, Int),
  other: Shift,
) -> Bool {
  left < others or (left == others and not is_better(other, by))
}

fn Search.badness_after(self, by: Shift) -> (Int, Int, Int) {
  badness(flags.on_axis(@laid_after(by), @holes, @axis))
}

// A shift to preview or take. It's 0 if there are no flags on its axis.
pub data Offer { by: Shift, is_next_best: Bool }

// Returns none if there's no grid, or if no shift clears these flags and staying put is best.
pub fn offer(plan: Plan, axis: Axis) -> Offer? {
  claim never panics
  claim if suggested(plan, axis) is some(by) { result == Offer { by, is_next_best: false } }

  // A next best shift is never offered when some shift would clear that direction's flags.
  claim if result is some(offered) and offered.is_next_best {
    offered.by != 0 and every other: Shift {
      count_on(flags.of_plan(applied(plan, axis, other)), axis) > 0
    }
  }

  // No shift is better than the next best, or than staying put if none is offered.
  claim if suggested(plan, axis) is none and plan.grid is some(grid) {
    (result?.by else 0) == Search(plan, grid, axis).least_bad() and result?.is_next_best != false
  }

  if suggested(plan, axis) is some(by) { return Offer { by, is_next_best: false } }
  by = Search(plan, try plan.grid, axis).least_bad()
  if by == 0 { none } else { Offer { by, is_next_best: true } }
}

pub fn applied(plan: Plan, axis: Axis, by: Shift) -> Plan {
  claim never panics
  claim identical(result, Plan { ..plan, grid: result.grid })
  claim (result.grid is none) == (plan.grid is none)
  claim if plan.grid is some(grid) and result.grid is some(moved) {
    is_shift_of(moved, grid, axis, by)
  }

  Plan { ..plan, grid: plan.grid.map(grid => shifted(grid, axis, by)) }
}

// ## What follows

// If no shift is suggested, then no starting point at all would clear those flags.
pub proof fn none_is_overlooked(search: Search, at: Start) {
  require search.smallest() is none

  spec other = if search.axis is :sideways {
    Grid { ..search.grid, start_x: at }
  } else {
    Grid { ..search.grid, start_y: at }
  }

  spec laid = Tiling(search.area, other, search.openings)
  claim not is_clear(laid, search.holes, search.axis)

  (grid, axis) = (search.grid, search.axis)
  step = pitch(grid, axis)
  ahead = (at - start(grid, axis)).floor_mod(step)
  by = if ahead <= step / 2 { ahead } else { ahead - step }
  moves_the_tiles(grid, by)
  moves_the_rows(grid, by, 0)
  prove (start(grid, axis) + by).floor_mod(step) == at.floor_mod(step)
  if axis is :sideways {
    prove search.laid_after(by) == laid
  } else {
    prove search.laid_after(by).up == laid.up
    flags.same_vertical_flags(laid, search.laid_after(by), search.holes)
  }
}

proof fn none_is_better(search: Search, other: Shift) {
  require is_better(other, search.smallest())
  claim not search.is_clear_after(other)

  if search.smallest() is none {
    none_is_overlooked(search, start(shifted(search.grid, search.axis, other), search.axis))
  }
}

// `least_bad` looks half a tile each way, and no shift beyond that is any better.
pub proof fn none_is_less_bad(search: Search, other: Shift) {
  spec best = search.least_bad()
  claim is_no_worse(search.badness_after(best), best, search.badness_after(other), other)

  step = pitch(search.grid, search.axis)
  if other.abs() > step / 2 {
    ahead = other.floor_mod(step)
    by = if ahead <= step / 2 { ahead } else { ahead - step }
    falls_alike(search, by, other)
    if search.axis is :vertical {
      flags.same_vertical_flags(search.laid_after(by), search.laid_after(other), search.holes)
    }

    prove search.badness_after(by) == search.badness_after(other)
  }
}

// Two shifts that differ by whole tiles give the same tiling, or going up, the same rows.
proof fn falls_alike(search: Search, by: Shift, other: Shift) {
  spec step = pitch(search.grid, search.axis)

  require by.floor_mod(step) == other.floor_mod(step)

  spec near = search.laid_after(by)
  spec far = search.laid_after(other)
  claim if search.axis is :sideways { identical(near, far) } else { flags.has_same_rows(near, far) }

  (grid, axis) = (search.grid, search.axis)
  moves_the_tiles(grid, by)
  moves_the_tiles(grid, other)
  moves_the_rows(grid, by, 0)
  moves_the_rows(grid, other, 0)
  prove (start(grid, axis) + by).floor_mod(step) == (start(grid, axis) + other).floor_mod(step)
  prove start(shifted(grid, axis, by), axis).floor_mod(step)
    == start(shifted(grid, axis, other), axis).floor_mod(step)
  unfold Tiling.new
}

// A sideways shift moves the tiles by just that much, and changes nothing else.
pub proof fn moves_the_tiles(grid: Grid, by: Shift) {
  spec moved = shifted(grid, :sideways, by)
  spec step = grid.tile_width + grid.joint
  claim moved.start_x.floor_mod(step) == (grid.start_x + by).floor_mod(step)
  claim moved == Grid { ..grid, start_x: moved.start_x }
}

// A vertical shift moves the rows by just that much, and each row takes its own tiles with it.
pub proof fn moves_the_rows(grid: Grid, by: Shift, y: Int) {
  spec moved = shifted(grid, :vertical, by)
  spec step = grid.tile_height + grid.joint
  claim moved.start_y.floor_mod(step) == (grid.start_y + by).floor_mod(step)
  claim tiling.row_start(moved, y + by) == tiling.row_start(grid, y)

  skipped = 2 * (grid.start_y + by).floor_div(2 * step)
  line.whole_steps(moved.start_y, skipped, step)
  line.whole_steps(y - grid.start_y, skipped, step)
}

// A sideways shift neither brings nor clears a flag on a top or a bottom edge, or for a hole near
// an opening or another hole.
pub proof fn brings_no_other_flag(plan: Plan, by: Shift, flag: Flag) {
  require flag.axis() is not some(:sideways)
  claim flags.of_plan(applied(plan, :sideways, by)).has(flag) == flags.of_plan(plan).has(flag)

  if plan.tiling() is some(was) and applied(plan, :sideways, by).tiling() is some(now) {
    flags.same_flags_are_due(was, now, plan.holes(), flag)
  }
}
