// The tiler's part of a wall.
import calls { Edit, Seen }
import server/backend { Tx, User }
import ../share/axis { Axis }
import ../share/grid { Grid }
import ../share/moves
import ../share/plan { Plan }
import ../share/shifts { Shift }
import ./access { OpenWall }
import ./parts
import ./state { State, Wall }
import ./walls { ShownWall }

pub fn unstarted_wall(db: State, user: User, id: Str) -> OpenWall {
  open = access.wall(db, user, id, :tile)
  walls.check_not_started(open.wall, "its grid is fixed")
  open
}

// A wall has no grid until the first is set.
export mutation set(
  user: User,
  edit db: State,
  edit tx: Tx,
  wall_id: Text,
  change: Edit<Grid?>,
) -> Grid? {
  open = unstarted_wall(db, user, wall_id)
  grid = change.over(open.wall.plan.grid) else fail calls.invalid("Enter the grid's sizes.")
  walls.save_plan(
    edit db,
    edit tx,
    open,
    Plan { ..open.wall.plan, grid },
    describe_change(open.wall.plan.grid, grid),
  )
  grid
}

fn describe_change(saved: Grid?, grid: Grid) -> Text {
  was = saved else return "set the grid"
  parts.describe_change("the grid", was, grid)
}

// A suggestion depends on every hole, so this is refused if anything has changed since it was seen.
export mutation take_suggestion(
  user: User,
  edit db: State,
  edit tx: Tx,
  seen: Seen<ShownWall>,
  axis: Axis,
) {
  open = unstarted_wall(db, user, seen.value.id)
  seen.check_unchanged(walls.shown(db, open))
  plan = open.wall.plan
  by = offered_shift(plan, axis) else fail calls.invalid("No shift would clear those flags.")
  walls.save_plan(
    edit db,
    edit tx,
    open,
    shifts.applied(plan, axis, by),
    "moved the grid {moves.describe(axis, by)}",
  )
}

// The proofs of `State.rules` get lost in all that's claimed of an offer, so this keeps that out of
// their way.
fn offered_shift(plan: Plan, axis: Axis) -> Shift? {
  claim is_offered(plan, axis, result)

  shifts.offer(plan, axis)?.by
}

spec fn is_offered(plan: Plan, axis: Axis, by: Shift?) -> Bool {
  opaque

  shifts.offer(plan, axis)?.by == by
}

// This can't be undone, so it's refused if the plan isn't the one that the tiler was looking at.
export mutation mark_started(user: User, edit db: State, edit tx: Tx, seen: Seen<ShownWall>) {
  open = unstarted_wall(db, user, seen.value.id)
  seen.check_unchanged(walls.shown(db, open))
  if open.wall.plan.grid is none {
    fail calls.invalid("Set the grid before you start this wall.")
  }

  started = Wall { ..open.wall, started_at: tx.now }
  walls.save(edit db, edit tx, open, started, "marked the wall as started")
}
