// The tiler's part of a wall.
import calls { Edit, Seen }
import server/backend { User }
import ../share/flags { Axis }
import ../share/grid { Grid }
import ../share/plan { Plan }
import ../share/shifts
import ./access
import ./state { State }
import ./walls { ShownWall }

// A wall has no grid until the first is set.
export mutation set(user: User, edit db: State, wall_id: Text, change: Edit<Grid?>) -> Grid? {
  open = access.wall(db, user, wall_id, :tile)
  grid = change.over(open.wall.plan.grid) else fail calls.invalid("Enter the grid's sizes.")
  walls.save_plan(edit db, open, Plan { ..open.wall.plan, grid })
  grid
}

// A suggestion depends on every hole, so this is refused if anything has changed since it was seen.
export mutation take_suggestion(user: User, edit db: State, seen: Seen<ShownWall>, axis: Axis) {
  open = access.wall(db, user, seen.value.id, :tile)
  seen.check_unchanged(walls.shown(open))
  plan = open.wall.plan
  by = shifts.suggested(plan, axis) else fail calls.invalid("No shift would clear those flags.")
  walls.save_plan(edit db, open, shifts.applied(plan, axis, by))
}
