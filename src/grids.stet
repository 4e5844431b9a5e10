// The tiler's part of a wall.
import calls { Edit, Seen }
import server/backend { Tx, User }
import server/private_rows { Private }
import ../share/flags { Axis }
import ../share/grid { Grid }
import ../share/plan { Plan }
import ../share/shifts
import ./access { OpenWall }
import ./state { State, Wall }
import ./walls { ShownWall }

fn unstarted_wall(db: State, user: User, id: Str) -> OpenWall {
  open = access.wall(db, user, id, :tile)
  walls.check_not_started(open.wall, "its grid is fixed")
  open
}

// A wall has no grid until the first is set.
export mutation set(user: User, edit db: State, wall_id: Text, change: Edit<Grid?>) -> Grid? {
  open = unstarted_wall(db, user, wall_id)
  grid = change.over(open.wall.plan.grid) else fail calls.invalid("Enter the grid's sizes.")
  walls.save_plan(edit db, open, Plan { ..open.wall.plan, grid })
  grid
}

// A suggestion depends on every hole, so this is refused if anything has changed since it was seen.
export mutation take_suggestion(user: User, edit db: State, seen: Seen<ShownWall>, axis: Axis) {
  open = unstarted_wall(db, user, seen.value.id)
  seen.check_unchanged(walls.shown(open))
  plan = open.wall.plan
  by = shifts.suggested(plan, axis) else fail calls.invalid("No shift would clear those flags.")
  walls.save_plan(edit db, open, shifts.applied(plan, axis, by))
}

// This can't be undone, so it's refused if the plan isn't the one that the tiler was looking at.
export mutation mark_started(user: User, edit db: State, edit tx: Tx, seen: Seen<ShownWall>) {
  open = unstarted_wall(db, user, seen.value.id)
  seen.check_unchanged(walls.shown(open))
  if open.wall.plan.grid is none {
    fail calls.invalid("Set the grid before you start this wall.")
  }

  db.walls.put(open.id, Private(open.bathroom_id, Wall { ..open.wall, started_at: tx.now }))
}
