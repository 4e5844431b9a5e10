// The tiler's part of a wall.
import calls { Edit }
import server/backend { User }
import ../share/grid { Grid }
import ../share/plan { Plan }
import ./access
import ./state { State }
import ./walls

// A wall has no grid until the first is set.
export mutation set(user: User, edit db: State, wall_id: Text, change: Edit<Grid?>) -> Grid? {
  open = access.wall(db, user, wall_id, :tile)
  grid = change.over(open.wall.plan.grid) else fail calls.invalid("Enter the grid's sizes.")
  walls.save_plan(edit db, open, Plan { ..open.wall.plan, grid })
  grid
}
