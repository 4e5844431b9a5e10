// Makes the rows meet at the corners, by using one wall's rows on the bathroom's other walls.
import calls { Seen }
import server/backend { Tx, User }
import ../share/flags
import ../share/grid { Grid }
import ../share/names { Name }
import ../share/plan { Plan }
import ./access
import ./state { State }
import ./walls { ShownWall }

// `grid` is the one that would be replaced.
pub data WallChange { key id: Text, name: Name, grid: Grid?, flags_now: Int, flags_after: Int }

// What the tiler is asked to agree to. It begins with the wall that the rows come from. `started`
// names the walls whose rows differ, but can't be changed.
pub data Proposal {
  wall_id: Text,
  name: Name,
  grid: Grid,
  changes: List<WallChange>,
  started: List<Name>,
}

fn propose(db: State, user: User, wall_id: Str) -> Proposal {
  source = access.wall(db, user, wall_id, :tile)
  grid = source.wall.plan.grid else fail calls.invalid("Set this wall's grid first.")
  var changes = List<WallChange>(), started = List<Name>()
  for wall in walls.of_bathroom(db, user, source.bathroom_id) {
    plan = with_rows(wall.plan, grid)
    if plan.grid == wall.plan.grid { continue }
    if wall.started_at is not none {
      started.push(wall.name)
      continue
    }

    changes.push(WallChange {
      id: wall.id,
      name: wall.name,
      grid: wall.plan.grid,
      flags_now: flags.of_plan(wall.plan).size,
      flags_after: flags.of_plan(plan).size,
    })
  }

  Proposal { wall_id, name: source.wall.name, grid, changes, started }
}

fn with_rows(plan: Plan, source: Grid) -> Plan { Plan { ..plan, grid: source.rows_on(plan.grid) } }

export query proposal(user: User, db: State, wall_id: Text) -> Proposal {
  propose(db, user, wall_id)
}

// Returns the names of the walls that changed.
export mutation use_rows(
  user: User,
  edit db: State,
  edit tx: Tx,
  seen: Seen<Proposal>,
) -> List<Name> {
  current = propose(db, user, seen.value.wall_id)
  seen.check_unchanged(current)
  for change in current.changes {
    open = access.wall(db, user, change.id, :tile)
    plan = with_rows(open.wall.plan, current.grid)
    walls.save_plan(edit db, edit tx, open, plan, "copied the rows from {current.name}")
  }

  current.changes.map(change => change.name)
}
