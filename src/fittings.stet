// The homeowner's part of a wall.
import calls { Edit, Seen }
import server/backend { Tx, User }
import ../share/fitting { Fitting }
import ../share/plan { Plan, Point }
import ./access { OpenWall }
import ./history
import ./state { State }
import ./walls

const max_fittings = 40

fn saved_fitting(open: OpenWall, id: Str) -> Fitting {
  open.wall.plan.fittings.get(id) else fail calls.not_found("That fitting has been removed.")
}

fn with_fitting(open: OpenWall, id: Str, fitting: Fitting) -> Plan {
  var plan = copy open.wall.plan
  plan.fittings[id] = fitting
  plan
}

fn without(plan: Plan, id: Str) -> Plan {
  claim identical(result, Plan { ..plan, fittings: result.fittings })
    and not result.fittings.has(id)
  claim every other: Text {
    other == id or result.fittings.get(other) == plan.fittings.get(other)
  }

  var rest = copy plan
  rest.fittings.retain((other, _) => other != id)
  rest
}

export mutation add(
  user: User,
  edit db: State,
  edit tx: Tx,
  wall_id: Text,
  fitting: Fitting,
) -> Text {
  open = access.wall(db, user, wall_id, :fit)
  if open.wall.plan.fittings.size >= max_fittings {
    fail calls.invalid("A wall can have up to {max_fittings} fittings.")
  }

  id = tx.new_id()
  walls.save_plan(
    edit db,
    edit tx,
    open,
    with_fitting(open, id, fitting),
    "added {fitting.title()}",
  )
  id
}

export mutation change(
  user: User,
  edit db: State,
  edit tx: Tx,
  wall_id: Text,
  id: Text,
  fitting: Edit<Fitting>,
) -> Fitting {
  open = access.wall(db, user, wall_id, :fit)
  was = saved_fitting(open, id)
  changed = fitting.over(was)
  walls.save_plan(
    edit db,
    edit tx,
    open,
    with_fitting(open, id, changed),
    describe_change(was, changed),
  )
  changed
}

fn describe_change(was: Fitting, now: Fitting) -> Text {
  (from, to) = (Point { x: was.x, y: was.y }, Point { x: now.x, y: now.y })
  history.describe_edit(now.title(), from, to, now == Fitting { ..was, x: now.x, y: now.y })
}

export mutation remove(
  user: User,
  edit db: State,
  edit tx: Tx,
  wall_id: Text,
  id: Text,
  seen: Seen<Fitting>,
) {
  open = access.wall(db, user, wall_id, :fit)
  seen.check_unchanged(saved_fitting(open, id))
  walls.save_plan(
    edit db,
    edit tx,
    open,
    without(open.wall.plan, id),
    "removed {seen.value.title()}",
  )
}
