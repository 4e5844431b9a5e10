// The homeowner's part of a wall.
import calls { Edit, Seen }
import server/backend { Tx, User }
import ../share/fitting { Fitting }
import ../share/plan { Plan }
import ./access { OpenWall }
import ./parts
import ./state { State }
import ./walls

const max_fittings = 40

fn saved_fitting(open: OpenWall, id: Str) -> Fitting {
  open.wall.plan.fittings.get(id) else fail calls.not_found("That fitting has been removed.")
}

export mutation add(
  user: User,
  edit db: State,
  edit tx: Tx,
  wall_id: Text,
  fitting: Fitting,
) -> Text {
  open = access.wall(db, user, wall_id, :fit)
  if open.wall.plan.fittings.size >= max_fittings {
    fail calls.invalid("A wall can have up to {max_fittings} fittings.")
  }

  id = tx.new_id()
  plan = Plan { ..open.wall.plan, fittings: parts.with_one(open.wall.plan.fittings, id, fitting) }
  walls.save_plan(edit db, edit tx, open, plan, "added {fitting.title()}")
  id
}

export mutation change(
  user: User,
  edit db: State,
  edit tx: Tx,
  wall_id: Text,
  id: Text,
  fitting: Edit<Fitting>,
) -> Fitting {
  open = access.wall(db, user, wall_id, :fit)
  was = saved_fitting(open, id)
  changed = fitting.over(was)
  plan = Plan { ..open.wall.plan, fittings: parts.with_one(open.wall.plan.fittings, id, changed) }
  text = parts.describe_change(changed.title(), was, changed)
  walls.save_plan(edit db, edit tx, open, plan, text)
  changed
}

export mutation remove(
  user: User,
  edit db: State,
  edit tx: Tx,
  wall_id: Text,
  id: Text,
  seen: Seen<Fitting>,
) {
  open = access.wall(db, user, wall_id, :fit)
  seen.check_unchanged(saved_fitting(open, id))
  plan = Plan { ..open.wall.plan, fittings: parts.without(open.wall.plan.fittings, id) }
  walls.save_plan(edit db, edit tx, open, plan, "removed {seen.value.title()}")
}
