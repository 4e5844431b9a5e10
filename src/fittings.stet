// The homeowner's part of a wall.
import calls { Edit, Seen }
import server/backend { Tx, User }
import ../share/fitting { Fitting }
import ./access { OpenWall }
import ./state { State }
import ./walls

const max_fittings = 40

fn saved_fitting(open: OpenWall, id: Str) -> Fitting {
  open.wall.plan.fittings.get(id) else fail calls.not_found("That fitting has been removed.")
}

fn put(edit db: State, open: OpenWall, id: Str, fitting: Fitting) {
  var plan = copy open.wall.plan
  plan.fittings[id] = fitting
  walls.save_plan(edit db, open, plan)
}

export mutation add(
  user: User,
  edit db: State,
  edit tx: Tx,
  wall_id: Text,
  fitting: Fitting,
) -> Text {
  open = access.wall(db, user, wall_id, :fit)
  if open.wall.plan.fittings.size >= max_fittings {
    fail calls.invalid("A wall can have up to {max_fittings} fittings.")
  }

  id = tx.new_id()
  put(edit db, open, id, fitting)
  id
}

export mutation change(
  user: User,
  edit db: State,
  wall_id: Text,
  id: Text,
  fitting: Edit<Fitting>,
) -> Fitting {
  open = access.wall(db, user, wall_id, :fit)
  changed = fitting.over(saved_fitting(open, id))
  put(edit db, open, id, changed)
  changed
}

export mutation remove(user: User, edit db: State, wall_id: Text, id: Text, seen: Seen<Fitting>) {
  open = access.wall(db, user, wall_id, :fit)
  seen.check_unchanged(saved_fitting(open, id))
  var plan = copy open.wall.plan
  plan.fittings.retain((other, _) => other != id)
  walls.save_plan(edit db, open, plan)
}
