// A wall's windows and doors, which are the homeowner's, like its size.
import calls { Edit, Seen }
import server/backend { Tx, User }
import ../share/opening { Opening }
import ../share/plan { Plan }
import ./access { OpenWall }
import ./parts
import ./state { State }
import ./walls

const max_openings = 10

fn unstarted_wall(db: State, user: User, id: Str) -> OpenWall {
  open = access.wall(db, user, id, :manage)
  walls.check_not_started(open.wall, "its openings are fixed")
  open
}

fn saved_opening(open: OpenWall, id: Str) -> Opening {
  open.wall.plan.openings.get(id) else fail calls.not_found("That opening has been removed.")
}

export mutation add(
  user: User,
  edit db: State,
  edit tx: Tx,
  wall_id: Text,
  opening: Opening,
) -> Text {
  open = unstarted_wall(db, user, wall_id)
  if open.wall.plan.openings.size >= max_openings {
    fail calls.invalid("A wall can have up to {max_openings} openings.")
  }

  id = tx.new_id()
  plan = Plan { ..open.wall.plan, openings: parts.with_one(open.wall.plan.openings, id, opening) }
  walls.save_plan(edit db, edit tx, open, plan, "added {opening.title()}")
  id
}

export mutation change(
  user: User,
  edit db: State,
  edit tx: Tx,
  wall_id: Text,
  id: Text,
  opening: Edit<Opening>,
) -> Opening {
  open = unstarted_wall(db, user, wall_id)
  was = saved_opening(open, id)
  changed = opening.over(was)
  plan = Plan { ..open.wall.plan, openings: parts.with_one(open.wall.plan.openings, id, changed) }
  text = parts.describe_change(changed.title(), was, changed)
  walls.save_plan(edit db, edit tx, open, plan, text)
  changed
}

export mutation remove(
  user: User,
  edit db: State,
  edit tx: Tx,
  wall_id: Text,
  id: Text,
  seen: Seen<Opening>,
) {
  open = unstarted_wall(db, user, wall_id)
  seen.check_unchanged(saved_opening(open, id))
  plan = Plan { ..open.wall.plan, openings: parts.without(open.wall.plan.openings, id) }
  walls.save_plan(edit db, edit tx, open, plan, "removed {seen.value.title()}")
}
