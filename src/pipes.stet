// The plumber's part of a wall.
import calls { Edit, Seen }
import server/backend { Tx, User }
import ../share/pipe { Pipe }
import ../share/plan { Plan }
import ./access { OpenWall }
import ./parts
import ./state { State }
import ./walls

const max_pipes = 40

fn saved_pipe(open: OpenWall, id: Str) -> Pipe {
  open.wall.plan.pipes.get(id) else fail calls.not_found("That outlet has been removed.")
}

export mutation add(user: User, edit db: State, edit tx: Tx, wall_id: Text, pipe: Pipe) -> Text {
  open = access.wall(db, user, wall_id, :plumb)
  if open.wall.plan.pipes.size >= max_pipes {
    fail calls.invalid("A wall can have up to {max_pipes} outlets.")
  }

  id = tx.new_id()
  plan = Plan { ..open.wall.plan, pipes: parts.with_one(open.wall.plan.pipes, id, pipe) }
  walls.save_plan(edit db, edit tx, open, plan, "added {pipe.title()}")
  id
}

export mutation change(
  user: User,
  edit db: State,
  edit tx: Tx,
  wall_id: Text,
  id: Text,
  pipe: Edit<Pipe>,
) -> Pipe {
  open = access.wall(db, user, wall_id, :plumb)
  was = saved_pipe(open, id)
  changed = pipe.over(was)
  plan = Plan { ..open.wall.plan, pipes: parts.with_one(open.wall.plan.pipes, id, changed) }
  text = parts.describe_change(changed.title(), was, changed)
  walls.save_plan(edit db, edit tx, open, plan, text)
  changed
}

export mutation remove(
  user: User,
  edit db: State,
  edit tx: Tx,
  wall_id: Text,
  id: Text,
  seen: Seen<Pipe>,
) {
  open = access.wall(db, user, wall_id, :plumb)
  seen.check_unchanged(saved_pipe(open, id))
  plan = Plan { ..open.wall.plan, pipes: parts.without(open.wall.plan.pipes, id) }
  walls.save_plan(edit db, edit tx, open, plan, "removed {seen.value.title()}")
}
