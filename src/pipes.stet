// The plumber's part of a wall.
import calls { Edit, Seen }
import server/backend { Tx, User }
import ../share/pipe { Pipe }
import ./access { OpenWall }
import ./state { State }
import ./walls

const max_pipes = 40

fn saved_pipe(open: OpenWall, id: Str) -> Pipe {
  open.wall.plan.pipes.get(id) else fail calls.not_found("That outlet has been removed.")
}

fn put(edit db: State, open: OpenWall, id: Str, pipe: Pipe) {
  var plan = copy open.wall.plan
  plan.pipes[id] = pipe
  walls.save_plan(edit db, open, plan)
}

export mutation add(user: User, edit db: State, edit tx: Tx, wall_id: Text, pipe: Pipe) -> Text {
  open = access.wall(db, user, wall_id, :plumb)
  if open.wall.plan.pipes.size >= max_pipes {
    fail calls.invalid("A wall can have up to {max_pipes} outlets.")
  }

  id = tx.new_id()
  put(edit db, open, id, pipe)
  id
}

export mutation change(
  user: User,
  edit db: State,
  wall_id: Text,
  id: Text,
  pipe: Edit<Pipe>,
) -> Pipe {
  open = access.wall(db, user, wall_id, :plumb)
  changed = pipe.over(saved_pipe(open, id))
  put(edit db, open, id, changed)
  changed
}

export mutation remove(user: User, edit db: State, wall_id: Text, id: Text, seen: Seen<Pipe>) {
  open = access.wall(db, user, wall_id, :plumb)
  seen.check_unchanged(saved_pipe(open, id))
  var plan = copy open.wall.plan
  plan.pipes.retain((other, _) => other != id)
  walls.save_plan(edit db, open, plan)
}
