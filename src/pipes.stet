// The plumber's part of a wall.
import calls { Edit, Seen }
import server/backend { Tx, User }
import ../share/pipe { Pipe }
import ../share/plan { Plan, Point }
import ./access { OpenWall }
import ./history
import ./state { State }
import ./walls

const max_pipes = 40

fn saved_pipe(open: OpenWall, id: Str) -> Pipe {
  open.wall.plan.pipes.get(id) else fail calls.not_found("That outlet has been removed.")
}

fn with_pipe(open: OpenWall, id: Str, pipe: Pipe) -> Plan {
  var plan = copy open.wall.plan
  plan.pipes[id] = pipe
  plan
}

fn without(plan: Plan, id: Str) -> Plan {
  claim identical(result, Plan { ..plan, pipes: result.pipes }) and not result.pipes.has(id)
  claim every other: Text {
    other == id or result.pipes.get(other) == plan.pipes.get(other)
  }

  var rest = copy plan
  rest.pipes.retain((other, _) => other != id)
  rest
}

export mutation add(user: User, edit db: State, edit tx: Tx, wall_id: Text, pipe: Pipe) -> Text {
  open = access.wall(db, user, wall_id, :plumb)
  if open.wall.plan.pipes.size >= max_pipes {
    fail calls.invalid("A wall can have up to {max_pipes} outlets.")
  }

  id = tx.new_id()
  walls.save_plan(edit db, edit tx, open, with_pipe(open, id, pipe), "added {pipe.title()}")
  id
}

export mutation change(
  user: User,
  edit db: State,
  edit tx: Tx,
  wall_id: Text,
  id: Text,
  pipe: Edit<Pipe>,
) -> Pipe {
  open = access.wall(db, user, wall_id, :plumb)
  was = saved_pipe(open, id)
  changed = pipe.over(was)
  walls.save_plan(
    edit db,
    edit tx,
    open,
    with_pipe(open, id, changed),
    describe_change(was, changed),
  )
  changed
}

fn describe_change(was: Pipe, now: Pipe) -> Text {
  (from, to) = (Point { x: was.x, y: was.y }, Point { x: now.x, y: now.y })
  history.describe_edit(now.title(), from, to, now == Pipe { ..was, x: now.x, y: now.y })
}

export mutation remove(
  user: User,
  edit db: State,
  edit tx: Tx,
  wall_id: Text,
  id: Text,
  seen: Seen<Pipe>,
) {
  open = access.wall(db, user, wall_id, :plumb)
  seen.check_unchanged(saved_pipe(open, id))
  walls.save_plan(
    edit db,
    edit tx,
    open,
    without(open.wall.plan, id),
    "removed {seen.value.title()}",
  )
}
