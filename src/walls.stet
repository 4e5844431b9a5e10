// Walls, which the homeowner names and measures.
import calls { Edit, Seen }
import server/backend { Tx, User }
import server/private_rows { Private }
import ../share/names { Name }
import ../share/plan { Area, Plan }
import ./access { OpenWall }
import ./state { State, Wall }

pub data ShownWall { key id: Text, name: Name, plan: Plan, started_at: Moment? }
pub data Measurements { name: Name, area: Area }

const max_walls = 30

pub fn shown(open: OpenWall) -> ShownWall {
  Wall { name, plan, started_at } = open.wall
  ShownWall { id: open.id, name, plan, started_at }
}

pub fn check_not_started(wall: Wall, consequence: Str) {
  if wall.started_at is not none {
    fail calls.invalid("Tiling has started on {wall.name}, so {consequence}.")
  }
}

// Every change to a plan comes through here.
pub fn save_plan(edit db: State, open: OpenWall, plan: Plan) {
  save(edit db, open, open.wall.name, plan)
}

fn save(edit db: State, open: OpenWall, name: Name, plan: Plan) {
  if plan.misfit() is some(title) {
    fail calls.invalid("{title} wouldn't fit on a wall of {plan.area.describe()}.")
  }

  db.walls.put(open.id, Private(open.bathroom_id, Wall { ..open.wall, name, plan }))
}

export query list(user: User, db: State, bathroom_id: Text) -> List<ShownWall> {
  access.wall_ids(db, access.member(db, user, bathroom_id, :look))
    .map(id => shown(access.wall(db, user, id, :look)))
}

export mutation add(
  user: User,
  edit db: State,
  edit tx: Tx,
  bathroom_id: Text,
  measurements: Measurements,
) -> Text {
  member = access.member(db, user, bathroom_id, :manage)
  if access.wall_ids(db, member).size >= max_walls {
    fail calls.invalid("A bathroom can have up to {max_walls} walls.")
  }

  id = tx.new_id()
  wall = Wall { name: measurements.name, plan: Plan { area: measurements.area } }
  db.walls.insert(id, Private(bathroom_id, wall))
  id
}

export mutation measure(
  user: User,
  edit db: State,
  id: Text,
  change: Edit<Measurements>,
) -> Measurements {
  open = access.wall(db, user, id, :manage)
  wall = open.wall
  measured = change.over(Measurements { name: wall.name, area: wall.plan.area })
  if measured.area != wall.plan.area { check_not_started(wall, "its size can't be changed") }
  save(edit db, open, measured.name, Plan { ..wall.plan, area: measured.area })
  measured
}

export mutation remove(user: User, edit db: State, seen: Seen<ShownWall>) {
  open = access.wall(db, user, seen.value.id, :manage)
  check_not_started(open.wall, "it can't be removed")
  seen.check_unchanged(shown(open))
  if not open.wall.plan.pipes.is_empty() {
    fail calls.invalid("Ask the plumber to remove this wall's outlets first.")
  }

  db.walls.remove(open.id)
}
