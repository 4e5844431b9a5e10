// Walls, which the homeowner names and measures.
import calls { Edit, Seen }
import server/backend { Tx, User }
import server/private_rows { Private }
import ../share/names { Name }
import ../share/plan { Area, Plan }
import ./access { OpenWall }
import ./history
import ./state { State, Wall }

// `entries` is the size of its history. That only grows, so a `Seen` of this notices a new note
// too.
pub data ShownWall { key id: Text, name: Name, plan: Plan, started_at: Moment?, entries: Int }

pub data Measurements { name: Name, area: Area }

const max_walls = 30

pub fn shown(db: State, open: OpenWall) -> ShownWall {
  Wall { name, plan, started_at } = open.wall
  ShownWall { id: open.id, name, plan, started_at, entries: db.history.count_under(open.id) }
}

pub fn check_not_started(wall: Wall, consequence: Str) {
  if wall.started_at is not none {
    fail calls.invalid("Tiling has started on {wall.name}, so {consequence}.")
  }
}

pub fn save_plan(edit db: State, edit tx: Tx, open: OpenWall, plan: Plan, change: Str) {
  check_fit(plan)
  save(edit db, edit tx, open, Wall { ..open.wall, plan }, change)
}

// Every edit of a wall comes through here. `change` is what its history will say.
pub fn save(edit db: State, edit tx: Tx, open: OpenWall, wall: Wall, change: Str) {
  if wall == open.wall { return }
  db.walls.put(open.id, Private(open.bathroom_id, wall))
  history.record(edit db, edit tx, open, change)
}

fn check_fit(plan: Plan) {
  if plan.misfit() is some(title) {
    fail calls.invalid("{title} wouldn't fit on a wall of {plan.area.describe()}.")
  }

  if plan.overlap() is some((title, opening)) {
    fail calls.invalid("{title} would overlap {opening}.")
  }
}

fn describe_size(area: Area) -> Text { "measured the wall as {area.describe()}" }

fn describe_change(was: Measurements, now: Measurements) -> Text {
  if now.name == was.name { return describe_size(now.area) }
  renamed = "renamed the wall {now.name}"
  if now.area == was.area { renamed } else { "{renamed}, and measured it as {now.area.describe()}" }
}

pub fn of_bathroom(db: State, user: User, bathroom_id: Str) -> List<ShownWall> {
  access.wall_ids(db, access.member(db, user, bathroom_id, :look))
    .map(id => shown(db, access.wall(db, user, id, :look)))
}

export query list(user: User, db: State, bathroom_id: Text) -> List<ShownWall> {
  of_bathroom(db, user, bathroom_id)
}

export mutation add(
  user: User,
  edit db: State,
  edit tx: Tx,
  bathroom_id: Text,
  measurements: Measurements,
) -> Text {
  member = access.member(db, user, bathroom_id, :manage)
  if access.wall_ids(db, member).size >= max_walls {
    fail calls.invalid("A bathroom can have up to {max_walls} walls.")
  }

  id = tx.new_id()
  wall = Wall { name: measurements.name, plan: Plan { area: measurements.area } }
  db.walls.insert(id, Private(bathroom_id, wall))
  history.record(
    edit db,
    edit tx,
    access.wall(db, user, id, :look),
    describe_size(measurements.area),
  )
  id
}

export mutation measure(
  user: User,
  edit db: State,
  edit tx: Tx,
  id: Text,
  change: Edit<Measurements>,
) -> Measurements {
  open = access.wall(db, user, id, :manage)
  wall = open.wall
  was = Measurements { name: wall.name, area: wall.plan.area }
  measured = change.over(was)
  if measured.area != was.area { check_not_started(wall, "its size can't be changed") }
  plan = Plan { ..wall.plan, area: measured.area }
  check_fit(plan)
  text = describe_change(was, measured)
  save(edit db, edit tx, open, Wall { ..wall, name: measured.name, plan }, text)
  measured
}

export mutation remove(user: User, edit db: State, seen: Seen<ShownWall>) {
  open = access.wall(db, user, seen.value.id, :manage)
  check_not_started(open.wall, "it can't be removed")
  seen.check_unchanged(shown(db, open))
  if not open.wall.plan.pipes.is_empty() {
    fail calls.invalid("Ask the plumber to remove this wall's outlets first.")
  }

  db.walls.remove(open.id)
  _ = db.history.remove_range(:under(open.id))
}
