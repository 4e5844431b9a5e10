// Proves that each mutation which takes an `Edit` or a `Seen` only replaces what its caller saw,
// and saves just what they asked for. Nothing calls this code.
//
// These aren't claims on the mutations, since those would hide their bodies from the proofs of
// `State.rules`. A mutation that's refused saves nothing, so each claim is about one that succeeds.
import calls { Edit, Seen }
import server/backend { Tx, User }
import ../share/axis { Axis }
import ../share/fitting { Fitting }
import ../share/grid { Grid }
import ../share/names { Name }
import ../share/opening { Opening }
import ../share/pipe { Pipe }
import ../share/plan { Plan }
import ../share/shifts
import ./access
import ./bathrooms { ShownBathroom }
import ./corners { Proposal }
import ./crew { Place }
import ./fittings
import ./grids
import ./openings
import ./pipes
import ./state { Bathroom, State, Wall }
import ./walls { Measurements, ShownWall }

// A wall's history is never edited, so it's the same as long as its size is.
spec fn is_as_seen(db: State, seen: ShownWall) -> Bool {
  db.wall(seen.id) is some(wall)
    and seen.name == wall.name
    and seen.plan == wall.plan
    and seen.started_at == wall.started_at
    and seen.entries == db.history.count_under(seen.id)
}

// Whether this wall is the only one that changed, and its plan is all that did.
spec fn only_plan_changed(before: State, after: State, id: Str) -> Bool {
  after.walls.differs_only_at(before.walls, id)
    and before.wall(id) is some(was)
    and after.wall(id) is some(now)
    and now == Wall { ..was, plan: now.plan }
}

// ## The tiler's

pub fn setting_a_grid(
  user: User,
  edit db: State,
  edit tx: Tx,
  id: Text,
  change: Edit<Grid?>,
) -> ProofOnly<Bool> {
  claim if succeeds { result }

  _ = grids.set(user, edit db, edit tx, id, change)
  proof_only(
    only_plan_changed(old db, db, id)
      and (old db).wall(id) is some(was)
      and change.over(was.plan.grid) returns grid
      and db.wall(id)?.plan == Plan { ..was.plan, grid }
  )
}

pub fn taking_a_suggestion(
  user: User,
  edit db: State,
  edit tx: Tx,
  seen: Seen<ShownWall>,
  axis: Axis,
) -> ProofOnly<Bool> {
  claim if succeeds { result }

  id = seen.value.id
  grids.take_suggestion(user, edit db, edit tx, seen, axis)
  proof_only(
    only_plan_changed(old db, db, id)
      and (old db).wall(id) is some(was)
      and is_as_seen(old db, seen.value)
      and shifts.offer(was.plan, axis) is some(offer)
      and db.wall(id)?.plan == shifts.applied(was.plan, axis, offer.by)
  )
}

pub fn using_a_walls_rows(
  user: User,
  edit db: State,
  edit tx: Tx,
  seen: Seen<Proposal>,
) -> ProofOnly<Bool> {
  claim if succeeds { result }

  agreed = seen.value
  _ = corners.use_rows(user, edit db, edit tx, seen)
  proof_only(
    corners.is_true_of(old db, agreed)
      and corners.are_done(old db, db, user, old tx, agreed.changes, agreed.grid)
  )
}

pub fn starting_a_wall(
  user: User,
  edit db: State,
  edit tx: Tx,
  seen: Seen<ShownWall>,
) -> ProofOnly<Bool> {
  claim if succeeds { result }

  id = seen.value.id
  grids.mark_started(user, edit db, edit tx, seen)
  proof_only(
    db.walls.differs_only_at((old db).walls, id)
      and (old db).wall(id) is some(was)
      and is_as_seen(old db, seen.value)
      and db.wall(id) == Wall { ..was, started_at: (old tx).now }
  )
}

// ## The plumber's

// Whether this one became `now`, and nothing else on any wall changed.
spec fn only_outlet_changed(
  before: State,
  after: State,
  wall_id: Str,
  id: Str,
  now: Pipe?,
) -> Bool {
  only_plan_changed(before, after, wall_id)
    and before.wall(wall_id)?.plan is some(a)
    and after.wall(wall_id)?.plan is some(b)
    and b == Plan { ..a, pipes: b.pipes }
    and b.pipes.get(id) == now
    and every other: Text { other == id or b.pipes.get(other) == a.pipes.get(other) }
}

pub fn changing_an_outlet(
  user: User,
  edit db: State,
  edit tx: Tx,
  wall_id: Text,
  id: Text,
  change: Edit<Pipe>,
) -> ProofOnly<Bool> {
  claim if succeeds { result }

  _ = pipes.change(user, edit db, edit tx, wall_id, id, change)
  proof_only(
    (old db).wall(wall_id) is some(wall)
      and wall.plan.pipes.get(id) is some(was)
      and change.over(was) returns now
      and only_outlet_changed(old db, db, wall_id, id, now)
  )
}

pub fn removing_an_outlet(
  user: User,
  edit db: State,
  edit tx: Tx,
  wall_id: Text,
  id: Text,
  seen: Seen<Pipe>,
) -> ProofOnly<Bool> {
  claim if succeeds { result }

  pipes.remove(user, edit db, edit tx, wall_id, id, seen)
  proof_only(
    (old db).wall(wall_id) is some(wall)
      and wall.plan.pipes.get(id) == seen.value
      and only_outlet_changed(old db, db, wall_id, id, none)
  )
}

// ## The homeowner's

// Whether this one became `now`, and nothing else on any wall changed.
spec fn only_fitting_changed(
  before: State,
  after: State,
  wall_id: Str,
  id: Str,
  now: Fitting?,
) -> Bool {
  only_plan_changed(before, after, wall_id)
    and before.wall(wall_id)?.plan is some(a)
    and after.wall(wall_id)?.plan is some(b)
    and b == Plan { ..a, fittings: b.fittings }
    and b.fittings.get(id) == now
    and every other: Text {
      other == id or b.fittings.get(other) == a.fittings.get(other)
    }
}

pub fn changing_a_fitting(
  user: User,
  edit db: State,
  edit tx: Tx,
  wall_id: Text,
  id: Text,
  change: Edit<Fitting>,
) -> ProofOnly<Bool> {
  claim if succeeds { result }

  _ = fittings.change(user, edit db, edit tx, wall_id, id, change)
  proof_only(
    (old db).wall(wall_id) is some(wall)
      and wall.plan.fittings.get(id) is some(was)
      and change.over(was) returns now
      and only_fitting_changed(old db, db, wall_id, id, now)
  )
}

pub fn removing_a_fitting(
  user: User,
  edit db: State,
  edit tx: Tx,
  wall_id: Text,
  id: Text,
  seen: Seen<Fitting>,
) -> ProofOnly<Bool> {
  claim if succeeds { result }

  fittings.remove(user, edit db, edit tx, wall_id, id, seen)
  proof_only(
    (old db).wall(wall_id) is some(wall)
      and wall.plan.fittings.get(id) == seen.value
      and only_fitting_changed(old db, db, wall_id, id, none)
  )
}

// Whether this one became `now`, and nothing else on any wall changed.
spec fn only_opening_changed(
  before: State,
  after: State,
  wall_id: Str,
  id: Str,
  now: Opening?,
) -> Bool {
  only_plan_changed(before, after, wall_id)
    and before.wall(wall_id)?.plan is some(a)
    and after.wall(wall_id)?.plan is some(b)
    and b == Plan { ..a, openings: b.openings }
    and b.openings.get(id) == now
    and every other: Text {
      other == id or b.openings.get(other) == a.openings.get(other)
    }
}

pub fn changing_an_opening(
  user: User,
  edit db: State,
  edit tx: Tx,
  wall_id: Text,
  id: Text,
  change: Edit<Opening>,
) -> ProofOnly<Bool> {
  claim if succeeds { result }

  _ = openings.change(user, edit db, edit tx, wall_id, id, change)
  proof_only(
    (old db).wall(wall_id) is some(wall)
      and wall.plan.openings.get(id) is some(was)
      and change.over(was) returns now
      and only_opening_changed(old db, db, wall_id, id, now)
  )
}

pub fn removing_an_opening(
  user: User,
  edit db: State,
  edit tx: Tx,
  wall_id: Text,
  id: Text,
  seen: Seen<Opening>,
) -> ProofOnly<Bool> {
  claim if succeeds { result }

  openings.remove(user, edit db, edit tx, wall_id, id, seen)
  proof_only(
    (old db).wall(wall_id) is some(wall)
      and wall.plan.openings.get(id) == seen.value
      and only_opening_changed(old db, db, wall_id, id, none)
  )
}

pub fn measuring_a_wall(
  user: User,
  edit db: State,
  edit tx: Tx,
  id: Text,
  change: Edit<Measurements>,
) -> ProofOnly<Bool> {
  claim if succeeds { result }

  _ = walls.measure(user, edit db, edit tx, id, change)
  proof_only(
    db.walls.differs_only_at((old db).walls, id)
      and (old db).wall(id) is some(was)
      and change.over(Measurements { name: was.name, area: was.plan.area }) returns now
      and db.wall(id) == Wall { ..was, name: now.name, plan: Plan { ..was.plan, area: now.area } }
  )
}

pub fn removing_a_wall(user: User, edit db: State, seen: Seen<ShownWall>) -> ProofOnly<Bool> {
  claim if succeeds { result }

  id = seen.value.id
  walls.remove(user, edit db, seen)
  proof_only(
    db.walls.differs_only_at((old db).walls, id)
      and is_as_seen(old db, seen.value)
      and db.wall(id) is none
  )
}

pub fn renaming_a_bathroom(
  user: User,
  edit db: State,
  id: Text,
  change: Edit<Name>,
) -> ProofOnly<Bool> {
  claim if succeeds { result }

  _ = bathrooms.rename(user, edit db, id, change)
  proof_only(
    db.bathrooms.differs_only_at((old db).bathrooms, id)
      and (old db).bathrooms.row(id) is some(was)
      and change.over(was.name) returns name
      and db.bathrooms.row(id) == Bathroom { ..was, name }
  )
}

pub fn removing_a_bathroom(
  user: User,
  edit db: State,
  seen: Seen<ShownBathroom>,
) -> ProofOnly<Bool> {
  claim if succeeds { result }

  id = seen.value.id
  bathrooms.remove(user, edit db, seen)
  proof_only(
    db.bathrooms.differs_only_at((old db).bathrooms, id)
      and (old db).bathrooms.row(id)?.name == seen.value.name
      and bathrooms.get(user, old db, id) returns shown
      and seen.value == shown
      and db.bathrooms.row(id) is none
  )
}

pub fn dismissing(user: User, edit db: State, id: Text, seen: Seen<Place>) -> ProofOnly<Bool> {
  claim if succeeds { result }

  trade = seen.value.trade
  crew.dismiss(user, edit db, id, seen)
  proof_only(
    db.bathrooms.differs_only_at((old db).bathrooms, id)
      and (old db).bathrooms.row(id) is some(was)
      and seen.value == crew.place(old db, access.member(old db, user, id, :manage), trade)
      and db.bathrooms.row(id) == was.with_seat(trade, :open)
  )
}
