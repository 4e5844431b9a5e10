// Makes the rows meet at the corners, by using one wall's rows on the bathroom's other walls.
import calls { Seen }
import server/backend { Tx, User }
import server/private_rows
import ../share/flags
import ../share/grid { Grid }
import ../share/names { Name }
import ../share/plan { Plan }
import ./access
import ./grids
import ./state { State }
import ./walls

// `grid` is the one that would be replaced.
pub data WallChange { key id: Text, name: Name, grid: Grid?, flags_now: Int, flags_after: Int }

// What the tiler is asked to agree to. It begins with the wall that the rows come from. `started`
// names the walls whose rows differ, but can't be changed.
pub data Proposal {
  wall_id: Text,
  name: Name,
  grid: Grid,
  changes: List<WallChange>,
  started: List<Name>,
}

fn propose(db: State, user: User, wall_id: Str) -> Proposal {
  claim if succeeds { result.wall_id == wall_id and is_true_of(db, result) }

  source = access.wall(db, user, wall_id, :tile)
  grid = source.wall.plan.grid else fail calls.invalid("Set this wall's grid first.")
  var changes = List<WallChange>(), started = List<Name>()
  ids = access.wall_ids(db, access.member(db, user, source.bathroom_id, :tile))
  for done, id in ids {
    invariant every change in changes { is_due(db, source.bathroom_id, grid, change) }
    invariant every i in 0..done { lists(changes, ids[i]) or not needs_rows(db, ids[i], grid) }

    wall = access.wall(db, user, id, :tile).wall
    plan = with_rows(wall.plan, grid)
    if plan.grid == wall.plan.grid { continue }
    if wall.started_at is not none {
      started.push(wall.name)
      continue
    }

    changes.push(WallChange {
      id,
      name: wall.name,
      grid: wall.plan.grid,
      flags_now: flags.of_plan(wall.plan).size,
      flags_after: flags.of_plan(plan).size,
    })
  }

  Proposal { wall_id, name: source.wall.name, grid, changes, started }
}

fn with_rows(plan: Plan, source: Grid) -> Plan { Plan { ..plan, grid: source.rows_on(plan.grid) } }

export query proposal(user: User, db: State, wall_id: Text) -> Proposal {
  propose(db, user, wall_id)
}

// Returns the names of the walls that changed.
export mutation use_rows(
  user: User,
  edit db: State,
  edit tx: Tx,
  seen: Seen<Proposal>,
) -> List<Name> {
  current = propose(db, user, seen.value.wall_id)
  seen.check_unchanged(current)
  carry_out(edit db, edit tx, user, current)
  current.changes.map(change => change.name)
}

// The proofs of `State.rules` know only what this claims.
fn carry_out(edit db: State, edit tx: Tx, user: User, proposal: Proposal) {
  claim tx.user_id == (old tx).user_id and tx.now == (old tx).now
  claim if succeeds {
    are_done(old db, db, user, old tx, proposal.changes, proposal.grid)
  }

  for done, change in proposal.changes {
    invariant are_done(old db, db, user, old tx, proposal.changes[..done], proposal.grid)

    spec earlier = db
    give_rows(edit db, edit tx, user, change.id, proposal)
    prove got_rows(old db, db, user, change.id, proposal.grid) by {
      cases identical(earlier.walls.row(change.id), (old db).walls.row(change.id))
    }
  }
}

fn give_rows(edit db: State, edit tx: Tx, user: User, id: Str, source: Proposal) {
  claim identical(db, State { ..old db, walls: db.walls, history: db.history })
  claim tx.user_id == (old tx).user_id and tx.now == (old tx).now
  claim if succeeds {
    db.walls.differs_only_at((old db).walls, id) and got_rows(old db, db, user, id, source.grid)
  }

  claim if succeeds {
    every key: (Text, Text) {
      identical(db.history.row(key), (old db).history.row(key))
        or (key.0 == id and got_entry(old db, db, user, old tx, key))
    }
  }

  open = grids.unstarted_wall(db, user, id)
  plan = with_rows(open.wall.plan, source.grid)
  walls.save_plan(edit db, edit tx, open, plan, "copied the rows from {source.name}")
}

// ## For the claims

// Whether it has the grids as they're saved, and lists just its bathroom's walls that need the
// rows.
pub spec fn is_true_of(db: State, proposal: Proposal) -> Bool {
  db.walls.row(proposal.wall_id) is some(source)
    and db.wall(proposal.wall_id)?.plan.grid == proposal.grid
    and every change in proposal.changes { is_due(db, source.owner, proposal.grid, change) }
    and every id: Text {
      if db.walls.row(id)?.owner == source.owner and needs_rows(db, id, proposal.grid) {
        lists(proposal.changes, id)
      }
    }
}

spec fn needs_rows(db: State, id: Str, source: Grid) -> Bool {
  db.wall(id) is some(wall)
    and wall.started_at is none
    and wall.plan.grid != source.rows_on(wall.plan.grid)
}

spec fn is_due(db: State, bathroom_id: Str, source: Grid, change: WallChange) -> Bool {
  db.walls.row(change.id)?.owner == bathroom_id
    and db.wall(change.id)?.plan.grid == change.grid
    and needs_rows(db, change.id, source)
}

// Whether these walls got the rows of `source`, and nothing else changed but their histories.
pub spec fn are_done(
  before: State,
  after: State,
  user: User,
  tx: Tx,
  changes: [WallChange],
  source: Grid,
) -> Bool {
  identical(after, State { ..before, walls: after.walls, history: after.history })
    and (every change in changes { got_rows(before, after, user, change.id, source) })
    and (every id: Text {
      identical(after.walls.row(id), before.walls.row(id))
        or (lists(changes, id) and got_rows(before, after, user, id, source))
    })
    and every key: (Text, Text) {
      identical(after.history.row(key), before.history.row(key))
        or (lists(changes, key.0) and got_entry(before, after, user, tx, key))
    }
}

spec fn lists(changes: [WallChange], id: Str) -> Bool {
  any change in changes { change.id == id }
}

// Whether this unstarted wall of the tiler's got the rows of `source`, and changed in no other way.
spec fn got_rows(before: State, after: State, user: User, id: Str, source: Grid) -> Bool {
  before.walls.row(id) is some(row)
    and after.walls.row(id)?.owner == row.owner
    and before.bathrooms.row(row.owner)?.tiler == :taken(user.id)
    and before.wall(id) is some(was)
    and was.started_at is none
    and after.wall(id) is some(now)
    and now.name == was.name
    and now.started_at is none
    and now.plan == Plan { ..was.plan, grid: source.rows_on(was.plan.grid) }
}

// Whether this entry is new, in its wall's bathroom, and has its true author and time.
spec fn got_entry(before: State, after: State, user: User, tx: Tx, key: (Text, Text)) -> Bool {
  before.history.row(key) is none
    and after.history.row(key) is some(row)
    and before.walls.row(key.0)?.owner == row.owner
    and before.bathrooms.row(row.owner)?.tiler == :taken(user.id)
    and row.read(private_rows.read_as(row.owner)) is some(entry)
    and entry.author_id == tx.user_id
    and entry.at == tx.now
    and entry.role == :tiler
}
