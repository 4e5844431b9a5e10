// How a row may change. `State.rules` applies these to each row that a change has touched. `was` is
// none for a row that's being added, and `now` for one that's being removed.
import server/private_rows { Private }
import ../share/plan { Plan }
import ../share/roles { Role }
import ./state { Bathroom, Entry, Seat, State, Wall }

pub fn only_owner_manages(user_id: Str, was: Bathroom?, now: Bathroom?) -> Bool {
  match (was, now) {
    (some(a), some(b)) => b.owner_id == a.owner_id and (b.name == a.name or a.owner_id == user_id)
    (some(only), none) | (none, some(only)) => only.owner_id == user_id
    (none, none) => true
  }
}

pub fn joins_by_invitation(db: State, user_id: Str, was: Bathroom?, now: Bathroom?) -> Bool {
  bathroom = now else return true
  is_owner = bathroom.owner_id == user_id
  may_change_seat(db, user_id, is_owner, was?.plumber else :open, bathroom.plumber)
    and may_change_seat(db, user_id, is_owner, was?.tiler else :open, bathroom.tiler)
}

fn may_change_seat(db: State, user_id: Str, is_owner: Bool, was: Seat, now: Seat) -> Bool {
  if was == now { return true }
  match now {
    :invited(_) => is_owner
    :taken(holder) => holder == user_id and db.is_invited(was, user_id)
    :open => is_owner or was.is_held_by(user_id) or db.is_invited(was, user_id)
  }
}

pub fn moves_only_own_part(
  db: State,
  user_id: Str,
  was: Private<Wall>?,
  now: Private<Wall>?,
) -> Bool {
  match (was, now) {
    (some(a), some(b)) =>
      a.owner == b.owner and may_edit(role_in(db, a, user_id), inside(a), inside(b))
    (none, some(added)) =>
      role_in(db, added, user_id) is some(:homeowner) and is_bare(inside(added))
    (some(removed), none) =>
      role_in(db, removed, user_id) is some(:homeowner) and inside(removed).plan.pipes.is_empty()
    (none, none) => true
  }
}

fn is_bare(wall: Wall) -> Bool { wall.plan.grid is none and wall.plan.pipes.is_empty() }

fn may_edit(role: Role?, was: Wall, now: Wall) -> Bool {
  // These list every field, so a new one won't compile until it's given to someone.
  Wall { name, plan, started_at } = now
  Plan { area, grid, pipes, fittings, openings } = plan

  (role is some(:homeowner)
      or (name == was.name and area == was.plan.area and fittings == was.plan.fittings))
    and (role is some(:homeowner) or openings == was.plan.openings)
    and (role is some(:plumber) or pipes == was.plan.pipes)
    and (role is some(:tiler) or (grid == was.plan.grid and started_at == was.started_at))
}

// Resizing the wall, unmarking it, or removing it and adding it again would each be a way to shift
// the grid, so they're ruled out too. Its openings are fixed like its size.
pub fn started_grid_stays(was: Private<Wall>?, now: Private<Wall>?) -> Bool {
  started = inside(was else return true)
  if started.started_at is none { return true }
  wall = inside(now else return false)
  wall.plan.grid == started.plan.grid
    and wall.plan.area == started.plan.area
    and wall.plan.openings == started.plan.openings
    and wall.started_at == started.started_at
}

pub fn is_own_entry(db: State, user_id: Str, now: Moment, row: Private<Entry>) -> Bool {
  entry = inside(row)
  entry.author_id == user_id and entry.at == now and role_in(db, row, user_id) == entry.role
}

fn role_in<T>(db: State, row: Private<T>, user_id: Str) -> Role? {
  (try db.bathrooms.get(row.owner)).role_of(user_id)
}

fn inside<T: Copy>(row: Private<T>) -> T {
  row.read(private_rows.read_as(row.owner)) else panic("its owner may read it")
}

// ## Rules about one row
// A `where` on each type checks these at run time. They're claimed here so that it can't be
// loosened unnoticed.

pub proof fn nobody_has_two_parts(bathroom: Bathroom, user_id: Text) {
  spec parts = [
    bathroom.owner_id == user_id,
    bathroom.plumber == :taken(user_id),
    bathroom.tiler == :taken(user_id),
  ]

  claim parts.count(is_theirs => is_theirs) <= 1
}

pub proof fn all_is_on_its_wall(wall: Wall) {
  claim every _, pipe in wall.plan.pipes { pipe.fits(wall.plan.area) }
  claim every _, fitting in wall.plan.fittings { fitting.fits(wall.plan.area) }
  claim every _, opening in wall.plan.openings { opening.fits(wall.plan.area) }
}

// This looks at each square millimeter of an opening.
pub proof fn nothing_is_in_an_opening(wall: Wall, id: Text, x: Int, y: Int) {
  require wall.plan.openings.get(id) is some(opening) and opening.rect().covers(x, y)

  claim every _, pipe in wall.plan.pipes { not pipe.hole().square().covers(x, y) }
  claim every _, fitting in wall.plan.fittings { not fitting.rect().covers(x, y) }
  claim every other_id, other in wall.plan.openings {
    other_id == id or not other.rect().covers(x, y)
  }
}
