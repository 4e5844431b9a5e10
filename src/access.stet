// Who may see and do what. Queries and mutations get their rows from these functions, and don't
// test the user themselves.
import calls
import server/backend { User }
import server/private_rows
import server/store
import ../share/roles { Action, Role, Trade }
import ./state { Bathroom, Entry, State, Wall }

// Someone who has a part in a bathroom. Only `member` can make one.
pub check Member {
  pub readonly bathroom_id: Text,
  pub readonly bathroom: Bathroom,
  pub readonly role: Role,
}

// A stranger gets the same answer whether or not the bathroom exists.
pub fn member(db: State, user: User, bathroom_id: Str, action: Action) -> Member {
  claim succeeds
    == (db.bathrooms.row(bathroom_id) is some(saved)
      and saved.role_of(user.id) is some(part)
      and part.may(action))

  bathroom = db.bathrooms.get(bathroom_id) else fail calls.not_found(no_such_bathroom)
  role = bathroom.role_of(user.id) else fail calls.not_found(no_such_bathroom)
  if not role.may(action) { fail calls.forbidden(refusal(action)) }
  Member { bathroom_id, bathroom, role }
}

const no_such_bathroom = "That bathroom has been removed, or you have no part in it."

table refusal(action: Action) -> Str {
  :look or :write_note => no_such_bathroom
  :manage or :fit      => "Only the homeowner can do that."
  :plumb               => "Only the plumber can do that."
  :tile                => "Only the tiler can do that."
}

pub fn bathroom_ids(db: State, user: User) -> List<Text> {
  db.bathrooms.all_with_key(it => it.member, user.id).keys()
}

pub fn wall_ids(db: State, member: Member) -> List<Text> {
  db.walls.all_with_key(it => it.bathroom, member.bathroom_id).keys()
}

// A wall that someone has been let in to.
pub check OpenWall {
  pub readonly id: Text,
  pub readonly bathroom_id: Text,
  pub readonly role: Role,
  pub readonly wall: Wall,
}

pub fn wall(db: State, user: User, id: Str, action: Action) -> OpenWall {
  claim succeeds
    == (db.walls.row(id) is some(row)
      and db.bathrooms.row(row.owner) is some(bathroom)
      and bathroom.role_of(user.id) is some(part)
      and part.may(action))

  stored = db.walls.get(id) else fail calls.not_found(no_such_wall)
  found = member(db, user, stored.owner, action) catch refused {
    if refused.kind is :not_found { fail calls.not_found(no_such_wall) }
    fail refused
  }

  saved = stored.read(private_rows.read_as(stored.owner)) else panic("its owner may read it")
  OpenWall { id, bathroom_id: stored.owner, role: found.role, wall: saved }
}

// A page of a wall's history, newest first, with each entry's id.
pub fn history(db: State, open: OpenWall, cursor: Str, size: Int) -> store.Page<(Text, Entry)> {
  reader = private_rows.read_as(open.bathroom_id)
  db.history.all()
    .under(open.id)
    .reversed()
    .page(cursor, size, (key, row) => { (key.1, try row.read(reader)) })
}

const no_such_wall = "That wall has been removed, or you have no part in its bathroom."

// An address that's been invited is shown only to the homeowner, who typed it.
pub fn Member.invited_address(self, db: State, trade: Trade) -> Text? {
  if @role is not :homeowner { return none }
  match @bathroom.seat(trade) {
    :open => none
    :invited(email) => email
    :taken(user_id) => db.people.get(user_id)?.email
  }
}

// The bathrooms that the user has been invited to, by id.
pub fn bathrooms_inviting(db: State, user: User) -> List<(Text, Bathroom)> {
  person = db.people.get(user.id) else return []
  db.bathrooms.all_with_key(it => it.invited, person.email).to_list()
}

// Returns the bathroom if the user has an invitation to it that they can still answer.
pub fn bathroom_inviting(db: State, user: User, bathroom_id: Str, trade: Trade) -> Bathroom {
  if db.bathrooms.get(bathroom_id) is some(bathroom)
      and db.is_invited(bathroom.seat(trade), user.id) {
    return bathroom
  }

  fail calls.not_found("That invitation is no longer open.")
}
