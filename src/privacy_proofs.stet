// Proves what the queries keep from those who may not see it. Nothing calls this code, so add to it
// for each new query. access.tests covers the mutations, and finds new exports by itself.
import calls { CallError }
import error
import server/backend { User }
import ../share/roles { Trade }
import ./bathrooms
import ./corners
import ./crew
import ./history
import ./state { Person, State }
import ./walls

// A refusal can give something away too, so it's compared like any reply.
type Outcome<T> = replied(T) | refused(CallError) | failed(error.Error)

fn outcome<T>(query: fn() -> T fails CallError | error.Error) -> Outcome<T> {
  reply = query() catch failure {
    match failure {
      CallError(refusal) => return :refused(refusal)
      error.Error(fault) => return :failed(fault)
    }
  }

  :replied(reply)
}

// This doesn't call `role_of`, or a mistake there would change the rule along with the code.
spec fn has_part(db: State, user: User, bathroom_id: Str) -> Bool {
  bathroom = db.bathrooms.row(bathroom_id) else return false
  bathroom.owner_id == user.id
    or (bathroom.plumber is :taken(plumber) and plumber == user.id)
    or (bathroom.tiler is :taken(tiler) and tiler == user.id)
}

// ## Outsiders
// Someone who has no part in a bathroom gets the answers that a server with no data would give.

pub fn outsider_sees_no_bathroom(db: State, user: User, id: Text) -> ProofOnly<Bool> fails nothing {
  claim result

  empty = State {}
  real = (outcome(() => bathrooms.get(user, db, id)), outcome(() => walls.list(user, db, id)))
  blank =
    (outcome(() => bathrooms.get(user, empty, id)), outcome(() => walls.list(user, empty, id)))
  proof_only(has_part(db, user, id) or identical(real, blank))
}

pub fn outsider_sees_no_history(db: State, user: User, id: Text, before: Text?) -> ProofOnly<Bool>
    fails nothing {
  claim result

  real = outcome(() => history.of_wall(user, db, id, before))
  blank = outcome(() => history.of_wall(user, State {}, id, before))
  proof_only(
    (db.walls.row(id) is some(wall) and has_part(db, user, wall.owner)) or identical(real, blank)
  )
}

pub fn outsider_sees_no_proposal(db: State, user: User, id: Text) -> ProofOnly<Bool> fails nothing {
  claim result

  real = outcome(() => corners.proposal(user, db, id))
  blank = outcome(() => corners.proposal(user, State {}, id))
  proof_only(
    (db.walls.row(id) is some(wall) and has_part(db, user, wall.owner)) or identical(real, blank)
  )
}

pub fn only_own_bathrooms_are_listed(db: State, user: User) -> ProofOnly<Bool> {
  claim if succeeds { result }

  listed = bathrooms.list(user, db)
  proof_only(every item in listed { has_part(db, user, item.bathroom.id) })
}

pub fn only_own_invitations_are_listed(db: State, user: User) -> ProofOnly<Bool> {
  claim if succeeds { result }

  listed = crew.invitations(user, db)
  proof_only(
    every item in listed {
      db.bathrooms.row(item.bathroom_id) is some(bathroom)
        and db.is_invited(bathroom.seat(item.trade), user.id)
    }
  )
}

// ## Addresses
// A bathroom looks the same to everyone but its homeowner, whichever address they invited.

pub fn invited_address_is_hidden(
  edit db: State,
  user: User,
  id: Text,
  trade: Trade,
  other: Text,
) -> ProofOnly<Bool> fails nothing {
  claim result

  bathroom = db.bathrooms.get(id) else return proof_only(true)
  if bathroom.owner_id == user.id or bathroom.seat(trade) is not :invited(_) {
    return proof_only(true)
  }

  before = outcome(() => bathrooms.get(user, db, id))
  db.bathrooms.put(id, bathroom.with_seat(trade, :invited(other)))
  after = outcome(() => bathrooms.get(user, db, id))
  proof_only(identical(before, after))
}

pub fn accepted_address_is_hidden(
  edit db: State,
  user: User,
  id: Text,
  holder: Text,
  other: Text,
) -> ProofOnly<Bool> fails nothing {
  claim result

  person = db.people.get(holder) else return proof_only(true)
  if db.bathrooms.get(id)?.owner_id == user.id { return proof_only(true) }
  before = outcome(() => bathrooms.get(user, db, id))
  db.people.put(holder, Person { ..person, email: other })
  after = outcome(() => bathrooms.get(user, db, id))
  proof_only(identical(before, after))
}
