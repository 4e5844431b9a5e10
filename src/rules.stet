// How a row may change. `State.rules` applies these to each row that a change has touched. `was` is
// none for a row that's being added, and `now` for one that's being removed.
import ./state { Bathroom, Seat, State }

pub fn only_owner_manages(user_id: Str, was: Bathroom?, now: Bathroom?) -> Bool {
  match (was, now) {
    (some(a), some(b)) => b.owner_id == a.owner_id and (b.name == a.name or a.owner_id == user_id)
    (some(only), none) | (none, some(only)) => only.owner_id == user_id
    (none, none) => true
  }
}

pub fn joins_by_invitation(db: State, user_id: Str, was: Bathroom?, now: Bathroom?) -> Bool {
  bathroom = now else return true
  is_owner = bathroom.owner_id == user_id
  may_change_seat(db, user_id, is_owner, was?.plumber else :open, bathroom.plumber)
    and may_change_seat(db, user_id, is_owner, was?.tiler else :open, bathroom.tiler)
}

fn may_change_seat(db: State, user_id: Str, is_owner: Bool, was: Seat, now: Seat) -> Bool {
  if was == now { return true }
  match now {
    :invited(_) => is_owner
    :taken(holder) => holder == user_id and db.is_invited(was, user_id)
    :open => is_owner or was.is_held_by(user_id) or db.is_invited(was, user_id)
  }
}
