// Who may see and do what. Queries and mutations get their rows from these functions, and don't
// test the user themselves.
import server/backend { User }
import ./state { Bathroom, State }

// The bathrooms that the user has a part in, by id.
pub fn bathrooms_of(db: State, user: User) -> List<(Text, Bathroom)> {
  db.bathrooms.all_with_key(it => it.member, user.id).to_list()
}
