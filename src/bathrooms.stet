// Bathrooms. Whoever adds one is its homeowner.
import server/backend { Tx, User }
import ../share/names { Name }
import ./access
import ./state { Bathroom, State }

pub data ListedBathroom { key id: Text, name: Text }

export query list(user: User, db: State) -> List<ListedBathroom> {
  access.bathrooms_of(db, user).map(((id, bathroom)) => ListedBathroom { id, name: bathroom.name })
}

export mutation add(user: User, edit db: State, edit tx: Tx, name: Name) -> Text {
  id = tx.new_id()
  db.bathrooms.insert(id, Bathroom { name, owner_id: user.id })
  id
}
