// Bathrooms. Whoever adds one is its homeowner.
import calls { Edit, Seen }
import server/backend { Tx, User }
import ../share/flags
import ../share/names { Name }
import ../share/plan { Plan }
import ../share/roles { Role, Trade }
import ./access
import ./account
import ./crew { Place }
import ./state { Bathroom, State, max_own_bathrooms }
import ./walls

// `role` is the part of the person who is looking.
pub data ShownBathroom { key id: Text, name: Name, role: Role, homeowner: Text, crew: List<Place> }

fn shown(db: State, user: User, id: Str) -> ShownBathroom {
  member = access.member(db, user, id, :look)
  ShownBathroom {
    id,
    name: member.bathroom.name,
    role: member.role,
    homeowner: account.name_of(db, member.bathroom.owner_id),
    crew: Trade.all.map(trade => crew.place(db, member, trade)),
  }
}

// `cover` is its first wall.
pub data ListedBathroom {
  bathroom: ShownBathroom,
  cover: Plan?,
  walls: Int,
  started: Int,
  flags: Int,
}

// The newest come first.
export query list(user: User, db: State) -> List<ListedBathroom> {
  access.bathroom_ids(db, user).reversed().map(id => {
    its_walls = walls.of_bathroom(db, user, id)
    ListedBathroom {
      bathroom: shown(db, user, id),
      cover: its_walls.first()?.plan,
      walls: its_walls.size,
      started: its_walls.count(wall => wall.started_at is not none),
      flags: its_walls.sum(wall => flags.of_plan(wall.plan).size),
    }
  })
}

export query get(user: User, db: State, id: Text) -> ShownBathroom { shown(db, user, id) }

export mutation add(user: User, edit db: State, edit tx: Tx, name: Name) -> Text {
  if db.bathrooms.count_by(it => it.owner, user.id) >= max_own_bathrooms {
    fail calls.invalid("You can have up to {max_own_bathrooms} bathrooms of your own.")
  }

  id = tx.new_id()
  db.bathrooms.insert(id, Bathroom { name, owner_id: user.id })
  id
}

export mutation rename(user: User, edit db: State, id: Text, name: Edit<Name>) -> Name {
  var bathroom = copy access.member(db, user, id, :manage).bathroom
  bathroom.name = name.over(bathroom.name)
  db.bathrooms.put(id, bathroom)
  bathroom.name
}

export mutation remove(user: User, edit db: State, seen: Seen<ShownBathroom>) {
  id = seen.value.id
  _ = access.member(db, user, id, :manage)
  seen.check_unchanged(shown(db, user, id))
  if db.walls.count_by(it => it.bathroom, id) > 0 {
    fail calls.invalid("Remove this bathroom's walls first.")
  }

  db.bathrooms.remove(id)
}
