// Who works on a bathroom. The homeowner invites an address, and whoever has confirmed that address
// can accept.
import calls { Seen }
import email { Email }
import server/backend { User }
import ../share/roles { Role, Trade }
import ./access { Member }
import ./account
import ./state { State }

// `address` is none for everyone but the homeowner. It's how `dismiss` tells namesakes apart.
pub type Holder = nobody | invited(address: Text?) | person(name: Text, address: Text?)

pub data Place { key trade: Trade, holder: Holder }
pub data Invitation { bathroom_id: Text, bathroom: Text, homeowner: Text, trade: Trade }

pub fn place(db: State, member: Member, trade: Trade) -> Place {
  address = member.invited_address(db, trade)
  holder: Holder = match member.bathroom.seat(trade) {
    :open => :nobody
    :invited(_) => :invited(address)
    :taken(user_id) => :person(account.name_of(db, user_id), address)
  }

  Place { trade, holder }
}

// The answer is the same whether or not the address has an account.
export mutation invite(user: User, edit db: State, bathroom_id: Text, trade: Trade, email: Email) {
  bathroom = access.member(db, user, bathroom_id, :manage).bathroom
  if bathroom.seat(trade) is not :open {
    fail calls.invalid("Someone has already been invited as the {trade.name}.")
  }

  address: Text = "{email}"
  if has_part(db, bathroom, address) {
    fail calls.invalid("That person already has a part in this bathroom.", field: "email")
  }

  db.bathrooms.put(bathroom_id, bathroom.with_seat(trade, :invited(address)))
}

fn has_part(db: State, bathroom: state.Bathroom, address: Str) -> Bool {
  db.people.get(bathroom.owner_id)?.email == address
    or Trade.all.any(trade => match bathroom.seat(trade) {
      :open => false
      :invited(email) => email == address
      :taken(user_id) => db.people.get(user_id)?.email == address
    })
}

// Withdraws an invitation, or removes whoever accepted it. Their work stays for the next person.
export mutation dismiss(user: User, edit db: State, bathroom_id: Text, seen: Seen<Place>) {
  member = access.member(db, user, bathroom_id, :manage)
  trade = seen.value.trade
  seen.check_unchanged(place(db, member, trade))
  db.bathrooms.put(bathroom_id, member.bathroom.with_seat(trade, :open))
}

export mutation leave(user: User, edit db: State, bathroom_id: Text) {
  member = access.member(db, user, bathroom_id, :look)
  trade: Trade = match member.role {
    :homeowner => fail calls.invalid("You can't leave your own bathroom.")
    :plumber => :plumber
    :tiler => :tiler
  }

  db.bathrooms.put(bathroom_id, member.bathroom.with_seat(trade, :open))
}

export query invitations(user: User, db: State) -> List<Invitation> {
  var found = List<Invitation>()
  for (bathroom_id, bathroom) in access.bathrooms_inviting(db, user) {
    homeowner = account.name_of(db, bathroom.owner_id)
    for trade in Trade.all {
      if not db.is_invited(bathroom.seat(trade), user.id) { continue }
      found.push(Invitation { bathroom_id, bathroom: bathroom.name, homeowner, trade })
    }
  }

  found
}

export mutation accept(user: User, edit db: State, bathroom_id: Text, trade: Trade) {
  bathroom = access.bathroom_inviting(db, user, bathroom_id, trade)
  if bathroom.role_of(user.id) is not none {
    fail calls.invalid("You already have a part in this bathroom.")
  }

  db.bathrooms.put(bathroom_id, bathroom.with_seat(trade, :taken(user.id)))
}

export mutation decline(user: User, edit db: State, bathroom_id: Text, trade: Trade) {
  bathroom = access.bathroom_inviting(db, user, bathroom_id, trade)
  db.bathrooms.put(bathroom_id, bathroom.with_seat(trade, :open))
}
