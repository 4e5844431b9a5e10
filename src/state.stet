// What the server saves. rules.stet has the rules that every change has to follow.
import time
import server/members
import server/private_rows { Private }
import server/saved_state
import server/store
import ../share/names { Name }
import ../share/plan { Plan }
import ../share/roles { Role, Trade }
import ./rules

pub type UserName = Text
  where not it.is_blank() and it.char_count() <= 100, "Enter a name of up to 100 characters."

// `email` is confirmed. Only its ASCII letters are put in lower case, since some others would turn
// into ASCII ones, and so into someone else's address.
pub data Person { name: UserName, email: Text }

// The place for a plumber or a tiler.
pub type Seat = open | invited(email: Text) | taken(user_id: Text)

pub fn Seat.is_held_by(self, user_id: Str) -> Bool { self is :taken(holder) and holder == user_id }

pub data Bathroom { name: Name, owner_id: Text, plumber: Seat = :open, tiler: Seat = :open }
  // Nobody has two parts in one bathroom.
  where not plumber.is_held_by(owner_id)
    and not tiler.is_held_by(owner_id)
    and not (plumber is :taken(holder) and tiler.is_held_by(holder))

pub fn Bathroom.role_of(self, user_id: Str) -> Role? {
  // The rules and the mutations both call this, so only these claims would notice a mistake in it.
  claim (result == some(:homeowner)) == (@owner_id == user_id)
  claim (result == some(:plumber)) == (@plumber is :taken(holder) and holder == user_id)
  claim (result == some(:tiler)) == (@tiler is :taken(holder) and holder == user_id)

  if @owner_id == user_id { return Role.homeowner }
  if @plumber.is_held_by(user_id) { return Role.plumber }
  if @tiler.is_held_by(user_id) { return Role.tiler }
  none
}

pub fn Bathroom.seat(self, trade: Trade) -> Seat {
  match trade {
    :plumber => @plumber
    :tiler => @tiler
  }
}

pub fn Bathroom.with_seat(self, trade: Trade, seat: Seat) -> Bathroom {
  match trade {
    :plumber => Bathroom { ..self, plumber: seat }
    :tiler => Bathroom { ..self, tiler: seat }
  }
}

pub data BathroomIndexes {
  owner: store.Index<Text>,
  member: store.Index<Text>,
  invited: store.Index<Text>,
}

pub BathroomIndexes is store.Indexes<Text, Bathroom> {
  fn add_keys(edit self, _id: Text, bathroom: Bathroom) {
    @owner.add(bathroom.owner_id)
    @member.add(bathroom.owner_id)
    for trade in Trade.all {
      match bathroom.seat(trade) {
        :open => {}
        :invited(email) => @invited.add(email)
        :taken(user_id) => @member.add(user_id)
      }
    }
  }
}

pub data Wall { name: Name, plan: Plan, started_at: Moment? = none }
  where plan.misfit() is none
    and plan.overlap() is none
    and (started_at is none or plan.grid is not none)

pub data WallIndexes { bathroom: store.Index<Text> }

pub WallIndexes is store.Indexes<Text, Private<Wall>> {
  fn add_keys(edit self, _id: Text, wall: Private<Wall>) { @bathroom.add(wall.owner) }
}

// `role` is the part that its author had at the time.
pub data Entry { author_id: Text, role: Role, at: Moment, text: Text, is_note: Bool }

pub fn Entry.author_and_day(self) -> (Text, time.Date) { (@author_id, time.date(@at)) }

pub data EntryIndexes { author_and_day: store.Index<(Text, time.Date)> }

pub EntryIndexes is store.Indexes<(Text, Text), Private<Entry>> {
  fn add_keys(edit self, _key: (Text, Text), row: Private<Entry>) {
    key = row.read_for_index(@author_and_day).author_and_day()
    @author_and_day.add(key)
  }
}

// Anyone can join, so these keep one account from filling the server, or a stranger's first screen.
pub const max_own_bathrooms = 50
const max_entries_a_day = 2_000
const too_many_entries = "You can add up to 2,000 changes and notes in a day. Try again tomorrow."

// A private row's owner is the id of its bathroom.
pub type State {
  pub people: store.Table<Text, Person> = store.Table(),  // by account id
  pub bathrooms: store.Table<Text, Bathroom, store.InMemory, BathroomIndexes> = store.Table(),
  pub walls: store.Table<Text, Private<Wall>, store.InMemory, WallIndexes> = store.Table(),

  // by wall and id
  pub history: store.Table<(Text, Text), Private<Entry>, store.InMemory, EntryIndexes> =
    store.Table(),
}

pub State is store.Tables

pub fn State.is_invited(self, seat: Seat, user_id: Str) -> Bool {
  claim result
    == (seat is :invited(email) and @people.row(user_id) is some(person) and person.email == email)

  seat is :invited(email) and @people.get(user_id)?.email == email
}

// The wall that's saved under this id, for claims to speak of.
pub spec fn State.wall(self, id: Str) -> Wall? {
  row = try @walls.row(id)
  try row.read(private_rows.read_as(row.owner))
}

pub const database = saved_state.Database<State>.new()

// Users sign in with an email address that they've shown is theirs. Their session is in a cookie.
pub const store_options: saved_state.Options = saved_state.Options {
  members: members.Options { token_transport: :cookie, names: :confirmed_emails },
}

pub State is saved_state.Stored {
  keeps_members = true
  keeps_jobs = true

  // This runs after every change, and all but the last rule are also proved for every mutation.
  fn rules(before: State, after: State, edit tx: saved_state.Tx) {
    State { people, bathrooms, walls, history } = after
    user_id = tx.user_id

    only_own_details = people.all_changes(before.people, (id, _, _) => id == user_id)
    kept_details = tx.keeps_rule("nobody sets someone else's details", only_own_details)
    proved require kept_details

    // An invitation is to an address, so changing one's own would be a way to join uninvited.
    same_address = people.all_changes(before.people, (_, was, now) => {
      was is none or now?.email == was?.email
    })

    kept_address = tx.keeps_rule("nobody changes the address that they joined with", same_address)
    proved require kept_address

    owner_manages = bathrooms.all_changes(before.bathrooms, (_, was, now) => {
      rules.only_owner_manages(user_id, was, now)
    })

    kept_owner =
      tx.keeps_rule("only its homeowner adds, renames or removes a bathroom", owner_manages)
    proved require kept_owner

    by_invitation = bathrooms.all_changes(before.bathrooms, (_, was, now) => {
      rules.joins_by_invitation(before, user_id, was, now)
    })

    kept_invitations =
      tx.keeps_rule("nobody joins unless the homeowner invited them", by_invitation)
    proved require kept_invitations

    own_parts = walls.all_changes(before.walls, (_, was, now) => {
      rules.moves_only_own_part(before, user_id, was, now)
    })

    kept_parts = tx.keeps_rule("each person moves only their own part", own_parts)
    proved require kept_parts

    stays_put = walls.all_changes(before.walls, (_, was, now) => rules.started_grid_stays(was, now))
    kept_grids = tx.keeps_rule("nobody shifts the grid of a wall that's been started", stays_put)
    proved require kept_grids

    is_truthful = history.all_changes(before.history, (key, was, now) => {
      if now is some(entry) {
        was is none and rules.is_own_entry(before, user_id, tx.now, entry)
      } else {
        not walls.has(key.0)
      }
    })

    kept_history =
      tx.keeps_rule("nobody rewrites history, or writes in another's name", is_truthful)
    proved require kept_history

    // An author's part is looked up in the entry's bathroom, so that has to be its wall's.
    is_on_own_wall = history.all_changes(before.history, (key, _, now) => {
      now is none or walls.get(key.0)?.owner == now?.owner
    })

    kept_own_wall = tx.keeps_rule("nobody writes in another bathroom's history", is_on_own_wall)
    proved require kept_own_wall

    has_few = bathrooms.all_new_values(
      before.bathrooms,
      bathroom => bathroom.owner_id,
      id => { bathrooms.count_by(it => it.owner, id) <= max_own_bathrooms },
    )

    kept_few = tx.keeps_rule("nobody has too many bathrooms of their own", has_few)
    proved require kept_few

    // The mutations leave this one to be checked here, so it has a message and no proof.
    today = (user_id, time.date(tx.now))
    adds_few = history.all_changes(before.history, (_, _, now) => {
      now is none or history.count_by(it => it.author_and_day, today) <= max_entries_a_day
    })

    tx.guard_rule("nobody adds too much history in one day", adds_few, message: too_many_entries)
  }

  // These are proved too, and a release tests them on the rows that it starts with.
  fn invariants(before: State, after: State, edit checks: saved_state.Checks) {
    State { bathrooms, walls, .. } = after

    in_bathroom = walls.all_new_values(before.walls, wall => wall.owner, id => bathrooms.has(id))
    kept_in_bathroom = checks.keeps_rule("a wall's bathroom exists", in_bathroom)
    proved require kept_in_bathroom

    none_left = bathrooms.all_changes(before.bathrooms, (id, _, now) => {
      now is not none or walls.count_by(it => it.bathroom, id) == 0
    })

    kept_none_left = checks.keeps_rule("a bathroom that has walls isn't removed", none_left)
    proved require kept_none_left
  }
}
