// What the server saves, and the rules that every change has to follow.
import server/members
import server/saved_state
import server/store
import ../share/names { Name }

pub type UserName = Text
  where not it.is_blank() and it.char_count() <= 100, "Enter a name of up to 100 characters."

pub data Person { name: UserName }

pub data Bathroom { name: Name, owner_id: Text }

pub data BathroomIndexes { member: store.Index<Text> }

pub BathroomIndexes is store.Indexes<Text, Bathroom> {
  fn add_keys(edit self, _id: Text, bathroom: Bathroom) { @member.add(bathroom.owner_id) }
}

pub type State {
  pub people: store.Table<Text, Person> = store.Table(),  // by account id
  pub bathrooms: store.Table<Text, Bathroom, store.InMemory, BathroomIndexes> = store.Table(),
}

pub State is store.Tables

pub const database = saved_state.Database<State>.new()

// Users sign in with an email address that they've shown is theirs. Their session is in a cookie.
pub const store_options: saved_state.Options = saved_state.Options {
  members: members.Options { token_transport: :cookie, names: :confirmed_emails },
}

pub State is saved_state.Stored {
  keeps_members = true
  keeps_jobs = true

  // This runs after every change, and each rule is also proved for every mutation.
  fn rules(before: State, after: State, edit tx: saved_state.Tx) {
    State { people, bathrooms } = after

    only_own_details = people.all_changes(before.people, (id, _, _) => id == tx.user_id)
    kept_details = tx.keeps_rule("nobody sets someone else's details", only_own_details)
    proved require kept_details

    only_own_bathrooms = bathrooms.all_changes(before.bathrooms, (_, was, now) => {
      (was is none or was?.owner_id == tx.user_id) and (now is none or now?.owner_id == tx.user_id)
    })

    kept_bathrooms = tx.keeps_rule("only its homeowner changes a bathroom", only_own_bathrooms)
    proved require kept_bathrooms
  }
}
