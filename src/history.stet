// A wall's history: each change to it, and the notes that people leave for each other.
import server/backend { Tx, User }
import server/private_rows { Private }
import ../share/roles { Role }
import ./access { OpenWall }
import ./account
import ./state { Entry, State }

pub type Note = Text
  where not it.is_blank() and it.char_count() <= 1_000, "Write a note of up to 1,000 characters."

pub data ShownEntry {
  key id: Text,
  author: Text,
  role: Role,
  at: Moment,
  text: Text,
  is_note: Bool,
}

// `older` is what to pass as `before` for the next page, if there is one.
pub data HistoryPage { entries: List<ShownEntry>, older: Text? }

const page_size = 15

// The text of a change follows its author's name, as in "moved Waste 20 mm left".
pub fn record(edit db: State, edit tx: Tx, open: OpenWall, text: Str, is_note: Bool = false) {
  entry = Entry { author_id: tx.user_id, role: open.role, at: tx.now, text, is_note }
  db.history.insert((open.id, tx.new_id()), Private(open.bathroom_id, entry))
}

// The newest come first.
export query of_wall(user: User, db: State, wall_id: Text, before: Text?) -> HistoryPage {
  page = access.history(db, access.wall(db, user, wall_id, :look), before else "", page_size)
  entries = page.items.map(((id, entry)) => {
    Entry { author_id, role, at, text, is_note } = entry
    ShownEntry { id, author: account.name_of(db, author_id), role, at, text, is_note }
  })

  HistoryPage { entries, older: page.next }
}

export mutation add_note(user: User, edit db: State, edit tx: Tx, wall_id: Text, note: Note) {
  record(edit db, edit tx, access.wall(db, user, wall_id, :write_note), note.trim(), is_note: true)
}
