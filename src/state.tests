// These tests break each rule in `State.rules` on purpose. The mutations never do, so nothing else
// would notice if a rule were weakened or removed.

// Hana's bathroom has Pat as its plumber, and Tom is its tiler. Di is invited to her attic.
fn sample_state() -> State {
  var db = State {}
  for id in ["hana", "pat", "tom", "di", "mal"] { db.people.put(id, person(id)) }
  db.bathrooms.put("upstairs", upstairs)
  db.bathrooms.put("attic", attic)
  db
}

const upstairs = Bathroom {
  name: "Upstairs",
  owner_id: "hana",
  plumber: :taken("pat"),
  tiler: :taken("tom"),
}

const attic = Bathroom { name: "Attic", owner_id: "hana", tiler: :invited("di@example.com") }

fn person(id: Str) -> Person { Person { name: "Someone", email: "{id}@example.com" } }

// Returns those of the five people whom the rules would let make this edit.
fn allowed(make_edit: fn(edit State)) -> List<Text> {
  before = sample_state()
  var after = copy before
  make_edit(edit after)
  before.people.all().keys().filter(user_id => {
    var tx = saved_state.fake_tx(user_id, Moment.epoch())
    saved_state.run_rules(before, after, edit tx)
    tx.broken_rule is none
  })
}

test "nobody sets someone else's details" {
  expect allowed(db => db.people.put("di", person("mal"))) == ["di"]
}

test "only its homeowner adds, renames or removes a bathroom" {
  expect allowed(db => db.bathrooms.put("new", attic)) == ["hana"]
  expect allowed(db => db.bathrooms.put("attic", Bathroom { ..attic, name: "Loft" })) == ["hana"]
  expect allowed(db => db.bathrooms.remove("attic")) == ["hana"]
  expect allowed(db => db.bathrooms.put("attic", Bathroom { ..attic, owner_id: "mal" })).is_empty()
}

fn allowed_seat(id: Str, trade: Trade, seat: Seat) -> List<Text> {
  allowed(db => _ = db.bathrooms.update(id, row => row = row.with_seat(trade, seat)))
}

test "nobody joins unless the homeowner invited them" {
  expect allowed_seat("attic", :plumber, :invited("mal@example.com")) == ["hana"]
  expect allowed_seat("attic", :tiler, :taken("di")) == ["di"]
  expect allowed_seat("attic", :tiler, :taken("mal")).is_empty()
  expect allowed_seat("attic", :plumber, :taken("di")).is_empty()
  expect allowed_seat("attic", :tiler, :open) == ["di", "hana"]
  expect allowed_seat("upstairs", :plumber, :open) == ["hana", "pat"]
  expect allowed(db => db.bathrooms.put("new", upstairs)).is_empty()
}
