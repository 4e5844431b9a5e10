// These tests break each rule in `State.rules` on purpose. The mutations never do, so nothing else
// would notice if a rule were weakened or removed.

fn is_allowed(user_id: Str, make_edit: fn(edit State)) -> Bool {
  var before = State {}
  before.bathrooms.insert("upstairs", Bathroom { name: "Upstairs", owner_id: "hana" })
  var after = copy before, tx = saved_state.fake_tx(user_id, Moment.epoch())
  make_edit(edit after)
  saved_state.run_rules(before, after, edit tx)
  tx.broken_rule is none
}

test "nobody sets someone else's details" {
  expect is_allowed("di", db => db.people.put("di", Person { name: "Di" }))
  expect not is_allowed("mal", db => db.people.put("di", Person { name: "Di" }))
}

test "only its homeowner changes a bathroom" {
  expect is_allowed("hana", db => db.bathrooms.remove("upstairs"))
  expect not is_allowed("mal", db => db.bathrooms.remove("upstairs"))
  taken = Bathroom { name: "Upstairs", owner_id: "mal" }
  expect not is_allowed("mal", db => db.bathrooms.put("upstairs", taken))
}
