// These tests break each rule in `State.rules` on purpose. The mutations never do, so nothing else
// would notice if a rule were weakened or removed.

import ../share/fitting { Fitting }
import ../share/grid { Grid }
import ../share/opening { Opening }
import ../share/pipe { Pipe }
import ../share/plan { Area }
import ../share/testing/samples { square }

// Hana's bathroom has Pat as its plumber, and Tom is its tiler. Di is invited to her attic.
fn sample_state() -> State {
  var db = State {}
  for id in ["hana", "pat", "tom", "di", "mal"] { db.people.put(id, person(id)) }
  db.bathrooms.put("upstairs", upstairs)
  db.bathrooms.put("attic", attic)
  db.walls.put("north", Private("upstairs", bare))
  db.walls.put("east", Private("upstairs", plumbed()))
  db.walls.put("west", Private("upstairs", started))
  db.history.put(("north", "1"), entry_by("pat", :plumber))
  db
}

const bare = Wall { name: "North", plan: Plan { area: Area { width: 1_800, height: 2_400 } } }
const waste = Pipe { kind: :waste, x: 400, y: 400, diameter: 45 }

const started = Wall {
  ..bare,
  plan: Plan { ..bare.plan, grid: square },
  started_at: Moment.epoch(),
}

fn plumbed() -> Wall {
  var wall = bare
  wall.plan.pipes["waste"] = waste
  wall
}

const upstairs = Bathroom {
  name: "Upstairs",
  owner_id: "hana",
  plumber: :taken("pat"),
  tiler: :taken("tom"),
}

const attic = Bathroom { name: "Attic", owner_id: "hana", tiler: :invited("di@example.com") }

fn person(id: Str) -> Person { Person { name: "Someone", email: "{id}@example.com" } }

// Returns those of the five people whom the rules would let make this edit.
fn allowed(make_edit: fn(edit State)) -> List<Text> { allowed_from(sample_state(), make_edit) }

fn allowed_from(before: State, make_edit: fn(edit State)) -> List<Text> {
  var after = copy before
  make_edit(edit after)
  before.people.all().keys().filter(user_id => {
    var tx = saved_state.fake_tx(user_id, Moment.epoch())
    saved_state.run_rules(before, after, edit tx)
    tx.broken_rule is none
  })
}

test "nobody sets someone else's details" {
  expect allowed(db => db.people.put("di", Person { ..person("di"), name: "Diana" })) == ["di"]
}

test "nobody takes an invitation by changing their address" {
  expect allowed(db => db.people.put("mal", person("di"))).is_empty()
  expect allowed(db => db.people.remove("mal")).is_empty()
}

test "only its homeowner adds, renames or removes a bathroom" {
  expect allowed(db => db.bathrooms.put("new", attic)) == ["hana"]
  expect allowed(db => db.bathrooms.put("attic", Bathroom { ..attic, name: "Loft" })) == ["hana"]
  expect allowed(db => db.bathrooms.remove("attic")) == ["hana"]
  expect allowed(db => db.bathrooms.put("attic", Bathroom { ..attic, owner_id: "mal" })).is_empty()
}

fn allowed_seat(id: Str, trade: Trade, seat: Seat) -> List<Text> {
  allowed(db => _ = db.bathrooms.update(id, row => row = row.with_seat(trade, seat)))
}

test "nobody joins unless the homeowner invited them" {
  expect allowed_seat("attic", :plumber, :invited("mal@example.com")) == ["hana"]
  expect allowed_seat("attic", :tiler, :taken("di")) == ["di"]
  expect allowed_seat("attic", :tiler, :taken("mal")).is_empty()
  expect allowed_seat("attic", :plumber, :taken("di")).is_empty()
  expect allowed_seat("attic", :tiler, :open) == ["di", "hana"]
  expect allowed_seat("upstairs", :plumber, :open) == ["hana", "pat"]
  expect allowed(db => db.bathrooms.put("new", upstairs)).is_empty()
}

fn allowed_wall(id: Str, change: fn(edit Wall)) -> List<Text> {
  var wall = match id {
    "east" => plumbed()
    "west" => started
    else => bare
  }

  change(edit wall)
  allowed(db => db.walls.put(id, Private("upstairs", wall)))
}

test "only the homeowner adds, measures or removes a wall" {
  expect allowed_wall("new", _ => {}) == ["hana"]
  expect allowed_wall("north", wall => wall.name = "South") == ["hana"]
  expect allowed_wall("north", wall => wall.plan.area.width = 900) == ["hana"]
  expect allowed(db => db.walls.remove("north")) == ["hana"]
}

test "a wall stays in its bathroom, which stays too" {
  expect allowed(db => db.walls.put("north", Private("attic", bare))).is_empty()
  expect allowed(db => db.walls.put("new", Private("nowhere", bare))).is_empty()
  expect allowed(db => db.bathrooms.remove("upstairs")).is_empty()
}

test "only the tiler sets a grid" {
  expect allowed_wall("north", wall => wall.plan.grid = square) == ["tom"]
  expect allowed_wall("new", wall => wall.plan.grid = square).is_empty()
}

test "only the plumber adds, moves or removes an outlet" {
  expect allowed_wall("north", wall => wall.plan.pipes["waste"] = waste) == ["pat"]
  expect allowed_wall("east", wall => wall.plan.pipes["waste"] = Pipe { ..waste, x: 401 })
    == ["pat"]
  expect allowed_wall("east", wall => wall.plan.pipes.clear()) == ["pat"]
  expect allowed_wall("new", wall => wall.plan.pipes["waste"] = waste).is_empty()
  expect allowed(db => db.walls.remove("east")).is_empty()
}

test "only the homeowner places a fitting" {
  hook = Fitting { kind: :hook, x: 50, y: 50, width: 50, height: 50, screws: :one }
  expect allowed_wall("north", wall => wall.plan.fittings["hook"] = hook) == ["hana"]
}

test "only the homeowner adds an opening, and not to a wall that's been started" {
  door = Opening { kind: :door, x: 900, y: 0, width: 760, height: 2_000 }
  expect allowed_wall("north", wall => wall.plan.openings["door"] = door) == ["hana"]
  expect allowed_wall("west", wall => wall.plan.openings["door"] = door).is_empty()
}

test "only the tiler marks a wall as started" {
  var db = sample_state()
  db.walls.put("north", Private("upstairs", Wall { ..started, started_at: none }))
  expect allowed_from(db, next => next.walls.put("north", Private("upstairs", started))) == ["tom"]
}

test "nobody shifts the grid of a wall that's been started" {
  expect allowed_wall("west", wall => wall.plan.grid = Grid { ..square, start_x: 1 }).is_empty()
  expect allowed_wall("west", wall => wall.plan.grid = Grid { ..square, joint: 2 }).is_empty()
  expect allowed_wall("west", wall => wall.plan.area.width = 1_801).is_empty()
  expect allowed_wall("west", wall => wall.started_at = none).is_empty()
  expect allowed(db => db.walls.remove("west")).is_empty()
  expect allowed_wall("west", wall => wall.plan.pipes["waste"] = waste) == ["pat"]
}

fn entry_by(author_id: Str, role: Role, text: Str = "Hello") -> Private<Entry> {
  Private("upstairs", Entry { author_id, role, at: Moment.epoch(), text, is_note: true })
}

test "nobody rewrites history, or writes in another's name" {
  expect allowed(db => db.history.put(("north", "2"), entry_by("tom", :tiler))) == ["tom"]
  expect allowed(db => db.history.put(("north", "2"), entry_by(each("tom", "mal"), :plumber)))
    .is_empty()
  expect allowed(db => db.history.put(("north", "1"), entry_by("pat", :plumber, "Bye"))).is_empty()
  expect allowed(db => db.history.remove(("north", "1"))).is_empty()
}

test "nobody writes in another bathroom's history" {
  entry = Entry {
    author_id: "hana",
    role: :homeowner,
    at: Moment.epoch(),
    text: "Hi",
    is_note: true,
  }

  expect allowed(db => db.history.put(("north", "2"), Private("upstairs", entry))) == ["hana"]
  expect allowed(db => db.history.put(("north", "2"), Private("attic", entry))).is_empty()
  expect allowed(db => db.history.put(("nowhere", "2"), Private("upstairs", entry))).is_empty()
}

test "nobody gives an entry another time" {
  entry = Entry {
    author_id: "tom",
    role: :tiler,
    at: Moment.epoch() - 24h,
    text: "Hi",
    is_note: true,
  }

  expect allowed(db => db.history.put(("north", "2"), Private("upstairs", entry))).is_empty()
}

test "nobody has too many bathrooms of their own" {
  var db = sample_state()
  for i in 2..49 { db.bathrooms.put("{i}", attic) }
  expect allowed_from(db, next => next.bathrooms.put("last", attic)) == ["hana"]
  db.bathrooms.put("last", attic)
  expect allowed_from(db, next => next.bathrooms.put("more", attic)).is_empty()
}

test "nobody adds too much history in one day" {
  var db = sample_state()
  entry = entry_by("tom", :tiler)
  for i in 0..1_999 { db.history.put(("east", "{i}"), entry) }
  expect allowed_from(db, next => next.history.put(("north", "2"), entry)) == ["tom"]
  db.history.put(("west", "1"), entry)
  expect allowed_from(db, next => next.history.put(("north", "2"), entry)).is_empty()
}
