// Scenes run the real main on a simulated network, disk and clock. Those in this file are about
// what happens between people.
import calls { Edit, Seen }
import json
import tasks
import test_tabs { BrowserTab, css }
import server/scenarios { Reply, TestClient, anonymous, becomes_true, kill, wait }
import ../share/axis { Axis }
import ../share/fitting { Fitting }
import ../share/flags
import ../share/grid { Grid }
import ../share/hole { Position }
import ../share/line { Length }
import ../share/opening { Opening }
import ../share/pipe { Pipe }
import ../share/plan { Area, Plan }
import ../share/roles { Role }
import ../share/testing/samples { cold_feed, shelf, square }
import ./crew
import ./fittings
import ./grids
import ./history
import ./openings
import ./pipes
import ./testing/job {
  Job, add_fitting, add_opening, add_pipe, flagged_job, new_job, setting, starting, tiled_job,
}
import ./testing/page { Delay, click_if_shown, entries, press_any }
import ./testing/people { address_of, joined, seen_place }
import ./testing/scene { play }
import ./walls { Measurements, ShownWall }
import ./bathrooms

with scenarios

// ## At the same time

test "all three change one wall at once, and nobody's change is lost" {
  play(() => {
    job = new_job()
    set_grid = setting(job, square)
    simulate(only: [], () => {
      statuses = tasks.map_index(3, i => match i {
        0 => job.hana.post_call(Server.fittings.add(job.wall, shelf)).status()
        1 => job.pat.post_call(Server.pipes.add(job.wall, cold_feed)).status()
        else => job.tom.post_call(set_grid).status()
      })

      expect statuses == [200, 200, 200]
    })

    plan = job.saved().plan
    expect plan.grid == square
      and plan.pipes.values() == [cold_feed]
      and plan.fittings.values() == [shelf]
  })
}

test "if a start races a shift and a new size, the wall is only started as it was seen" {
  play(() => {
    job = tiled_job()
    (seen, start) = (job.saved(), starting(job))
    (shift, resize) = (setting(job, Grid { ..square, start_x: 80 }), job.resizing(1_700))
    went_through = simulate(only: [], () => {
      tasks.map_index(3, i => match i {
        0 => job.tom.post_call(start).status() == 200
        1 => job.tom.post_call(shift).status() == 200
        else => job.hana.post_call(resize).status() == 200
      })
    })

    is_started = job.saved().started_at is not none
    expect went_through == [is_started, not is_started, not is_started]
    expect (job.saved().plan == seen.plan) == is_started
  })
}

// ## A screen that's out of date

test "a suggestion isn't taken, nor a wall started, if a hole has been added since" {
  play(() => {
    job = flagged_job()
    seen = Seen.of(job.saved())
    _ = add_fitting(job)
    decision = each(Server.grids.take_suggestion(seen, :sideways), Server.grids.mark_started(seen))
    expect job.tom.send(decision) fails e and e.code == "changed_elsewhere"
  })
}

test "a wall isn't removed or started if anyone has done anything to it since it was seen" {
  play(() => {
    job = tiled_job()
    seen = Seen.of(job.saved())
    match each(0..6) {
      0 => each(job.hana, job.pat, job.tom).send(Server.history.add_note(job.wall, "Wait!"))
      1 => _ = job.hana.send(job.resizing(1_700))
      2 => _ = add_fitting(job)
      3 => _ = add_pipe(job)
      4 => job.pat.send(Server.pipes.remove(job.wall, add_pipe(job), Seen.of(cold_feed)))
      else => _ = job.tom.send(setting(job, Grid { ..square, joint: 2 }))
    }

    expect job.hana.send(Server.walls.remove(seen)) fails e and e.code == "changed_elsewhere"
    expect job.tom.send(Server.grids.mark_started(seen)) fails e and e.code == "changed_elsewhere"
  })
}

test "a tiler who is asked to confirm doesn't start a plan that changed meanwhile" with test_tabs {
  play(() => {
    job = tiled_job()
    tab = job.open_as(job.tom)
    tab.click("Mark as started")
    _ = add_pipe(job, Pipe { ..cold_feed, x: 320 })
    wait(15s)
    tab.click("Start tiling")
    expect tab.has_text(css("body"), "has changed since") and job.saved().started_at is none
  })
}

test "a note that comes while the homeowner is confirming isn't removed with its wall"
    with test_tabs {
  play(() => {
    job = new_job()
    tab = job.open_as(job.hana)
    tab.click("Edit wall")
    tab.click("Remove wall")
    job.pat.send(Server.history.add_note(job.wall, "There's a live cable behind this one."))
    wait(15s)
    tab.click("Remove")
    expect job.pat.send(Server.walls.list(job.bathroom)).size == 1

    tab.click("Remove wall")
    tab.click("Remove")
    expect job.pat.send(Server.walls.list(job.bathroom)).is_empty()
  })
}

test "a bathroom isn't removed from under a plumber who has just accepted" with test_tabs {
  play(() => {
    (hana, pat) = (joined("Hana"), joined("Pat"))
    id = hana.send(Server.bathrooms.add("Upstairs"))
    hana.send(Server.crew.invite(id, :plumber, address_of("Pat")))
    tab = hana.open_tab("/bathrooms/{id}")
    tab.click("Edit bathroom")
    tab.click("Remove bathroom")
    pat.send(Server.crew.accept(id, :plumber))
    wait(15s)
    tab.click("Remove")
    expect pat.send(Server.bathrooms.list()).size == 1
  })
}

test "a grid that's saved just after the wall was started is refused, with the reason"
    with test_tabs {
  play(() => {
    job = tiled_job()
    tab = job.open_as(job.tom)
    tab.click("Change the grid")
    tab.type("Start from left", "80")
    tab.set_network(:late_request(2s), only: "/_calls/grids/set")
    tab.click("Save grid")
    job.tom.send(starting(job))
    wait(15s)
    expect tab.has_text(css("body"), "Tiling has started on Basin wall, so its grid is fixed.")
    expect tab.texts(css(".chain.across text")) == ["5 × 300", "285"]
    expect job.saved().plan.grid == square
  })
}

test "an old form doesn't undo a newer move, or remove what has moved" {
  play(() => {
    job = tiled_job()
    (pipe, fitting, old_grid) =
      (add_pipe(job), add_fitting(job), setting(job, Grid { ..square, joint: 2 }))
    (old_size, old_wall) = (job.resizing(1_700), Seen.of(job.saved()))
    move_pipe =
      Server.pipes.change(job.wall, pipe, Edit.of(cold_feed, Pipe { ..cold_feed, x: 460 }))
    move_shelf =
      Server.fittings.change(job.wall, fitting, Edit.of(shelf, Fitting { ..shelf, x: 9 }))
    _ = (job.pat.send(move_pipe), job.hana.send(move_shelf))
    _ = (
      job.tom.send(setting(job, Grid { ..square, start_x: 80 })),
      job.hana.send(job.resizing(1_750)),
    )

    replies = [
      job.pat.post_call(move_pipe),
      job.pat.post_call(Server.pipes.remove(job.wall, pipe, Seen.of(cold_feed))),
      job.hana.post_call(move_shelf),
      job.hana.post_call(Server.fittings.remove(job.wall, fitting, Seen.of(shelf))),
      job.hana.post_call(old_size),
      job.hana.post_call(Server.walls.remove(old_wall)),
      job.tom.post_call(old_grid),
    ]
    expect replies.all(reply => reply.contains("changed_elsewhere"))
  })
}

test "someone else's change comes in beside what's being tried out" with test_tabs {
  play(() => {
    job = tiled_job()
    tab = job.open_as(job.pat)
    tab.click("Add an outlet")
    tab.type("Center from left", "450")
    tab.type("Center from floor", "450")
    expect tab.is_visible("All clear")
    _ = job.tom.send(setting(job, Grid { ..square, start_x: 140 }))
    expect becomes_true(15s, () => tab.is_visible("Cold water breaks through a tile's side"))
    tab.click("Add")
    expect job.saved().plan.pipes.size == 1
  })
}

test "a screen says so when its wall is removed, or its viewer is" with test_tabs {
  play(() => {
    job = new_job()
    (pat, tom) = (job.open_as(job.pat), job.open_as(job.tom))
    job.hana.send(Server.crew.dismiss(job.bathroom, seen_place(job.hana, job.bathroom, :plumber)))
    expect becomes_true(15s, () => pat.has_text(css("h1"), "you have no part in it"))
    job.hana.send(Server.walls.remove(Seen.of(job.saved())))
    expect becomes_true(15s, () => tom.is_visible("That wall has been removed."))
  })
}

type Event = press_preview | take_shift | add_outlet

// Each new outlet is too near a joint of the grid as it then is.
test "a screen shows the saved wall, unless a preview was asked for since that last changed" (
  events: [Event; 6],
) with test_tabs {
  set_time_limit(5m)
  play(() => {
    job = flagged_job()
    tab = job.open_as(job.hana)
    var is_previewing = false
    for event in events {
      before = job.saved()
      match event {
        :press_preview => if tab.is_visible("Preview the sideways shift") {
          tab.click("Preview the sideways shift")
          is_previewing = not is_previewing
        }
        :take_shift =>
          _ = job.tom.post_call(Server.grids.take_suggestion(Seen.of(before), :sideways))
        :add_outlet => {
          joint = (before.plan.grid else square).start_x + 606
          _ = add_pipe(job, Pipe { ..cold_feed, x: Position(joint + 20) })
        }
      }

      wait(2s)
      saved = job.saved()
      if saved.plan != before.plan { is_previewing = false }
      expect tab.is_visible("Preview, not saved") == is_previewing
      expect is_previewing or tab.count(css(".flags li")) == flags.of_plan(saved.plan).size
    }
  })
}

type GridStep = preview(Axis) | take(Axis) | type_start(u8) | widen_joint | center | resize(Bool)

// The wall begins with a sliver at its right end and another along its top.
test "whatever is done under the grid's form, it shows the grid that's drawn, and saves that" (
  steps: [GridStep; 4],
) with test_tabs {
  set_time_limit(5m)
  play(() => {
    job = tiled_job()
    _ = job.hana.send(job.measuring(Area { width: 1_830, height: 1_230 }))
    tab = job.open_as(job.tom)
    tab.click("Change the grid")
    for step in steps {
      match step {
        :preview(axis) => click_if_shown(tab, "Preview the {axis.name} shift")
        :take(axis) =>
          click_if_shown(tab, css(".primary:has(+ [aria-label='Preview the {axis.name} shift'])"))
        :type_start(x) => tab.type("Start from left", "{x}")
        :widen_joint => tab.type("Joint", "4")
        :center => tab.click("Center a tile")
        :resize(is_wider) => {
          before = entries(tab)
          _ = job.hana.send(job.resizing(if is_wider { 1_840 } else { 1_820 }))
          wait(2s)
          expect entries(tab) == before
        }
      }

      wait(2s)
      (x, y) = (tab.value("Start from left"), tab.value("Start from floor").to_int() else 0)
      expect tab.attribute(css(".start-mark"), "transform") == "translate({x} {-y})"
    }

    drawn = tab.attribute(css(".tiles.cut"), "d")
    tab.click("Save grid")
    expect job.open_as(job.hana).attribute(css(".tiles.cut"), "d") == drawn
  })
}

// ## Work that isn't saved

// `fits` and `misfit` are entries for `field`.
table Editor | role: Role | opener: Str       | field: Str         | fits: Str | misfit: Str {
  grid       | :tiler     | "Change the grid" | "Joint"            | "4"       | "3.5"
  outlet     | :plumber   | "Edit Hot water"  | "Center from left" | "455"     | "450.5"
  fitting    | :homeowner | "Edit Shelf"      | "Gap to floor"     | "760"     | "750.5"
}

// Each person has another part that's flagged, and so a button that would pick that up.
test "nothing outside a form drops its change, or starts the wall without it" with test_tabs {
  set_time_limit(5m)
  play(() => {
    job = flagged_job()
    _ = (add_pipe(job, Pipe { ..cold_feed, kind: :hot }), add_fitting(job))
    _ = add_fitting(job, Fitting { ..shelf, kind: :rail, x: 880 })
    editor = each(Editor.grid, Editor.outlet, Editor.fitting)
    (tab, before) = (job.open_as(job.person(editor.role)), job.saved())
    entry = each(editor.fits, editor.misfit)
    tab.click(editor.opener)
    tab.type(editor.field, entry)

    for kind in ["[role=tab]", ".flags button", ".advice button", "header button", "nav a"] {
      for text in tab.texts(css(kind)) {
        tab.click(css(kind, text: text))
        expect not tab.is_visible("Start tiling")
        if tab.count(css("dialog[open]")) > 0 { tab.press("escape") }
        wait(1s)
        expect tab.count(css(".panels form")) == 1
        expect tab.value(editor.field) == entry
      }
    }

    expect job.saved() == before
  })
}

test "the screen can be left once a change has been saved or canceled" with test_tabs {
  play(() => {
    job = flagged_job()
    _ = (add_pipe(job, Pipe { ..cold_feed, kind: :hot }), add_fitting(job))
    editor = each(Editor.grid, Editor.outlet, Editor.fitting)
    tab = job.open_as(job.person(editor.role))
    tab.click(editor.opener)
    tab.type(editor.field, editor.fits)
    tab.click(css(".panels footer > {each(".primary", ":last-child")}"))
    tab.click("Upstairs")
    expect tab.address() == "/bathrooms/{job.bathroom}"
  })
}

test "a shift that's slow to save doesn't close a form that was opened meanwhile" with test_tabs {
  play(() => {
    job = flagged_job()
    tab = job.open_as(job.tom)
    tab.set_network(:late_request(5s), only: "/_calls/grids/take_suggestion")
    tab.click("Shift 13 mm left")
    tab.click("Change the grid")
    tab.type("Joint", "4")
    wait(15s)
    expect tab.value("Joint") == "4" and tab.value("Start from left") == "-13"
  })
}

table NewPart | role: Role | panel: Str | opener: Str      | field: Str {
  grid        | :tiler     | "Grid"     | "Set the grid"   | "Start from left"
  outlet      | :plumber   | "Pipes"    | "Add an outlet"  | "Center from left"
  fitting     | :homeowner | "Fittings" | "Add a fitting"  | "Gap to floor"
  opening     | :homeowner | "Openings" | "Add an opening" | "Width"
}

test "whatever size a wall is given, no field of a new part's form changes" (
  part: NewPart,
  entry: Length?,
  sizes: [Area; 2],
) with test_tabs {
  set_time_limit(5m)
  play(() => {
    job = new_job()
    tab = job.open_as(job.person(part.role))
    tab.click(part.panel)
    tab.click(part.opener)
    if entry is some(number) { tab.type(part.field, "{number}") }
    before = entries(tab)
    expect before.size >= 5

    for area in sizes {
      _ = job.hana.send(job.measuring(area))
      expect becomes_true(15s, () => tab.is_visible(area.describe()))
      expect entries(tab) == before
    }
  })
}

// Each form that can wait for an answer, with a field that its person might type in.
table Sender | role: Role | exports: Str | panel: Str | opener: Str       | field: Str {
  grid       | :tiler     | "grids"      | "Grid"     | "Change the grid" | "Start from left"
  outlet     | :plumber   | "pipes"      | "Pipes"    | "Edit Cold water" | "Center from floor"
  fitting    | :homeowner | "fittings"   | "Fittings" | "Edit Shelf"      | "Gap to floor"
  opening    | :homeowner | "openings"   | "Openings" | "Edit Window"     | "Gap to floor"
  new_outlet | :plumber   | "pipes"      | "Pipes"    | "Add an outlet"   | "Center from floor"
}

test "a late answer closes only the form that it's for, and only if that's still as it was sent"
    with test_tabs {
  set_time_limit(5m)
  play(() => {
    job = flagged_job()
    _ = add_pipe(job, Pipe { ..cold_feed, kind: :hot, x: 325, y: 150 })
    _ = add_fitting(job, Fitting { ..shelf, x: 886 })
    _ = add_fitting(job, Fitting { ..shelf, kind: :rail, x: 880, y: 1_050 })
    _ = add_opening(job, Opening { kind: :window, x: 1_400, y: 400, width: 100, height: 100 })
    sender = Sender.all[each(0..Sender.all.size)]
    tab = job.open_as(job.person(sender.role))
    tab.click(sender.panel)
    tab.click(sender.opener)
    is_removal = tab.is_visible("Remove") and each(false, true)
    if not is_removal and each(false, true) { tab.type(sender.field, "451") }
    sent = entries(tab)

    if is_removal { tab.click("Remove") }
    each(Delay.late_request, Delay.late_reply, Delay.offline).begin(tab, sender.exports, 20s)
    tab.click(if is_removal { "Remove it" } else { css(".panels footer .primary") })

    // Each outlet and each fitting has a nudge, which picks it up as a drag would.
    nudges = [6, 8, 12, 13].map(by => "Try it {by} mm right")
    panels = ["Pipes", "Fittings"].map(name => css("[role=tab]", text: name))
    press_any(
      tab,
      nudges
        + panels
        + ["Preview the sideways shift", css(".panels form:not([aria-busy]) footer > :last-child")],
    )
    press_any(tab, [sender.opener, css("[role=tabpanel] > button")])
    number = css(".panels form:not([aria-busy]) .pair:not([inert]) > :nth-child(3) input")
    if tab.count(number) == 1 { tab.type(number, "117") }
    meanwhile = entries(tab)

    tab.set_network(:ok)
    wait(1m)
    expect entries(tab) == if meanwhile == sent { [] } else { meanwhile }
  })
}

test "a nudge to the same place again replaces what's been typed since" with test_tabs {
  play(() => {
    job = flagged_job()
    tab = job.open_as(job.pat)
    tab.click("Try it 13 mm right")
    tab.type("Center from left", "320")
    tab.click("Try it 13 mm right")
    expect tab.value("Center from left") == "333"
  })
}

test "a part can be changed again once its save or its removal has failed" with test_tabs {
  play(() => {
    job = flagged_job()
    tab = job.open_as(job.pat)
    tab.click("Edit Cold water")
    if each(true, false) {
      // The page refuses the first of these, and the server the second.
      tab.type("Center from floor", each("", "5000"))
      tab.click("Save")
    } else {
      tab.click("Remove")
      tab.set_network(:offline)
      tab.click("Remove it")
      wait(2m)
      tab.set_network(:ok)
    }

    tab.type("Center from floor", "460")
    tab.click("Try it 13 mm right")
    tab.click("Save")
    expect job.saved().plan.pipes.values() == [Pipe { ..cold_feed, x: 333, y: 460 }]
  })
}

// ## Faults and strangers

test "an outlet is added once, whatever the network does" with test_tabs {
  play(() => {
    job = new_job()
    tab = job.open_as(job.pat)
    tab.click("Add an outlet")
    tab.set_network(each(:lost_request(1), :lost_reply(1), :repeat(5s)), only: "/_calls/pipes/add")
    tab.click("Add")
    wait(45s)
    expect job.saved().plan.pipes.size == 1 and tab.count(css(".drawing .pipe")) == 1
  })
}

test "a shift is made and recorded once, even if the server crashes or its disk fails" {
  play(() => {
    job = flagged_job()
    taking = Server.grids.take_suggestion(Seen.of(job.saved()), :sideways)
    same_call = job.tom.with_header("idempotency-key", "first-shift")
    _ = simulate(() => same_call.post_call(taking))
    same_call.send(taking)
    expect job.saved().plan.grid == Grid { ..square, start_x: -13 }
    entries = job.tom.send(Server.history.of_wall(job.wall, none)).entries
    expect entries.count(entry => entry.text == "moved the grid 13 mm left") == 1
  })
}

test "a stranger or a visitor can't see or change anything" {
  play(() => {
    job = flagged_job()
    (caller, status) = each((joined("Mal"), 404), (anonymous(), 401))
    replies = [
      caller.post_call(Server.bathrooms.get(job.bathroom)),
      caller.post_call(Server.walls.list(job.bathroom)),
      caller.post_call(Server.history.of_wall(job.wall, none)),
      caller.post_call(Server.history.add_note(job.wall, "Hello")),
      caller.post_call(Server.pipes.add(job.wall, cold_feed)),
      caller.post_call(Server.fittings.add(job.wall, shelf)),
      caller.post_call(setting(job, square)),
      caller.post_call(starting(job)),
      caller.post_call(job.resizing(900)),
      caller.post_call(Server.crew.leave(job.bathroom)),
    ]
    expect replies.all(reply => reply.status() == status)
  })
}

test "a wall takes no more than 40 outlets and 40 fittings" {
  play(() => {
    job = new_job()
    for _ in 0..40 { _ = (add_pipe(job), add_fitting(job)) }
    expect add_pipe(job) fails e and e.message == "A wall can have up to 40 outlets."
    expect add_fitting(job) fails e and e.message == "A wall can have up to 40 fittings."
  })
}

// ## A plain model of one wall
// This follows NOTES.md, and shares no code with the server.

// The middle outlet and shelf just fit the middle wall, and the high ones are a millimeter too far.
// The same goes for the high window, which they touch or overlap.
table Choice | width: Length | pipe_x: Position | shelf_x: Position | window_x: Position {
  low        | 1_000         | 320              | 0                 | 330
  middle     | 1_460         | 1_450            | 960               | 860
  high       | 1_800         | 1_451            | 961               | 1_460
}

type Act =
  | resize(Choice)
  | add_shelf(Choice)
  | move_shelf(Choice)
  | remove_shelf
  | add_outlet(Choice)
  | move_outlet(Choice)
  | remove_outlet
  | add_window(Choice)
  | move_window(Choice)
  | remove_window
  | set_grid(Choice)
  | mark_started

table Act.owner(self) -> Role {
  :add_outlet(_) or :move_outlet(_) or :remove_outlet => :plumber
  :set_grid(_) or :mark_started => :tiler
  else                          => :homeowner
}

// An old screen shows the wall as it was before its latest change.
type Step = own(Act) | from_old_screen(Act) | by(Role, Act) | restart

data Model { plan: Plan, is_started: Bool = false }

// A move or a removal is of the newest outlet, fitting or window on the screen.
fn newest<T: Copy>(parts: Map<Text, T>, usual: T) -> (Text, T) {
  id = parts.keys().last() else return ("missing", usual)
  (id, parts[id])
}

fn send(job: Job, person: TestClient, act: Act, screen: ShownWall) -> Reply {
  (pipe_id, pipe) = newest(screen.plan.pipes, cold_feed)
  (shelf_id, fitting) = newest(screen.plan.fittings, shelf)
  (window_id, window) = newest(screen.plan.openings, window_at(:low))
  measured = Measurements { name: screen.name, area: screen.plan.area }
  match act {
    :resize(to) => {
      resized = Measurements { ..measured, area: Area { ..measured.area, width: to.width } }
      person.post_call(Server.walls.measure(job.wall, Edit.of(measured, resized)))
    }
    :add_shelf(at) => person.post_call(Server.fittings.add(job.wall, shelf_at(at)))
    :move_shelf(to) =>
      person.post_call(Server.fittings.change(job.wall, shelf_id, Edit.of(fitting, shelf_at(to))))
    :remove_shelf => person.post_call(Server.fittings.remove(job.wall, shelf_id, Seen.of(fitting)))
    :add_outlet(at) => person.post_call(Server.pipes.add(job.wall, outlet_at(at)))
    :move_outlet(to) =>
      person.post_call(Server.pipes.change(job.wall, pipe_id, Edit.of(pipe, outlet_at(to))))
    :remove_outlet => person.post_call(Server.pipes.remove(job.wall, pipe_id, Seen.of(pipe)))
    :add_window(at) => person.post_call(Server.openings.add(job.wall, window_at(at)))
    :move_window(to) =>
      person.post_call(Server.openings.change(job.wall, window_id, Edit.of(window, window_at(to))))
    :remove_window => person.post_call(Server.openings.remove(job.wall, window_id, Seen.of(window)))
    :set_grid(to) =>
      person.post_call(Server.grids.set(job.wall, Edit.of(screen.plan.grid, some(grid_at(to)))))
    :mark_started => person.post_call(Server.grids.mark_started(Seen.of(screen)))
  }
}

fn shelf_at(at: Choice) -> Fitting { Fitting { ..shelf, x: at.shelf_x } }
fn outlet_at(at: Choice) -> Pipe { Pipe { ..cold_feed, x: at.pipe_x } }
fn grid_at(at: Choice) -> Grid { Grid { ..square, start_x: at.shelf_x } }

// It's as high as the outlets and the shelves, so only their places along the wall matter.
fn window_at(at: Choice) -> Opening {
  Opening { kind: :window, x: at.window_x, y: 400, width: 100, height: 500 }
}

// Returns none if the act should be refused. `new_id` is for whatever it adds.
fn Model.after(self, act: Act, screen: Plan, new_id: Str) -> Model? {
  (pipe_id, pipe) = newest(screen.pipes, cold_feed)
  (shelf_id, fitting) = newest(screen.fittings, shelf)
  (window_id, window) = newest(screen.openings, window_at(:low))
  is_allowed = match act {
    :resize(to) => screen.area == @plan.area and (not @is_started or to.width == @plan.area.width)
    :add_shelf(_) | :add_outlet(_) => true
    :move_shelf(_) | :remove_shelf => @plan.fittings.get(shelf_id) == fitting
    :move_outlet(_) | :remove_outlet => @plan.pipes.get(pipe_id) == pipe
    :add_window(_) => not @is_started
    :move_window(_) | :remove_window => @plan.openings.get(window_id) == window and not @is_started
    :set_grid(_) => screen.grid == @plan.grid and not @is_started
    :mark_started => screen == @plan and not @is_started
  }

  var plan = copy @plan
  match act {
    :resize(to) => plan.area.width = to.width
    :add_shelf(at) => plan.fittings[new_id] = shelf_at(at)
    :move_shelf(to) => plan.fittings[shelf_id] = shelf_at(to)
    :remove_shelf => _ = plan.fittings.swap_remove(shelf_id)
    :add_outlet(at) => plan.pipes[new_id] = outlet_at(at)
    :move_outlet(to) => plan.pipes[pipe_id] = outlet_at(to)
    :remove_outlet => _ = plan.pipes.swap_remove(pipe_id)
    :add_window(at) => plan.openings[new_id] = window_at(at)
    :move_window(to) => plan.openings[window_id] = window_at(to)
    :remove_window => _ = plan.openings.swap_remove(window_id)
    :set_grid(to) => plan.grid = grid_at(to)
    :mark_started => {}
  }

  all_fit = plan.pipes.all((_, it) => it.x + 10 <= plan.area.width)
    and plan.fittings.all((_, it) => it.x + 500 <= plan.area.width)

  windows_have_room = plan.openings.all((_, hole) => {
    hole.x + 100 <= plan.area.width
      and plan.pipes.all((_, it) => it.x + 10 <= hole.x or hole.x + 100 <= it.x - 10)
      and plan.fittings.all((_, it) => it.x + 500 <= hole.x or hole.x + 100 <= it.x)
      and plan.openings.count((_, it) => it.x == hole.x) == 1
  })

  if not (is_allowed and all_fit and windows_have_room) { return none }
  Model { plan, is_started: @is_started or act is :mark_started }
}

// With eleven steps, the history fits on two pages.
test "the server accepts, refuses, saves and records just as a plain model does" (
  steps: [Step; 11],
) {
  set_time_limit(5m)
  play(() => {
    job = tiled_job()
    _ = (add_pipe(job), add_fitting(job), add_opening(job, window_at(:middle)))
    var model = Model { plan: job.saved().plan }, old_screen = job.saved()
    var authors: List<Role> = [:homeowner, :tiler, :plumber, :homeowner, :homeowner]
    for step in steps {
      current = job.saved()
      (role, act, screen) = match step {
        :own(it) => (it.owner(), it, current)
        :from_old_screen(it) => (it.owner(), it, old_screen)
        :by(who, it) => (who, it, current)
        :restart => {
          kill()
          scenarios.start([])
          continue
        }
      }

      reply = send(job, job.person(role), act, screen)
      expected = model.after(act, screen.plan, json.try_decode<Text>(reply.body) else "")
      if role != act.owner() {
        expect reply.status() == 403
      } else if expected is some(next) {
        expect reply.status() == 200
        if next != model {
          authors.push(role)
          (model, old_screen) = (next, current)
        }
      } else {
        expect reply.status() is 400 | 404 | 409
      }

      saved = job.saved()
      expect Model { plan: saved.plan, is_started: saved.started_at is not none } == model
    }

    page = job.pat.send(Server.history.of_wall(job.wall, none))
    var entries = page.entries
    if page.older is some(older) {
      entries.append(job.pat.send(Server.history.of_wall(job.wall, older)).entries)
    }

    expect entries.map(entry => entry.role) == authors.reversed()
  })
}
