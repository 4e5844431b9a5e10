import tasks
import test_tabs { css }
import server/scenarios { becomes_true, wait }
import ../share/fitting { Fitting }
import ../share/pipe { Pipe }
import ../share/testing/samples { hot_feed, shelf, vent, window }
import ./pipes
import ./testing/job { Job, add_fitting, add_opening, add_pipe, new_job, starting, tiled_job }
import ./testing/page { drag, entries }
import ./testing/scene { play }
import ./history

with scenarios

fn moving(job: Job, id: Str, from: Opening, to: Opening) -> calls.ExportCall<Opening> {
  Server.openings.change(job.wall, id, Edit.of(from, to))
}

test "each change to an opening is saved, and goes in the history" {
  play(() => {
    job = new_job()
    id = add_opening(job)
    moved = Opening { ..window, x: 600, y: 510 }
    door = Opening { ..moved, kind: :door, y: 0 }
    _ = job.hana.send(moving(job, id, window, moved))
    expect job.saved().plan.openings.values() == [moved]
    _ = job.hana.send(moving(job, id, moved, door))
    _ = job.hana.send(moving(job, id, door, window))
    job.hana.send(Server.openings.remove(job.wall, id, Seen.of(window)))
    expect job.saved().plan.openings.is_empty()
    expect job.tom.send(Server.history.of_wall(job.wall, none)).entries[..5].map(it => it.text) == [
      "removed Window",
      "changed Window, and moved it 20 mm right and 500 mm up",
      "changed Door, and moved it 510 mm down",
      "moved Window 20 mm left and 10 mm up",
      "added Window",
    ]
  })
}

test "only the homeowner adds, moves or removes an opening, and only until the wall is started" {
  play(() => {
    job = tiled_job()
    id = add_opening(job)
    (person, reason) = each(
      (job.pat, "Only the homeowner can do that."),
      (job.tom, "Only the homeowner can do that."),
      (job.hana, "Tiling has started on Basin wall, so its openings are fixed."),
    )

    if reason.starts_with("Tiling") { job.tom.send(starting(job)) }
    before = job.saved()
    move = moving(job, id, window, Opening { ..window, x: 600 })
    expect person.send(Server.openings.add(job.wall, vent)) fails e and e.message == reason
    expect person.send(move) fails e and e.message == reason
    expect person.send(Server.openings.remove(job.wall, id, Seen.of(window))) fails e
      and e.message == reason
    expect job.saved() == before
  })
}

test "an opening may touch another, a fitting or the wall's edge, but not go over it" {
  play(() => {
    job = new_job()
    _ = add_opening(job)
    before = job.saved()
    expect add_opening(job, Opening { ..vent, x: 1_219 }) fails e
      and e.message == "Vent would overlap Window."
    expect add_opening(job, window) fails e and e.message == "Window would overlap Window."
    expect add_fitting(job, Fitting { ..shelf, x: 400, y: 700 }) fails e
      and e.message == "Shelf would overlap Window."
    expect job.hana.send(job.resizing(1_219)) fails e
      and e.message == "Window wouldn't fit on a wall of 1219 × 1200 mm."
    expect add_opening(job, Opening { ..vent, y: 1_101 }) fails e
      and e.message == "Vent wouldn't fit on a wall of 1800 × 1200 mm."
    expect job.saved() == before

    _ = (add_opening(job, vent), add_fitting(job, Fitting { ..shelf, x: 120, y: 700 }))
    _ = (add_opening(job, Opening { ..vent, y: 1_100 }), job.hana.send(job.resizing(1_320)))
  })
}

test "an opening may touch the square around an outlet's hole, whichever of them moves" {
  play(() => {
    job = new_job()
    was = Opening { ..window, x: 700 }
    id = add_opening(job, was)
    for pipe in [
      Pipe { ..hot_feed, y: 486 },
      Pipe { ..hot_feed, y: 485, diameter: 31 },
      Pipe { ..hot_feed, x: 1_314, y: 486 },
    ] {
      expect add_pipe(job, pipe) fails e and e.message == "Hot water would overlap Window."
    }

    _ = add_pipe(job, hot_feed)
    expect job.hana.send(moving(job, id, was, Opening { ..was, y: 479 })) fails e
      and e.message == "Hot water would overlap Window."
    _ = job.hana.send(moving(job, id, was, Opening { ..was, y: 480 }))
  })
}

test "an old screen doesn't move or remove an opening that has moved since" {
  play(() => {
    job = new_job()
    id = add_opening(job)
    _ = job.hana.send(moving(job, id, window, Opening { ..window, x: 600 }))
    before = job.saved()
    expect job.hana.send(moving(job, id, window, Opening { ..window, y: 400 })) fails e
      and e.code == "changed_elsewhere"
    expect job.hana.send(Server.openings.remove(job.wall, id, Seen.of(window))) fails e
      and e.code == "changed_elsewhere"
    expect job.saved() == before
  })
}

test "an opening that has been removed can't be changed or removed again" {
  play(() => {
    job = tiled_job()
    id = add_opening(job)
    removing = Server.openings.remove(job.wall, id, Seen.of(window))
    job.hana.send(removing)
    before = job.saved()
    expect job.hana.send(moving(job, id, window, Opening { ..window, x: 600 })) fails e
      and e.message == "That opening has been removed."
    expect job.hana.send(removing) fails e and e.message == "That opening has been removed."
    expect job.saved() == before and before.plan.openings.is_empty()
  })
}

test "a door stands on the floor, and no opening is under 100 mm" {
  play(() => {
    job = new_job()
    (fields, status) = each(
      (`"kind": "door", "y": 0, "width": 100, "height": 100`, 200),
      (`"kind": "door", "y": 1, "width": 100, "height": 100`, 400),
      (`"kind": "window", "y": 1, "width": 99, "height": 100`, 400),
      (`"kind": "window", "y": 1, "width": 100, "height": 99`, 400),
    )

    body = "\{\"wall_id\": \"{job.wall}\", \"opening\": \{\"x\": 0, {fields}}}"
    expect job.hana.post("/_calls/openings/add", body).status() == status
  })
}

test "a wall takes no more than 10 openings" {
  play(() => {
    job = new_job()
    for i in 0..10 { _ = add_opening(job, Opening { ..vent, x: 100 * i }) }
    expect add_opening(job, vent) fails e and e.message == "A wall can have up to 10 openings."
  })
}

test "if a window races an outlet for its place, or a start, just one of the two gets in" {
  play(() => {
    job = tiled_job()
    (start, is_start) = (starting(job), each(true, false))
    went_through = simulate(only: [], () => {
      tasks.map_index(2, i => match i {
        0 => job.hana.post_call(Server.openings.add(job.wall, window)).status() == 200
        _ if is_start => job.tom.post_call(start).status() == 200
        else =>
          job.pat.post_call(Server.pipes.add(job.wall, Pipe { ..hot_feed, y: 700 })).status() == 200
      })
    })

    expect went_through[0] != went_through[1]
    expect job.saved().plan.openings.is_empty() == went_through[1]
  })
}

// ## On the page

test "the homeowner enters a window, makes it a door and removes it" with test_tabs {
  play(() => {
    job = new_job()
    tab = job.open_as(job.hana)
    tab.click("Openings")
    tab.click("Add an opening")
    tab.type("Gap to left end", "620")
    tab.type("Gap to floor", "500")
    tab.click("Add")
    expect job.saved().plan.openings.values() == [window]
    expect tab.texts(css(".parts div")) == ["Window 600 × 500 mm, 620 from the left, 500 up"]
    expect ["x", "y", "width", "height"].map(
      name => tab.attribute(css(".opening rect"), name) else ""
    ) == ["620", "-1000", "600", "500"]

    tab.click("Edit Window")
    tab.type("Kind", "door")
    tab.type("Name", "Hatch")
    expect tab.value("Gap to floor") == "0"
    tab.type("Gap to floor", "20")
    tab.click("Save")
    expect tab.has_text(css(".panels form"), "A door stands on the floor.")
    tab.type("Gap to floor", "0")
    tab.click("Save")
    expect job.saved().plan.openings.values()
      == [Opening { ..window, kind: :door, label: "Hatch", y: 0 }]

    tab.click("Edit Hatch")
    tab.click("Remove")
    tab.click("Remove it")
    expect tab.count(css(".opening")) == 0 and job.saved().plan.openings.is_empty()
  })
}

test "a new opening has its kind's size, as far as the wall has room" with test_tabs {
  play(() => {
    job = tiled_job()
    tab = job.open_as(job.hana)
    tab.click("Openings")
    tab.click("Add an opening")
    expect entries(tab) == ["window", "", "600", "500", "600", "350"]
    tab.type("Kind", "door")
    tab.click("Add")
    expect job.saved().plan.openings.values()
      == [Opening { kind: :door, x: 600, y: 0, width: 760, height: 1_200 }]
  })
}

test "a window can't be dragged while it's being saved, and the page says so" with test_tabs {
  play(() => {
    job = tiled_job()
    _ = add_opening(job, Opening { ..window, x: 700, y: 355 })
    tab = job.open_as(job.hana)
    tab.click("Openings")
    tab.click("Edit Window")
    tab.type("Gap to left end", "720")
    tab.set_network(:late_request(5s), only: "/_calls/openings/change")
    tab.click("Save")
    drag(tab, (1_000, 600), (1_100, 600))
    expect tab.is_visible("Your last change to that is still being saved.")

    wait(15s)
    expect tab.count(css(".panels form")) == 0 and tab.attribute(css(".opening rect"), "x") == "720"
    expect job.saved().plan.openings.values() == [Opening { ..window, x: 720, y: 355 }]
  })
}

test "a new window is saved where it was typed, though the wall was measured again" with test_tabs {
  play(() => {
    job = new_job()
    tab = job.open_as(job.hana)
    tab.click("Openings")
    tab.click("Add an opening")
    tab.type("Gap to left end", "600")
    tab.type("Gap to floor", "100")
    _ = job.hana.send(job.resizing(1_900))
    expect becomes_true(15s, () => tab.is_visible("1900 × 1200 mm"))
    tab.click("Add")
    expect job.saved().plan.openings.values() == [Opening { ..window, x: 600, y: 100 }]
  })
}

test "the plumber and the tiler see the openings by name, and have no buttons for them"
    with test_tabs {
  play(() => {
    job = new_job()
    _ = (add_opening(job), add_opening(job, vent))
    tab = job.open_as(each(job.pat, job.tom))
    expect tab.texts(css(".names text")) == ["Window", "Vent"]
    tab.click("Openings")
    expect tab.count(css(".parts li")) == 2 and tab.count(css("[role=tabpanel] button")) == 0
    expect tab.count(css(".movable .opening")) == 0
  })
}

test "an opening's form and its preview go when the wall is started" with test_tabs {
  play(() => {
    job = tiled_job()
    _ = add_opening(job)
    tab = job.open_as(job.hana)
    tab.click("Openings")
    tab.click("Edit Window")
    tab.type("Gap to left end", "100")
    job.tom.send(starting(job))
    expect becomes_true(15s, () => tab.count(css("[role=tabpanel] button")) == 0)
    expect tab.attribute(css(".opening rect"), "x") == "620"
    tab.click("Fittings")
    expect tab.is_visible("Add a fitting")
  })
}

test "a dragged door stays on the floor" with test_tabs {
  play(() => {
    job = new_job()
    door = Opening { ..window, kind: :door, y: 0 }
    _ = add_opening(job, door)
    tab = job.open_as(job.hana)
    drag(tab, (700, 100), (900, 400))
    tab.click("Save")
    expect job.saved().plan.openings.values() == [Opening { ..door, x: 820 }]
  })
}
