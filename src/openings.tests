import tasks
import test_tabs { css }
import server/scenarios { becomes_true, wait }
import ../share/fitting { Fitting }
import ../share/grid { Grid }
import ../share/pipe { Pipe }
import ../share/plan { Area }
import ../share/testing/samples { shelf, square, usual_area, window }
import ./grids
import ./pipes
import ./testing/job { Job, add_fitting, add_opening, add_pipe, new_job, starting, tiled_job }
import ./testing/page { drag, entries }
import ./testing/scene { play }
import ./walls { Measurements }

with scenarios

const vent = Opening { kind: :window, label: "Vent", x: 1_220, y: 500, width: 100, height: 100 }
const outlet = Pipe { kind: :hot, x: 1_050, y: 465, diameter: 30 }

fn moving(job: Job, id: Str, from: Opening, to: Opening) -> calls.ExportCall<Opening> {
  Server.openings.change(job.wall, id, Edit.of(from, to))
}

test "each change to an opening is saved, and goes in the history" {
  play(() => {
    job = new_job()
    id = add_opening(job)
    moved = Opening { ..window, x: 600, y: 510 }
    door = Opening { ..moved, kind: :door, y: 0 }
    _ = job.hana.send(moving(job, id, window, moved))
    expect job.saved().plan.openings.values() == [moved]
    _ = job.hana.send(moving(job, id, moved, door))
    _ = job.hana.send(moving(job, id, door, window))
    job.hana.send(Server.openings.remove(job.wall, id, Seen.of(window)))
    expect job.saved().plan.openings.is_empty()
    expect job.tom.send(Server.history.of_wall(job.wall, none)).entries[..5].map(it => it.text) == [
      "removed Window",
      "changed Window, and moved it 20 mm right and 500 mm up",
      "changed Door, and moved it 510 mm down",
      "moved Window 20 mm left and 10 mm up",
      "added Window",
    ]
  })
}

test "only the homeowner adds, moves or removes an opening, and only until the wall is started" {
  play(() => {
    job = tiled_job()
    id = add_opening(job)
    (person, reason) = each(
      (job.pat, "Only the homeowner can do that."),
      (job.tom, "Only the homeowner can do that."),
      (job.hana, "Tiling has started on Basin wall, so its openings are fixed."),
    )

    if reason.starts_with("Tiling") { job.tom.send(starting(job)) }
    before = job.saved()
    move = moving(job, id, window, Opening { ..window, x: 600 })
    expect person.send(Server.openings.add(job.wall, vent)) fails e and e.message == reason
    expect person.send(move) fails e and e.message == reason
    expect person.send(Server.openings.remove(job.wall, id, Seen.of(window))) fails e
      and e.message == reason
    expect job.saved() == before
  })
}

test "an opening may touch another, a fitting or the wall's edge, but not go over it" {
  play(() => {
    job = new_job()
    _ = add_opening(job)
    before = job.saved()
    expect add_opening(job, Opening { ..vent, x: 1_219 }) fails e
      and e.message == "Vent would overlap Window."
    expect add_opening(job, window) fails e and e.message == "Window would overlap Window."
    expect add_fitting(job, Fitting { ..shelf, x: 400, y: 700 }) fails e
      and e.message == "Shelf would overlap Window."
    expect job.hana.send(job.resizing(1_219)) fails e
      and e.message == "Window wouldn't fit on a wall of 1219 × 1200 mm."
    expect add_opening(job, Opening { ..vent, y: 1_101 }) fails e
      and e.message == "Vent wouldn't fit on a wall of 1800 × 1200 mm."
    expect job.saved() == before

    _ = (add_opening(job, vent), add_fitting(job, Fitting { ..shelf, x: 120, y: 700 }))
    _ = (add_opening(job, Opening { ..vent, y: 1_100 }), job.hana.send(job.resizing(1_320)))
  })
}

test "an opening may touch the square around an outlet's hole, whichever of them moves" {
  play(() => {
    job = new_job()
    was = Opening { ..window, x: 700 }
    id = add_opening(job, was)
    for pipe in [
      Pipe { ..outlet, y: 486 },
      Pipe { ..outlet, y: 485, diameter: 31 },
      Pipe { ..outlet, x: 1_314, y: 486 },
    ] {
      expect add_pipe(job, pipe) fails e and e.message == "Hot water would overlap Window."
    }

    _ = add_pipe(job, outlet)
    expect job.hana.send(moving(job, id, was, Opening { ..was, y: 479 })) fails e
      and e.message == "Hot water would overlap Window."
    _ = job.hana.send(moving(job, id, was, Opening { ..was, y: 480 }))
  })
}

test "an old screen doesn't move or remove an opening that has moved since" {
  play(() => {
    job = new_job()
    id = add_opening(job)
    _ = job.hana.send(moving(job, id, window, Opening { ..window, x: 600 }))
    before = job.saved()
    expect job.hana.send(moving(job, id, window, Opening { ..window, y: 400 })) fails e
      and e.code == "changed_elsewhere"
    expect job.hana.send(Server.openings.remove(job.wall, id, Seen.of(window))) fails e
      and e.code == "changed_elsewhere"
    expect job.saved() == before
  })
}

test "an opening that has been removed can't be changed or removed again" {
  play(() => {
    job = tiled_job()
    id = add_opening(job)
    removing = Server.openings.remove(job.wall, id, Seen.of(window))
    job.hana.send(removing)
    before = job.saved()
    expect job.hana.send(moving(job, id, window, Opening { ..window, x: 600 })) fails e
      and e.message == "That opening has been removed."
    expect job.hana.send(removing) fails e and e.message == "That opening has been removed."
    expect job.saved() == before and before.plan.openings.is_empty()
  })
}

test "a door stands on the floor, and no opening is under 100 mm" {
  play(() => {
    job = new_job()
    (fields, status) = each(
      (`"kind": "door", "y": 0, "width": 100, "height": 100`, 200),
      (`"kind": "door", "y": 1, "width": 100, "height": 100`, 400),
      (`"kind": "window", "y": 1, "width": 99, "height": 100`, 400),
      (`"kind": "window", "y": 1, "width": 100, "height": 99`, 400),
    )

    body = "\{\"wall_id\": \"{job.wall}\", \"opening\": \{\"x\": 0, {fields}}}"
    expect job.hana.post("/_calls/openings/add", body).status() == status
  })
}

test "a wall takes no more than 10 openings" {
  play(() => {
    job = new_job()
    for i in 0..10 { _ = add_opening(job, Opening { ..vent, x: 100 * i }) }
    expect add_opening(job, vent) fails e and e.message == "A wall can have up to 10 openings."
  })
}

test "if a window races an outlet for its place, or a start, just one of the two gets in" {
  play(() => {
    job = tiled_job()
    (start, is_start) = (starting(job), each(true, false))
    went_through = simulate(only: [], () => {
      tasks.map_index(2, i => match i {
        0 => job.hana.post_call(Server.openings.add(job.wall, window)).status() == 200
        _ if is_start => job.tom.post_call(start).status() == 200
        else =>
          job.pat.post_call(Server.pipes.add(job.wall, Pipe { ..outlet, y: 700 })).status() == 200
      })
    })

    expect went_through[0] != went_through[1]
    expect job.saved().plan.openings.is_empty() == went_through[1]
  })
}

// ## On the page

test "the homeowner enters a window, makes it a door and removes it" with test_tabs {
  play(() => {
    job = new_job()
    tab = job.open_as(job.hana)
    tab.click("Openings")
    tab.click("Add an opening")
    tab.type("Gap to left end", "620")
    tab.type("Gap to floor", "500")
    tab.click("Add")
    expect job.saved().plan.openings.values() == [window]
    expect tab.texts(css(".parts div")) == ["Window 600 × 500 mm, 620 from the left, 500 up"]
    expect ["x", "y", "width", "height"].map(
      name => tab.attribute(css(".opening rect"), name) else ""
    ) == ["620", "-1000", "600", "500"]

    tab.click("Edit Window")
    tab.type("Kind", "door")
    tab.type("Name", "Hatch")
    expect tab.value("Gap to floor") == "0"
    tab.type("Gap to floor", "20")
    tab.click("Save")
    expect tab.has_text(css(".panels form"), "A door stands on the floor.")
    tab.type("Gap to floor", "0")
    tab.click("Save")
    expect job.saved().plan.openings.values()
      == [Opening { ..window, kind: :door, label: "Hatch", y: 0 }]

    tab.click("Edit Hatch")
    tab.click("Remove")
    tab.click("Remove it")
    expect tab.count(css(".opening")) == 0 and job.saved().plan.openings.is_empty()
  })
}

test "a new opening has its kind's size, as far as the wall has room" with test_tabs {
  play(() => {
    job = tiled_job()
    tab = job.open_as(job.hana)
    tab.click("Openings")
    tab.click("Add an opening")
    expect entries(tab) == ["window", "", "600", "500", "600", "350"]
    tab.type("Kind", "door")
    tab.click("Add")
    expect job.saved().plan.openings.values()
      == [Opening { kind: :door, x: 600, y: 0, width: 760, height: 1_200 }]
  })
}

test "a window can't be dragged while it's being saved, and the page says so" with test_tabs {
  play(() => {
    job = tiled_job()
    _ = add_opening(job, Opening { ..window, x: 700, y: 355 })
    tab = job.open_as(job.hana)
    tab.click("Openings")
    tab.click("Edit Window")
    tab.type("Gap to left end", "720")
    tab.set_network(:late_request(5s), only: "/_calls/openings/change")
    tab.click("Save")
    drag(tab, (1_000, 600), (1_100, 600))
    expect tab.is_visible("Your last change to that is still being saved.")

    wait(15s)
    expect tab.count(css(".panels form")) == 0 and tab.attribute(css(".opening rect"), "x") == "720"
    expect job.saved().plan.openings.values() == [Opening { ..window, x: 720, y: 355 }]
  })
}

test "a new window is saved where it was typed, though the wall was measured again" with test_tabs {
  play(() => {
    job = new_job()
    tab = job.open_as(job.hana)
    tab.click("Openings")
    tab.click("Add an opening")
    tab.type("Gap to left end", "600")
    tab.type("Gap to floor", "100")
    _ = job.hana.send(job.resizing(1_900))
    expect becomes_true(15s, () => tab.is_visible("1900 × 1200 mm"))
    tab.click("Add")
    expect job.saved().plan.openings.values() == [Opening { ..window, x: 600, y: 100 }]
  })
}

test "the plumber and the tiler see the openings by name, and have no buttons for them"
    with test_tabs {
  play(() => {
    job = new_job()
    _ = (add_opening(job), add_opening(job, vent))
    tab = job.open_as(each(job.pat, job.tom))
    expect tab.texts(css(".names text")) == ["Window", "Vent"]
    tab.click("Openings")
    expect tab.count(css(".parts li")) == 2 and tab.count(css("[role=tabpanel] button")) == 0
    expect tab.count(css(".movable .opening")) == 0
  })
}

test "an opening's form and its preview go when the wall is started" with test_tabs {
  play(() => {
    job = tiled_job()
    _ = add_opening(job)
    tab = job.open_as(job.hana)
    tab.click("Openings")
    tab.click("Edit Window")
    tab.type("Gap to left end", "100")
    job.tom.send(starting(job))
    expect becomes_true(15s, () => tab.count(css("[role=tabpanel] button")) == 0)
    expect tab.attribute(css(".opening rect"), "x") == "620"
    tab.click("Fittings")
    expect tab.is_visible("Add a fitting")
  })
}

test "a dragged door stays on the floor" with test_tabs {
  play(() => {
    job = new_job()
    door = Opening { ..window, kind: :door, y: 0 }
    _ = add_opening(job, door)
    tab = job.open_as(job.hana)
    drag(tab, (700, 100), (900, 400))
    tab.click("Save")
    expect job.saved().plan.openings.values() == [Opening { ..door, x: 820 }]
  })
}

// ## Sums and pieces

test "there's a sum for each different way across the wall" with test_tabs {
  play(() => {
    job = tiled_job()
    _ = add_opening(job)
    tab = job.open_as(job.tom)
    expect tab.texts(css(".sums dt")) == ["Clear of openings", "Across Window", "Floor to top"]
    expect tab.texts(css(".sums dd")) == [
      "5 × 300 tiles + 285 cut + 5 × 3 joints = 1800 mm",
      "2 × 300 tiles + 14 cut + 292 cut + 285 cut + 3 × 3 joints + 600 window = 1800 mm",
      "3 × 300 tiles + 291 cut + 3 × 3 joints = 1200 mm",
    ]
  })
}

test "one sum stands for two windows that are one above the other" with test_tabs {
  play(() => {
    job = tiled_job()
    _ = add_opening(job, Opening { ..window, x: 700, y: 100, height: 300 })
    _ = add_opening(job, Opening { ..window, label: "Vent", x: 700, y: 700, height: 100 })
    tab = job.open_as(job.tom)
    expect tab.texts(css(".sums dt"))
      == ["Clear of openings", "Across Window and Vent", "Floor to top"]
    expect tab.texts(css(".sums dd"))[1]
      == "2 × 300 tiles + 94 cut + 212 cut + 285 cut + 3 × 3 joints + 600 window = 1800 mm"
  })
}

test "in a brick pattern, a sum says which rows it's for" with test_tabs {
  play(() => {
    // The door is as high as the first row, and the vent is in the second.
    job = tiled_job(Grid { ..square, pattern: :brick })
    _ = add_opening(job, Opening { kind: :door, x: 0, y: 0, width: 700, height: 300 })
    _ = add_opening(job, vent)
    expect job.open_as(job.tom).texts(css(".sums dt")) == [
      "Across Door, rows 1, 3, 5…",
      "Clear of openings, rows 2, 4, 6…",
      "Across Vent, rows 2, 4, 6…",
      "Clear of openings, rows 1, 3, 5…",
      "Floor to top",
    ]
  })
}

test "rectangles are listed by size, and shaped pieces one by one" with test_tabs {
  play(() => {
    job = tiled_job()
    _ = add_opening(job)
    _ = add_pipe(job, Pipe { ..outlet, x: 1_400, y: 750 })
    _ = add_pipe(job, Pipe { ..outlet, kind: :cold, x: 700, y: 1_100 })
    _ = add_pipe(job, Pipe { ..outlet, kind: :waste, y: 1_100 })
    tab = job.open_as(job.tom)
    expect tab.texts(css(".cut-list tbody tr")) == [
      "Whole tile 300 300 9",
      "Cut piece 292 300 1",
      "Cut piece 300 291 2",
      "Cut piece 285 300 3",
      "Cut piece 285 291 1",
      "Cut piece 300 200 1",
      "Cut piece 300 197 1",
      "Cut piece 14 300 1",
    ]

    expect tab.texts(css(".shape-list tbody tr")) == [
      "Row 2, piece 3 300 300 286 × 103 at 14, 197",
      "Row 2, piece 5 300 300 8 × 103 at 0, 197",
      "Row 4, piece 3 300 291 286 × 91 at 14, 0",
      "Row 4, piece 5 300 291 8 × 91 at 0, 0",
    ]

    expect tab.texts(css(".drill-list tbody tr")) == [
      "Hot water Row 3, piece 4 30 180 144",
      "Cold water Row 4, piece 3 30 94 191",
      "Waste Row 4, piece 4 30 141 100",
    ]

    tab.click("Upstairs")
    expect tab.texts(css(".order-list tbody tr")) == ["300 × 300 mm 9 14 26"]
  })
}

test "the drawing leaves out what's cut away, and shades only a piece's thin leg" with test_tabs {
  play(() => {
    job = tiled_job()
    _ = add_opening(job)
    tab = job.open_as(job.tom)
    expect tab.attribute(css(".drawing .tiles.thin"), "d")
      == "M606 -500h14v-103h-14zM606 -606h14v-300h-14zM606 -909h14v-91h-14z"

    cuts = tab.attribute(css(".drawing .tiles.cut"), "d") else ""
    expect cuts.contains("M606 -303h300v-300h-300zM620 -500h286v-103h-286z")
    expect cuts.contains("M1220 -606h292v-300h-292z") and not cuts.contains("M909 -606")
  })
}

test "a door that takes a wall's sliver leaves it all clear, and is measured" with test_tabs {
  play(() => {
    job = tiled_job()
    _ = job.hana.send(job.resizing(1_830))
    tab = job.open_as(job.tom)
    expect tab.texts(css(".flags p")) == ["12 mm sliver at the right end"]
    _ = add_opening(job, Opening { kind: :door, x: 1_100, y: 0, width: 730, height: 1_200 })
    expect becomes_true(15s, () => tab.is_visible("All clear"))
    expect tab.texts(css(".cut-list tbody tr")) == [
      "Whole tile 300 300 9",
      "Cut piece 300 291 3",
      "Cut piece 191 300 3",
      "Cut piece 191 291 1",
    ]

    expect tab.count(css(".shape-list")) == 0
    expect tab.texts(css(".sums dt")) == ["Across Door", "Floor to top"]
    expect tab.texts(css(".chain.across text")) == ["3 × 300", "191", "730"]
  })
}

test "the measurements of two narrow cuts beside a door don't cover each other" with test_tabs {
  play(() => {
    job = tiled_job()
    _ = job.hana.send(job.resizing(1_830))
    _ = add_opening(job, Opening { kind: :door, x: 1_400, y: 0, width: 400, height: 1_100 })
    tab = job.open_as(job.tom)
    tab.resize(each(1_280, 390), 800)
    expect tab.texts(css(".chain.across text")) == ["4 × 300", "188", "400", "15", "12"]
    (labels, drawing) =
      (tab.bounding_boxes(css(".chain.across text")), tab.bounding_box(css(".drawing")))
    for i in 1..labels.size { expect labels[i - 1].x + labels[i - 1].width < labels[i].x }
    expect labels[4].x + labels[4].width < drawing.x + drawing.width
  })
}

test "the longest list of shaped pieces is all on the page" with test_tabs {
  set_time_limit(2m)
  play(() => {
    job = tiled_job(Grid { tile_width: 1_000, tile_height: 50, joint: 0 })
    was = Measurements { name: "Basin wall", area: usual_area }
    largest = Measurements { ..was, area: Area { width: 10_000, height: 10_000 } }
    _ = job.hana.send(Server.walls.measure(job.wall, Edit.of(was, largest)))
    for i in 0..10 {
      _ = add_opening(job, Opening { ..vent, x: 1_000 * i + 400, y: 0, height: 10_000 })
    }

    expect job.open_as(job.tom).count(css(".shape-list tbody tr")) == 2_000
  })
}

// ## Flags and suggestions

test "a sliver beside a window is flagged and pinned, and the suggestion clears it" with test_tabs {
  play(() => {
    job = tiled_job()
    _ = add_opening(job)
    tab = job.open_as(job.tom)
    expect tab.texts(css(".flags p")) == ["14 mm sliver at the left of Window"]
    expect tab.attribute(css(".pin"), "transform") == "translate(620 -750)"
    expect tab.texts(css(".advice p")) == ["Shift the grid 61 mm right. That clears every flag."]
    tab.click("Shift 61 mm right")
    expect tab.is_visible("All clear") and job.saved().plan.grid == Grid { ..square, start_x: 61 }
  })
}

test "slivers below and above a window get a vertical suggestion, and no other" with test_tabs {
  play(() => {
    job = tiled_job()
    _ = add_opening(job, Opening { ..window, label: "Skylight", x: 700, y: 320, height: 560 })
    tab = job.open_as(job.pat)
    expect tab.texts(css(".flags p"))
      == ["17 mm sliver below Skylight", "26 mm sliver above Skylight"]
    expect tab.attribute(css(".pin", text: "2"), "transform") == "translate(1000 -880)"
    expect tab.texts(css(".advice p")) == ["Shift the grid 53 mm up. That clears every flag."]
  })
}

test "a pin is on what's left of its sliver, and not in a door" with test_tabs {
  play(() => {
    job = tiled_job()
    _ = job.hana.send(job.resizing(1_830))
    _ = add_opening(job, Opening { kind: :door, x: 1_100, y: 0, width: 730, height: 1_100 })
    tab = job.open_as(job.tom)
    expect tab.texts(css(".flags p")) == ["12 mm sliver at the right end"]
    expect tab.attribute(css(".pin"), "transform") == "translate(1818 -1149)"
  })
}

test "an outlet that's too near a window is flagged, and the plumber nudges it clear"
    with test_tabs {
  play(() => {
    job = tiled_job()
    _ = add_opening(job, Opening { ..window, x: 700 })
    id = add_pipe(job, Pipe { ..outlet, y: 485 })
    tab = job.open_as(job.pat)
    expect tab.texts(css(".flags p")) == ["Hot water is 0 mm from Window"]
    expect tab.count(css(".advice")) == 0 and tab.count(css(".alarm[cx='1050'][cy='-485']")) == 1

    tab.click("Edit Hot water")
    tab.type("Center from floor", "560")
    expect tab.texts(css(".flags p")) == ["Hot water overlaps Window"]
    expect tab.texts(css(".drill-list tbody tr")) == ["Hot water In an opening 30"]
    tab.type("Center from floor", "475")
    expect tab.texts(css(".flags p")) == ["Hot water is 10 mm from Window"]
    tab.click("Try it 10 mm down")
    tab.click("Save")
    expect job.saved().plan.pipes.get(id) == outlet and tab.is_visible("All clear")
  })
}

test "an outlet between two windows is flagged for the first, and nudged clear of both"
    with test_tabs {
  play(() => {
    job = tiled_job()
    east = Opening { kind: :window, label: "East", x: 780, y: 400, width: 400, height: 400 }
    _ = add_opening(job, east)
    _ = add_opening(job, Opening { ..east, label: "West", x: 380, width: 360 })
    _ = add_pipe(job, Pipe { kind: :cold, x: 760, y: 450, diameter: 20 })
    tab = job.open_as(job.pat)
    expect tab.texts(css(".flags p")) == [
      "40 mm sliver at the left of East",
      "29 mm sliver at the right of East",
      "40 mm sliver at the right of West",
      "Cold water is 10 mm from East",
    ]
    expect tab.texts(css(".nudge")) == ["Moving it 80 mm down would clear it. Try it"]
  })
}

test "the next best shift is previewed and taken like any other, and then none is offered"
    with test_tabs {
  play(() => {
    job = tiled_job()
    was = Measurements { name: "Basin wall", area: usual_area }
    larger = Measurements { ..was, area: Area { width: 1_830, height: 2_400 } }
    _ = job.hana.send(Server.walls.measure(job.wall, Edit.of(was, larger)))
    _ = add_opening(job, Opening { kind: :door, x: 30, y: 0, width: 760, height: 2_000 })
    tab = job.open_as(job.tom)
    expect tab.texts(css(".flags p"))
      == ["12 mm sliver at the right end", "30 mm sliver at the left of Door"]

    none_clears: Text =
      "No sideways shift clears all the flags on left and right edges. Try another size of tile."
    expect tab.texts(css(".advice:not(.stack), .suggestion"))
      == [none_clears, "The next best is 38 mm left. That leaves 1 flag."]

    tab.click("Preview the sideways shift")
    expect tab.texts(css(".flags p")) == ["30 mm sliver at the left of Door"]
    expect tab.is_visible("Preview, not saved") and job.saved().plan.grid == square

    tab.click("Shift 38 mm left")
    expect job.saved().plan.grid == Grid { ..square, start_x: -38 }
    expect tab.texts(css(".flags p")) == ["30 mm sliver at the left of Door"]
    expect tab.texts(css(".advice")) == [none_clears]
    expect job.tom.send(Server.grids.take_suggestion(Seen.of(job.saved()), :sideways)) fails e
      and e.message == "No shift would clear those flags."
  })
}

test "a bare wall gets a next best too, which counts its own direction's flags apart"
    with test_tabs {
  play(() => {
    job = tiled_job()
    _ = job.hana.send(job.resizing(1_830))
    for x in 300..=540 by 60 {
      _ = add_pipe(job, Pipe { ..outlet, label: "At {x}", x, y: 450 })
    }

    tab = job.open_as(job.hana)
    expect tab.texts(css(".suggestion")) == ["The next best is 38 mm left. That leaves 1 flag."]
    tab.click("Preview the sideways shift")
    expect tab.texts(css(".flags p")) == ["At 540 is 10 mm from a tile's side"]

    _ = add_pipe(job, Pipe { ..outlet, y: 600 })
    expect job.open_as(job.pat).texts(css(".suggestion"))[0]
      == "The next best is 38 mm left. That leaves 1 flag on left and right edges, and 1 other."
  })
}
