import test_tabs { css }
import server/scenarios { becomes_true, kill, start, wait }
import ../share/fitting { Fitting }
import ../share/grid { Margin }
import ../share/hole { Diameter, Position }
import ../share/pipe { Pipe }
import ../share/testing/samples { cold_feed, shelf, square }
import ./crew
import ./testing/job {
  add_fitting, add_pipe, add_wall, flagged_job, new_job, setting, starting, tiled_job,
}
import ./testing/page { drag, entries }
import ./testing/people { hired, seen_place }
import ./testing/scene { play }
import ./walls

with scenarios

test "the tiler sets a grid, and everyone sees how it adds up" with test_tabs {
  play(() => {
    job = new_job()
    tab = job.open_as(job.tom)
    tab.click("Set the grid")
    tab.type("Tile width", "400")
    tab.type("Tile height", "250")
    tab.type("Joint", "2")
    tab.type("Start from left", "100")
    tab.click("Save grid")

    sums: List<Text> = [
      "4 × 400 tiles + 98 cut + 92 cut + 5 × 2 joints = 1800 mm",
      "4 × 250 tiles + 192 cut + 4 × 2 joints = 1200 mm",
    ]
    expect tab.texts(css(".sums dd")) == sums
    expect tab.texts(css(".facts dd")) == [
      "400 × 250 mm",
      "2 mm",
      "Stacked",
      "100 across, 0 up",
      "50 mm",
      "20 mm",
    ]
    expect job.open_as(job.hana).texts(css(".sums dd")) == sums
  })
}

test "what's typed shows at once, and Cancel takes it back" with test_tabs {
  play(() => {
    job = tiled_job()
    tab = job.open_as(job.tom)
    across = css(".sums div:first-child dd")
    tab.click("Change the grid")
    tab.click("Center a tile")
    expect tab.has_text(across, "5 × 300 tiles + 2 × 141 cuts + 6 × 3 joints")
    tab.click("Center a joint")
    expect tab.has_text(across, "4 × 300 tiles + 292 cut + 293 cut + 5 × 3 joints")
    tab.type("Pattern", "brick")
    expect tab.texts(css(".sums dt")) == ["Rows 1, 3, 5…", "Rows 2, 4, 6…", "Floor to top"]

    tab.click("Cancel")
    expect tab.has_text(across, "5 × 300 tiles + 285 cut + 5 × 3 joints")
    expect job.saved().plan.grid == square
  })
}

test "the next wall's grid starts from the same tiles and the same rows" with test_tabs {
  play(() => {
    job = tiled_job(Grid { ..square, tile_width: 600, start_x: 40, start_y: 120 })
    next = add_wall(job.hana, job.bathroom, "Door wall")
    tab = job.tom.open_tab("/bathrooms/{job.bathroom}/walls/{next}")
    tab.click("Set the grid")
    tab.click("Save grid")
    expect job.tom.send(Server.walls.list(job.bathroom))[1].plan.grid
      == Grid { ..square, tile_width: 600, start_y: 120 }
  })
}

test "only the tiler sets the grid" with test_tabs {
  play(() => {
    job = tiled_job()
    person = each(job.hana, job.pat)
    tab = job.open_as(person)
    tab.click("Grid")
    expect tab.is_visible("300 × 300 mm") and not tab.is_visible("Change the grid")
    expect person.send(setting(job, Grid { ..square, start_x: 10 })) fails e
      and e.message == "Only the tiler can do that."
  })
}

test "the drawing has each tile and cut piece where it falls" with test_tabs {
  play(() => {
    // Two rows of 600 and 590 mm. The upper one is moved along by half of 1,010 mm.
    job = tiled_job(Grid { tile_width: 1_000, tile_height: 600, joint: 10, pattern: :brick })
    tab = job.open_as(job.pat)
    expect tab.attribute(css(".drawing .tiles.whole"), "d") == "M0 0h1000v-600h-1000z"
    expect tab.attribute(css(".drawing .tiles.cut"), "d")
      == "M1010 0h790v-600h-790z"
        + "M0 -610h495v-590h-495z"
        + "M505 -610h1000v-590h-1000z"
        + "M1515 -610h285v-590h-285z"
    expect tab.texts(css(".chain.across text")) == ["1 × 1000", "790", "495", "1 × 1000", "285"]
    expect tab.texts(css(".chain.up text")) == ["1 × 600", "590"]
  })
}

test "the zoom buttons don't cover a measurement" with test_tabs {
  set_time_limit(2m)
  play(() => {
    job = tiled_job()
    _ = job.hana.send(job.resizing(each(1_800, 1_830, 4_000)))
    tab = job.open_as(job.tom)
    for (width, height) in [(1_280, 800), (1_024, 768), (390, 800)] {
      tab.resize(width, height)
      buttons = tab.bounding_boxes(css(".board button"))
      expect buttons.size == 3
      for measurement in tab.bounding_boxes(css(".chain text")) {
        expect not buttons.any(button => button.overlaps(measurement))
      }
    }
  })
}

test "the tiler drags the tiles while the grid's form is open" with test_tabs {
  play(() => {
    job = tiled_job()
    tab = job.open_as(job.tom)
    tab.click("Change the grid")
    drag(tab, (900, 600), (1_000, 550))
    expect tab.attribute(css(".start-mark"), "transform") == "translate(100 50)"
    tab.click("Save grid")
    expect job.saved().plan.grid == Grid { ..square, start_x: 100, start_y: -50 }
  })
}

// ## Flags and suggestions

test "slivers and holes near an edge are listed, drawn and counted" with test_tabs {
  play(() => {
    // Tiles begin at 20, 323, 626 and 929 across, and at 0, 303 and 606 up.
    job = tiled_job(Grid { ..square, start_x: 20 })
    _ = add_pipe(job, Pipe { ..cold_feed, x: 340 })
    _ = add_pipe(job, Pipe { ..cold_feed, kind: :hot, y: 600 })
    _ = add_fitting(job, Fitting { ..shelf, x: 900 })
    tab = job.open_as(each(job.hana, job.pat, job.tom))
    expect tab.texts(css(".flags p")) == [
      "17 mm sliver at the left end",
      "Cold water is 7 mm from a tile's side",
      "Shelf, left screw is 8 mm from a tile's side",
      "Hot water breaks through a tile's top or bottom",
    ]

    expect tab.attribute(css(".drawing .tiles.thin"), "d")
      == "M0 0h17v-300h-17zM0 -303h17v-300h-17zM0 -606h17v-300h-17zM0 -909h17v-291h-17z"
    expect ["1", "2", "3", "4"].map(
      pin => tab.attribute(css(".pin", text: pin), "transform") else ""
    ) == ["translate(17 -150)", "translate(340 -450)", "translate(940 -765)", "translate(450 -600)"]

    _ = add_wall(job.hana, job.bathroom, "Door wall")
    tab.click("Upstairs")
    expect tab.texts(css(".walls .badge")) == ["4 flags", "No grid yet"]
  })
}

test "a sliver's flag says which end and which rows it's in" with test_tabs {
  play(() => {
    job = tiled_job(Grid { ..square, pattern: :brick, start_x: 110, start_y: 13 })
    tab = job.open_as(job.tom)
    expect tab.texts(css(".flags p"))
      == ["24 mm sliver at the right end of rows 1, 3, 5…", "10 mm sliver along the floor"]
    expect tab.attribute(css(".pin", text: "1"), "transform") == "translate(1776 -5)"
  })
}

test "in a brick pattern, pins and holes are placed by their own row's joints" with test_tabs {
  play(() => {
    // The second row is from 273 to 573 up, and its tiles begin at 18 and 321.
    job = tiled_job(Grid { ..square, pattern: :brick, start_x: 170, start_y: -30 })
    _ = add_pipe(job, Pipe { ..cold_feed, x: 340 })
    tab = job.open_as(job.tom)
    expect tab.texts(css(".flags p")) == [
      "15 mm sliver at the left end of rows 2, 4, 6…",
      "Cold water is 9 mm from a tile's side",
      "18 mm sliver along the top",
    ]
    expect tab.attribute(css(".pin", text: "1"), "transform") == "translate(15 -423)"
    expect tab.attribute(css(".pin", text: "3"), "transform") == "translate(600 -1182)"
    expect tab.count(css(".alarm")) == 1 and tab.count(css(".alarm[cx='340'][cy='-450']")) == 1
    expect tab.texts(css(".drill-list tbody tr")) == ["Cold water Row 2, piece 3 20 19 177"]
  })
}

test "anyone can preview the suggested shift, and only the tiler can take it" with test_tabs {
  play(() => {
    job = flagged_job()
    hana = job.open_as(job.hana)
    expect hana.texts(css(".suggestion")) == ["Shift the grid 13 mm left. That clears every flag."]
    expect not hana.is_visible("Shift 13 mm left")
    hana.click("Preview the sideways shift")
    expect hana.is_visible("All clear") and hana.is_visible("Preview, not saved")
    expect hana.texts(css(".chain.across text")) == ["287", "4 × 300", "298"]
    hana.click("Preview the sideways shift")
    expect hana.is_visible("1 flag") and job.saved().plan.grid == square

    taking = Server.grids.take_suggestion(Seen.of(job.saved()), :sideways)
    expect each(job.hana, job.pat).send(taking) fails e and e.kind is :forbidden
    job.open_as(job.tom).click("Shift 13 mm left")
    expect job.saved().plan.grid == Grid { ..square, start_x: -13 }
    expect becomes_true(15s, () => hana.is_visible("All clear")) and hana.count(css(".advice")) == 0
  })
}

test "a flag that no sideways shift can clear gets a suggestion of its own" with test_tabs {
  play(() => {
    job = flagged_job()
    _ = add_pipe(job, Pipe { ..cold_feed, kind: :hot, y: 580 })

    // Going up by 7 would clear that hole, but would bring a sliver along the floor.
    tab = job.open_as(job.tom)
    expect tab.texts(css(".suggestion")) == [
      "Shift the grid 13 mm left. That clears all the flags on left and right edges, and leaves 1 other.",
      "Shift the grid 53 mm up. That clears all the flags on top and bottom edges, and leaves 1 other.",
    ]

    tab.click("Shift 13 mm left")
    wait(1s)
    tab.click("Shift 53 mm up")
    expect tab.is_visible("All clear")
  })
}

test "the page says so if no shift will do" with test_tabs {
  play(() => {
    job = tiled_job()
    _ = add_pipe(job, Pipe { ..cold_feed, x: 25 })
    expect job.open_as(job.tom).has_text(css(".advice"), "No sideways shift clears")
    expect job.tom.send(Server.grids.take_suggestion(Seen.of(job.saved()), :sideways)) fails e
      and e.message == "No shift would clear those flags."
  })
}

test "moving a hole is only advised on a wall that has one" with test_tabs {
  play(() => {
    // The wall is narrower than the thinnest piece, wherever the tiles fall.
    job = tiled_job(Grid { ..square, thinnest_piece: 200 })
    _ = job.hana.send(job.resizing(150))
    hook = Fitting { kind: :hook, x: 50, y: 450, width: 50, height: 50, screws: :glued }
    _ = add_fitting(job, hook)
    none_clears = "No sideways shift clears all the flags on left and right edges."
    advice = css("p.advice")
    expect job.open_as(job.tom).texts(advice) == ["{none_clears} Try another size of tile."]

    if each(true, false) {
      _ = add_pipe(job, Pipe { ..cold_feed, x: 75 })
    } else {
      _ = add_fitting(job, Fitting { ..hook, screws: :one })
    }

    expect job.open_as(job.tom).texts(advice)
      == ["{none_clears} Try moving a hole, or another size of tile."]
  })
}

test "no nudge is offered for a grid that's only being previewed" with test_tabs {
  play(() => {
    job = flagged_job()
    _ = add_pipe(job, Pipe { ..cold_feed, kind: :hot, y: 580 })
    tab = job.open_as(job.pat)
    expect tab.count(css(".nudge")) == 2
    tab.click("Preview the sideways shift")
    expect tab.count(css(".flags li")) == 1 and tab.count(css(".nudge")) == 0
  })
}

test "a preview that ended with the tiler's shift doesn't come back to hide a new flag"
    with test_tabs {
  play(() => {
    job = flagged_job()
    hana = job.open_as(job.hana)
    hana.click("Preview the sideways shift")
    job.tom.send(Server.grids.take_suggestion(Seen.of(job.saved()), :sideways))
    expect becomes_true(15s, () => not hana.is_visible("Preview, not saved"))

    // A tile now begins at 593.
    _ = add_pipe(job, Pipe { ..cold_feed, kind: :hot, x: 615 })
    expect becomes_true(15s, () => hana.count(css(".drawing .pipe")) == 2)
    expect hana.texts(css(".flags p")) == ["Hot water is 12 mm from a tile's side"]
  })
}

test "a shift that's previewed under the grid's form is in it, and is saved or canceled with it"
    with test_tabs {
  play(() => {
    job = tiled_job()
    _ = job.hana.send(job.resizing(1_830))
    tab = job.open_as(job.tom)
    tab.click("Change the grid")
    tab.click("Preview the sideways shift")
    expect tab.is_visible("All clear") and tab.value("Start from left") == "-38"

    is_saved = each(true, false)
    tab.click(if is_saved { "Save grid" } else { "Cancel" })
    tab.reload()
    if is_saved {
      expect tab.is_visible("All clear")
      expect tab.texts(css(".chain.across text")) == ["262", "5 × 300", "50"]
    } else {
      expect tab.texts(css(".flags p")) == ["12 mm sliver at the right end"]
      expect job.saved().plan.grid == square
    }
  })
}

test "a preview under the grid's form can still be put back or taken, which leaves no change"
    with test_tabs {
  play(() => {
    job = flagged_job()
    tab = job.open_as(job.tom)
    tab.click("Change the grid")
    tab.click("Preview the sideways shift")
    tab.click("Pipes")
    expect tab.is_visible("Save or cancel your other change first.")

    (button, start_x) = each(("Preview the sideways shift", 0), ("Shift 13 mm left", -13))
    tab.click(button)
    expect tab.value("Start from left") == "{start_x}" and not tab.is_visible("Preview, not saved")
    expect job.saved().plan.place_of(:grid)?.x == start_x
    tab.click("Pipes")
    expect tab.count(css(".panels form")) == 0
  })
}

// ## Holes that are near each other

// Its one screw is 25 mm to the right of `x`, and 450 up.
fn hook_at(x: Position) -> Fitting {
  Fitting { kind: :hook, x, y: 425, width: 50, height: 50, screws: :one }
}

test "a screw through an outlet is saved, both are flagged, and either can be nudged clear"
    with test_tabs {
  play(() => {
    job = tiled_job()
    _ = (add_pipe(job, Pipe { ..cold_feed, diameter: 25 }), add_fitting(job, hook_at(425)))
    expect job.open_as(job.tom).count(css(".advice")) == 0

    (person, part) = each((job.pat, "it"), (job.hana, "the fitting"))
    tab = job.open_as(person)
    expect tab.texts(css(".flags p"))
      == ["Cold water overlaps Hook, screw", "Hook, screw overlaps Cold water"]
    expect tab.is_visible("2 flags")
      and tab.count(css(".pin[transform='translate(450 -450)']")) == 2
    expect tab.texts(css(".nudge")) == ["Moving {part} 36 mm left would clear it. Try it"]
    tab.click("Try it 36 mm left")
    tab.click("Save")
    expect job.open_as(job.tom).is_visible("All clear")
  })
}

test "two parts' holes are flagged if they're nearer than the limit, and not if they're just that"
    with test_tabs {
  play(() => {
    (hole_margin, x, fault): (Margin, Position, Str?) =
      each((20, 460, "is 19 mm from"), (20, 461, none), (0, 440, "overlaps"), (0, 441, none))

    job = tiled_job(Grid { ..square, hole_margin })
    _ = (add_pipe(job, Pipe { ..cold_feed, diameter: 25 }), add_fitting(job, hook_at(x)))
    tab = job.open_as(job.tom)
    if fault is some(words) {
      expect tab.texts(css(".flags p"))
        == ["Cold water {words} Hook, screw", "Hook, screw {words} Cold water"]
    } else {
      expect tab.is_visible("All clear")
    }
  })
}

test "two screws of one fitting don't flag each other" with test_tabs {
  play(() => {
    job = tiled_job()
    _ = add_fitting(job, Fitting { ..shelf, x: 400, y: 425, width: 100, height: 50, inset: 45 })
    expect job.open_as(job.hana).is_visible("All clear")
  })
}

test "an outlet isn't nudged into the one beside it" with test_tabs {
  play(() => {
    job = tiled_job()
    for x in [251, 301] { _ = add_pipe(job, Pipe { ..cold_feed, kind: :heating, x }) }
    tab = job.open_as(job.pat)
    expect tab.texts(css(".flags p")) == ["Heating pipe breaks through a tile's side"]
    tab.click("Try it 32 mm right")
    tab.click("Save")
    expect job.saved().plan.pipes.values().map(pipe => Int(pipe.x)) == [251, 333]
    expect tab.is_visible("All clear")
  })
}

// ## Starting a wall

test "the tiler is warned of flags, starts the wall, and has no more buttons for its grid"
    with test_tabs {
  play(() => {
    job = flagged_job()
    tab = job.open_as(job.tom)
    tab.click("Mark as started")
    expect tab.has_text(css("dialog"), "It still has 1 flag.")
    tab.click("Start tiling")
    expect tab.is_visible("Started on Mar 1, 2027") and tab.count(css(".flags p")) == 1
    for button in ["Mark as started", "Change the grid", "Shift 13 mm left"] {
      expect not tab.is_visible(button)
    }
  })
}

test "a wall isn't started while the drawing shows a grid that isn't saved" with test_tabs {
  play(() => {
    job = flagged_job()
    tab = job.open_as(job.tom)
    tab.click("Preview the sideways shift")
    tab.click("Mark as started")
    expect tab.has_text(css(".toasts"), "isn't saved") and not tab.is_visible("Start tiling")
  })
}

test "a wall isn't started while its form has a joint that can't be drawn" with test_tabs {
  play(() => {
    job = tiled_job()
    tab = job.open_as(job.tom)
    tab.click("Change the grid")
    tab.type("Joint", "3.5")
    tab.click("Mark as started")
    expect not tab.is_visible("Start tiling")
  })
}

test "nothing shifts a started wall's grid, even after a restart or for a new tiler" {
  play(() => {
    job = flagged_job()
    job.tom.send(starting(job))
    kill()
    start([])
    job.hana.send(Server.crew.dismiss(job.bathroom, seen_place(job.hana, job.bathroom, :tiler)))
    tiler = hired(job.hana, job.bathroom, "Tess", :tiler)

    fixed = "Tiling has started on Basin wall, so its grid is fixed."
    seen = Seen.of(job.saved())
    expect tiler.send(setting(job, Grid { ..square, start_x: 1 })) fails e and e.message == fixed
    expect tiler.send(Server.grids.take_suggestion(seen, :sideways)) fails e and e.message == fixed
    expect tiler.send(starting(job)) fails e and e.message == fixed
    expect job.hana.send(job.resizing(1_801)) fails e
      and e.message.contains("size can't be changed")
    expect job.hana.send(Server.walls.remove(seen)) fails e
      and e.message.contains("can't be removed")
    expect job.saved() == seen.value
  })
}

test "outlets and fittings can still be placed on a started wall" {
  play(() => {
    job = tiled_job()
    job.tom.send(starting(job))
    _ = (add_pipe(job), add_fitting(job))
    expect job.saved().plan.holes().size == 3
  })
}

test "only the tiler starts a wall, and only one that has a grid" with test_tabs {
  play(() => {
    job = new_job()
    expect not job.open_as(job.tom).is_visible("Mark as started")
    expect job.tom.send(starting(job)) fails e
      and e.message == "Set the grid before you start this wall."
    _ = job.tom.send(setting(job, square))
    person = each(job.hana, job.pat)
    expect not job.open_as(person).is_visible("Mark as started")
    expect person.send(starting(job)) fails e and e.kind is :forbidden
  })
}

test "on a started wall, everyone sees how to move an outlet clear, and the plumber does it"
    with test_tabs {
  play(() => {
    job = tiled_job()
    id = add_pipe(job, Pipe { ..cold_feed, x: 320, y: 580 })
    job.tom.send(starting(job))
    expect job.open_as(job.hana).texts(css(".nudge"))
      == ["Moving it 13 mm right and 7 mm down would clear it."]

    tab = job.open_as(job.pat)
    tab.click("Try it 13 mm right and 7 mm down")
    tab.click("Save")
    expect job.saved().plan.pipes.get(id) == Pipe { ..cold_feed, x: 333, y: 573 }
    expect tab.is_visible("All clear")
  })
}

// ## Cutting and buying

test "the pieces and the holes are listed for cutting and drilling" with test_tabs {
  play(() => {
    // Across: 97, five tiles from 100, and 185. Up: 57, three tiles from 60, and 231.
    job = tiled_job(Grid { ..square, start_x: 100, start_y: 60 })
    _ = (add_pipe(job), add_pipe(job, Pipe { ..cold_feed, kind: :hot, x: 401 }))
    _ = add_fitting(job, Fitting { ..shelf, x: 10 })
    tab = job.open_as(job.tom)
    expect tab.texts(css(".cut-list tbody tr")) == [
      "Whole tile 300 300 15",
      "Cut piece 300 231 5",
      "Cut piece 185 300 3",
      "Cut piece 185 231 1",
      "Cut piece 97 300 3",
      "Cut piece 97 231 1",
      "Cut piece 300 57 5",
      "Cut piece 185 57 1",
      "Cut piece 97 57 1",
    ]

    expect tab.texts(css(".drill-list tbody tr")) == [
      "Cold water Row 3, piece 3 20 47 87",
      "Hot water Row 3, piece 2 20 301 87",
      "Hot water Row 3, piece 3 20 -2 87",
      "Shelf, left screw Row 4, piece 1 6 50 99",
      "Shelf, right screw Row 4, piece 3 6 67 99",
    ]
  })
}

test "a hole across a joint is marked out on each piece that it cuts into" with test_tabs {
  play(() => {
    (x, y, diameter, expected): (Position, Position, Diameter, List<Text>) = each(
      (301, 150, 110, ["Waste Row 1, piece 1 110 301 150", "Waste Row 1, piece 2 110 -2 150"]),
      (900, 150, 110, ["Waste Row 1, piece 3 110 294 150", "Waste Row 1, piece 4 110 -9 150"]),
      // This one just touches the next piece, and the last one's circle misses the fourth corner.
      (1_460, 150, 110, ["Waste Row 1, piece 5 110 248 150"]),
      (
        285,
        285,
        46,
        [
          "Waste Row 1, piece 1 46 285 285",
          "Waste Row 1, piece 2 46 -18 285",
          "Waste Row 2, piece 1 46 285 -18",
        ],
      ),
    )

    job = tiled_job()
    _ = add_pipe(job, Pipe { kind: :waste, x, y, diameter })
    tab = job.open_as(job.tom)
    expect tab.texts(css(".drill-list tbody tr")) == expected
    expect tab.has_text(css(".drill-list"), "A negative number means")
  })
}

test "a new outlet has its kind's size, and is marked out before it's saved" with test_tabs {
  play(() => {
    job = tiled_job()
    tab = job.open_as(job.pat)
    tab.click("Add an outlet")
    expect entries(tab) == ["cold", "", "900", "600", "25"]
    tab.type("Kind", "shower")
    expect entries(tab) == ["shower", "", "900", "600", "30"]
    expect tab.texts(css(".drill-list tbody tr")) == [
      "Shower outlet Row 2, piece 3 30 294 297",
      "Shower outlet Row 2, piece 4 30 -9 297",
      "Shower outlet Row 3, piece 3 30 294 -6",
      "Shower outlet Row 3, piece 4 30 -9 -6",
    ]
    expect job.saved().plan.pipes.is_empty()
  })
}

test "a screw that cuts no piece is listed once, as in a joint" with test_tabs {
  play(() => {
    job = tiled_job(Grid { ..square, joint: 10 })
    _ = add_fitting(job, Fitting { ..hook_at(280), y: 125 })
    expect job.open_as(job.tom).texts(css(".drill-list tbody tr")) == ["Hook, screw In a joint 6"]
  })
}

test "the tiles to buy are added up by size, whichever way they're laid" with test_tabs {
  play(() => {
    // The first wall has 6 whole and 6 cut, and the second has 5 and 7.
    job = tiled_job(Grid { ..square, tile_width: 600 })
    for grid in [Grid { ..square, tile_height: 600 }, square] {
      wall = add_wall(job.hana, job.bathroom)
      _ = job.tom.send(Server.grids.set(wall, Edit.of(none, some(grid))))
    }

    _ = add_wall(job.hana, job.bathroom)
    tab = job.hana.open_tab("/bathrooms/{job.bathroom}")
    expect tab.texts(css(".order-list tbody tr"))
      == ["600 × 300 mm 11 13 27", "300 × 300 mm 15 9 27"]
    expect tab.has_text(css(".order-list"), "It leaves out 1 wall with no grid yet.")
  })
}
