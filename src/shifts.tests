// Offering a shift on the page, previewing it and taking it. share/shifts.tests checks how it's
// found.
import calls { Edit, Seen }
import test_tabs { css }
import server/scenarios { becomes_true, wait }
import ../share/axis { Axis }
import ../share/fitting { Fitting }
import ../share/flags
import ../share/grid { Grid }
import ../share/hole { Position }
import ../share/opening { Opening }
import ../share/pipe { Pipe }
import ../share/plan { Area }
import ../share/testing/samples { cold_feed, hot_feed, square, usual_area, window }
import ./grids
import ./testing/job { add_fitting, add_opening, add_pipe, flagged_job, tiled_job }
import ./testing/page { click_if_shown, entries }
import ./testing/scene { play }
import ./walls { Measurements }

with scenarios

test "anyone can preview the suggested shift, and only the tiler can take it" with test_tabs {
  play(() => {
    job = flagged_job()
    hana = job.open_as(job.hana)
    expect hana.texts(css(".suggestion")) == ["Shift the grid 13 mm left. That clears every flag."]
    expect not hana.is_visible("Shift 13 mm left")
    hana.click("Preview the sideways shift")
    expect hana.is_visible("All clear") and hana.is_visible("Preview, not saved")
    expect hana.texts(css(".chain.across text")) == ["287", "4 × 300", "298"]
    hana.click("Preview the sideways shift")
    expect hana.is_visible("1 flag") and job.saved().plan.grid == square

    taking = Server.grids.take_suggestion(Seen.of(job.saved()), :sideways)
    expect each(job.hana, job.pat).send(taking) fails e and e.kind is :forbidden
    job.open_as(job.tom).click("Shift 13 mm left")
    expect job.saved().plan.grid == Grid { ..square, start_x: -13 }
    expect becomes_true(15s, () => hana.is_visible("All clear")) and hana.count(css(".advice")) == 0
  })
}

test "a flag that no sideways shift can clear gets a suggestion of its own" with test_tabs {
  play(() => {
    job = flagged_job()
    _ = add_pipe(job, Pipe { ..cold_feed, kind: :hot, y: 580 })

    // Going up by 7 would clear that hole, but would bring a sliver along the floor.
    tab = job.open_as(job.tom)
    expect tab.texts(css(".suggestion")) == [
      "Shift the grid 13 mm left. That clears all the flags on left and right edges, and leaves 1 other.",
      "Shift the grid 53 mm up. That clears all the flags on top and bottom edges, and leaves 1 other.",
    ]

    tab.click("Shift 13 mm left")
    wait(1s)
    tab.click("Shift 53 mm up")
    expect tab.is_visible("All clear")
  })
}

test "a sliver beside a window is flagged and pinned, and the suggestion clears it" with test_tabs {
  play(() => {
    job = tiled_job()
    _ = add_opening(job)
    tab = job.open_as(job.tom)
    expect tab.texts(css(".flags p")) == ["14 mm sliver at the left of Window"]
    expect tab.attribute(css(".pin"), "transform") == "translate(620 -750)"
    expect tab.texts(css(".advice p")) == ["Shift the grid 61 mm right. That clears every flag."]
    tab.click("Shift 61 mm right")
    expect tab.is_visible("All clear") and job.saved().plan.grid == Grid { ..square, start_x: 61 }
  })
}

test "slivers below and above a window get a vertical suggestion, and no other" with test_tabs {
  play(() => {
    job = tiled_job()
    _ = add_opening(job, Opening { ..window, label: "Skylight", x: 700, y: 320, height: 560 })
    tab = job.open_as(job.pat)
    expect tab.texts(css(".flags p"))
      == ["17 mm sliver below Skylight", "26 mm sliver above Skylight"]
    expect tab.attribute(css(".pin", text: "2"), "transform") == "translate(1000 -880)"
    expect tab.texts(css(".advice p")) == ["Shift the grid 53 mm up. That clears every flag."]
  })
}

// ## If no shift clears the flags

test "the page says so if no shift will do" with test_tabs {
  play(() => {
    job = tiled_job()
    _ = add_pipe(job, Pipe { ..cold_feed, x: 25 })
    expect job.open_as(job.tom).has_text(css(".advice"), "No sideways shift clears")
    expect job.tom.send(Server.grids.take_suggestion(Seen.of(job.saved()), :sideways)) fails e
      and e.message == "No shift would clear those flags."
  })
}

test "moving a hole is only advised on a wall that has one" with test_tabs {
  play(() => {
    // The wall is narrower than the thinnest piece, wherever the tiles fall.
    job = tiled_job(Grid { ..square, thinnest_piece: 200 })
    _ = job.hana.send(job.resizing(150))
    hook = Fitting { kind: :hook, x: 50, y: 450, width: 50, height: 50, screws: :glued }
    _ = add_fitting(job, hook)
    none_clears = "No sideways shift clears all the flags on left and right edges."
    advice = css("p.advice")
    expect job.open_as(job.tom).texts(advice) == ["{none_clears} Try another size of tile."]

    if each(true, false) {
      _ = add_pipe(job, Pipe { ..cold_feed, x: 75 })
    } else {
      _ = add_fitting(job, Fitting { ..hook, screws: :one })
    }

    expect job.open_as(job.tom).texts(advice)
      == ["{none_clears} Try moving a hole, or another size of tile."]
  })
}

test "the next best shift is previewed and taken like any other, and then none is offered"
    with test_tabs {
  play(() => {
    job = tiled_job()
    was = Measurements { name: "Basin wall", area: usual_area }
    larger = Measurements { ..was, area: Area { width: 1_830, height: 2_400 } }
    _ = job.hana.send(Server.walls.measure(job.wall, Edit.of(was, larger)))
    _ = add_opening(job, Opening { kind: :door, x: 30, y: 0, width: 760, height: 2_000 })
    tab = job.open_as(job.tom)
    expect tab.texts(css(".flags p"))
      == ["12 mm sliver at the right end", "30 mm sliver at the left of Door"]

    none_clears: Text =
      "No sideways shift clears all the flags on left and right edges. Try another size of tile."
    expect tab.texts(css(".advice:not(.stack), .suggestion"))
      == [none_clears, "The next best is 38 mm left. That leaves 1 flag."]

    tab.click("Preview the sideways shift")
    expect tab.texts(css(".flags p")) == ["30 mm sliver at the left of Door"]
    expect tab.is_visible("Preview, not saved") and job.saved().plan.grid == square

    tab.click("Shift 38 mm left")
    expect job.saved().plan.grid == Grid { ..square, start_x: -38 }
    expect tab.texts(css(".flags p")) == ["30 mm sliver at the left of Door"]
    expect tab.texts(css(".advice")) == [none_clears]
    expect job.tom.send(Server.grids.take_suggestion(Seen.of(job.saved()), :sideways)) fails e
      and e.message == "No shift would clear those flags."
  })
}

test "a bare wall gets a next best too, which counts its own direction's flags apart"
    with test_tabs {
  play(() => {
    job = tiled_job()
    _ = job.hana.send(job.resizing(1_830))
    for x in 300..=540 by 60 {
      _ = add_pipe(job, Pipe { ..hot_feed, label: "At {x}", x, y: 450 })
    }

    tab = job.open_as(job.hana)
    expect tab.texts(css(".suggestion")) == ["The next best is 38 mm left. That leaves 1 flag."]
    tab.click("Preview the sideways shift")
    expect tab.texts(css(".flags p")) == ["At 540 is 10 mm from a tile's side"]

    _ = add_pipe(job, Pipe { ..hot_feed, y: 600 })
    expect job.open_as(job.pat).texts(css(".suggestion"))[0]
      == "The next best is 38 mm left. That leaves 1 flag on left and right edges, and 1 other."
  })
}

// ## Previews

test "a preview that ended with the tiler's shift doesn't come back to hide a new flag"
    with test_tabs {
  play(() => {
    job = flagged_job()
    hana = job.open_as(job.hana)
    hana.click("Preview the sideways shift")
    job.tom.send(Server.grids.take_suggestion(Seen.of(job.saved()), :sideways))
    expect becomes_true(15s, () => not hana.is_visible("Preview, not saved"))

    // A tile now begins at 593.
    _ = add_pipe(job, Pipe { ..cold_feed, kind: :hot, x: 615 })
    expect becomes_true(15s, () => hana.count(css(".drawing .pipe")) == 2)
    expect hana.texts(css(".flags p")) == ["Hot water is 12 mm from a tile's side"]
  })
}

test "a shift that's previewed under the grid's form is in it, and is saved or canceled with it"
    with test_tabs {
  play(() => {
    job = tiled_job()
    _ = job.hana.send(job.resizing(1_830))
    tab = job.open_as(job.tom)
    tab.click("Change the grid")
    tab.click("Preview the sideways shift")
    expect tab.is_visible("All clear") and tab.value("Start from left") == "-38"

    is_saved = each(true, false)
    tab.click(if is_saved { "Save grid" } else { "Cancel" })
    tab.reload()
    if is_saved {
      expect tab.is_visible("All clear")
      expect tab.texts(css(".chain.across text")) == ["262", "5 × 300", "50"]
    } else {
      expect tab.texts(css(".flags p")) == ["12 mm sliver at the right end"]
      expect job.saved().plan.grid == square
    }
  })
}

test "a preview under the grid's form can still be put back or taken, which leaves no change"
    with test_tabs {
  play(() => {
    job = flagged_job()
    tab = job.open_as(job.tom)
    tab.click("Change the grid")
    tab.click("Preview the sideways shift")
    tab.click("Pipes")
    expect tab.is_visible("Save or cancel your other change first.")

    (button, start_x) = each(("Preview the sideways shift", 0), ("Shift 13 mm left", -13))
    tab.click(button)
    expect tab.value("Start from left") == "{start_x}" and not tab.is_visible("Preview, not saved")
    expect job.saved().plan.place_of(:grid)?.x == start_x
    tab.click("Pipes")
    expect tab.count(css(".panels form")) == 0
  })
}

type Event = press_preview | take_shift | add_outlet

// Each new outlet is too near a joint of the grid as it then is.
test "a screen shows the saved wall, unless a preview was asked for since that last changed" (
  events: [Event; 6],
) with test_tabs {
  set_time_limit(5m)
  play(() => {
    job = flagged_job()
    tab = job.open_as(job.hana)
    var is_previewing = false
    for event in events {
      before = job.saved()
      match event {
        :press_preview => if tab.is_visible("Preview the sideways shift") {
          tab.click("Preview the sideways shift")
          is_previewing = not is_previewing
        }
        :take_shift =>
          _ = job.tom.post_call(Server.grids.take_suggestion(Seen.of(before), :sideways))
        :add_outlet => {
          joint = (before.plan.grid else square).start_x + 606
          _ = add_pipe(job, Pipe { ..cold_feed, x: Position(joint + 20) })
        }
      }

      wait(2s)
      saved = job.saved()
      if saved.plan != before.plan { is_previewing = false }
      expect tab.is_visible("Preview, not saved") == is_previewing
      expect is_previewing or tab.count(css(".flags li")) == flags.of_plan(saved.plan).size
    }
  })
}

type GridStep = preview(Axis) | take(Axis) | type_start(u8) | widen_joint | center | resize(Bool)

// The wall begins with a sliver at its right end and another along its top.
test "whatever is done under the grid's form, it shows the grid that's drawn, and saves that" (
  steps: [GridStep; 4],
) with test_tabs {
  set_time_limit(5m)
  play(() => {
    job = tiled_job()
    _ = job.hana.send(job.measuring(Area { width: 1_830, height: 1_230 }))
    tab = job.open_as(job.tom)
    tab.click("Change the grid")
    for step in steps {
      match step {
        :preview(axis) => click_if_shown(tab, "Preview the {axis.name} shift")
        :take(axis) =>
          click_if_shown(tab, css(".primary:has(+ [aria-label='Preview the {axis.name} shift'])"))
        :type_start(x) => tab.type("Start from left", "{x}")
        :widen_joint => tab.type("Joint", "4")
        :center => tab.click("Center a tile")
        :resize(is_wider) => {
          before = entries(tab)
          _ = job.hana.send(job.resizing(if is_wider { 1_840 } else { 1_820 }))
          wait(2s)
          expect entries(tab) == before
        }
      }

      wait(2s)
      (x, y) = (tab.value("Start from left"), tab.value("Start from floor").to_int() else 0)
      expect tab.attribute(css(".start-mark"), "transform") == "translate({x} {-y})"
    }

    drawn = tab.attribute(css(".tiles.cut"), "d")
    tab.click("Save grid")
    expect job.open_as(job.hana).attribute(css(".tiles.cut"), "d") == drawn
  })
}
