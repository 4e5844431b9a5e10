// How the page lists and pins a wall's flags. share/flags.tests checks how they're found.
import test_tabs { css }
import server/scenarios { becomes_true }
import ../share/fitting { Fitting }
import ../share/grid { Grid, Margin }
import ../share/hole { Position }
import ../share/opening { Opening }
import ../share/pipe { Pipe }
import ../share/testing/samples { cold_feed, hook_at, shelf, square }
import ./testing/job { add_fitting, add_opening, add_pipe, add_wall, tiled_job }
import ./testing/scene { play }

with scenarios

test "slivers and holes near an edge are listed, drawn and counted" with test_tabs {
  play(() => {
    // Tiles begin at 20, 323, 626 and 929 across, and at 0, 303 and 606 up.
    job = tiled_job(Grid { ..square, start_x: 20 })
    _ = add_pipe(job, Pipe { ..cold_feed, x: 340 })
    _ = add_pipe(job, Pipe { ..cold_feed, kind: :hot, y: 600 })
    _ = add_fitting(job, Fitting { ..shelf, x: 900 })
    tab = job.open_as(each(job.hana, job.pat, job.tom))
    expect tab.texts(css(".flags p")) == [
      "17 mm sliver at the left end",
      "Cold water is 7 mm from a tile's side",
      "Shelf, left screw is 8 mm from a tile's side",
      "Hot water breaks through a tile's top or bottom",
    ]

    expect tab.attribute(css(".drawing .tiles.thin"), "d")
      == "M0 0h17v-300h-17zM0 -303h17v-300h-17zM0 -606h17v-300h-17zM0 -909h17v-291h-17z"
    expect ["1", "2", "3", "4"].map(
      pin => tab.attribute(css(".pin", text: pin), "transform") else ""
    ) == ["translate(17 -150)", "translate(340 -450)", "translate(940 -765)", "translate(450 -600)"]

    _ = add_wall(job.hana, job.bathroom, "Door wall")
    tab.click("Upstairs")
    expect tab.texts(css(".walls .badge")) == ["4 flags", "No grid yet"]
  })
}

test "a sliver's flag says which end and which rows it's in" with test_tabs {
  play(() => {
    job = tiled_job(Grid { ..square, pattern: :brick, start_x: 110, start_y: 13 })
    tab = job.open_as(job.tom)
    expect tab.texts(css(".flags p"))
      == ["24 mm sliver at the right end of rows 1, 3, 5…", "10 mm sliver along the floor"]
    expect tab.attribute(css(".pin", text: "1"), "transform") == "translate(1776 -5)"
  })
}

test "in a brick pattern, pins and holes are placed by their own row's joints" with test_tabs {
  play(() => {
    // The second row is from 273 to 573 up, and its tiles begin at 18 and 321.
    job = tiled_job(Grid { ..square, pattern: :brick, start_x: 170, start_y: -30 })
    _ = add_pipe(job, Pipe { ..cold_feed, x: 340 })
    tab = job.open_as(job.tom)
    expect tab.texts(css(".flags p")) == [
      "15 mm sliver at the left end of rows 2, 4, 6…",
      "Cold water is 9 mm from a tile's side",
      "18 mm sliver along the top",
    ]
    expect tab.attribute(css(".pin", text: "1"), "transform") == "translate(15 -423)"
    expect tab.attribute(css(".pin", text: "3"), "transform") == "translate(600 -1182)"
    expect tab.count(css(".alarm")) == 1 and tab.count(css(".alarm[cx='340'][cy='-450']")) == 1
    expect tab.texts(css(".drill-list tbody tr")) == ["Cold water Row 2, piece 3 20 19 177"]
  })
}

// ## Beside openings

test "a door that takes a wall's sliver leaves it all clear, and is measured" with test_tabs {
  play(() => {
    job = tiled_job()
    _ = job.hana.send(job.resizing(1_830))
    tab = job.open_as(job.tom)
    expect tab.texts(css(".flags p")) == ["12 mm sliver at the right end"]
    _ = add_opening(job, Opening { kind: :door, x: 1_100, y: 0, width: 730, height: 1_200 })
    expect becomes_true(15s, () => tab.is_visible("All clear"))
    expect tab.texts(css(".cut-list tbody tr")) == [
      "Whole tile 300 300 9",
      "Cut piece 300 291 3",
      "Cut piece 191 300 3",
      "Cut piece 191 291 1",
    ]

    expect tab.count(css(".shape-list")) == 0
    expect tab.texts(css(".sums dt")) == ["Across Door", "Floor to top"]
    expect tab.texts(css(".chain.across text")) == ["3 × 300", "191", "730"]
  })
}

test "a pin is on what's left of its sliver, and not in a door" with test_tabs {
  play(() => {
    job = tiled_job()
    _ = job.hana.send(job.resizing(1_830))
    _ = add_opening(job, Opening { kind: :door, x: 1_100, y: 0, width: 730, height: 1_100 })
    tab = job.open_as(job.tom)
    expect tab.texts(css(".flags p")) == ["12 mm sliver at the right end"]
    expect tab.attribute(css(".pin"), "transform") == "translate(1818 -1149)"
  })
}

// ## Holes that are near each other

test "two parts' holes are flagged if they're nearer than the limit, and not if they're just that"
    with test_tabs {
  play(() => {
    (hole_margin, x, fault): (Margin, Position, Str?) =
      each((20, 460, "is 19 mm from"), (20, 461, none), (0, 440, "overlaps"), (0, 441, none))

    job = tiled_job(Grid { ..square, hole_margin })
    _ = (add_pipe(job, Pipe { ..cold_feed, diameter: 25 }), add_fitting(job, hook_at(x)))
    tab = job.open_as(job.tom)
    if fault is some(words) {
      expect tab.texts(css(".flags p"))
        == ["Cold water {words} Hook, screw", "Hook, screw {words} Cold water"]
    } else {
      expect tab.is_visible("All clear")
    }
  })
}

test "two screws of one fitting don't flag each other" with test_tabs {
  play(() => {
    job = tiled_job()
    _ = add_fitting(job, Fitting { ..shelf, x: 400, y: 425, width: 100, height: 50, inset: 45 })
    expect job.open_as(job.hana).is_visible("All clear")
  })
}
