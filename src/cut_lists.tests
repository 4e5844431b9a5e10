// The lists of pieces to cut, holes to drill and tiles to buy.
import calls { Edit }
import test_tabs { css }
import server/scenarios
import ../share/fitting { Fitting }
import ../share/grid { Grid }
import ../share/hole { Diameter, Position }
import ../share/opening { Opening }
import ../share/pipe { Pipe }
import ../share/plan { Area }
import ../share/testing/samples { cold_feed, hook_at, hot_feed, shelf, square, usual_area, vent }
import ./grids
import ./testing/job { add_fitting, add_opening, add_pipe, add_wall, tiled_job }
import ./testing/page { entries }
import ./testing/scene { play }
import ./walls { Measurements }

with scenarios

test "the pieces and the holes are listed for cutting and drilling" with test_tabs {
  play(() => {
    // Across: 97, five tiles from 100, and 185. Up: 57, three tiles from 60, and 231.
    job = tiled_job(Grid { ..square, start_x: 100, start_y: 60 })
    _ = (add_pipe(job), add_pipe(job, Pipe { ..cold_feed, kind: :hot, x: 401 }))
    _ = add_fitting(job, Fitting { ..shelf, x: 10 })
    tab = job.open_as(job.tom)
    expect tab.texts(css(".cut-list tbody tr")) == [
      "Whole tile 300 300 15",
      "Cut piece 300 231 5",
      "Cut piece 185 300 3",
      "Cut piece 185 231 1",
      "Cut piece 97 300 3",
      "Cut piece 97 231 1",
      "Cut piece 300 57 5",
      "Cut piece 185 57 1",
      "Cut piece 97 57 1",
    ]

    expect tab.texts(css(".drill-list tbody tr")) == [
      "Cold water Row 3, piece 3 20 47 87",
      "Hot water Row 3, piece 2 20 301 87",
      "Hot water Row 3, piece 3 20 -2 87",
      "Shelf, left screw Row 4, piece 1 6 50 99",
      "Shelf, right screw Row 4, piece 3 6 67 99",
    ]
  })
}

test "rectangles are listed by size, and shaped pieces one by one" with test_tabs {
  play(() => {
    job = tiled_job()
    _ = add_opening(job)
    _ = add_pipe(job, Pipe { ..hot_feed, x: 1_400, y: 750 })
    _ = add_pipe(job, Pipe { ..hot_feed, kind: :cold, x: 700, y: 1_100 })
    _ = add_pipe(job, Pipe { ..hot_feed, kind: :waste, y: 1_100 })
    tab = job.open_as(job.tom)
    expect tab.texts(css(".cut-list tbody tr")) == [
      "Whole tile 300 300 9",
      "Cut piece 292 300 1",
      "Cut piece 300 291 2",
      "Cut piece 285 300 3",
      "Cut piece 285 291 1",
      "Cut piece 300 200 1",
      "Cut piece 300 197 1",
      "Cut piece 14 300 1",
    ]

    expect tab.texts(css(".shape-list tbody tr")) == [
      "Row 2, piece 3 300 300 286 × 103 at 14, 197",
      "Row 2, piece 5 300 300 8 × 103 at 0, 197",
      "Row 4, piece 3 300 291 286 × 91 at 14, 0",
      "Row 4, piece 5 300 291 8 × 91 at 0, 0",
    ]

    expect tab.texts(css(".drill-list tbody tr")) == [
      "Hot water Row 3, piece 4 30 180 144",
      "Cold water Row 4, piece 3 30 94 191",
      "Waste Row 4, piece 4 30 141 100",
    ]

    tab.click("Upstairs")
    expect tab.texts(css(".order-list tbody tr")) == ["300 × 300 mm 9 14 26"]
  })
}

test "the longest list of shaped pieces is all on the page" with test_tabs {
  set_time_limit(2m)
  play(() => {
    job = tiled_job(Grid { tile_width: 1_000, tile_height: 50, joint: 0 })
    was = Measurements { name: "Basin wall", area: usual_area }
    largest = Measurements { ..was, area: Area { width: 10_000, height: 10_000 } }
    _ = job.hana.send(Server.walls.measure(job.wall, Edit.of(was, largest)))
    for i in 0..10 {
      _ = add_opening(job, Opening { ..vent, x: 1_000 * i + 400, y: 0, height: 10_000 })
    }

    expect job.open_as(job.tom).count(css(".shape-list tbody tr")) == 2_000
  })
}

test "a hole across a joint is marked out on each piece that it cuts into" with test_tabs {
  play(() => {
    (x, y, diameter, expected): (Position, Position, Diameter, List<Text>) = each(
      (301, 150, 110, ["Waste Row 1, piece 1 110 301 150", "Waste Row 1, piece 2 110 -2 150"]),
      (900, 150, 110, ["Waste Row 1, piece 3 110 294 150", "Waste Row 1, piece 4 110 -9 150"]),
      // This one just touches the next piece, and the last one's circle misses the fourth corner.
      (1_460, 150, 110, ["Waste Row 1, piece 5 110 248 150"]),
      (
        285,
        285,
        46,
        [
          "Waste Row 1, piece 1 46 285 285",
          "Waste Row 1, piece 2 46 -18 285",
          "Waste Row 2, piece 1 46 285 -18",
        ],
      ),
    )

    job = tiled_job()
    _ = add_pipe(job, Pipe { kind: :waste, x, y, diameter })
    tab = job.open_as(job.tom)
    expect tab.texts(css(".drill-list tbody tr")) == expected
    expect tab.has_text(css(".drill-list"), "A negative number means")
  })
}

test "a new outlet has its kind's size, and is marked out before it's saved" with test_tabs {
  play(() => {
    job = tiled_job()
    tab = job.open_as(job.pat)
    tab.click("Add an outlet")
    expect entries(tab) == ["cold", "", "900", "600", "25"]
    tab.type("Kind", "shower")
    expect entries(tab) == ["shower", "", "900", "600", "30"]
    expect tab.texts(css(".drill-list tbody tr")) == [
      "Shower outlet Row 2, piece 3 30 294 297",
      "Shower outlet Row 2, piece 4 30 -9 297",
      "Shower outlet Row 3, piece 3 30 294 -6",
      "Shower outlet Row 3, piece 4 30 -9 -6",
    ]
    expect job.saved().plan.pipes.is_empty()
  })
}

test "a screw that cuts no piece is listed once, as in a joint" with test_tabs {
  play(() => {
    job = tiled_job(Grid { ..square, joint: 10 })
    _ = add_fitting(job, Fitting { ..hook_at(280), y: 125 })
    expect job.open_as(job.tom).texts(css(".drill-list tbody tr")) == ["Hook, screw In a joint 6"]
  })
}

test "the tiles to buy are added up by size, whichever way they're laid" with test_tabs {
  play(() => {
    // The first wall has 6 whole and 6 cut, and the second has 5 and 7.
    job = tiled_job(Grid { ..square, tile_width: 600 })
    for grid in [Grid { ..square, tile_height: 600 }, square] {
      wall = add_wall(job.hana, job.bathroom)
      _ = job.tom.send(Server.grids.set(wall, Edit.of(none, some(grid))))
    }

    _ = add_wall(job.hana, job.bathroom)
    tab = job.hana.open_tab("/bathrooms/{job.bathroom}")
    expect tab.texts(css(".order-list tbody tr"))
      == ["600 × 300 mm 11 13 27", "300 × 300 mm 15 9 27"]
    expect tab.has_text(css(".order-list"), "It leaves out 1 wall with no grid yet.")
  })
}
