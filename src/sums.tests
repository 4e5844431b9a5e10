// "How it adds up", on a wall that has openings.
import test_tabs { css }
import server/scenarios
import ../share/grid { Grid }
import ../share/opening { Opening }
import ../share/testing/samples { square, vent, window }
import ./testing/job { add_opening, tiled_job }
import ./testing/scene { play }

with scenarios

test "there's a sum for each different way across the wall" with test_tabs {
  play(() => {
    job = tiled_job()
    _ = add_opening(job)
    tab = job.open_as(job.tom)
    expect tab.texts(css(".sums dt")) == ["Clear of openings", "Across Window", "Floor to top"]
    expect tab.texts(css(".sums dd")) == [
      "5 × 300 tiles + 285 cut + 5 × 3 joints = 1800 mm",
      "2 × 300 tiles + 14 cut + 292 cut + 285 cut + 3 × 3 joints + 600 window = 1800 mm",
      "3 × 300 tiles + 291 cut + 3 × 3 joints = 1200 mm",
    ]
  })
}

test "one sum stands for two windows that are one above the other" with test_tabs {
  play(() => {
    job = tiled_job()
    _ = add_opening(job, Opening { ..window, x: 700, y: 100, height: 300 })
    _ = add_opening(job, Opening { ..window, label: "Vent", x: 700, y: 700, height: 100 })
    tab = job.open_as(job.tom)
    expect tab.texts(css(".sums dt"))
      == ["Clear of openings", "Across Window and Vent", "Floor to top"]
    expect tab.texts(css(".sums dd"))[1]
      == "2 × 300 tiles + 94 cut + 212 cut + 285 cut + 3 × 3 joints + 600 window = 1800 mm"
  })
}

test "in a brick pattern, a sum says which rows it's for" with test_tabs {
  play(() => {
    // The door is as high as the first row, and the vent is in the second.
    job = tiled_job(Grid { ..square, pattern: :brick })
    _ = add_opening(job, Opening { kind: :door, x: 0, y: 0, width: 700, height: 300 })
    _ = add_opening(job, vent)
    expect job.open_as(job.tom).texts(css(".sums dt")) == [
      "Across Door, rows 1, 3, 5…",
      "Clear of openings, rows 2, 4, 6…",
      "Across Vent, rows 2, 4, 6…",
      "Clear of openings, rows 1, 3, 5…",
      "Floor to top",
    ]
  })
}
