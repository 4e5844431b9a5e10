// A wall's drawing: its tiles and its measurements.
import test_tabs { css }
import server/scenarios
import ../share/grid { Grid }
import ../share/opening { Opening }
import ./testing/job { add_opening, tiled_job }
import ./testing/scene { play }

with scenarios

test "the drawing has each tile and cut piece where it falls" with test_tabs {
  play(() => {
    // Two rows of 600 and 590 mm. The upper one is moved along by half of 1,010 mm.
    job = tiled_job(Grid { tile_width: 1_000, tile_height: 600, joint: 10, pattern: :brick })
    tab = job.open_as(job.pat)
    expect tab.attribute(css(".drawing .tiles.whole"), "d") == "M0 0h1000v-600h-1000z"
    expect tab.attribute(css(".drawing .tiles.cut"), "d")
      == "M1010 0h790v-600h-790z"
        + "M0 -610h495v-590h-495z"
        + "M505 -610h1000v-590h-1000z"
        + "M1515 -610h285v-590h-285z"
    expect tab.texts(css(".chain.across text")) == ["1 × 1000", "790", "495", "1 × 1000", "285"]
    expect tab.texts(css(".chain.up text")) == ["1 × 600", "590"]
  })
}

test "the drawing leaves out what's cut away, and shades only a piece's thin leg" with test_tabs {
  play(() => {
    job = tiled_job()
    _ = add_opening(job)
    tab = job.open_as(job.tom)
    expect tab.attribute(css(".drawing .tiles.thin"), "d")
      == "M606 -500h14v-103h-14zM606 -606h14v-300h-14zM606 -909h14v-91h-14z"

    cuts = tab.attribute(css(".drawing .tiles.cut"), "d") else ""
    expect cuts.contains("M606 -303h300v-300h-300zM620 -500h286v-103h-286z")
    expect cuts.contains("M1220 -606h292v-300h-292z") and not cuts.contains("M909 -606")
  })
}

test "the zoom buttons don't cover a measurement" with test_tabs {
  set_time_limit(2m)
  play(() => {
    job = tiled_job()
    _ = job.hana.send(job.resizing(each(1_800, 1_830, 4_000)))
    tab = job.open_as(job.tom)
    for (width, height) in [(1_280, 800), (1_024, 768), (390, 800)] {
      tab.resize(width, height)
      buttons = tab.bounding_boxes(css(".board button"))
      expect buttons.size == 3
      for measurement in tab.bounding_boxes(css(".chain text")) {
        expect not buttons.any(button => button.overlaps(measurement))
      }
    }
  })
}

test "the measurements of two narrow cuts beside a door don't cover each other" with test_tabs {
  play(() => {
    job = tiled_job()
    _ = job.hana.send(job.resizing(1_830))
    _ = add_opening(job, Opening { kind: :door, x: 1_400, y: 0, width: 400, height: 1_100 })
    tab = job.open_as(job.tom)
    tab.resize(each(1_280, 390), 800)
    expect tab.texts(css(".chain.across text")) == ["4 × 300", "188", "400", "15", "12"]
    (labels, drawing) =
      (tab.bounding_boxes(css(".chain.across text")), tab.bounding_box(css(".drawing")))
    for i in 1..labels.size { expect labels[i - 1].x + labels[i - 1].width < labels[i].x }
    expect labels[4].x + labels[4].width < drawing.x + drawing.width
  })
}
