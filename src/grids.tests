import test_tabs { css }
import server/scenarios
import ../share/testing/samples { square }
import ./testing/job { add_wall, new_job, setting, tiled_job }
import ./testing/page { drag }
import ./testing/scene { play }

with scenarios

test "the tiler sets a grid, and everyone sees how it adds up" with test_tabs {
  play(() => {
    job = new_job()
    tab = job.open_as(job.tom)
    tab.click("Set the grid")
    tab.type("Tile width", "400")
    tab.type("Tile height", "250")
    tab.type("Joint", "2")
    tab.type("Start from left", "100")
    tab.click("Save grid")

    sums: List<Text> = [
      "4 × 400 tiles + 98 cut + 92 cut + 5 × 2 joints = 1800 mm",
      "4 × 250 tiles + 192 cut + 4 × 2 joints = 1200 mm",
    ]
    expect tab.texts(css(".sums dd")) == sums
    expect tab.texts(css(".facts dd")) == [
      "400 × 250 mm",
      "2 mm",
      "Stacked",
      "100 across, 0 up",
      "50 mm",
      "20 mm",
    ]
    expect job.open_as(job.hana).texts(css(".sums dd")) == sums
  })
}

test "what's typed shows at once, and Cancel takes it back" with test_tabs {
  play(() => {
    job = tiled_job()
    tab = job.open_as(job.tom)
    across = css(".sums div:first-child dd")
    tab.click("Change the grid")
    tab.click("Center a tile")
    expect tab.has_text(across, "5 × 300 tiles + 2 × 141 cuts + 6 × 3 joints")
    tab.click("Center a joint")
    expect tab.has_text(across, "4 × 300 tiles + 292 cut + 293 cut + 5 × 3 joints")
    tab.type("Pattern", "brick")
    expect tab.texts(css(".sums dt")) == ["Rows 1, 3, 5…", "Rows 2, 4, 6…", "Floor to top"]

    tab.click("Cancel")
    expect tab.has_text(across, "5 × 300 tiles + 285 cut + 5 × 3 joints")
    expect job.saved().plan.grid == square
  })
}

test "the next wall's grid starts from the same tiles and the same rows" with test_tabs {
  play(() => {
    job = tiled_job(Grid { ..square, tile_width: 600, start_x: 40, start_y: 120 })
    next = add_wall(job.hana, job.bathroom, "Door wall")
    tab = job.tom.open_tab("/bathrooms/{job.bathroom}/walls/{next}")
    tab.click("Set the grid")
    tab.click("Save grid")
    expect job.tom.send(Server.walls.list(job.bathroom))[1].plan.grid
      == Grid { ..square, tile_width: 600, start_y: 120 }
  })
}

test "only the tiler sets the grid" with test_tabs {
  play(() => {
    job = tiled_job()
    person = each(job.hana, job.pat)
    tab = job.open_as(person)
    tab.click("Grid")
    expect tab.is_visible("300 × 300 mm") and not tab.is_visible("Change the grid")
    expect person.send(setting(job, Grid { ..square, start_x: 10 })) fails e
      and e.message == "Only the tiler can do that."
  })
}

test "the tiler drags the tiles while the grid's form is open" with test_tabs {
  play(() => {
    job = tiled_job()
    tab = job.open_as(job.tom)
    tab.click("Change the grid")
    drag(tab, (900, 600), (1_000, 550))
    expect tab.attribute(css(".start-mark"), "transform") == "translate(100 50)"
    tab.click("Save grid")
    expect job.saved().plan.grid == Grid { ..square, start_x: 100, start_y: -50 }
  })
}
