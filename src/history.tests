import calls { Edit, Seen }
import test_tabs { css }
import server/scenarios { kill, start, stored_rows, wait }
import ../share/fitting { Fitting }
import ../share/grid { Grid }
import ../share/names { Name }
import ../share/pipe { Pipe }
import ../share/plan { Area }
import ../share/testing/samples { cold_feed, shelf, square, usual_area }
import ./fittings
import ./grids
import ./pipes
import ./testing/job { Job, add_fitting, add_pipe, new_job, setting, starting, tiled_job }
import ./testing/scene { play }
import ./walls { Measurements }

with scenarios

test "each change is listed with whoever made it, newest first" with test_tabs {
  play(() => {
    job = tiled_job()
    (pipe, fitting) = (add_pipe(job), add_fitting(job))
    moved = Pipe { ..cold_feed, x: 320, y: 440 }
    _ = job.pat.send(Server.pipes.change(job.wall, pipe, Edit.of(cold_feed, moved)))
    _ = job.pat.send(Server.pipes.change(job.wall, pipe, Edit.of(moved, moved)))
    wider = Fitting { ..shelf, width: 520 }
    _ = job.hana.send(Server.fittings.change(job.wall, fitting, Edit.of(shelf, wider)))
    job.hana.send(Server.fittings.remove(job.wall, fitting, Seen.of(wider)))
    job.tom.send(Server.grids.take_suggestion(Seen.of(job.saved()), :sideways))
    _ = job.tom.send(setting(job, Grid { ..square, joint: 2 }))
    _ = job.hana.send(job.resizing(1_790))
    job.tom.send(starting(job))

    expect job.open_as(job.pat).texts(css(".entries p")) == [
      "Tom marked the wall as started.",
      "Hana measured the wall as 1790 × 1200 mm.",
      "Tom changed the grid, and moved it 13 mm right.",
      "Tom moved the grid 13 mm left.",
      "Hana removed Shelf.",
      "Hana changed Shelf.",
      "Pat moved Cold water 130 mm left and 10 mm down.",
      "Hana added Shelf.",
      "Pat added Cold water.",
      "Tom set the grid.",
      "Hana measured the wall as 1800 × 1200 mm.",
    ]
  })
}

fn entry_for(job: Job, measured: Measurements) -> Text {
  was = Measurements { name: "Basin wall", area: usual_area }
  _ = job.hana.send(Server.walls.measure(job.wall, Edit.of(was, measured)))
  job.hana.send(Server.history.of_wall(job.wall, none)).entries[0].text
}

test "a wall that's renamed and measured at once has both in its history" {
  play(() => {
    measured = Measurements { name: "Door wall", area: Area { width: 900, height: 1_200 } }
    expect entry_for(new_job(), measured)
      == "renamed the wall Door wall, and measured it as 900 × 1200 mm"
  })
}

test "a wall's entry tells of each thing that changed, and of nothing else" {
  play(() => {
    name: Name = each("Basin wall", "Door wall")
    area = Area { width: each(1_800, 900), height: each(1_200, 2_400) }
    if name == "Basin wall" and area == usual_area { return }
    text = entry_for(new_job(), Measurements { name, area })
    expect text.contains(name) == (name != "Basin wall")
    expect text.contains("{area.width} × {area.height}") == (area != usual_area)
  })
}

test "a note reaches the others while they watch, and older entries are a page away"
    with test_tabs {
  play(() => {
    job = new_job()
    (tom, pat) = (job.open_as(job.tom), job.open_as(job.pat))
    tom.type("Note", "Can the waste go 20 mm left?")
    tom.click("Add note")
    expect tom.value("Note") == ""
    expect test_tabs.becomes_true(15s, () => pat.is_visible("Tom: Can the waste go 20 mm left?"))
    expect pat.texts(css(".note small")) == ["Tiler, now"]

    for number in 1..=15 { job.hana.send(Server.history.add_note(job.wall, "{number}")) }
    pat.reload()
    pat.click("Older")
    expect pat.texts(css(".entries p"))
      == ["Tom: Can the waste go 20 mm left?", "Hana measured the wall as 1800 × 1200 mm."]
  })
}

test "a wall's history goes with it" {
  play(() => {
    job = new_job()
    job.tom.send(Server.history.add_note(job.wall, "Mind the plaster"))
    expect stored_rows("history").size == 2
    job.hana.send(Server.walls.remove(Seen.of(job.saved())))
    expect stored_rows("history").is_empty()
  })
}

// The largest bathroom takes 1,230 of these from its homeowner.
test "someone can add 2,000 notes and changes in a day, and no more" with test_tabs {
  set_time_limit(5m)
  play(() => {
    job = new_job()
    noting = Server.history.add_note(job.wall, "Again")
    for _ in 0..2_000 { job.pat.send(noting) }
    kill()
    start([])
    expect job.pat.send(noting) fails e and e.message.contains("2,000 changes and notes")
    expect add_pipe(job) fails e and e.message.contains("2,000 changes and notes")
    tab = job.open_as(job.pat)
    tab.click("Add an outlet")
    tab.click("Add")
    expect tab.has_text(css(".panels form"), "Try again tomorrow.")
    expect job.saved().plan.pipes.is_empty()

    job.tom.send(noting)
    wait(15h)
    _ = add_pipe(job)
  })
}
