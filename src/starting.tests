// Marking a wall as started, and what that fixes.
import calls { Seen }
import test_tabs { css }
import server/scenarios { kill, start }
import ../share/grid { Grid }
import ../share/testing/samples { square }
import ./crew
import ./grids
import ./testing/job { add_fitting, add_pipe, flagged_job, new_job, setting, starting, tiled_job }
import ./testing/people { hired, seen_place }
import ./testing/scene { play }
import ./walls

with scenarios

test "the tiler is warned of flags, starts the wall, and has no more buttons for its grid"
    with test_tabs {
  play(() => {
    job = flagged_job()
    tab = job.open_as(job.tom)
    tab.click("Mark as started")
    expect tab.has_text(css("dialog"), "It still has 1 flag.")
    tab.click("Start tiling")
    expect tab.is_visible("Started on Mar 1, 2027") and tab.count(css(".flags p")) == 1
    for button in ["Mark as started", "Change the grid", "Shift 13 mm left"] {
      expect not tab.is_visible(button)
    }
  })
}

test "a wall isn't started while the drawing shows a grid that isn't saved" with test_tabs {
  play(() => {
    job = flagged_job()
    tab = job.open_as(job.tom)
    tab.click("Preview the sideways shift")
    tab.click("Mark as started")
    expect tab.has_text(css(".toasts"), "isn't saved") and not tab.is_visible("Start tiling")
  })
}

test "a wall isn't started while its form has a joint that can't be drawn" with test_tabs {
  play(() => {
    job = tiled_job()
    tab = job.open_as(job.tom)
    tab.click("Change the grid")
    tab.type("Joint", "3.5")
    tab.click("Mark as started")
    expect not tab.is_visible("Start tiling")
  })
}

test "nothing shifts a started wall's grid, even after a restart or for a new tiler" {
  play(() => {
    job = flagged_job()
    job.tom.send(starting(job))
    kill()
    start([])
    job.hana.send(Server.crew.dismiss(job.bathroom, seen_place(job.hana, job.bathroom, :tiler)))
    tiler = hired(job.hana, job.bathroom, "Tess", :tiler)

    fixed = "Tiling has started on Basin wall, so its grid is fixed."
    seen = Seen.of(job.saved())
    expect tiler.send(setting(job, Grid { ..square, start_x: 1 })) fails e and e.message == fixed
    expect tiler.send(Server.grids.take_suggestion(seen, :sideways)) fails e and e.message == fixed
    expect tiler.send(starting(job)) fails e and e.message == fixed
    expect job.hana.send(job.resizing(1_801)) fails e
      and e.message.contains("size can't be changed")
    expect job.hana.send(Server.walls.remove(seen)) fails e
      and e.message.contains("can't be removed")
    expect job.saved() == seen.value
  })
}

test "outlets and fittings can still be placed on a started wall" {
  play(() => {
    job = tiled_job()
    job.tom.send(starting(job))
    _ = (add_pipe(job), add_fitting(job))
    expect job.saved().plan.holes().size == 3
  })
}

test "only the tiler starts a wall, and only one that has a grid" with test_tabs {
  play(() => {
    job = new_job()
    expect not job.open_as(job.tom).is_visible("Mark as started")
    expect job.tom.send(starting(job)) fails e
      and e.message == "Set the grid before you start this wall."
    _ = job.tom.send(setting(job, square))
    person = each(job.hana, job.pat)
    expect not job.open_as(person).is_visible("Mark as started")
    expect person.send(starting(job)) fails e and e.kind is :forbidden
  })
}
