// Scenes of what happens between people, and of faults and strangers. Each feature has its own
// file.
import calls { Edit, Seen }
import tasks
import test_tabs { css }
import server/scenarios { anonymous, becomes_true, wait }
import ../share/fitting { Fitting }
import ../share/grid { Grid }
import ../share/pipe { Pipe }
import ../share/testing/samples { cold_feed, shelf, square }
import ./bathrooms
import ./crew
import ./fittings
import ./grids
import ./history
import ./pipes
import ./testing/job { add_fitting, add_pipe, flagged_job, new_job, setting, starting, tiled_job }
import ./testing/people { address_of, joined, seen_place }
import ./testing/scene { play }
import ./walls

with scenarios

// ## At the same time

test "all three change one wall at once, and nobody's change is lost" {
  play(() => {
    job = new_job()
    set_grid = setting(job, square)
    simulate(only: [], () => {
      statuses = tasks.map_index(3, i => match i {
        0 => job.hana.post_call(Server.fittings.add(job.wall, shelf)).status()
        1 => job.pat.post_call(Server.pipes.add(job.wall, cold_feed)).status()
        else => job.tom.post_call(set_grid).status()
      })

      expect statuses == [200, 200, 200]
    })

    plan = job.saved().plan
    expect plan.grid == square
      and plan.pipes.values() == [cold_feed]
      and plan.fittings.values() == [shelf]
  })
}

test "if a start races a shift and a new size, the wall is only started as it was seen" {
  play(() => {
    job = tiled_job()
    (seen, start) = (job.saved(), starting(job))
    (shift, resize) = (setting(job, Grid { ..square, start_x: 80 }), job.resizing(1_700))
    went_through = simulate(only: [], () => {
      tasks.map_index(3, i => match i {
        0 => job.tom.post_call(start).status() == 200
        1 => job.tom.post_call(shift).status() == 200
        else => job.hana.post_call(resize).status() == 200
      })
    })

    is_started = job.saved().started_at is not none
    expect went_through == [is_started, not is_started, not is_started]
    expect (job.saved().plan == seen.plan) == is_started
  })
}

// ## A screen that's out of date

test "a suggestion isn't taken, nor a wall started, if a hole has been added since" {
  play(() => {
    job = flagged_job()
    seen = Seen.of(job.saved())
    _ = add_fitting(job)
    decision = each(Server.grids.take_suggestion(seen, :sideways), Server.grids.mark_started(seen))
    expect job.tom.send(decision) fails e and e.code == "changed_elsewhere"
  })
}

test "a wall isn't removed or started if anyone has done anything to it since it was seen" {
  play(() => {
    job = tiled_job()
    seen = Seen.of(job.saved())
    match each(0..6) {
      0 => each(job.hana, job.pat, job.tom).send(Server.history.add_note(job.wall, "Wait!"))
      1 => _ = job.hana.send(job.resizing(1_700))
      2 => _ = add_fitting(job)
      3 => _ = add_pipe(job)
      4 => job.pat.send(Server.pipes.remove(job.wall, add_pipe(job), Seen.of(cold_feed)))
      else => _ = job.tom.send(setting(job, Grid { ..square, joint: 2 }))
    }

    expect job.hana.send(Server.walls.remove(seen)) fails e and e.code == "changed_elsewhere"
    expect job.tom.send(Server.grids.mark_started(seen)) fails e and e.code == "changed_elsewhere"
  })
}

test "a tiler who is asked to confirm doesn't start a plan that changed meanwhile" with test_tabs {
  play(() => {
    job = tiled_job()
    tab = job.open_as(job.tom)
    tab.click("Mark as started")
    _ = add_pipe(job, Pipe { ..cold_feed, x: 320 })
    wait(15s)
    tab.click("Start tiling")
    expect tab.has_text(css("body"), "has changed since") and job.saved().started_at is none
  })
}

test "a note that comes while the homeowner is confirming isn't removed with its wall"
    with test_tabs {
  play(() => {
    job = new_job()
    tab = job.open_as(job.hana)
    tab.click("Edit wall")
    tab.click("Remove wall")
    job.pat.send(Server.history.add_note(job.wall, "There's a live cable behind this one."))
    wait(15s)
    tab.click("Remove")
    expect job.pat.send(Server.walls.list(job.bathroom)).size == 1

    tab.click("Remove wall")
    tab.click("Remove")
    expect job.pat.send(Server.walls.list(job.bathroom)).is_empty()
  })
}

test "a bathroom isn't removed from under a plumber who has just accepted" with test_tabs {
  play(() => {
    (hana, pat) = (joined("Hana"), joined("Pat"))
    id = hana.send(Server.bathrooms.add("Upstairs"))
    hana.send(Server.crew.invite(id, :plumber, address_of("Pat")))
    tab = hana.open_tab("/bathrooms/{id}")
    tab.click("Edit bathroom")
    tab.click("Remove bathroom")
    pat.send(Server.crew.accept(id, :plumber))
    wait(15s)
    tab.click("Remove")
    expect pat.send(Server.bathrooms.list()).size == 1
  })
}

test "a grid that's saved just after the wall was started is refused, with the reason"
    with test_tabs {
  play(() => {
    job = tiled_job()
    tab = job.open_as(job.tom)
    tab.click("Change the grid")
    tab.type("Start from left", "80")
    tab.set_network(:late_request(2s), only: "/_calls/grids/set")
    tab.click("Save grid")
    job.tom.send(starting(job))
    wait(15s)
    expect tab.has_text(css("body"), "Tiling has started on Basin wall, so its grid is fixed.")
    expect tab.texts(css(".chain.across text")) == ["5 × 300", "285"]
    expect job.saved().plan.grid == square
  })
}

test "an old form doesn't undo a newer move, or remove what has moved" {
  play(() => {
    job = tiled_job()
    (pipe, fitting, old_grid) =
      (add_pipe(job), add_fitting(job), setting(job, Grid { ..square, joint: 2 }))
    (old_size, old_wall) = (job.resizing(1_700), Seen.of(job.saved()))
    move_pipe =
      Server.pipes.change(job.wall, pipe, Edit.of(cold_feed, Pipe { ..cold_feed, x: 460 }))
    move_shelf =
      Server.fittings.change(job.wall, fitting, Edit.of(shelf, Fitting { ..shelf, x: 9 }))
    _ = (job.pat.send(move_pipe), job.hana.send(move_shelf))
    _ = (
      job.tom.send(setting(job, Grid { ..square, start_x: 80 })),
      job.hana.send(job.resizing(1_750)),
    )

    replies = [
      job.pat.post_call(move_pipe),
      job.pat.post_call(Server.pipes.remove(job.wall, pipe, Seen.of(cold_feed))),
      job.hana.post_call(move_shelf),
      job.hana.post_call(Server.fittings.remove(job.wall, fitting, Seen.of(shelf))),
      job.hana.post_call(old_size),
      job.hana.post_call(Server.walls.remove(old_wall)),
      job.tom.post_call(old_grid),
    ]
    expect replies.all(reply => reply.contains("changed_elsewhere"))
  })
}

test "someone else's change comes in beside what's being tried out" with test_tabs {
  play(() => {
    job = tiled_job()
    tab = job.open_as(job.pat)
    tab.click("Add an outlet")
    tab.type("Center from left", "450")
    tab.type("Center from floor", "450")
    expect tab.is_visible("All clear")
    _ = job.tom.send(setting(job, Grid { ..square, start_x: 140 }))
    expect becomes_true(15s, () => tab.is_visible("Cold water breaks through a tile's side"))
    tab.click("Add")
    expect job.saved().plan.pipes.size == 1
  })
}

test "a screen says so when its wall is removed, or its viewer is" with test_tabs {
  play(() => {
    job = new_job()
    (pat, tom) = (job.open_as(job.pat), job.open_as(job.tom))
    job.hana.send(Server.crew.dismiss(job.bathroom, seen_place(job.hana, job.bathroom, :plumber)))
    expect becomes_true(15s, () => pat.has_text(css("h1"), "you have no part in it"))
    job.hana.send(Server.walls.remove(Seen.of(job.saved())))
    expect becomes_true(15s, () => tom.is_visible("That wall has been removed."))
  })
}

// ## Faults and strangers

test "an outlet is added once, whatever the network does" with test_tabs {
  play(() => {
    job = new_job()
    tab = job.open_as(job.pat)
    tab.click("Add an outlet")
    tab.set_network(each(:lost_request(1), :lost_reply(1), :repeat(5s)), only: "/_calls/pipes/add")
    tab.click("Add")
    wait(45s)
    expect job.saved().plan.pipes.size == 1 and tab.count(css(".drawing .pipe")) == 1
  })
}

test "a shift is made and recorded once, even if the server crashes or its disk fails" {
  play(() => {
    job = flagged_job()
    taking = Server.grids.take_suggestion(Seen.of(job.saved()), :sideways)
    same_call = job.tom.with_header("idempotency-key", "first-shift")
    _ = simulate(() => same_call.post_call(taking))
    same_call.send(taking)
    expect job.saved().plan.grid == Grid { ..square, start_x: -13 }
    entries = job.tom.send(Server.history.of_wall(job.wall, none)).entries
    expect entries.count(entry => entry.text == "moved the grid 13 mm left") == 1
  })
}

test "a stranger or a visitor can't see or change anything" {
  play(() => {
    job = flagged_job()
    (caller, status) = each((joined("Mal"), 404), (anonymous(), 401))
    replies = [
      caller.post_call(Server.bathrooms.get(job.bathroom)),
      caller.post_call(Server.walls.list(job.bathroom)),
      caller.post_call(Server.history.of_wall(job.wall, none)),
      caller.post_call(Server.history.add_note(job.wall, "Hello")),
      caller.post_call(Server.pipes.add(job.wall, cold_feed)),
      caller.post_call(Server.fittings.add(job.wall, shelf)),
      caller.post_call(setting(job, square)),
      caller.post_call(starting(job)),
      caller.post_call(job.resizing(900)),
      caller.post_call(Server.crew.leave(job.bathroom)),
    ]
    expect replies.all(reply => reply.status() == status)
  })
}

test "a wall takes no more than 40 outlets and 40 fittings" {
  play(() => {
    job = new_job()
    for _ in 0..40 { _ = (add_pipe(job), add_fitting(job)) }
    expect add_pipe(job) fails e and e.message == "A wall can have up to 40 outlets."
    expect add_fitting(job) fails e and e.message == "A wall can have up to 40 fittings."
  })
}
