import test_tabs { css }
import server/scenarios { becomes_true, wait }
import ../share/plan { Point }
import ../share/testing/samples { cold_feed }
import ./testing/job { add_pipe, new_job, tiled_job }
import ./testing/page { drag }
import ./testing/scene { play }
import ./walls

with scenarios

test "the plumber marks an outlet, moves it and removes it" with test_tabs {
  play(() => {
    job = new_job()
    tab = job.open_as(job.pat)
    tab.click("Add an outlet")
    tab.type("Kind", "waste")
    tab.type("Center from left", "700")
    tab.type("Center from floor", "450")
    expect tab.attribute(css(".drawing .pipe"), "transform") == "translate(700 -450)"
    tab.click("Add")
    expect tab.texts(css(".parts div")) == ["Waste Ø45 mm, 700 from the left, 450 up"]
    expect tab.attribute(css(".drawing .bore"), "r") == "22.5"

    tab.click("Edit Waste")
    tab.type("Label", "Basin trap")
    tab.type("Center from left", "720")
    tab.click("Save")
    expect job.saved().plan.pipes.values()
      == [Pipe { kind: :waste, label: "Basin trap", x: 720, y: 450, diameter: 45 }]

    tab.click("Edit Basin trap")
    tab.click("Remove")
    tab.click("Remove it")
    expect tab.count(css(".drawing .pipe")) == 0 and job.saved().plan.pipes.is_empty()
  })
}

test "a saved outlet keeps its size when its kind is changed" with test_tabs {
  play(() => {
    job = tiled_job()
    _ = add_pipe(job)
    tab = job.open_as(job.pat)
    tab.click("Edit Cold water")
    tab.type("Kind", "waste")
    tab.type("Center from left", "470")
    tab.click("Save")
    expect job.saved().plan.pipes.values() == [Pipe { kind: :waste, x: 470, y: 450, diameter: 20 }]
    expect tab.texts(css(".entries p"))[0] == "Pat changed Waste, and moved it 20 mm right."
  })
}

test "an outlet that has been removed can't be changed or removed again" {
  play(() => {
    job = tiled_job()
    id = add_pipe(job)
    removing = Server.pipes.remove(job.wall, id, Seen.of(cold_feed))
    moving = Server.pipes.change(job.wall, id, Edit.of(cold_feed, Pipe { ..cold_feed, x: 500 }))
    job.pat.send(removing)
    before = job.saved()
    expect job.pat.send(moving) fails e and e.message == "That outlet has been removed."
    expect job.pat.send(removing) fails e and e.message == "That outlet has been removed."
    expect job.saved() == before and before.plan.pipes.is_empty()
  })
}

test "outlets are named on the drawing and on paper, and no name covers another" with test_tabs {
  play(() => {
    job = new_job()
    for x in 20..=200 by 60 { _ = add_pipe(job, Pipe { ..cold_feed, x }) }
    _ = add_pipe(job, Pipe { ..cold_feed, kind: :hot, label: "Basin", x: 260 })
    tab = job.open_as(job.tom)
    tab.resize(each(1_280, 390), 800)
    tab.set_printing(each(false, true))
    expect tab.texts(css(".names text"))
      == ["Cold water", "Cold water", "Cold water", "Cold water", "Basin (hot water)"]

    (names, rings) =
      (tab.bounding_boxes(css(".names text")), tab.bounding_boxes(css(".pipe .ring")))
    expect names.size == 5
    for i, name in names {
      expect not (names[..i] + rings).any(other => other.overlaps(name))
      expect name.x >= tab.bounding_box(css(".plaster")).x
    }
  })
}

test "only the plumber marks, moves or removes an outlet" with test_tabs {
  play(() => {
    job = new_job()
    (id, person) = (add_pipe(job), each(job.hana, job.tom))
    tab = job.open_as(person)
    tab.click("Pipes")
    expect tab.count(css(".parts li")) == 1 and tab.count(css("[role=tabpanel] button")) == 0

    move = Edit.of(cold_feed, Pipe { ..cold_feed, x: 500 })
    expect person.send(Server.pipes.add(job.wall, cold_feed)) fails e and e.kind is :forbidden
    expect person.send(Server.pipes.change(job.wall, id, move)) fails e and e.kind is :forbidden
    expect person.send(Server.pipes.remove(job.wall, id, Seen.of(cold_feed))) fails e
      and e.message == "Only the plumber can do that."
  })
}

test "an outlet has to stay on its wall, whichever of them changes" {
  play(() => {
    job = new_job()
    for (x, y) in [(9, 450), (1_791, 450), (450, 9), (450, 1_191)] {
      expect add_pipe(job, Pipe { ..cold_feed, x, y }) fails e
        and e.message == "Cold water wouldn't fit on a wall of 1800 × 1200 mm."
    }

    _ = add_pipe(job)
    expect job.hana.send(job.resizing(459)) fails e
      and e.message == "Cold water wouldn't fit on a wall of 459 × 1200 mm."
    _ = job.hana.send(job.resizing(460))
  })
}

test "the homeowner can't remove the plumber's outlets by removing their wall" {
  play(() => {
    job = new_job()
    _ = add_pipe(job)
    expect job.hana.send(Server.walls.remove(Seen.of(job.saved()))) fails e
      and e.message == "Ask the plumber to remove this wall's outlets first."
  })
}

test "a dragged outlet stays on the wall, and is only moved once that's saved" with test_tabs {
  play(() => {
    job = new_job()
    id = add_pipe(job, Pipe { ..cold_feed, y: 452 })
    tab = job.open_as(job.pat)
    drag(tab, (450, 452), (700, 452))
    expect tab.value("Center from left") == "700" and tab.value("Center from floor") == "452"
    drag(tab, (700, 452), (1_850, 900))
    expect job.saved().plan.place_of(:pipe(id)) == Point { x: 450, y: 452 }
    tab.click("Save")
    expect job.saved().plan.place_of(:pipe(id)) == Point { x: 1_790, y: 900 }
  })
}

test "a drag follows the pointer while the drawing is zoomed in" with test_tabs {
  play(() => {
    job = new_job()
    _ = add_pipe(job, Pipe { ..cold_feed, x: 900, y: 600 })
    tab = job.open_as(job.pat)
    tab.click("Zoom in")
    wait(1s)
    drag(tab, (900, 600), (1_000, 650))
    expect tab.value("Center from left") == "1000" and tab.value("Center from floor") == "650"
  })
}

test "picking up a second outlet doesn't lose the first one's move" with test_tabs {
  play(() => {
    job = new_job()
    _ = (add_pipe(job), add_pipe(job, Pipe { ..cold_feed, kind: :hot, x: 900 }))
    tab = job.open_as(job.pat)
    drag(tab, (450, 450), (600, 450))
    drag(tab, (900, 450), (1_200, 450))
    expect tab.is_visible("Save or cancel your other change first.")
    expect tab.value("Kind") == "cold" and tab.value("Center from left") == "600"
  })
}

test "a look at another panel doesn't lose an outlet that's being typed" with test_tabs {
  play(() => {
    job = new_job()
    tab = job.open_as(job.pat)
    tab.click("Add an outlet")
    tab.type("Center from left", "777")
    tab.click("Grid")
    tab.click("Pipes")
    expect tab.count(css(".panels form")) == 1 and tab.value("Center from left") == "777"
  })
}

test "a new outlet is saved where it was typed, though the wall was measured again" with test_tabs {
  play(() => {
    job = new_job()
    tab = job.open_as(job.pat)
    tab.click("Add an outlet")
    tab.type("Center from left", "900")
    tab.type("Center from floor", "500")
    _ = job.hana.send(job.resizing(1_840))
    expect becomes_true(15s, () => tab.is_visible("1840 × 1200 mm"))
    tab.click("Add")
    expect job.saved().plan.pipes.values() == [Pipe { kind: :cold, x: 900, y: 500, diameter: 25 }]
  })
}

test "an outlet can't be dragged while it's being saved, and the page says so" with test_tabs {
  play(() => {
    job = new_job()
    id = add_pipe(job)
    tab = job.open_as(job.pat)
    drag(tab, (450, 450), (495, 450))
    tab.set_network(:late_request(5s), only: "/_calls/pipes/change")
    tab.click("Save")
    drag(tab, (495, 450), (590, 450))
    expect tab.value("Center from left") == "495"
    expect tab.is_visible("Your last change to that is still being saved.")

    wait(15s)
    drag(tab, (495, 450), (590, 450))
    tab.click("Save")
    expect job.saved().plan.place_of(:pipe(id)) == Point { x: 590, y: 450 }
  })
}

test "a drag that goes on after Enter has sent the form puts nothing more in it" with test_tabs {
  play(() => {
    job = new_job()
    _ = add_pipe(job)
    tab = job.open_as(job.pat)
    tab.click("Edit Cold water")
    tab.set_network(:late_request(5s), only: "/_calls/pipes/change")
    tab.point_at(css(".drawing"), 450.0, -450.0)
    tab.pointer_down()
    tab.point_at(css(".drawing"), 495.0, -450.0)
    tab.press_in("Label", "enter")
    tab.point_at(css(".drawing"), 590.0, -450.0)
    tab.pointer_up()
    expect tab.value("Center from left") == "495"
    wait(15s)
    expect job.saved().plan.pipes.values() == [Pipe { ..cold_feed, x: 495 }]
  })
}
