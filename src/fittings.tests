import test_tabs { css }
import server/scenarios { wait }
import ../share/fitting { Screws }
import ../share/testing/samples { shelf }
import ./testing/job { add_fitting, new_job, tiled_job }
import ./testing/page { Delay, drag, entries }
import ./testing/scene { play }

with scenarios

test "the homeowner places a mirror, changes it and removes it" with test_tabs {
  play(() => {
    job = new_job()
    tab = job.open_as(job.hana)
    tab.click("Add a fitting")
    tab.type("Kind", "mirror")
    tab.click("Add")
    expect tab.is_visible("Mirror wouldn't fit on a wall of 1800 × 1200 mm.")
    tab.type("Gap to floor", "300")
    tab.click("Add")
    expect tab.texts(css(".parts div")) == ["Mirror 600 × 800 mm, 650 from the left, 300 up"]
    expect ["x", "y", "width", "height"].map(
      name => tab.attribute(css(".fitting rect"), name) else ""
    ) == ["650", "-1100", "600", "800"]
    expect tab.count(css(".screw")) == 4
    expect tab.count(css(".screw[cx='1210'][cy='-340']")) == 1

    tab.click("Edit Mirror")
    tab.type("Screws set in by", "300")
    tab.click("Save")
    expect tab.has_text(css(".panels form"), "The screws are set so far in that they would meet.")
    tab.type("Screws", "glued")
    tab.click("Save")
    expect tab.count(css(".screw")) == 0 and job.saved().plan.fittings.values()[0].screws is :glued

    tab.click("Edit Mirror")
    tab.click("Remove")
    tab.click("Remove it")
    expect tab.count(css(".fitting")) == 0 and job.saved().plan.fittings.is_empty()
  })
}

test "a new fitting has its kind's size and screws, and stays where it is" with test_tabs {
  play(() => {
    job = tiled_job()
    tab = job.open_as(job.hana)
    tab.click("Add a fitting")
    expect entries(tab) == ["shelf", "", "500", "30", "650", "600", "two", "40"]
    tab.type("Kind", "cabinet")
    expect entries(tab) == ["cabinet", "", "500", "650", "650", "600", "two", "40"]
  })
}

test "a saved fitting keeps its size when its kind is changed" with test_tabs {
  play(() => {
    job = tiled_job()
    _ = add_fitting(job)
    tab = job.open_as(job.hana)
    tab.click("Edit Shelf")
    tab.type("Kind", "rail")
    tab.type("Gap to floor", "730")
    tab.click("Save")
    expect job.saved().plan.fittings.values()
      == [Fitting { kind: :rail, x: 960, y: 730, width: 500, height: 30, screws: :two }]
    expect tab.texts(css(".entries p"))[0] == "Hana changed Towel rail, and moved it 20 mm down."
  })
}

test "a fitting that has been removed can't be changed or removed again" {
  play(() => {
    job = tiled_job()
    id = add_fitting(job)
    removing = Server.fittings.remove(job.wall, id, Seen.of(shelf))
    moving = Server.fittings.change(job.wall, id, Edit.of(shelf, Fitting { ..shelf, x: 500 }))
    job.hana.send(removing)
    before = job.saved()
    expect job.hana.send(moving) fails e and e.message == "That fitting has been removed."
    expect job.hana.send(removing) fails e and e.message == "That fitting has been removed."
    expect job.saved() == before and before.plan.fittings.is_empty()
  })
}

test "a glued fitting is added, though its screws' distance was cleared first" with test_tabs {
  play(() => {
    job = new_job()
    tab = job.open_as(job.hana)
    tab.click("Add a fitting")
    tab.type("Screws set in by", "")
    tab.type("Screws", "glued")
    tab.click("Add")
    expect job.saved().plan.fittings.size == 1
  })
}

test "a fitting's form is only stopped by a field that's shown" with test_tabs {
  play(() => {
    job = new_job()
    tab = job.open_as(job.hana)
    tab.click("Add a fitting")
    tab.type("Height", "200")
    field = each("Width", "Height", "Gap to left end", "Gap to floor", "Screws set in by")
    tab.type(field, each("", "-1"))
    tab.type("Screws", Screws.all[each(0..Screws.all.size)].name)
    is_shown = tab.is_visible(field)
    tab.click("Add")
    expect job.saved().plan.fittings.is_empty() == is_shown
  })
}

test "only the homeowner places, moves or removes a fitting" with test_tabs {
  play(() => {
    job = new_job()
    (id, person) = (add_fitting(job), each(job.pat, job.tom))
    tab = job.open_as(person)
    tab.click("Fittings")
    expect tab.count(css(".parts li")) == 1 and tab.count(css("[role=tabpanel] button")) == 0

    move = Edit.of(shelf, Fitting { ..shelf, x: 500 })
    expect person.send(Server.fittings.add(job.wall, shelf)) fails e and e.kind is :forbidden
    expect person.send(Server.fittings.change(job.wall, id, move)) fails e and e.kind is :forbidden
    expect person.send(Server.fittings.remove(job.wall, id, Seen.of(shelf))) fails e
      and e.message == "Only the homeowner can do that."
  })
}

test "a fitting may reach the wall's corner, but not go past it" {
  play(() => {
    job = new_job()
    _ = add_fitting(job, Fitting { ..shelf, x: 1_300, y: 1_170 })
    expect add_fitting(job, Fitting { ..shelf, x: 1_301 }) fails e and e.kind is :invalid
    expect add_fitting(job, Fitting { ..shelf, y: 1_171 }) fails e and e.kind is :invalid
    expect job.hana.send(job.resizing(1_799)) fails e
      and e.message.starts_with("Shelf wouldn't fit")
  })
}

test "a fitting can be dragged by the homeowner, and by nobody else" with test_tabs {
  play(() => {
    job = new_job()
    id = add_fitting(job)
    other = job.open_as(each(job.pat, job.tom))
    drag(other, (1_200, 765), (900, 965))
    expect other.count(css(".panels form")) == 0
      and other.attribute(css(".fitting rect"), "x") == "960"

    tab = job.open_as(job.hana)
    drag(tab, (1_200, 765), (900, 965))
    tab.click("Save")
    expect job.saved().plan.fittings.get(id) == Fitting { ..shelf, x: 660, y: 950 }
  })
}

test "a mirror that didn't fit is saved where it was typed, once the wall is made higher"
    with test_tabs {
  play(() => {
    job = new_job()
    tab = job.open_as(job.hana)
    tab.click("Add a fitting")
    tab.type("Kind", "mirror")
    tab.type("Gap to left end", "600")
    tab.type("Gap to floor", "600")
    tab.click("Add")
    expect tab.is_visible("Mirror wouldn't fit on a wall of 1800 × 1200 mm.")

    tab.click("Edit wall")
    tab.type(css("dialog [aria-label=Height]"), "2400")
    tab.click("Save")
    tab.click("Add")
    expect job.saved().plan.fittings.values()
      == [Fitting { kind: :mirror, x: 600, y: 600, width: 600, height: 800, screws: :four }]
  })
}

test "a shelf that's slow to be removed doesn't take a mirror's move with it" with test_tabs {
  play(() => {
    job = new_job()
    mirror = Fitting { kind: :mirror, x: 200, y: 300, width: 600, height: 800, screws: :four }
    _ = (add_fitting(job), add_fitting(job, mirror))
    tab = job.open_as(job.hana)
    tab.click("Edit Shelf")
    tab.click("Remove")
    each(Delay.late_request, Delay.offline).begin(tab, "fittings", 5s)
    tab.click("Remove it")
    drag(tab, (500, 700), (595, 700))
    expect job.saved().plan.fittings.size == 2

    tab.set_network(:ok)
    wait(15s)
    expect tab.count(css(".drawing .fitting")) == 1 and tab.value("Gap to left end") == "295"
    tab.click("Save")
    expect job.saved().plan.fittings.values() == [Fitting { ..mirror, x: 295 }]
  })
}
