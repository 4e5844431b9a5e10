import test_tabs { css, open_tab }
import server/scenarios
import ../share/opening { Opening }
import ../share/testing/samples { square }
import ./crew
import ./grids
import ./testing/job { add_wall, flagged_job, starting }
import ./testing/people { Team, address_of, hired, join_by_form, joined, new_team }
import ./testing/scene { play }
import ./history
import ./openings

with scenarios

test "someone joins, and adds a bathroom that only they see" with test_tabs {
  play(() => {
    tab = open_tab("/")
    join_by_form(tab, "Hana")
    tab.type("Bathroom's name", "Upstairs")
    tab.click("Add bathroom")
    tab.visit("/")
    expect tab.texts(css(".bathrooms h2")) == ["Upstairs"]
    expect joined("Mal").send(Server.bathrooms.list()).is_empty()
  })
}

test "signing out clears every tab" with test_tabs {
  play(() => {
    hana = joined("Hana")
    _ = hana.send(Server.bathrooms.add("Upstairs"))
    tab = hana.open_tab("/")
    hana.open_tab("/").click("Sign out")
    expect tab.is_visible("Sign in") and not tab.is_visible("Upstairs")
  })
}

test "the homeowner renames a bathroom and removes it, and nobody else can" with test_tabs {
  play(() => {
    Team { bathroom, hana, pat, .. } = new_team()
    expect pat.send(Server.bathrooms.rename(bathroom, Edit.of("Upstairs", "Mine"))) fails e
      and e.kind is :forbidden
    seen = Seen.of(pat.send(Server.bathrooms.get(bathroom)))
    expect pat.send(Server.bathrooms.remove(seen)) fails e and e.kind is :forbidden

    tab = hana.open_tab("/bathrooms/{bathroom}")
    tab.click("Edit bathroom")
    tab.type("Name", "Attic")
    tab.click("Save")
    expect pat.open_tab("/", browser: "van").texts(css(".bathrooms h2")) == ["Attic"]

    tab.click("Edit bathroom")
    tab.click("Remove bathroom")
    tab.click("Remove")
    expect tab.address() == "/" and pat.send(Server.bathrooms.list()).is_empty()
  })
}

test "the first screen counts each bathroom's walls and flags" with test_tabs {
  play(() => {
    job = flagged_job()
    job.tom.send(starting(job))
    _ = (add_wall(job.hana, job.bathroom), job.tom.send(Server.bathrooms.add("Tom's own")))
    expect job.tom.open_tab("/").texts(css(".bathrooms :is(h2, p, .badge)")) == [
      "Tom's own", "Your own", "0 walls", "Upstairs", "Tiler for Hana", "2 walls", "1 started",
      "1 flag",
    ]
  })
}

test "someone can be the homeowner of 50 bathrooms, and can still work on others" {
  play(() => {
    Team { hana, pat, .. } = new_team()
    own = List.filled_by(50, _ => pat.send(Server.bathrooms.add("Flat")))
    expect pat.send(Server.bathrooms.add("Flat")) fails e
      and e.message == "You can have up to 50 bathrooms of your own."

    attic = hana.send(Server.bathrooms.add("Attic"))
    hana.send(Server.crew.invite(attic, :tiler, address_of("Pat")))
    pat.send(Server.crew.accept(attic, :tiler))
    pat.send(Server.bathrooms.remove(Seen.of(pat.send(Server.bathrooms.get(own[0])))))
    _ = pat.send(Server.bathrooms.add("Flat"))
  })
}

test "a visitor can try a shift on the example" with test_tabs {
  play(() => {
    tab = open_tab("/")
    expect tab.is_visible("4 flags") and tab.count(css(".alarm")) == 3
    tab.click("Shift the grid 40 mm left")
    expect tab.is_visible("All clear") and tab.count(css(".alarm")) == 0
  })
}

test "a stranger's long name doesn't push an invitation off a phone" with test_tabs {
  play(() => {
    (pat, mal) = (joined("Pat"), joined("Mal", known_as: "W".repeat(100)))
    id = mal.send(Server.bathrooms.add("Upstairs"))
    mal.send(Server.crew.invite(id, :plumber, address_of("Pat")))
    tab = pat.open_tab("/")
    tab.resize(390, 800)
    box = tab.bounding_box(css(".invitation p"))
    expect box.x + box.width <= 390.0
  })
}

test "every screen fits a phone, with the longest names and notes" with test_tabs {
  play(() => {
    long = "W".repeat(60)
    (hana, pat) = (joined("Hana", known_as: "W".repeat(100)), joined("Pat", known_as: long))
    (id, other) = (hana.send(Server.bathrooms.add(long)), hana.send(Server.bathrooms.add(long)))
    for invited_to in [id, other] {
      hana.send(Server.crew.invite(invited_to, :plumber, address_of("Pat")))
    }

    pat.send(Server.crew.accept(id, :plumber))
    wall = add_wall(hana, id, long)
    door = Opening { kind: :door, label: long, x: 30, y: 0, width: 760, height: 1_000 }
    _ = hana.send(Server.openings.add(wall, door))
    tom = hired(hana, id, "Tom", :tiler)
    _ = tom.send(Server.grids.set(wall, Edit.of(none, some(square))))
    pat.send(Server.history.add_note(wall, "W".repeat(1_000)))
    tab = each(hana, pat).open_tab("/")
    tab.resize(390, 800)
    for path in ["/", "/bathrooms/{id}", "/bathrooms/{id}/walls/{wall}"] {
      tab.visit(path)
      boxes = tab.bounding_boxes(css("main :is(h1, h2, p, dt, button, .thumbnail)"))
      expect boxes.all(box => box.x + box.width <= 390.0)
    }
  })
}
