import test_tabs { BrowserTab, css }
import server/scenarios { TestClient }
import ./bathrooms
import ./testing/job { add_wall, new_job }
import ./testing/people { Team, new_team }
import ./testing/scene { play }

with scenarios

test "the homeowner adds a wall, measures it again, and removes it" with test_tabs {
  play(() => {
    Team { bathroom, hana, .. } = new_team()
    tab = hana.open_tab("/bathrooms/{bathroom}")
    tab.click("Add a wall")
    tab.type("Name", "Shower wall")
    tab.type("Width", "1.8")
    tab.type("Height", "2400")
    tab.click("Add wall")
    expect tab.count(css(".field-error")) == 1
    tab.type("Width", "18")
    tab.click("Add wall")
    expect tab.is_visible("Enter a length from 100 to 10,000 mm.")
    tab.type("Width", "1800")
    tab.click("Add wall")
    expect tab.texts(css("hgroup")) == ["Shower wall 1800 × 2400 mm"]

    tab.click("Edit wall")
    tab.type("Width", "1812")
    tab.click("Save")
    expect tab.is_visible("1812 × 2400 mm")

    tab.click("Edit wall")
    tab.click("Remove wall")
    tab.click("Remove")
    expect tab.is_visible("Start by measuring a wall that's going to be tiled.")
  })
}

test "the plumber and the tiler can't add, measure or remove a wall" with test_tabs {
  play(() => {
    job = new_job()
    person = each(job.pat, job.tom)
    expect not job.open_as(person).is_visible("Edit wall")
    expect add_wall(person, job.bathroom) fails e and e.kind is :forbidden
    expect person.send(job.resizing(900)) fails e and e.kind is :forbidden
    expect person.send(Server.walls.remove(Seen.of(job.saved()))) fails e and e.kind is :forbidden
  })
}

test "a bathroom isn't removed while it has walls, and has no more than 30" {
  play(() => {
    job = new_job()
    seen = Seen.of(job.hana.send(Server.bathrooms.get(job.bathroom)))
    expect job.hana.send(Server.bathrooms.remove(seen)) fails e
      and e.message == "Remove this bathroom's walls first."
    for _ in 1..30 { _ = add_wall(job.hana, job.bathroom) }
    expect add_wall(job.hana, job.bathroom) fails e
      and e.message == "A bathroom can have up to 30 walls."
  })
}
