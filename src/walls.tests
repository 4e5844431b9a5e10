import test_tabs { BrowserTab, css }
import server/scenarios { TestClient }
import ../share/line { Length }
import ../share/testing/samples { usual_area }
import ./bathrooms
import ./crew { Team, new_team }
import ./main { play }

with scenarios

pub fn add_wall(owner: TestClient, bathroom: Str, name: Name = "Basin wall") -> Text {
  owner.send(Server.walls.add(bathroom, Measurements { name, area: usual_area }))
}

// A team whose bathroom has one bare wall, of 1,800 by 1,200 mm.
pub data Job { bathroom: Text, wall: Text, hana: TestClient, pat: TestClient, tom: TestClient }

pub fn new_job() -> Job {
  Team { bathroom, hana, pat, tom } = new_team()
  wall = add_wall(hana, bathroom)
  Job { bathroom, wall, hana, pat, tom }
}

pub fn Job.saved(self) -> ShownWall {
  walls = @hana.send(Server.walls.list(@bathroom))
  walls.first_where(wall => wall.id == @wall) else panic("the job's wall has been removed")
}

pub fn Job.open_as(self, person: TestClient) -> BrowserTab {
  person.open_tab("/bathrooms/{@bathroom}/walls/{@wall}")
}

pub fn Job.measuring(self, area: Area) -> calls.ExportCall<Measurements> {
  was = Measurements { name: "Basin wall", area: @saved().plan.area }
  Server.walls.measure(@wall, Edit.of(was, Measurements { ..was, area }))
}

pub fn Job.resizing(self, width: Length) -> calls.ExportCall<Measurements> {
  @measuring(Area { ..@saved().plan.area, width })
}

test "the homeowner adds a wall, measures it again, and removes it" with test_tabs {
  play(() => {
    Team { bathroom, hana, .. } = new_team()
    tab = hana.open_tab("/bathrooms/{bathroom}")
    tab.click("Add a wall")
    tab.type("Name", "Shower wall")
    tab.type("Width", "1.8")
    tab.type("Height", "2400")
    tab.click("Add wall")
    expect tab.count(css(".field-error")) == 1
    tab.type("Width", "18")
    tab.click("Add wall")
    expect tab.is_visible("Enter a length from 100 to 10,000 mm.")
    tab.type("Width", "1800")
    tab.click("Add wall")
    expect tab.texts(css("hgroup")) == ["Shower wall 1800 × 2400 mm"]

    tab.click("Edit wall")
    tab.type("Width", "1812")
    tab.click("Save")
    expect tab.is_visible("1812 × 2400 mm")

    tab.click("Edit wall")
    tab.click("Remove wall")
    tab.click("Remove")
    expect tab.is_visible("Start by measuring a wall that's going to be tiled.")
  })
}

test "the plumber and the tiler can't add, measure or remove a wall" with test_tabs {
  play(() => {
    job = new_job()
    person = each(job.pat, job.tom)
    expect not job.open_as(person).is_visible("Edit wall")
    expect add_wall(person, job.bathroom) fails e and e.kind is :forbidden
    expect person.send(job.resizing(900)) fails e and e.kind is :forbidden
    expect person.send(Server.walls.remove(Seen.of(job.saved()))) fails e and e.kind is :forbidden
  })
}

test "a bathroom isn't removed while it has walls, and has no more than 30" {
  play(() => {
    job = new_job()
    seen = Seen.of(job.hana.send(Server.bathrooms.get(job.bathroom)))
    expect job.hana.send(Server.bathrooms.remove(seen)) fails e
      and e.message == "Remove this bathroom's walls first."
    for _ in 1..30 { _ = add_wall(job.hana, job.bathroom) }
    expect add_wall(job.hana, job.bathroom) fails e
      and e.message == "A bathroom can have up to 30 walls."
  })
}

// Drags between two points of the wall, which are in millimeters from its bottom left corner.
pub fn drag(tab: BrowserTab, from: (Int, Int), to: (Int, Int)) {
  tab.point_at(css(".drawing"), F64(from.0), F64(-from.1))
  tab.pointer_down()
  tab.point_at(css(".drawing"), F64(to.0), F64(-to.1))
  tab.pointer_up()
}
