// A job is one wall and its three people, which is what most scenes start from.
import calls { Edit, Seen }
import test_tabs { BrowserTab }
import server/scenarios { TestClient }
import ../../share/fitting { Fitting }
import ../../share/grid { Grid }
import ../../share/line { Length }
import ../../share/names { Name }
import ../../share/opening { Opening }
import ../../share/pipe { Pipe }
import ../../share/plan { Area }
import ../../share/roles { Role }
import ../../share/testing/samples { cold_feed, shelf, square, usual_area, window }
import ../corners
import ../fittings
import ../grids
import ../openings
import ../pipes
import ../walls { Measurements, ShownWall }
import ./people { Team, new_team }

// A team whose bathroom has one bare wall, of 1,800 by 1,200 mm.
pub data Job { bathroom: Text, wall: Text, hana: TestClient, pat: TestClient, tom: TestClient }

pub fn new_job() -> Job {
  Team { bathroom, hana, pat, tom } = new_team()
  wall = add_wall(hana, bathroom)
  Job { bathroom, wall, hana, pat, tom }
}

pub fn tiled_job(grid: Grid = square) -> Job {
  job = new_job()
  _ = job.tom.send(setting(job, grid))
  job
}

// The outlet's rim is 7 mm from its tile's left side, and that tile begins at 303.
pub fn flagged_job() -> Job {
  job = tiled_job()
  _ = add_pipe(job, Pipe { ..cold_feed, x: 320 })
  job
}

pub fn Job.person(self, role: Role) -> TestClient {
  match role {
    :homeowner => @hana
    :plumber => @pat
    :tiler => @tom
  }
}

pub fn Job.saved(self) -> ShownWall {
  walls = @hana.send(Server.walls.list(@bathroom))
  walls.first_where(wall => wall.id == @wall) else panic("the job's wall has been removed")
}

pub fn Job.open_as(self, person: TestClient) -> BrowserTab {
  person.open_tab("/bathrooms/{@bathroom}/walls/{@wall}")
}

// ## Adding things
// Each returns the new id.

pub fn add_wall(owner: TestClient, bathroom: Str, name: Name = "Basin wall") -> Text {
  owner.send(Server.walls.add(bathroom, Measurements { name, area: usual_area }))
}

pub fn add_pipe(job: Job, pipe: Pipe = cold_feed) -> Text {
  job.pat.send(Server.pipes.add(job.wall, pipe))
}

pub fn add_fitting(job: Job, fitting: Fitting = shelf) -> Text {
  job.hana.send(Server.fittings.add(job.wall, fitting))
}

pub fn add_opening(job: Job, opening: Opening = window) -> Text {
  job.hana.send(Server.openings.add(job.wall, opening))
}

// ## Calls to send
// Each is made from the wall as it is now, so one that's kept for later acts as an old screen.

pub fn Job.measuring(self, area: Area) -> calls.ExportCall<Measurements> {
  was = Measurements { name: "Basin wall", area: @saved().plan.area }
  Server.walls.measure(@wall, Edit.of(was, Measurements { ..was, area }))
}

pub fn Job.resizing(self, width: Length) -> calls.ExportCall<Measurements> {
  @measuring(Area { ..@saved().plan.area, width })
}

pub fn setting(job: Job, grid: Grid) -> calls.ExportCall<Grid?> {
  Server.grids.set(job.wall, Edit.of(job.saved().plan.grid, some(grid)))
}

pub fn starting(job: Job) -> calls.ExportCall<()> {
  Server.grids.mark_started(Seen.of(job.saved()))
}

pub fn using_rows(job: Job) -> calls.ExportCall<List<Name>> {
  Server.corners.use_rows(Seen.of(job.tom.send(Server.corners.proposal(job.wall))))
}
