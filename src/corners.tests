import calls { Edit }
import server/scenarios
import ../share/plan { Area }
import ./bathrooms
import ./crew { address_of }
import ./grids { setting, square, starting, tiled_job }
import ./history
import ./main { play }
import ./walls { Job, Measurements, new_job }

with scenarios

// From the floor, Basin wall's rows are 50, 300, 300, 300 and 238 high.
const basin_grid = Grid { ..square, start_y: 53 }
const bath_grid = Grid { ..square, start_x: 100, thinnest_piece: 40, hole_margin: 10 }

// Adds a wall that's 1,500 mm wide, and returns the same team at work on that one.
fn next_wall(job: Job, name: Name, grid: Grid?, height: Int = 1_200) -> Job {
  area = Area { width: 1_500, height }
  wall = job.hana.send(Server.walls.add(job.bathroom, Measurements { name, area }))
  if grid is not none {
    _ = job.tom.send(Server.grids.set(wall, Edit.of(none, grid)))
  }

  Job { ..job, wall }
}

fn proposed(job: Job) -> Proposal { job.tom.send(Server.corners.proposal(job.wall)) }

pub fn using_rows(job: Job) -> calls.ExportCall<List<Name>> {
  Server.corners.use_rows(Seen.of(proposed(job)))
}

fn listed(job: Job) -> List<(Text, Int, Int)> {
  proposed(job).changes.map(it => (it.name, it.flags_now, it.flags_after))
}

fn row_heights(job: Job) -> List<Int> {
  job.saved().plan.tiling()?.rows().map(row => row.band.size()) else []
}

// The newest comes first.
fn entries(job: Job) -> List<Text> {
  job.pat.send(Server.history.of_wall(job.wall, none)).entries.map(it => "{it.author} {it.text}")
}

fn all_walls(job: Job) -> List<ShownWall> { job.hana.send(Server.walls.list(job.bathroom)) }

test "another wall gets the rows, and keeps its start from the left and its limits" {
  play(() => {
    basin = tiled_job(basin_grid)
    bath = next_wall(basin, "Bath wall", bath_grid)
    (basin_was, bath_entries) = (basin.saved(), entries(bath))
    expect listed(basin) == [("Bath wall", 0, 0)]
    expect basin.tom.send(using_rows(basin)) == ["Bath wall"]
    expect bath.saved().plan.grid == Grid { ..bath_grid, start_y: 53 }
    expect row_heights(bath) == [50, 300, 300, 300, 238]
    expect entries(bath) == ["Tom copied the rows from Basin wall"] + bath_entries
    expect basin.saved() == basin_was
  })
}

test "the tiles, the joint and the pattern come with the rows" {
  play(() => {
    basin = tiled_job(basin_grid)
    metro = Grid { tile_width: 200, tile_height: 100, joint: 2, pattern: :brick, start_x: 40 }
    bath = next_wall(basin, "Bath wall", metro)
    expect listed(basin) == [("Bath wall", 2, 1)]
    _ = basin.tom.send(using_rows(basin))
    expect bath.saved().plan.grid == Grid { ..square, start_x: 40, start_y: 53 }
    expect flags.of_plan(bath.saved().plan) is [:thin(:sideways, _, :near, 37)]
  })
}

test "a wall with no grid starts at its left end, and gets the limits too" {
  play(() => {
    strict = Grid { ..basin_grid, thinnest_piece: 45, hole_margin: 15 }
    basin = tiled_job(Grid { ..strict, start_x: each(0, 70) })
    door = next_wall(basin, "Door wall", none, height: 2_400)
    _ = basin.tom.send(using_rows(basin))
    expect door.saved().plan.grid == strict
    expect row_heights(door) == [50, 300, 300, 300, 300, 300, 300, 300, 226]
  })
}

test "a wall that has the rows is left alone, and they're only copied once" {
  play(() => {
    basin = tiled_job(basin_grid)
    _ = next_wall(basin, "Bath wall", bath_grid)
    shower = next_wall(basin, "Shower wall", Grid { ..basin_grid, start_x: 200 })
    _ = next_wall(basin, "Door wall", none, height: 2_400)
    shower_was = shower.saved()
    expect listed(basin) == [("Bath wall", 0, 0), ("Door wall", 0, 0)]
    expect basin.tom.send(using_rows(basin)) == ["Bath wall", "Door wall"]
    expect shower.saved() == shower_was

    matched = all_walls(basin)
    expect listed(basin).is_empty() and basin.tom.send(using_rows(basin)).is_empty()
    expect all_walls(basin) == matched

    _ = basin.tom.send(setting(basin, Grid { ..basin_grid, start_y: 60 }))
    expect all_walls(basin)[1..] == matched[1..]
  })
}

test "a wall is changed if any one of the settings differs" {
  play(() => {
    basin = tiled_job(basin_grid)
    nearly = each(
      Grid { ..basin_grid, tile_width: 301 },
      Grid { ..basin_grid, tile_height: 301 },
      Grid { ..basin_grid, joint: 2 },
      Grid { ..basin_grid, pattern: :brick },
      Grid { ..basin_grid, start_y: 356 },
    )
    bath = next_wall(basin, "Bath wall", nearly)
    expect basin.tom.send(using_rows(basin)) == ["Bath wall"]
    expect bath.saved().plan.grid == basin_grid
  })
}

test "a started wall gives its rows, but never takes another's" {
  play(() => {
    basin = tiled_job(basin_grid)
    bath = next_wall(basin, "Bath wall", bath_grid)
    shower = next_wall(basin, "Shower wall", basin_grid)
    door = next_wall(basin, "Door wall", none)
    for job in [basin, bath, shower] { job.tom.send(starting(job)) }
    before = all_walls(basin)
    expect proposed(basin).started == ["Bath wall"]
    expect basin.tom.send(using_rows(basin)) == ["Door wall"]
    expect all_walls(basin)[..3] == before[..3] and door.saved().plan.grid == basin_grid
  })
}

test "only the tiler uses a wall's rows, and only if it has a grid" {
  play(() => {
    basin = tiled_job(basin_grid)
    door = next_wall(basin, "Door wall", none)
    (person, before) = (each(basin.hana, basin.pat), all_walls(basin))
    expect person.send(Server.corners.proposal(basin.wall)) fails e and e.kind is :forbidden
    expect person.send(using_rows(basin)) fails e and e.message == "Only the tiler can do that."
    expect proposed(door) fails e and e.message == "Set this wall's grid first."
    expect all_walls(basin) == before
  })
}

test "a wall in the tiler's other bathroom isn't changed, even if the request lists it" {
  play(() => {
    basin = tiled_job(basin_grid)
    _ = next_wall(basin, "Bath wall", bath_grid)
    attic = basin.hana.send(Server.bathrooms.add("Attic"))
    basin.hana.send(Server.crew.invite(attic, :tiler, address_of("Tom")))
    basin.tom.send(Server.crew.accept(attic, :tiler))
    gable = next_wall(Job { ..basin, bathroom: attic }, "Bath wall", bath_grid)
    before = gable.saved()

    var forged = proposed(basin)
    forged.changes[0].id = gable.wall
    expect basin.tom.send(Server.corners.use_rows(Seen.of(forged))) fails e
      and e.code == "changed_elsewhere"
    expect basin.tom.send(using_rows(basin)) == ["Bath wall"]
    expect gable.saved() == before
  })
}
