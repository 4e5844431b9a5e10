import calls { Edit }
import tasks
import test_tabs { BrowserTab, css }
import server/scenarios { wait }
import ../share/fitting { Fitting }
import ../share/pipe { Pipe }
import ../share/plan { Area }
import ../share/testing/samples { cold_feed, shelf, square }
import ./bathrooms
import ./crew
import ./grids
import ./history
import ./pipes
import ./testing/job {
  Job, add_fitting, add_opening, add_pipe, setting, starting, tiled_job, using_rows,
}
import ./testing/people { address_of }
import ./testing/scene { play }
import ./walls { Measurements, ShownWall }

with scenarios

// From the floor, Basin wall's rows are 50, 300, 300, 300 and 238 high.
const basin_grid = Grid { ..square, start_y: 53 }
const bath_grid = Grid { ..square, start_x: 100, thinnest_piece: 40, hole_margin: 10 }

// Adds a wall that's 1,500 mm wide, and returns the same team at work on that one.
fn next_wall(job: Job, name: Name, grid: Grid?, height: Int = 1_200) -> Job {
  area = Area { width: 1_500, height }
  wall = job.hana.send(Server.walls.add(job.bathroom, Measurements { name, area }))
  if grid is not none {
    _ = job.tom.send(Server.grids.set(wall, Edit.of(none, grid)))
  }

  Job { ..job, wall }
}

fn proposed(job: Job) -> Proposal { job.tom.send(Server.corners.proposal(job.wall)) }

fn listed(job: Job) -> List<(Text, Int, Int)> {
  proposed(job).changes.map(it => (it.name, it.flags_now, it.flags_after))
}

fn row_heights(job: Job) -> List<Int> {
  job.saved().plan.tiling()?.rows().map(row => row.band.size()) else []
}

// The newest comes first.
fn entries(job: Job) -> List<Text> {
  job.pat.send(Server.history.of_wall(job.wall, none)).entries.map(it => "{it.author} {it.text}")
}

fn all_walls(job: Job) -> List<ShownWall> { job.hana.send(Server.walls.list(job.bathroom)) }

test "another wall gets the rows, and keeps its start from the left and its limits" {
  play(() => {
    basin = tiled_job(basin_grid)
    bath = next_wall(basin, "Bath wall", bath_grid)
    (basin_was, bath_entries) = (basin.saved(), entries(bath))
    expect listed(basin) == [("Bath wall", 0, 0)]
    expect basin.tom.send(using_rows(basin)) == ["Bath wall"]
    expect bath.saved().plan.grid == Grid { ..bath_grid, start_y: 53 }
    expect row_heights(bath) == [50, 300, 300, 300, 238]
    expect entries(bath) == ["Tom copied the rows from Basin wall"] + bath_entries
    expect basin.saved() == basin_was
  })
}

test "the tiles, the joint and the pattern come with the rows" {
  play(() => {
    basin = tiled_job(basin_grid)
    metro = Grid { tile_width: 200, tile_height: 100, joint: 2, pattern: :brick, start_x: 40 }
    bath = next_wall(basin, "Bath wall", metro)
    expect listed(basin) == [("Bath wall", 2, 1)]
    _ = basin.tom.send(using_rows(basin))
    expect bath.saved().plan.grid == Grid { ..square, start_x: 40, start_y: 53 }
    expect flags.of_plan(bath.saved().plan) is [:thin(:sideways, _, :near, 37)]
  })
}

test "a wall with no grid starts at its left end, and gets the limits too" {
  play(() => {
    strict = Grid { ..basin_grid, thinnest_piece: 45, hole_margin: 15 }
    basin = tiled_job(Grid { ..strict, start_x: each(0, 70) })
    door = next_wall(basin, "Door wall", none, height: 2_400)
    _ = basin.tom.send(using_rows(basin))
    expect door.saved().plan.grid == strict
    expect row_heights(door) == [50, 300, 300, 300, 300, 300, 300, 300, 226]
  })
}

test "a wall that has the rows is left alone, and they're only copied once" {
  play(() => {
    basin = tiled_job(basin_grid)
    _ = next_wall(basin, "Bath wall", bath_grid)
    shower = next_wall(basin, "Shower wall", Grid { ..basin_grid, start_x: 200 })
    _ = next_wall(basin, "Door wall", none, height: 2_400)
    shower_was = shower.saved()
    expect listed(basin) == [("Bath wall", 0, 0), ("Door wall", 0, 0)]
    expect basin.tom.send(using_rows(basin)) == ["Bath wall", "Door wall"]
    expect shower.saved() == shower_was

    matched = all_walls(basin)
    expect listed(basin).is_empty() and basin.tom.send(using_rows(basin)).is_empty()
    expect all_walls(basin) == matched

    _ = basin.tom.send(setting(basin, Grid { ..basin_grid, start_y: 60 }))
    expect all_walls(basin)[1..] == matched[1..]
  })
}

test "a wall is changed if any one of the settings differs" {
  play(() => {
    basin = tiled_job(basin_grid)
    nearly = each(
      Grid { ..basin_grid, tile_width: 301 },
      Grid { ..basin_grid, tile_height: 301 },
      Grid { ..basin_grid, joint: 2 },
      Grid { ..basin_grid, pattern: :brick },
      Grid { ..basin_grid, start_y: 356 },
    )
    bath = next_wall(basin, "Bath wall", nearly)
    expect basin.tom.send(using_rows(basin)) == ["Bath wall"]
    expect bath.saved().plan.grid == basin_grid
  })
}

test "a started wall gives its rows, but never takes another's" {
  play(() => {
    basin = tiled_job(basin_grid)
    bath = next_wall(basin, "Bath wall", bath_grid)
    shower = next_wall(basin, "Shower wall", basin_grid)
    door = next_wall(basin, "Door wall", none)
    for job in [basin, bath, shower] { job.tom.send(starting(job)) }
    before = all_walls(basin)
    expect proposed(basin).started == ["Bath wall"]
    expect basin.tom.send(using_rows(basin)) == ["Door wall"]
    expect all_walls(basin)[..3] == before[..3] and door.saved().plan.grid == basin_grid
  })
}

test "only the tiler uses a wall's rows, and only if it has a grid" {
  play(() => {
    basin = tiled_job(basin_grid)
    door = next_wall(basin, "Door wall", none)
    (person, before) = (each(basin.hana, basin.pat), all_walls(basin))
    expect person.send(Server.corners.proposal(basin.wall)) fails e and e.kind is :forbidden
    expect person.send(using_rows(basin)) fails e and e.message == "Only the tiler can do that."
    expect proposed(door) fails e and e.message == "Set this wall's grid first."
    expect all_walls(basin) == before
  })
}

test "a wall in the tiler's other bathroom isn't changed, even if the request lists it" {
  play(() => {
    basin = tiled_job(basin_grid)
    _ = next_wall(basin, "Bath wall", bath_grid)
    attic = basin.hana.send(Server.bathrooms.add("Attic"))
    basin.hana.send(Server.crew.invite(attic, :tiler, address_of("Tom")))
    basin.tom.send(Server.crew.accept(attic, :tiler))
    gable = next_wall(Job { ..basin, bathroom: attic }, "Bath wall", bath_grid)
    before = gable.saved()

    var forged = proposed(basin)
    forged.changes[0].id = gable.wall
    expect basin.tom.send(Server.corners.use_rows(Seen.of(forged))) fails e
      and e.code == "changed_elsewhere"
    expect basin.tom.send(using_rows(basin)) == ["Bath wall"]
    expect gable.saved() == before
  })
}

// These are the heights of the millimeters that are in a level joint, up to `top`.
fn level_joints(wall: ShownWall, top: Int) -> List<Int> {
  up = wall.plan.tiling()?.up else panic("it has a grid")
  List.filled_by(top, y => y).filter(y => up.span_at(y).kind is :joint)
}

test "whatever the grids were, the level joints meet, and nothing but grids has changed" (
  source: Grid,
  others: [(Grid?, Bool); 3],
) {
  set_time_limit(5m)
  play(() => {
    basin = tiled_job(source)
    for i, (grid, is_started) in others {
      other = next_wall(basin, "Other wall", grid, height: 1_000 + 200 * i)
      _ = (add_pipe(other), add_fitting(other, Fitting { ..shelf, x: 0 }), add_opening(other))
      if is_started and grid is not none { basin.tom.send(starting(other)) }
    }

    before = all_walls(basin)
    _ = basin.tom.send(using_rows(basin))
    for i, now in all_walls(basin) {
      was = before[i]
      if was.id == basin.wall or was.started_at is not none {
        expect now == was
        continue
      }

      top = min(was.plan.area.height, 1_200)
      expect level_joints(now, top) == level_joints(before[0], top)
      added = if now.plan.grid == was.plan.grid { 0 } else { 1 }
      plan = Plan { ..was.plan, grid: now.plan.grid }
      expect now == ShownWall { ..was, plan, entries: was.entries + added }
    }
  })
}

// ## Old screens, races and faults

test "nothing is changed if what the tiler agreed to is out of date" {
  play(() => {
    basin = tiled_job(basin_grid)
    bath = next_wall(basin, "Bath wall", bath_grid)
    shower = next_wall(basin, "Shower wall", basin_grid)
    _ = next_wall(basin, "Door wall", none)
    agreed = using_rows(basin)
    match each(0..7) {
      0 => _ = basin.tom.send(setting(basin, Grid { ..basin_grid, start_y: 60 }))
      1 => _ = basin.tom.send(setting(bath, Grid { ..bath_grid, start_y: 100 }))
      2 => _ = basin.tom.send(setting(shower, square))
      3 => basin.tom.send(starting(bath))
      4 => _ = add_pipe(bath, Pipe { ..cold_feed, x: 450, y: 350 })
      5 => _ = next_wall(basin, "Window wall", none)
      else => basin.hana.send(Server.walls.remove(Seen.of(bath.saved())))
    }

    before = all_walls(basin)
    expect basin.tom.send(agreed) fails e and e.code == "changed_elsewhere"
    expect all_walls(basin) == before
  })
}

test "if the rows race a start and a new outlet, all walls change or none, and the outlet stays" {
  play(() => {
    basin = tiled_job(basin_grid)
    (door, bath) = (next_wall(basin, "Door wall", none), next_wall(basin, "Bath wall", bath_grid))
    (copying, start) = (using_rows(basin), starting(bath))
    went_through = simulate(only: [], () => {
      tasks.map_index(3, i => match i {
        0 => basin.tom.post_call(copying).status() == 200
        1 => basin.tom.post_call(start).status() == 200
        else => basin.pat.post_call(Server.pipes.add(door.wall, cold_feed)).status() == 200
      })
    })

    is_started = bath.saved().started_at is not none
    expect went_through == [not is_started, is_started, true]
    expect (bath.saved().plan.grid == bath_grid) == is_started
    expect (door.saved().plan.grid is none) == is_started
    expect door.saved().plan.pipes.values() == [cold_feed]
  })
}

test "each wall is changed and recorded once, even if the server crashes or its disk fails" {
  play(() => {
    basin = tiled_job(basin_grid)
    others = [next_wall(basin, "Bath wall", bath_grid), next_wall(basin, "Door wall", none)]
    (copying, same_call) = (using_rows(basin), basin.tom.with_header("idempotency-key", "rows"))
    _ = simulate(() => same_call.post_call(copying))
    expect same_call.send(copying) == ["Bath wall", "Door wall"]
    for other in others {
      expect other.saved().plan.grid?.start_y == 53
      expect entries(other).count(text => text.contains("Basin wall")) == 1
    }
  })
}

test "no wall is changed if the day's limit on changes has room for only some" {
  set_time_limit(5m)
  play(() => {
    basin = tiled_job(basin_grid)
    _ = (next_wall(basin, "Bath wall", none), next_wall(basin, "Door wall", none))
    for _ in 1..1_999 { basin.tom.send(Server.history.add_note(basin.wall, "Again")) }
    before = all_walls(basin)
    expect basin.tom.send(using_rows(basin)) fails e and e.message.contains("2,000 changes")
    expect all_walls(basin) == before
    basin.tom.send(Server.history.add_note(basin.wall, "There's room for one."))
  })
}

// ## On the page

const button = "Use these rows on all walls"

fn asking(job: Job) -> BrowserTab {
  tab = job.open_as(job.tom)
  tab.click(button)
  tab
}

fn shown_changes(tab: BrowserTab) -> List<Text> { tab.texts(css("dialog tbody tr")) }

test "the tiler is shown a new flag, cancels, and then goes ahead" with test_tabs {
  play(() => {
    basin = tiled_job(basin_grid)
    bath = next_wall(basin, "Bath wall", Grid { ..square, start_x: 100 })
    outlet = Pipe { ..cold_feed, x: 450, y: 350, diameter: 30 }
    _ = add_pipe(bath, outlet)
    (before, tab) = (all_walls(basin), asking(basin))
    expect shown_changes(tab) == ["Bath wall 0 1"] and tab.is_focused(css("dialog h2"))
    tab.click("Cancel")
    expect tab.count(css("dialog[open]")) == 0 and all_walls(basin) == before

    tab.click(button)
    tab.click("Change 1 wall")
    expect tab.count(css("dialog[open]")) == 0 and bath.saved().plan.pipes.values() == [outlet]
    tab.click("Bath wall")
    expect tab.texts(css(".flags p")) == ["Cold water breaks through a tile's top or bottom"]
    expect tab.texts(css(".entries p"))[0] == "Tom copied the rows from Basin wall."
  })
}

test "the tiler is told which walls changed, and then that no more would" with test_tabs {
  play(() => {
    basin = tiled_job(basin_grid)
    _ = next_wall(basin, "Bath wall", bath_grid)
    _ = next_wall(basin, "Door wall", none, height: 2_400)
    _ = next_wall(basin, "Shower wall", Grid { ..basin_grid, start_x: 200 })
    tab = asking(basin)
    expect shown_changes(tab) == ["Bath wall 0 0", "Door wall 0 0"]
    tab.click("Change 2 walls")
    expect tab.has_text(css(".toasts"), "Changed the rows on Bath wall and Door wall.")

    matched = all_walls(basin)
    tab.click(button)
    expect tab.is_visible("No wall would change") and tab.texts(css("dialog footer")) == ["Close"]
    tab.click("Close")
    expect tab.count(css("dialog[open]")) == 0 and all_walls(basin) == matched
  })
}

test "the button is the tiler's, on a wall that has a grid" with test_tabs {
  play(() => {
    basin = tiled_job(basin_grid)
    expect not basin.open_as(each(basin.hana, basin.pat)).is_visible(button)
    expect not next_wall(basin, "Door wall", none).open_as(basin.tom).is_visible(button)
  })
}

test "a started wall has the button too, and one that's left out is named" with test_tabs {
  play(() => {
    basin = tiled_job(basin_grid)
    bath = next_wall(basin, "Bath wall", bath_grid)
    _ = next_wall(basin, "Door wall", none)
    for job in [basin, bath] { job.tom.send(starting(job)) }
    warning: Text =
      "Tiling has started on Bath wall, so the rows there stay as they are, and may not meet these."
    tab = asking(basin)
    expect shown_changes(tab) == ["Door wall 0 0"] and tab.is_visible(warning)
    tab.click("Change 1 wall")
    tab.click(button)
    expect tab.is_visible("No wall would change") and tab.texts(css("dialog p")) == [warning]
  })
}

test "the saved rows are used, and what's typed in the grid's form stays there" with test_tabs {
  play(() => {
    basin = tiled_job(basin_grid)
    door = next_wall(basin, "Door wall", none)
    tab = basin.open_as(basin.tom)
    tab.click("Change the grid")
    tab.type("Start from floor", "90")
    tab.click(button)
    expect tab.texts(css("dialog p")) == [
      "They get its saved rows: 300 × 300 mm tiles in a stacked pattern, a 3 mm joint, and a start of 53 mm from the floor.",
    ]
    tab.click("Change 1 wall")
    expect door.saved().plan.grid == basin_grid and tab.value("Start from floor") == "90"
  })
}

test "the first press is stopped if the list changes while the tiler is being asked"
    with test_tabs {
  play(() => {
    basin = tiled_job(basin_grid)
    bath = next_wall(basin, "Bath wall", bath_grid)
    tab = asking(basin)
    _ = add_pipe(bath, Pipe { ..cold_feed, x: 450, y: 350 })
    wait(each(0s, 15s))
    tab.click("Change 1 wall")
    expect tab.has_text(css("dialog"), "has changed since") and bath.saved().plan.grid == bath_grid
    expect shown_changes(tab) == ["Bath wall 0 1"]
    tab.click("Change 1 wall")
    expect bath.saved().plan.grid?.start_y == 53
  })
}

test "a change from before the question was asked again doesn't stop the press" with test_tabs {
  play(() => {
    basin = tiled_job(basin_grid)
    door = next_wall(basin, "Door wall", none)
    tab = asking(basin)
    tab.click("Cancel")
    _ = basin.tom.send(setting(basin, Grid { ..basin_grid, start_y: 60 }))
    wait(15s)
    tab.click(button)
    tab.click("Change 1 wall")
    expect door.saved().plan.grid?.start_y == 60
  })
}
