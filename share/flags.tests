import ./fitting { Fitting }
import ./grid { Grid, Pattern }
import ./opening { Opening }
import ./pipe { Pipe }
import ./plan { Area }
import ./testing/laid_model { Tile, lay, small_wall }
import ./testing/painted_model { Painted, painted }
import ./testing/samples { by_window, square, window, with_openings, with_outlets }

fn bare(width: Int, height: Int, grid: Grid = square) -> List<Flag> {
  of_plan(Plan { area: Area { width, height }, grid })
}

// The gaps that are flagged for one hole, on a wall whose cuts are all wide enough.
fn gaps(x: Int, y: Int, diameter: Int = 20, grid: Grid = square) -> List<(Axis, Int)> {
  var plan = Plan { area: Area { width: 1_000, height: 1_000 }, grid }
  plan.pipes["a"] = Pipe { kind: :cold, x, y, diameter }
  of_plan(plan)
    .filter_map(flag => if flag is :near_edge(axis, _, left) { (axis, left) } else { none })
}

test "a piece is thin if it's under the limit, and not if it's just that" {
  expect bare(353, 353).is_empty()
  expect bare(352, 353) == [:thin(:sideways, 0, :far, 49)]
  expect bare(353, 304) == [:thin(:vertical, 0, :far, 1)]
  expect bare(500, 500, Grid { ..square, start_x: 10, start_y: 20 })
    == [:thin(:sideways, 0, :near, 7), :thin(:vertical, 0, :near, 17)]
}

test "a joint in the corner isn't a piece, and a whole tile is never thin" {
  expect bare(each(300, 301, 303), 300, Grid { ..square, thinnest_piece: 500 }).is_empty()
}

test "one piece that's cut at both ends is flagged once" {
  expect bare(100, 300, Grid { ..square, start_x: -50, thinnest_piece: 120 }).size == 1
}

test "a brick pattern is checked in both of its courses" {
  expect bare(470, 500, Grid { ..square, pattern: :brick }) == [:thin(:sideways, 1, :far, 16)]
  expect gaps(150, 150, grid: Grid { ..square, pattern: :brick }).is_empty()
  expect gaps(150, 450, grid: Grid { ..square, pattern: :brick }) == [(:sideways, -10)]
}

test "a hole is measured from its rim to each of the four edges" {
  expect gaps(each(333, 573), each(333, 573)).is_empty()
  expect gaps(each(332, 574), 450) == [(:sideways, 19)]
  expect gaps(450, each(332, 574)) == [(:vertical, 19)]
  expect gaps(305, 301) == [(:sideways, -8), (:vertical, -10)]
}

test "half a millimeter too close is too close" {
  expect gaps(333, 450, diameter: 21) == [(:sideways, 19)]
}

test "a cut edge is an edge too, and a hole that's off the wall is flagged" {
  expect gaps(980, 450) == [(:sideways, 10)]
  expect gaps(1_000, 450) == [(:sideways, -10)]
}

test "two outlets in one place, and each screw of a fitting, are flagged once for each fault" {
  var plan = Plan { area: Area { width: 1_000, height: 1_000 }, grid: square }
  for id in ["a", "b"] {
    plan.pipes[id] = Pipe { kind: :cold, x: 320, y: 450, diameter: 20 }
  }

  plan.fittings["a"] = Fitting {
    kind: :mirror,
    x: 250,
    y: 100,
    width: 410,
    height: 500,
    screws: :four,
  }

  found = of_plan(plan).map(flag => match flag {
    :near_edge(axis, named, left) => "{named.name}: {axis.name} {left}"
    :near_hole(named, other, left) => "{named.name}: {left} from {other.name}"
    else => "something else"
  })

  expect found == [
    "Cold water: sideways 7",
    "Cold water: sideways 7",
    "Mirror, top left screw: sideways 7",
    "Mirror, top right screw: sideways 11",
    "Mirror, bottom left screw: sideways 7",
    "Mirror, bottom right screw: sideways 11",
    "Cold water: -20 from Cold water",
    "Cold water: -20 from Cold water",
  ]
}

// The page tells people that a sliver is in rows 1, 3, 5 or in rows 2, 4, 6, by its flag's `line`.
test "each sliver is listed once, with its rows, as in a model that lays every tile" (
  sizes: [u8; 9],
  pattern: Pattern,
) {
  (area, grid) = small_wall(sizes, pattern)
  tiles = lay(area, grid, 0, 0)
  var rows = List<Tile>(), expected = List<Flag>()
  for tile in tiles {
    if rows.last()?.bottom != tile.bottom { rows.push(tile) }
    course = if pattern is :brick { (rows.size - 1) % 2 } else { 0 }
    width = tile.right - tile.left
    flag = Flag.thin(:sideways, course, if tile.left == 0 { :near } else { :far }, width)
    if width < grid.thinnest_piece and not expected.has(flag) { expected.push(flag) }
  }

  for row in rows {
    height = row.top - row.bottom
    flag = Flag.thin(:vertical, 0, if row.bottom == 0 { :near } else { :far }, height)
    if height < grid.thinnest_piece { expected.push(flag) }
  }

  expect of_plan(Plan { area, grid }) == expected
}

// ## Beside openings

test "a window has a flag for each side at which a sliver ends" {
  expect of_plan(with_openings(1_800, 1_200, [window])) == [:beside(:sideways, window, :near, 14)]

  tall = Opening { ..window, x: 700, y: 320, height: 560 }
  expect of_plan(with_openings(1_800, 1_200, [tall]))
    == [:beside(:vertical, tall, :near, 17), :beside(:vertical, tall, :far, 26)]
}

test "the leg of a notched piece is a sliver, in the rows that have it" {
  (brick, low) =
    (Grid { ..square, pattern: :brick }, Opening { ..window, x: 770, y: 400, height: 150 })
  expect of_plan(with_openings(1_800, 1_200, [low], brick)) == [:beside(:sideways, low, :near, 13)]
  expect of_plan(with_openings(1_800, 1_200, [Opening { ..low, y: 700 }], brick)).is_empty()
}

test "the sliver at a wall's end goes only if an opening takes all of it" {
  door = Opening { kind: :door, x: 1_100, y: 0, width: 730, height: 1_200 }
  expect of_plan(with_openings(1_830, 1_200, [door])).is_empty()
  expect of_plan(with_openings(1_830, 1_200, [Opening { ..door, height: 1_100 }]))
    == [:thin(:sideways, 0, :far, 12)]

  short = Opening { ..door, width: 725 }
  expect of_plan(with_openings(1_830, 1_200, [short])) == [:beside(:sideways, short, :far, 5)]
}

test "a sliver between two openings is flagged at both" {
  (left, right) = (Opening { ..window, x: 100, width: 300 }, Opening { ..window, x: 430 })
  expect of_plan(with_openings(1_800, 1_200, [left, right]))
    == [:beside(:sideways, left, :far, 30), :beside(:sideways, right, :near, 30)]
}

// Walks along every level line, or every upright one.
fn slivers_in_model(wall: Painted, axis: Axis) -> Set<Flag> {
  is_sideways = axis is :sideways
  levels = if is_sideways { wall.heights() } else { List.filled_by(wall.area.width, x => x) }
  tile = if is_sideways { wall.grid.tile_width } else { wall.grid.tile_height }
  row_of = List.filled_by(wall.area.height, y => {
    (y - wall.grid.start_y).floor_div(wall.grid.tile_height + wall.grid.joint)
  })

  var found = Set<Flag>(), narrowest = Map<(Int, End), Int>()
  for level in levels {
    runs = wall.runs(axis, level)
    for i, run in runs {
      size = run.to - run.from
      if run.paint is not :tile(_, _) or size >= min(tile, wall.grid.thinnest_piece) { continue }
      var is_at_opening = false
      for (next, end) in [(i + 1, End.near), (i - 1, End.far)] {
        if runs.get(next)?.paint is some(:opening(n)) {
          narrowest[(n, end)] = min(size, narrowest.get((n, end)) else size)
          is_at_opening = true
        }
      }

      if is_at_opening { continue }
      alternates = is_sideways and wall.grid.pattern is :brick
      course = if alternates { (row_of[level] - row_of[levels[0]]) % 2 } else { 0 }
      found.add(:thin(axis, course, if run.from == 0 { :near } else { :far }, size))
    }
  }

  for side, size in narrowest {
    found.add(:beside(axis, wall.openings[side.0], side.1, size))
  }

  found
}

test "each sliver is listed once, as in a model that paints every millimeter" (
  seed: u64,
  pattern: Pattern,
  axis: Axis,
) {
  set_time_limit(2m)
  wall = painted(seed, pattern)
  (found, expected) = (on_axis(wall.laid(), [], axis), slivers_in_model(wall, axis))
  expect Set.of(found) == expected and found.size == expected.size
}

fn near_openings(plan: Plan) -> List<Text> {
  of_plan(plan).map(flag => match flag {
    :near_opening(named, opening, left) => "{named.name}: {left} from {opening.title()}"
    else => "something else"
  })
}

test "a hole is measured from its square to an opening, by the larger of the two gaps" {
  expect near_openings(by_window(1_050, 465)).is_empty()
    and near_openings(by_window(1_335, 484)).is_empty()
  expect near_openings(by_window(each(1_050, 1_325), 475)) == ["Cold water: 10 from Window"]
  expect near_openings(by_window(1_050, 485)) == ["Cold water: 0 from Window"]
  expect near_openings(by_window(1_334, 466)) == ["Cold water: 19 from Window"]
  expect near_openings(by_window(1_050, 465, diameter: 31)) == ["Cold water: 19 from Window"]
}

test "a screw's hole is flagged too, and only for the nearest opening" {
  vent = Opening { ..window, label: "Vent", x: 1_010, y: 400, width: 100, height: 100 }
  var plan = with_openings(1_800, 1_200, [Opening { ..window, x: 700 }, vent])
  plan.fittings["a"] = Fitting { kind: :hook, x: 990, y: 470, width: 20, height: 20, screws: :one }
  expect near_openings(plan) == ["Hook, screw: 7 from Vent"]
}

// ## Near other holes

fn near_holes(plan: Plan) -> List<Text> {
  of_plan(plan).map(flag => match flag {
    :near_hole(named, other, left) => "{named.name}: {left} from {other.name}"
    else => "something else"
  })
}

test "two holes are measured between their squares, by the larger of the two gaps" {
  expect near_holes(with_outlets([(450, 450), (each(450, 470, 489), 490)])).is_empty()
  expect near_holes(with_outlets([(450, 450), (each(450, 470, 489), 489)]))
    == ["0: 19 from 1", "1: 19 from 0"]
}

test "a hole's one flag names the nearest other hole, or the first listed of equals" {
  expect near_holes(with_outlets([(420, 450), (450, 450), (479, 450)]))
    == ["0: 10 from 1", "1: 9 from 2", "2: 9 from 1"]
  expect near_holes(with_outlets([(480, 450), (450, 450), (420, 450)]))
    == ["0: 10 from 1", "1: 10 from 0", "2: 10 from 1"]
}

test "a hole that's near both an opening and another hole has a flag for each" {
  var plan = by_window(1_050, 475)
  plan.pipes["b"] = Pipe { kind: :hot, x: 1_050, y: 440, diameter: 30 }
  expect near_holes(plan)
    == ["something else", "Cold water: 5 from Hot water", "Hot water: 5 from Cold water"]
  expect near_openings(plan)[0] == "Cold water: 10 from Window"
}
