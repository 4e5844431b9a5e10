import ./fitting { Fitting }
import ./grid { Grid, Pattern }
import ./pipe { Pipe }
import ./plan { Area }
import ./shifts { Tile, lay, small_wall }

// Joints run at 300 to 303, 603 to 606 and so on, both ways.
const square = Grid { tile_width: 300, tile_height: 300, joint: 3 }

fn bare(width: Int, height: Int, grid: Grid = square) -> List<Flag> {
  of_plan(Plan { area: Area { width, height }, grid })
}

// The gaps that are flagged for one hole, on a wall whose cuts are all wide enough.
fn gaps(x: Int, y: Int, diameter: Int = 20, grid: Grid = square) -> List<(Axis, Int)> {
  var plan = Plan { area: Area { width: 1_000, height: 1_000 }, grid }
  plan.pipes["a"] = Pipe { kind: :cold, x, y, diameter }
  of_plan(plan).filter_map(flag => if flag is :tight(axis, _, left) { (axis, left) } else { none })
}

test "a piece is thin if it's under the limit, and not if it's just that" {
  expect bare(353, 353).is_empty()
  expect bare(352, 353) == [:thin(:sideways, 0, :far, 49)]
  expect bare(353, 304) == [:thin(:vertical, 0, :far, 1)]
  expect bare(500, 500, Grid { ..square, start_x: 10, start_y: 20 })
    == [:thin(:sideways, 0, :near, 7), :thin(:vertical, 0, :near, 17)]
}

test "a joint in the corner isn't a piece, and a whole tile is never thin" {
  expect bare(each(300, 301, 303), 300, Grid { ..square, thinnest_piece: 500 }).is_empty()
}

test "one piece that's cut at both ends is flagged once" {
  expect bare(100, 300, Grid { ..square, start_x: -50, thinnest_piece: 120 }).size == 1
}

test "a brick pattern is checked in both of its courses" {
  expect bare(470, 500, Grid { ..square, pattern: :brick }) == [:thin(:sideways, 1, :far, 16)]
  expect gaps(150, 150, grid: Grid { ..square, pattern: :brick }).is_empty()
  expect gaps(150, 450, grid: Grid { ..square, pattern: :brick }) == [(:sideways, -10)]
}

test "a hole is measured from its rim to each of the four edges" {
  expect gaps(each(333, 573), each(333, 573)).is_empty()
  expect gaps(each(332, 574), 450) == [(:sideways, 19)]
  expect gaps(450, each(332, 574)) == [(:vertical, 19)]
  expect gaps(305, 301) == [(:sideways, -8), (:vertical, -10)]
}

test "half a millimeter too close is too close" {
  expect gaps(333, 450, diameter: 21) == [(:sideways, 19)]
}

test "a cut edge is an edge too, and a hole that's off the wall is flagged" {
  expect gaps(980, 450) == [(:sideways, 10)]
  expect gaps(1_000, 450) == [(:sideways, -10)]
}

test "two outlets in one place, and each screw of a fitting, are flagged once each" {
  var plan = Plan { area: Area { width: 1_000, height: 1_000 }, grid: square }
  for id in ["a", "b"] {
    plan.pipes[id] = Pipe { kind: :cold, x: 320, y: 450, diameter: 20 }
  }

  plan.fittings["a"] = Fitting {
    kind: :mirror,
    x: 250,
    y: 100,
    width: 410,
    height: 500,
    screws: :four,
  }

  found = of_plan(plan).map(flag => match flag {
    :tight(axis, named, left) => "{named.name}: {axis.name} {left}"
    :thin(_, _, _, size) => "sliver: {size}"
  })

  expect found == [
    "Cold water: sideways 7",
    "Cold water: sideways 7",
    "Mirror, top left screw: sideways 7",
    "Mirror, top right screw: sideways 11",
    "Mirror, bottom left screw: sideways 7",
    "Mirror, bottom right screw: sideways 11",
  ]
}

// The page tells people that a sliver is in rows 1, 3, 5 or in rows 2, 4, 6, by its flag's `line`.
test "each sliver is listed once, with its rows, as in a model that lays every tile" (
  sizes: [u8; 9],
  pattern: Pattern,
) {
  (area, grid) = small_wall(sizes, pattern)
  tiles = lay(area, grid, 0, 0)
  var rows = List<Tile>(), expected = List<Flag>()
  for tile in tiles {
    if rows.last()?.bottom != tile.bottom { rows.push(tile) }
    course = if pattern is :brick { (rows.size - 1) % 2 } else { 0 }
    width = tile.right - tile.left
    flag = Flag.thin(:sideways, course, if tile.left == 0 { :near } else { :far }, width)
    if width < grid.thinnest_piece and not expected.has(flag) { expected.push(flag) }
  }

  for row in rows {
    height = row.top - row.bottom
    flag = Flag.thin(:vertical, 0, if row.bottom == 0 { :near } else { :far }, height)
    if height < grid.thinnest_piece { expected.push(flag) }
  }

  expect of_plan(Plan { area, grid }) == expected
}
