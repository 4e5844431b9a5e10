import ./grid { Pattern }
import ./hole { Hole }
import ./pipe { Pipe }
import ./testing/laid_model { lay, small_wall }
import ./testing/painted_model { painted }
import ./testing/samples { by_window, square, window, with_openings, with_outlets }

fn holes_at(centers: [(Int, Int)], diameter: Int = 20) -> List<NamedHole> {
  centers.map(((x, y)) => NamedHole { part: :grid, name: "", hole: Hole { x, y, diameter } })
}

fn sideways(width: Int, grid: Grid, centers: [(Int, Int)] = []) -> Shift? {
  area = Area { width, height: 900 }
  Search { area, grid, openings: [], holes: holes_at(centers), axis: :sideways }.smallest()
}

test "a wall with no flags needs no shift" { expect sideways(1_000, square) == 0 }

test "a sliver is either widened or pushed off the wall, whichever is nearer" {
  expect sideways(343, square) == -10
  expect sideways(1_100, Grid { ..square, start_x: 13 }) == -10
  expect sideways(1_100, Grid { ..square, start_x: 43 }) == 10
}

test "a shift doesn't trade one flag for another" {
  // Moving 10 left would widen the sliver, but would leave the hole 15 mm from its tile's edge.
  expect sideways(343, square, [(265, 150)]) == 53
}

test "of two shifts that are as small, the one to the left is chosen" {
  expect sideways(1_100, Grid { ..square, start_x: 28 }) == -25
}

test "the search reaches half a tile, in both directions" {
  grid = Grid { tile_width: 100, tile_height: 300, joint: 0, thinnest_piece: 0, hole_margin: 40 }
  expect sideways(1_000, grid, [(500, 150)]) == -50
  expect sideways(1_000, grid, [(501, 150)]) == -49
  expect sideways(1_000, grid, [(499, 150)]) == 49
}

test "there may be no shift that works" {
  expect sideways(1_000, square, [(20, 150)]) is none

  // Five holes leave one place for a joint, with no room to spare, and a sixth takes that.
  row_of = List.filled_by(6, i => (300 + 60 * i, 150))
  expect sideways(1_000, square, row_of[..5]) == -33
  expect sideways(1_000, square, row_of) is none
}

test "a start at its limit can still be shifted" {
  (area, grid) = (Area { width: 900, height: 900 }, Grid { ..square, pattern: :brick })
  (far, same) = (Grid { ..grid, start_y: 10_000 }, Grid { ..grid, start_y: 10_007 - 606 })
  expect Tiling(area, shifted(far, :vertical, 7), []) == Tiling(area, same, [])
}

test "a suggestion clears the slivers beside a window" {
  plan = with_openings(1_800, 1_200, [window])
  expect suggested(plan, :sideways) == 61 and suggested(plan, :vertical) == 0

  tall = with_openings(1_800, 1_200, [Opening { ..window, x: 700, y: 320, height: 560 }])
  expect suggested(tall, :sideways) == 0 and suggested(tall, :vertical) == 53
}

test "a hole that's near an opening doesn't stop a suggestion" {
  var plan = by_window(1_050, 475)
  expect suggested(plan, each(Axis.sideways, Axis.vertical)) == 0
  plan.area.width = 1_830
  expect suggested(plan, :sideways) == -38
}

test "holes that are near each other don't stop a suggestion" {
  var plan = with_outlets([(450, 450), (460, 450)])
  expect offer(plan, each(Axis.sideways, Axis.vertical)) == Offer { by: 0, is_next_best: false }
  plan.area.width = 1_830
  expect offer(plan, :sideways) == Offer { by: -38, is_next_best: false }
}

// ## The next best

test "if no shift clears everything, the next best leaves the widest sliver" {
  plan =
    with_openings(1_830, 2_400, [Opening { kind: :door, x: 30, y: 0, width: 760, height: 2_000 }])
  expect offer(plan, :sideways) == Offer { by: -38, is_next_best: true }
  expect offer(applied(plan, :sideways, -38), :sideways) is none
}

test "the next best would rather leave a hole's flag than a sliver's" {
  var plan = with_openings(1_830, 1_200, [])
  for x in 300..=540 by 60 {
    plan.pipes["{x}"] = Pipe { kind: :cold, x, y: 450, diameter: 30 }
  }

  expect offer(plan, :sideways) == Offer { by: -38, is_next_best: true }
  [:near_edge(:sideways, named, 10)] =
    flags.of_plan(applied(plan, :sideways, -38)) else panic("one hole is left")
  expect named.hole.x == 540
}

// Ranks each shift of up to a whole tile by the ticket's words. flags.tests checks the flags.
test "the shift that's offered is the first of all, when they're sorted" (
  seed: u64,
  pattern: Pattern,
  axis: Axis,
  centers: [(u8, u8); 3],
) {
  set_time_limit(2m)
  wall = painted(seed, pattern)
  var plan = wall.plan()
  for i, (x, y) in centers {
    plan.pipes["{i}"] = Pipe { kind: :cold, x: Int(x) % 100, y: Int(y) % 100, diameter: 10 }
  }

  ranked = List.filled_by(521, i => i - 260).map(by => {
    var moved = copy plan, sizes = List<Int>(), holes = 0
    moved.grid = match axis {
      :sideways => Grid { ..wall.grid, start_x: wall.grid.start_x + by }
      :vertical => Grid { ..wall.grid, start_y: wall.grid.start_y + by }
    }

    for flag in flags.of_plan(moved) {
      match flag {
        :thin(its, _, _, size) | :beside(its, _, _, size) => if its == axis { sizes.push(size) }
        :near_edge(its, _, _) => if its == axis { holes += 1 }
        :near_opening(_, _, _) | :near_hole(_, _, _) => {}
      }
    }

    (Int(sizes.size), holes, -(sizes.min() else 0), by.abs(), by)
  })

  (slivers, holes, _, _, by) = ranked.sorted()[0]
  is_next_best = slivers + holes > 0
  expect offer(plan, axis)
    == if is_next_best and by == 0 { none } else { Offer { by, is_next_best } }
}

// ## Against the model that lays every tile

// Lengths are doubled here, so that half of a diameter is exact.
fn is_clear_in_model(area: Area, grid: Grid, holes: [NamedHole], axis: Axis, by: Int) -> Bool {
  if axis is :vertical {
    tiles = lay(area, grid, 0, by)
    return tiles.all(it => it.top - it.bottom >= min(grid.thinnest_piece, grid.tile_height))
      and holes.all(named => tiles.any(it => {
        2 * min(named.hole.y - it.bottom, it.top - named.hole.y)
          >= named.hole.diameter + 2 * grid.hole_margin
      }))
  }

  tiles = lay(area, grid, by, 0)
  tiles.all(it => it.right - it.left >= min(grid.thinnest_piece, grid.tile_width))
    and holes.all(named => tiles.any(it => {
      it.bottom <= named.hole.y < it.top + grid.joint
        and 2 * min(named.hole.x - it.left, it.right - named.hole.x)
          >= named.hole.diameter + 2 * grid.hole_margin
    }))
}

test "suggestions match a model that lays every tile" (
  sizes: [u8; 9],
  pattern: Pattern,
  axis: Axis,
  centers: List<(u8, u8)>,
) {
  (area, grid) = small_wall(sizes, pattern)

  // The holes are above the floor's joint, so that each belongs to a row.
  few = centers[..min(centers.size, 3)].map(((x, y)) => (Int(x) % area.width, 5 + Int(y) % 95))
  holes = holes_at(few, diameter: 5 + Int(sizes[0]) % 10)
  by_size = List.filled_by(140, i => i).flat_map(distance => [-distance, distance])
  expected = by_size.first_where(by => is_clear_in_model(area, grid, holes, axis, by))
  expect Search { area, grid, openings: [], holes, axis }.smallest().map(by => Int(by)) == expected
}
