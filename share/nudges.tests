import ./grid { Grid, Pattern }
import ./opening { Opening }
import ./pipe { Pipe }
import ./plan { Area }
import ./testing/laid_model { small_wall }
import ./testing/painted_model { painted }
import ./testing/samples { by_window, square, with_openings, with_outlets }

fn place_for(x: Int, y: Int, diameter: Int = 20, grid: Grid = square) -> Point? {
  var plan = Plan { area: Area { width: 1_000, height: 1_000 }, grid }
  plan.pipes["a"] = Pipe { kind: :cold, x, y, diameter }
  clear_place(plan, :pipe("a"))
}

test "an outlet moves to the nearer side of a joint, each way" {
  expect place_for(450, 450) == Point { x: 450, y: 450 }
  expect place_for(310, 595) == Point { x: 333, y: 573 }
  expect place_for(12, 450) == Point { x: 30, y: 450 }
}

test "an outlet in a corner is moved past a cut piece that's too narrow for it" {
  // The cut piece ends at 62, and the next tile begins at 65.
  grid = Grid { ..square, tile_width: 75, start_x: 65 }
  expect place_for(15, 450, diameter: 25, grid: grid) == Point { x: 98, y: 450 }
}

test "in a brick pattern, it clears the joints of the row that it moves into" {
  expect place_for(150, 302, grid: Grid { ..square, pattern: :brick }) == Point { x: 181, y: 333 }
}

test "a hole that's too large for the tiles has nowhere to go" {
  expect place_for(450, 450, diameter: 80, grid: Grid { ..square, tile_height: 100 }) is none
}

test "a fitting that's moved as suggested is on the wall, with no flag" (grid: Grid, x: u8, y: u8) {
  var plan = Plan { area: Area { width: 900, height: 900 }, grid }
  mirror = Fitting { kind: :mirror, x, y, width: 600, height: 500, screws: :four }
  plan.fittings["a"] = mirror
  place = clear_place(plan, :fitting("a")) else return
  plan.fittings["a"] = Fitting { ..mirror, x: place.x, y: place.y }
  expect plan.misfit() is none and flags.of_plan(plan).all(flag => flag is :thin(_, _, _, _))
}

// Tries every place along the wall, nearest first.
fn slid(plan: Plan, pipe: Pipe, axis: Axis) -> Pipe? {
  for by in List.filled_by(400, i => i).flat_map(distance => [-distance, distance]) {
    (x, y) = if axis is :sideways { (pipe.x + by, pipe.y) } else { (pipe.x, pipe.y + by) }
    if x < 0 or y < 0 { continue }
    var tried = copy plan
    tried.pipes["a"] = Pipe { ..pipe, x, y }
    is_near_edge = flags.of_plan(tried).any(flag => flag is :near_edge(its, _, _) and its == axis)
    if tried.misfit() is none and not is_near_edge { return Pipe { ..pipe, x, y } }
  }

  none
}

// The margins leave only a few millimeters of each tile, and the outlet is often in a corner.
test "a nudge is to the nearest clear height, and then the nearest clear place along that" (
  sizes: [u8; 9],
  pattern: Pattern,
  at: (u8, u8),
) {
  (area, usual) = small_wall(sizes, pattern)
  grid = Grid { ..usual, tile_width: 75, tile_height: 72, hole_margin: 20 + usual.hole_margin % 6 }
  (x, y) = (min(10 + Int(at.0), area.width - 10), min(10 + Int(at.1), area.height - 10))
  pipe = Pipe { kind: :cold, x, y, diameter: 20 }
  var plan = Plan { area, grid }
  plan.pipes["a"] = pipe

  expected = if slid(plan, pipe, :vertical) is some(level) {
    slid(plan, level, :sideways)
  } else {
    none
  }

  expect clear_place(plan, :pipe("a")) == expected.map(it => Point { x: it.x, y: it.y })
}

// ## Near openings

test "an outlet leaves an opening by the shortest way" {
  expect clear_place(by_window(1_050, 475), :pipe("a")) == Point { x: 1_050, y: 465 }
  expect clear_place(by_window(1_320, 750), :pipe("a")) == Point { x: 1_335, y: 750 }
  expect clear_place(by_window(1_320, 470), :pipe("a")) == Point { x: 1_320, y: 465 }
}

test "an outlet in the corner between two openings moves both ways" {
  var plan = by_window(1_050, 475)
  plan.openings["door"] = Opening { kind: :door, x: 1_070, y: 0, width: 700, height: 500 }
  expect clear_place(plan, :pipe("a")) == Point { x: 1_035, y: 465 }
}

test "a shelf isn't nudged into a window, though its screws would be clear of it" {
  shelf = Fitting { kind: :shelf, x: 275, y: 750, width: 425, height: 30, screws: :two }
  var plan = with_openings(1_800, 1_200, [])
  plan.fittings["a"] = shelf
  expect clear_place(plan, :fitting("a")) == Point { x: 286, y: 750 }
  plan.openings["a"] = Opening { kind: :window, x: 700, y: 500, width: 600, height: 500 }

  // Its left screw is clear from 237 down, and its right one from 195.
  expect clear_place(plan, :fitting("a")) == Point { x: 195, y: 750 }
}

// Whether the server would take the fitting there, and none of its holes would be flagged.
fn is_fine_at(plan: Plan, fitting: Fitting, x: Int, y: Int) -> Bool {
  if x < 0 or y < 0 { return false }
  var tried = copy plan
  tried.fittings["a"] = Fitting { ..fitting, x, y }
  tried.misfit() is none
    and tried.overlap() is none
    and flags.of_plan(tried).all(flag => flag.hole()?.part is not some(:fitting(_)))
}

// ## Near other holes

test "an outlet goes round its neighbors by the shortest way" {
  expect clear_place(with_outlets([(251, 450), (301, 450)]), :pipe("1")) == Point { x: 333, y: 450 }
  expect clear_place(with_outlets([(450, 450), (410, 450), (490, 450), (450, 455)]), :pipe("3"))
    == Point { x: 450, y: 490 }
}

test "there's no nudge if every clear place within reach is taken" {
  // Only the very middle of a tile is clear, and an outlet is in each of the nearest four.
  grid = Grid { ..square, hole_margin: 140 }
  taken = [(150, 150), (453, 150), (150, 453), (453, 453)]
  expect clear_place(with_outlets(taken + [(160, 160)], grid), :pipe("4")) is none
  expect clear_place(with_outlets(taken[..3] + [(160, 160)], grid), :pipe("3"))
    == Point { x: 453, y: 453 }
}

test "if an opening or a hole is in the way, a nudge is the shortest move that a plain search finds" (
  seed: u64,
  pattern: Pattern,
  at: (u8, u8),
  outlets: [(u8, u8)?; 4],
) {
  set_time_limit(2m)
  var plan = painted(seed, pattern).plan()
  (x, y) = (Int(at.0) % (plan.area.width - 40), Int(at.1) % (plan.area.height - 30))
  rail = Fitting { kind: :rail, x, y, width: 40, height: 30, screws: :four, inset: 8 }
  plan.fittings["a"] = rail
  for i, near in outlets {
    (across, up) = near else continue
    pipe = Pipe { kind: :cold, x: x + Int(across) % 60, y: y + Int(up) % 50, diameter: 5 + 4 * i }
    plan.pipes["{i}"] = pipe
    if not pipe.fits(plan.area) or Plan { ..plan, fittings: Map() }.overlap() is not none {
      _ = plan.pipes.swap_remove("{i}")
    }
  }

  found = clear_place(plan, :fitting("a"))
  if found is some(place) { expect is_fine_at(plan, rail, place.x, place.y) }

  usual = clear_place(Plan { ..plan, openings: Map(), pipes: Map() }, :fitting("a"))
  if usual is none or (usual is some(place) and is_fine_at(plan, rail, place.x, place.y)) {
    expect found == usual
    return
  }

  shortest = found.map(place => (place.x - x).abs() + (place.y - y).abs()) else 60
  for dx in -60..=60 {
    for dy in -60..=60 {
      if dx.abs() + dy.abs() < min(shortest, 60) {
        expect not is_fine_at(plan, rail, x + dx, y + dy)
      }
    }
  }
}
