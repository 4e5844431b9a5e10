// The grid, the parts and the plans that tests start from, both here and in src/.
import ../fitting { Fitting }
import ../grid { Grid }
import ../hole { Position }
import ../opening { Opening }
import ../pipe { Pipe }
import ../plan { Area, Plan }
import ./painted_model { Painted }

pub const usual_area = Area { width: 1_800, height: 1_200 }

// Joints run at 300 to 303, 603 to 606 and so on, both ways. The usual wall has five tiles and a
// cut of 285 across, and three and one of 291 up.
pub const square = Grid { tile_width: 300, tile_height: 300, joint: 3 }

pub const cold_feed = Pipe { kind: :cold, x: 450, y: 450, diameter: 20 }
pub const hot_feed = Pipe { kind: :hot, x: 1_050, y: 465, diameter: 30 }

// Its screws are at 1,000 and 1,420 from the left, and 765 up.
pub const shelf = Fitting { kind: :shelf, x: 960, y: 750, width: 500, height: 30, screws: :two }

// Its one screw is 25 mm to the right of `x`, and 450 up.
pub fn hook_at(x: Position) -> Fitting {
  Fitting { kind: :hook, x, y: 425, width: 50, height: 50, screws: :one }
}

pub const window = Opening { kind: :window, x: 620, y: 500, width: 600, height: 500 }
pub const vent = Opening { kind: :window, label: "Vent", x: 1_220, y: 500, width: 100, height: 100 }

pub fn with_openings(width: Int, height: Int, openings: [Opening], grid: Grid = square) -> Plan {
  Painted { area: Area { width, height }, grid, openings }.plan()
}

// The window's bottom right corner is at 1,300, 500.
pub fn by_window(x: Int, y: Int, diameter: Int = 30) -> Plan {
  var plan = with_openings(1_800, 1_200, [Opening { ..window, x: 700 }])
  plan.pipes["a"] = Pipe { kind: :cold, x, y, diameter }
  plan
}

// The outlets are labeled by their places in the list, from 0.
pub fn with_outlets(centers: [(Int, Int)], grid: Grid = square) -> Plan {
  var plan = with_openings(1_800, 1_200, [], grid)
  for i, (x, y) in centers {
    plan.pipes["{i}"] = Pipe { kind: :cold, label: "{i}", x, y, diameter: 20 }
  }

  plan
}
