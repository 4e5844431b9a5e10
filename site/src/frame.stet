// How a wall is placed in an SVG. The drawing's units are millimeters, and the wall's bottom left
// corner is at 0, 0. Since an SVG's y grows downward, a height of 900 mm is drawn at y = -900.
import ../../share/plan { Area }

// `unit` is the size of the lettering, which keeps that the same on the screen for any wall.
pub data Frame { area: Area, unit: Int, margin: Int }

pub fn Frame.new(area: Area) -> Frame {
  unit = max(area.width, area.height * 4 / 3).ceil_div(54)
  Frame { area, unit, margin: unit * 4 }
}

pub fn Frame.width(self) -> Int { @area.width + 2 * @margin }
pub fn Frame.height(self) -> Int { @area.height + 2 * @margin }

pub fn Frame.view_box(self) -> Text {
  "{-@margin} {-@area.height - @margin} {@width()} {@height()}"
}
