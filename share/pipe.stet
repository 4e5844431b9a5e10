// A pipe outlet, which is the plumber's part of a wall. Lengths are in millimeters.
import ./hole { Diameter, Hole, Position }
import ./names { Label }
import ./plan { Area }

pub table PipeKind | title: Str      | usual_diameter: Diameter {
  cold             | "Cold water"    | 25
  hot              | "Hot water"     | 25
  shower           | "Shower outlet" | 30
  heating          | "Heating pipe"  | 20
  waste            | "Waste"         | 45
}

// `x` and `y` are its center, and `diameter` is that of the hole that the tiler cuts for it.
pub data Pipe { kind: PipeKind, label: Label = "", x: Position, y: Position, diameter: Diameter }

pub fn Pipe.title(self) -> Text {
  if @label.is_blank() { @kind.title } else { @label.trim() }
}

pub fn Pipe.hole(self) -> Hole {
  claim result.x == @x and result.y == @y and result.diameter == @diameter

  Hole { x: @x, y: @y, diameter: @diameter }
}

pub fn Pipe.fits(self, area: Area) -> Bool {
  claim result
    == (@diameter <= 2 * @x <= 2 * area.width - @diameter
      and @diameter <= 2 * @y <= 2 * area.height - @diameter)

  radius = @hole().radius()
  radius <= @x <= area.width - radius and radius <= @y <= area.height - radius
}
