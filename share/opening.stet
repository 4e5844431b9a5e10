// A window or a door, which the homeowner measures with its wall. Lengths are in millimeters.
import ./hole { Position }
import ./line { Length }
import ./names { Label }
import ./plan { Area }
import ./rect { Rect }

// The other columns are what a new one starts with.
pub table OpeningKind | title: Str | width: Length | height: Length {
  window              | "Window"   | 600           | 500
  door                | "Door"     | 760           | 2_000
}

// `x` and `y` are its bottom left corner.
pub data Opening {
  kind: OpeningKind,
  label: Label = "",
  x: Position,
  y: Position,
  width: Length,
  height: Length,
} where kind is not :door or y == 0, "A door stands on the floor."

pub fn Opening.title(self) -> Text {
  if @label.is_blank() { @kind.title } else { @label.trim() }
}

pub fn Opening.rect(self) -> Rect {
  claim result.left == @x and result.right - result.left == @width
  claim result.bottom == @y and result.top - result.bottom == @height

  Rect { left: @x, right: @x + @width, bottom: @y, top: @y + @height }
}

pub fn Opening.fits(self, area: Area) -> Bool {
  // A saved wall's check and the mutations both call this, so they'd share a mistake in it.
  claim result == (@width <= area.width - @x and @height <= area.height - @y)

  @x + @width <= area.width and @y + @height <= area.height
}
