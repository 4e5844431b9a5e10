// A shelf, a mirror or the like, which is the homeowner's part of a wall. Lengths are in
// millimeters.
import ./hole { Diameter, Hole, Position }
import ./names { Label }
import ./plan { Area }
import ./rect { Rect }

pub type FittingSize = Int where 10 <= it <= 10_000, "Enter a size from 10 to 10,000 mm."
pub type Inset = Int where 5 <= it <= 1_000, "Enter a distance from 5 to 1,000 mm."

pub table Screws | title: Str {
  glued          | "None (glued)"
  one            | "One, at the top"
  two            | "Two, at the top"
  four           | "Four corners"
}

// The other columns are what a new one starts with.
pub table FittingKind | title: Str   | width: FittingSize | height: FittingSize | screws: Screws {
  shelf               | "Shelf"      | 500                | 30                  | :two
  mirror              | "Mirror"     | 600                | 800                 | :four
  cabinet             | "Cabinet"    | 500                | 650                 | :two
  rail                | "Towel rail" | 600                | 40                  | :two
  hook                | "Hook"       | 50                 | 50                  | :one
}

// `x` and `y` are its bottom left corner. `inset` is from its edges to the centers of its screws.
pub data Fitting {
  kind: FittingKind,
  label: Label = "",
  x: Position,
  y: Position,
  width: FittingSize,
  height: FittingSize,
  screws: Screws,
  inset: Inset = 40,
}
  where (screws is not (:two | :four) or 2 * inset < width)
      and (screws is not :four or 2 * inset < height),
    "The screws are set so far in that they would meet."

const screw_hole: Diameter = 6

pub fn Fitting.title(self) -> Text {
  if @label.is_blank() { @kind.title } else { @label.trim() }
}

pub fn Fitting.rect(self) -> Rect {
  claim result.left == @x and result.right - result.left == @width
  claim result.bottom == @y and result.top - result.bottom == @height

  Rect { left: @x, right: @x + @width, bottom: @y, top: @y + @height }
}

pub fn Fitting.fits(self, area: Area) -> Bool {
  // A saved wall's check and the mutations both call this, so they'd share a mistake in it.
  claim result == (@width <= area.width - @x and @height <= area.height - @y)

  @x + @width <= area.width and @y + @height <= area.height
}

// Its screw holes, each with a name. On something shallow, such as a shelf, they're halfway up.
pub fn Fitting.holes(self) -> List<(Text, Hole)> {
  claim result.size == @screws.count()
  claim every screw in result {
    screw.1.diameter == 6 and @has_screw_at(screw.1.x, screw.1.y)
  }

  claim every i in 0..result.size {
    every j in 0..i { result[i].1 != result[j].1 }
  }

  // No hole shows past the fitting's edge, so none is off a wall that the fitting is on.
  claim every screw in result {
    @x + 3 <= screw.1.x <= @x + @width - 3 and @y + 3 <= screw.1.y <= @y + @height - 3
  }

  (left, right) = (@x + @inset, @x + @width - @inset)
  (bottom, top) = (@y + @inset, @y + @height - min(@inset, @height / 2))
  match @screws {
    :glued => []
    :one => [screw("screw", @x + @width / 2, top)]
    :two => [screw("left screw", left, top), screw("right screw", right, top)]
    :four => [
      screw("top left screw", left, top),
      screw("top right screw", right, top),
      screw("bottom left screw", left, bottom),
      screw("bottom right screw", right, bottom),
    ]
  }
}

fn screw(name: Str, x: Int, y: Int) -> (Text, Hole) { (name, Hole { x, y, diameter: screw_hole }) }

pub spec fn Screws.count(self) -> Int {
  match self {
    :glued => 0
    :one => 1
    :two => 2
    :four => 4
  }
}

pub spec fn Fitting.has_screw_at(self, x: Int, y: Int) -> Bool {
  (to_left, to_right) = (x - @x, @x + @width - x)
  (to_bottom, to_top) = (y - @y, @y + @height - y)
  is_at_side = to_left == @inset or to_right == @inset
  is_at_top = to_top == if 2 * @inset <= @height { @inset } else { @height / 2 }
  match @screws {
    :glued => false
    :one => to_left == @width / 2 and is_at_top
    :two => is_at_side and is_at_top
    :four => is_at_side and (to_top == @inset or to_bottom == @inset)
  }
}
