// A round hole in the tiles, for a pipe or a screw. Lengths are in millimeters.
import ./rect { Rect }

// A distance from the wall's left end, or from the floor.
pub type Position = Int where 0 <= it <= 10_000, "Enter a distance from 0 to 10,000 mm."
pub type Diameter = Int where 5 <= it <= 200, "Enter a size from 5 to 200 mm."

// `x` and `y` are its center. One that's only being tried out may be off the wall.
pub data Hole { x: Int, y: Int, diameter: Diameter } where 0 <= x <= 20_000 and 0 <= y <= 20_000

// This is rounded up, so that a hole is never taken for smaller than it is.
pub fn Hole.radius(self) -> Int { @diameter.ceil_div(2) }

// The square around it, by which it's measured from an opening or from another hole.
pub fn Hole.square(self) -> Rect {
  claim result.left + result.right == 2 * @x and result.bottom + result.top == 2 * @y
  claim result.top - result.bottom == result.right - result.left
  claim @diameter <= result.right - result.left <= @diameter + 1

  radius = @radius()
  Rect { left: @x - radius, right: @x + radius, bottom: @y - radius, top: @y + radius }
}

// Whether its circle takes anything out of the rectangle. Just touching doesn't, so this goes by
// the true diameter and not the rounded radius.
pub fn Hole.cuts_into(self, rect: Rect) -> Bool {
  (across, up) = (@x - @x.clamp(rect.left, rect.right), @y - @y.clamp(rect.bottom, rect.top))
  4 * (across * across + up * up) < @diameter * @diameter
}
