// A round hole in the tiles, for a pipe or a screw. Lengths are in millimeters.

// A distance from the wall's left end, or from the floor.
pub type Position = Int where 0 <= it <= 10_000, "Enter a distance from 0 to 10,000 mm."
pub type Diameter = Int where 5 <= it <= 200, "Enter a size from 5 to 200 mm."

// `x` and `y` are its center. One that's only being tried out may be off the wall.
pub data Hole { x: Int, y: Int, diameter: Diameter } where 0 <= x <= 20_000 and 0 <= y <= 20_000

// This is rounded up, so that a hole is never taken for smaller than it is.
pub fn Hole.radius(self) -> Int { @diameter.ceil_div(2) }
