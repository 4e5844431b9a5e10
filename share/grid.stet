// The tiler's settings for one wall. Lengths are in millimeters.
import ./line { JointWidth, Length, TileSize }

pub type Start = Int where -10_000 <= it <= 10_000, "Enter a number from -10,000 to 10,000."
pub type Margin = Int where 0 <= it <= 500, "Enter a number from 0 to 500."

// In a brick pattern, every other row is moved along by half a tile.
pub type Pattern = stacked | brick

pub table Pattern.title(self) -> Str {
  :stacked => "Stacked"
  :brick   => "Brick"
}

// The starting point is the bottom left corner of one tile, measured from the wall's left end and
// from the floor. The others are laid outward from that one.
pub data Grid {
  tile_width: TileSize,
  tile_height: TileSize,
  joint: JointWidth,
  pattern: Pattern = :stacked,
  start_x: Start = 0,
  start_y: Start = 0,
  thinnest_piece: Margin = 50,
  hole_margin: Margin = 20,
}

// The `start_x` that puts the middle of a tile, or else of a joint, in the middle of the wall.
pub fn Grid.centered_start(self, wall_width: Length, on_tile: Bool) -> Start {
  if on_tile { (wall_width - @tile_width).floor_div(2) } else { (wall_width + @joint) / 2 }
}

// The grid that a wall gets when this one's rows are used on it. `own` is the grid that it has.
pub fn Grid.rows_on(self, own: Grid?) -> Grid {
  claim result.tile_width == @tile_width and result.tile_height == @tile_height
  claim result.joint == @joint and result.pattern == @pattern and result.start_y == @start_y
  claim result.start_x == (own?.start_x else 0)
  claim result.thinnest_piece == (own?.thinnest_piece else @thinnest_piece)
  claim result.hole_margin == (own?.hole_margin else @hole_margin)

  Grid { start_x, thinnest_piece, hole_margin, .. } = own else return Grid { ..self, start_x: 0 }
  Grid { ..self, start_x, thinnest_piece, hole_margin }
}
