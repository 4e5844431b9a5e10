// A slow, plain model that lays every tile as a rectangle. It shares no code with what it checks.
import ../grid { Grid, Pattern }
import ../plan { Area }

pub data Tile { left: Int, right: Int, bottom: Int, top: Int }

pub fn lay(area: Area, grid: Grid, dx: Int, dy: Int) -> List<Tile> {
  (across, up) = (grid.tile_width + grid.joint, grid.tile_height + grid.joint)
  var tiles = List<Tile>()
  for row in -8..10 {
    for column in -8..10 {
      stagger = if grid.pattern is :brick and row % 2 != 0 { across / 2 } else { 0 }
      (x, y) = (grid.start_x + dx + column * across + stagger, grid.start_y + dy + row * up)
      (left, right) = (max(x, 0), min(x + grid.tile_width, area.width))
      (bottom, top) = (max(y, 0), min(y + grid.tile_height, area.height))
      if left < right and bottom < top { tiles.push(Tile { left, right, bottom, top }) }
    }
  }

  tiles
}

// Makes a wall that's small enough for the model out of any nine numbers.
pub fn small_wall(sizes: [u8; 9], pattern: Pattern) -> (Area, Grid) {
  n = sizes.map(size => Int(size))
  area = Area { width: 100 + n[0], height: 100 + n[1] }
  grid = Grid {
    tile_width: 70 + n[2] % 60,
    tile_height: 70 + n[3] % 60,
    joint: n[4] % 6,
    pattern,
    start_x: n[5] - 128,
    start_y: n[6] - 128,
    thinnest_piece: n[7] % 40,
    hole_margin: n[8] % 12,
  }

  (area, grid)
}
