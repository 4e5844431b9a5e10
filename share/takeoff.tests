import ./grid { Pattern }
import ./hole { Diameter }
import ./plan { Area }
import ./testing/laid_model { lay, small_wall }
import ./testing/painted_model { painted }
import ./testing/samples { square }

test "the pieces to cut and the tiles to buy match a model that lays every tile" (
  sizes: [u8; 9],
  pattern: Pattern,
) {
  (area, grid) = small_wall(sizes, pattern)
  expected = lay(area, grid, 0, 0).map(tile => (tile.right - tile.left, tile.top - tile.bottom))
  found = batches(pieces.all(Tiling(area, grid, [])))
  listed = found.flat_map(batch => List.filled(batch.count, (batch.width, batch.height)))
  expect listed.sorted() == expected.sorted()

  full_size: (Int, Int) = (grid.tile_width, grid.tile_height)
  expect found.all(batch => batch.is_whole == ((batch.width, batch.height) == full_size))

  whole = expected.count(size => size == full_size)
  plan = Plan { area, grid }
  expect orders([plan, Plan { area }, plan]).map(order => (order.whole, order.cut))
    == [(2 * whole, 2 * (expected.size - whole))]
}

test "a screw is marked on the pieces that a model finds under it" (
  sizes: [u8; 9],
  pattern: Pattern,
  x: u8,
  y: u8,
) {
  (area, grid) = small_wall(sizes, pattern)
  tiles = lay(area, grid, 0, 0)

  // Its rim is 3 mm from its center, so it reaches a corner that's 2 mm away each way.
  under = tiles.filter(
    tile => tile.left - 2 <= x <= tile.right + 2 and tile.bottom - 2 <= y <= tile.top + 2
  )
  expected = under.map(tile => Mark {
    row: Set.of(tiles.map(other => other.bottom).filter(bottom => bottom <= tile.bottom)).size,
    piece: tiles.count(other => other.bottom == tile.bottom and other.left <= tile.left),
    from_left: Int(x) - tile.left,
    from_bottom: Int(y) - tile.bottom,
  })

  expect marks(Tiling(area, grid, []), Hole { x, y, diameter: 6 }) == expected
}

test "a hole that only touches a piece isn't marked on it, whether its size is odd or even" {
  // The corner of the fourth piece is at 303, 303.
  laid = Tiling(Area { width: 600, height: 600 }, square, [])
  expect marks(laid, Hole { x: 297, y: 295, diameter: 20 }).size == 3
  expect marks(laid, Hole { x: 297, y: 295, diameter: 21 }).size == 4
  expect marks(laid, Hole { x: 294, y: 294, diameter: 25 }).size == 3
}

// Whether a point of this square millimeter is inside the rim. Half a diameter may not be whole.
fn drills_into(hole: Hole, x: Int, y: Int) -> Bool {
  [(x, y), (x + 1, y), (x, y + 1), (x + 1, y + 1)].any(((corner_x, corner_y)) => {
    4 * ((corner_x - hole.x).pow(2) + (corner_y - hole.y).pow(2)) < hole.diameter.pow(2)
  })
}

// A hole may be anywhere, even in an opening or partly off the wall.
test "a hole is marked on each piece that loses some tile, in a model that paints every millimeter" (
  seed: u64,
  pattern: Pattern,
  tried: [(u8, u8, Diameter); 12],
) {
  set_time_limit(2m)
  wall = painted(seed, pattern)
  left = wall.pieces()
  for (across, up, diameter) in tried {
    hole = Hole {
      x: Int(across) * wall.area.width / 250,
      y: Int(up) * wall.area.height / 250,
      diameter,
    }

    drilled = left.filter(piece => piece.dots.any(((x, y)) => drills_into(hole, x, y)))
    expected = drilled.map(piece => Mark {
      row: piece.row,
      piece: piece.number,
      from_left: hole.x - (piece.dots.map(dot => dot.0).min() else panic("it has a dot")),
      from_bottom: hole.y - piece.dots[0].1,
    })

    expect marks(wall.laid(), hole) == expected
  }
}
