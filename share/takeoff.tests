import ./grid { Pattern }
import ./shifts { lay, small_wall }

test "the pieces to cut and the tiles to buy match a model that lays every tile" (
  sizes: [u8; 9],
  pattern: Pattern,
) {
  (area, grid) = small_wall(sizes, pattern)
  expected = lay(area, grid, 0, 0).map(tile => (tile.right - tile.left, tile.top - tile.bottom))
  found = batches(pieces.all(Tiling(area, grid, [])))
  listed = found.flat_map(batch => List.filled(batch.count, (batch.width, batch.height)))
  expect listed.sorted() == expected.sorted()

  full_size: (Int, Int) = (grid.tile_width, grid.tile_height)
  expect found.all(batch => batch.is_whole == ((batch.width, batch.height) == full_size))

  whole = expected.count(size => size == full_size)
  plan = Plan { area, grid }
  expect orders([plan, Plan { area }, plan]).map(order => (order.whole, order.cut))
    == [(2 * whole, 2 * (expected.size - whole))]
}

test "a hole is marked on the piece that a model finds under it" (
  sizes: [u8; 9],
  pattern: Pattern,
  x: u8,
  y: u8,
) {
  (area, grid) = small_wall(sizes, pattern)
  tiles = lay(area, grid, 0, 0)
  under = tiles.first_where(tile => tile.left <= x < tile.right and tile.bottom <= y < tile.top)
  expected = under.map(tile => Mark {
    row: Set.of(tiles.map(other => other.bottom).filter(bottom => bottom <= tile.bottom)).size,
    piece: tiles.count(other => other.bottom == tile.bottom and other.left <= tile.left),
    from_left: Int(x) - tile.left,
    from_bottom: Int(y) - tile.bottom,
  })

  expect mark(Tiling(area, grid, []), Hole { x, y, diameter: 6 }) == expected
}
