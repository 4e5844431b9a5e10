import ./grid { Pattern }
import ./opening { Opening }
import ./plan { Area }
import ./testing/painted_model { painted }
import ./testing/samples { square }

// What's left of a wall that's one tile, with these windows in it.
fn one_tile(windows: [(Int, Int, Int, Int)]) -> List<Piece> {
  openings = windows.map(((x, y, width, height)) => Opening { kind: :window, x, y, width, height })
  all(Tiling(Area { width: 300, height: 300 }, square, openings))
}

test "a tile that an opening parts in two is still one piece" {
  [piece] = one_tile([(100, 0, 100, 300)]) else panic("one piece")
  expect piece.bounds.width() == 300 and not piece.is_whole
  expect piece.cut_outs == [Rect { left: 100, right: 200, bottom: 0, top: 300 }]
}

test "two openings that touch can leave a rectangle between them, or nothing" {
  [piece] = one_tile([(0, 0, 120, 150), (0, 150, 120, 150)]) else panic("one piece")
  expect piece.bounds == Rect { left: 120, right: 300, bottom: 0, top: 300 }
  expect piece.cut_outs.is_empty()
  expect one_tile([(0, 0, 120, 300), (120, 0, 180, 300)]).is_empty()
}

test "the pieces are those of a model that paints every millimeter" (seed: u64, pattern: Pattern) {
  set_time_limit(2m)
  wall = painted(seed, pattern)
  (expected, found) = (wall.pieces(), all(wall.laid()))
  expect found.size == expected.size

  for i, piece in found {
    dots = expected[i].dots
    expect piece.row == expected[i].row and piece.number == expected[i].number
    expect piece.is_whole == (dots.size == wall.grid.tile_width * wall.grid.tile_height)

    (xs, ys, bounds) = (dots.map(dot => dot.0), dots.map(dot => dot.1), piece.bounds)
    expect xs.min() == Int(bounds.left) and xs.max() == bounds.right - 1
    expect ys.min() == Int(bounds.bottom) and ys.max() == bounds.top - 1
    expect dots.all(((x, y)) => piece.covers(x, y))
    expect dots.size
      == bounds.width() * bounds.height()
        - piece.cut_outs.sum(cut_out => cut_out.width() * cut_out.height())

    (x, y) = dots[dots.size / 2]
    expect cut_by(wall.laid(), Hole { x, y, diameter: 5 }).filter(it => it.covers(x, y)) == [piece]
  }
}
