// What a plan comes to in practice: the pieces to cut, where to drill them, and the tiles to buy.
import ./hole { Hole }
import ./pieces { Piece }
import ./plan { Plan }
import ./tiling { Tiling }

pub data Batch { width: Int, height: Int, is_whole: Bool, count: Int }

// The pieces that are rectangles, grouped by size. Whole tiles come first, and then cuts from the
// largest down.
pub fn batches(all: [Piece]) -> List<Batch> {
  var found = Map<(Int, Int), Batch>()
  for piece in all {
    if not piece.cut_outs.is_empty() { continue }
    (width, height, is_whole) = (piece.bounds.width(), piece.bounds.height(), piece.is_whole)
    found.get_or_insert((width, height), Batch { width, height, is_whole, count: 0 }).count += 1
  }

  found.values().sorted_by(batch => -batch.width * batch.height)
}

// A hole's center, measured on a piece that it cuts into. The center may be off that piece.
pub data Mark { row: Int, piece: Int, from_left: Int, from_bottom: Int }

// There are none for a hole that's wholly in a joint or an opening, or off the wall.
pub fn marks(laid: Tiling, hole: Hole) -> List<Mark> {
  pieces.cut_by(laid, hole).map(piece => Mark {
    row: piece.row,
    piece: piece.number,
    from_left: hole.x - piece.bounds.left,
    from_bottom: hole.y - piece.bounds.bottom,
  })
}

// The tiles of one size, whichever way up they're laid. Each cut piece is taken to use up a tile.
pub data Order { long_side: Int, short_side: Int, whole: Int = 0, cut: Int = 0 }

// A tenth more, for breakages and later repairs.
pub fn Order.with_spares(self) -> Int { ((@whole + @cut) * 11).ceil_div(10) }

pub fn orders(plans: [Plan]) -> List<Order> {
  var found = Map<(Int, Int), Order>()
  for plan in plans {
    grid = plan.grid else continue
    (long_side, short_side) =
      (max(grid.tile_width, grid.tile_height), min(grid.tile_width, grid.tile_height))
    edit order = found.get_or_insert((long_side, short_side), Order { long_side, short_side })
    for piece in pieces.all(Tiling(plan.area, grid, plan.openings.values())) {
      if piece.is_whole { order.whole += 1 } else { order.cut += 1 }
    }
  }

  found.values()
}
