// What a plan comes to in practice: the pieces to cut, where to drill them, and the tiles to buy.
import ./hole { Hole }
import ./pieces { Piece }
import ./plan { Plan }
import ./tiling { Tiling }

pub data Batch { width: Int, height: Int, is_whole: Bool, count: Int }

// The pieces that are rectangles, grouped by size. Whole tiles come first, and then cuts from the
// largest down.
pub fn batches(all: [Piece]) -> List<Batch> {
  var found = Map<(Int, Int), Batch>()
  for piece in all {
    if not piece.cut_outs.is_empty() { continue }
    (width, height, is_whole) = (piece.bounds.width(), piece.bounds.height(), piece.is_whole)
    found.get_or_insert((width, height), Batch { width, height, is_whole, count: 0 }).count += 1
  }

  found.values().sorted_by(batch => -batch.width * batch.height)
}

// A hole's center, on the piece that it's drilled in.
pub data Mark { row: Int, piece: Int, from_left: Int, from_bottom: Int }

// Returns none if the center is in a joint or an opening, or off the wall.
pub fn mark(laid: Tiling, hole: Hole) -> Mark? {
  Piece { row, number, bounds, .. } = try pieces.at(laid, hole.x, hole.y)
  Mark { row, piece: number, from_left: hole.x - bounds.left, from_bottom: hole.y - bounds.bottom }
}

// The tiles of one size, whichever way up they're laid. Each cut piece is taken to use up a tile.
pub data Order { long_side: Int, short_side: Int, whole: Int = 0, cut: Int = 0 }

// A tenth more, for breakages and later repairs.
pub fn Order.with_spares(self) -> Int { ((@whole + @cut) * 11).ceil_div(10) }

pub fn orders(plans: [Plan]) -> List<Order> {
  var found = Map<(Int, Int), Order>()
  for plan in plans {
    grid = plan.grid else continue
    (long_side, short_side) =
      (max(grid.tile_width, grid.tile_height), min(grid.tile_width, grid.tile_height))
    edit order = found.get_or_insert((long_side, short_side), Order { long_side, short_side })
    for piece in pieces.all(Tiling(plan.area, grid, plan.openings.values())) {
      if piece.is_whole { order.whole += 1 } else { order.cut += 1 }
    }
  }

  found.values()
}
