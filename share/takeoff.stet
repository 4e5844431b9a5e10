// What a plan comes to in practice: the pieces to cut, where to drill them, and the tiles to buy.
import ./hole { Hole }
import ./line { Line, Span }
import ./plan { Plan }
import ./tiling { Tiling }

pub data Batch { width: Int, height: Int, is_whole: Bool, count: Int }

// The wall's pieces, grouped by size. Whole tiles come first, and then cuts from the largest down.
pub fn batches(laid: Tiling) -> List<Batch> {
  var found = Map<(Int, Int), Batch>()
  for row in laid.rows() {
    for span in row.spans {
      if span.kind is :joint { continue }
      (width, height) = (span.size(), row.band.size())
      is_whole = span.kind is :whole and row.band.kind is :whole
      found.get_or_insert((width, height), Batch { width, height, is_whole, count: 0 }).count += 1
    }
  }

  found.values().sorted_by(batch => -batch.width * batch.height)
}

// A hole's center, on the piece that it's drilled in. Rows and pieces count from 1, from the floor
// and from the left.
pub data Mark { row: Int, piece: Int, from_left: Int, from_bottom: Int }

// Returns none if the center is in a joint, or off the wall.
pub fn mark(laid: Tiling, hole: Hole) -> Mark? {
  (row, band) = try numbered_piece(laid.up, hole.y)
  (piece, span) = try numbered_piece(laid.course_at(hole.y), hole.x)
  Mark { row, piece, from_left: hole.x - span.from, from_bottom: hole.y - band.from }
}

fn numbered_piece(line: Line, at: Int) -> (Int, Span)? {
  pieces = line.spans().filter(span => span.kind is not :joint)
  i = try pieces.find_where(span => span.from <= at < span.to)
  (i + 1, pieces[i])
}

// The tiles of one size, whichever way up they're laid. Each cut piece is taken to use up a tile.
pub data Order { long_side: Int, short_side: Int, whole: Int = 0, cut: Int = 0 }

// A tenth more, for breakages and later repairs.
pub fn Order.with_spares(self) -> Int { ((@whole + @cut) * 11).ceil_div(10) }

pub fn orders(plans: [Plan]) -> List<Order> {
  var found = Map<(Int, Int), Order>()
  for plan in plans {
    grid = plan.grid else continue
    (long_side, short_side) =
      (max(grid.tile_width, grid.tile_height), min(grid.tile_width, grid.tile_height))
    edit order = found.get_or_insert((long_side, short_side), Order { long_side, short_side })
    for batch in batches(Tiling(plan.area, grid, plan.openings.values())) {
      if batch.is_whole { order.whole += batch.count } else { order.cut += batch.count }
    }
  }

  found.values()
}
