// What's left of each tile, once the wall's edges and its openings have cut it.
import ./hole { Hole }
import ./line { Span }
import ./opening { Opening }
import ./rect { Rect }
import ./tiling { Tiling }

// Rows and pieces count from 1, from the floor and from the left. `bounds` is the smallest
// rectangle around what's left, and has a cut-out for each opening that reaches into it.
pub data Piece { row: Int, number: Int, bounds: Rect, cut_outs: List<Rect>, is_whole: Bool }

pub fn Piece.covers(self, x: Int, y: Int) -> Bool {
  @bounds.covers(x, y) and not @cut_outs.any(cut_out => cut_out.covers(x, y))
}

fn Piece.is_cut_by(self, hole: Hole) -> Bool {
  hole.cuts_into(@bounds) and cells(@bounds, @cut_outs).any(cell => hole.cuts_into(cell))
}

// Whatever of an opening is within a piece's bounds is one of its cut-outs.
spec fn keeps_out_of_openings(laid: Tiling, piece: Piece) -> Bool {
  every opening in laid.openings {
    if opening.rect().within(piece.bounds) is some(part) { piece.cut_outs.has(part) }
  }
}

// The wall's pieces, row by row.
pub fn all(laid: Tiling) -> List<Piece> {
  claim every piece in result { keeps_out_of_openings(laid, piece) }

  var found = List<Piece>()
  for i, row in laid.rows() { found.append(in_row(laid, i + 1, row.band, row.spans)) }
  found
}

// The pieces that lose some tile to this hole, in the same order.
pub fn cut_by(laid: Tiling, hole: Hole) -> List<Piece> {
  square = hole.square()
  var found = List<Piece>()
  for i, band in laid.up.spans().filter(band => band.kind is not :joint) {
    if band.to <= square.bottom or square.top <= band.from { continue }
    row = in_row(laid, i + 1, band, laid.course_at(band.from).spans())
    found.append(row.filter(piece => piece.is_cut_by(hole)))
  }

  found
}

fn in_row(laid: Tiling, row: Int, band: Span, spans: [Span]) -> List<Piece> {
  claim every piece in result { keeps_out_of_openings(laid, piece) }

  spaces = laid.openings
    .map(opening => opening.rect())
    .filter(space => space.bottom < band.to and band.from < space.top)

  var found = List<Piece>()
  for span in spans {
    if span.kind is :joint { continue }
    tile = Rect { left: span.from, right: span.to, bottom: band.from, top: band.to }
    bounds = what_is_left(tile, spaces) else continue
    cut_outs = spaces.filter_map(space => space.within(bounds))
    is_whole =
      span.kind is :whole and band.kind is :whole and bounds == tile and cut_outs.is_empty()
    found.push(Piece { row, number: found.size + 1, bounds, cut_outs, is_whole })
  }

  found
}

// The smallest rectangle around the parts of a tile that aren't in any of the spaces.
fn what_is_left(tile: Rect, spaces: [Rect]) -> Rect? {
  claim if result is some(left) { left.is_inside(tile) }

  // These two settle most tiles, and a wall may have 40,000.
  if not spaces.any(space => space.overlaps(tile)) { return tile }
  if spaces.any(space => tile.is_inside(space)) { return none }

  var bounds: Rect? = none
  for cell in cells(tile, spaces.filter_map(space => space.within(tile))) {
    bounds = cell.around(bounds else cell)
  }

  bounds
}

// Divides a rectangle along each edge of its cut-outs, and returns the parts that are left.
pub fn cells(whole: Rect, cut_outs: [Rect]) -> List<Rect> {
  require cut_outs.all(it => it.is_inside(whole))
  claim every cell in result { cell.is_inside(whole) }

  outlines = [whole] + cut_outs
  xs = outlines.flat_map(it => [it.left, it.right]).sorted()
  ys = outlines.flat_map(it => [it.bottom, it.top]).sorted()
  prove every x in xs { whole.left <= x <= whole.right }
  prove every y in ys { whole.bottom <= y <= whole.top }
  var found = List<Rect>()
  for j in 1..ys.size {
    for i in 1..xs.size {
      (left, right, bottom, top) = (xs[i - 1], xs[i], ys[j - 1], ys[j])
      if left < right and bottom < top and not cut_outs.any(it => it.covers(left, bottom)) {
        found.push(Rect { left, right, bottom, top })
      }
    }
  }

  found
}

// ## What follows

pub proof fn no_piece_is_in_an_opening(laid: Tiling, i: Int, opening: Opening, x: Int, y: Int) {
  require laid.openings.has(opening) and opening.rect().covers(x, y)
  claim if all(laid) returns found and found.get(i) is some(piece) { not piece.covers(x, y) }
}
