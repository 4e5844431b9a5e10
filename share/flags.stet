// What would go wrong if a wall were tiled as it's planned.
import ./grid { Margin }
import ./hole { Hole }
import ./line { Line, Span, same_span }
import ./plan { NamedHole, Plan }
import ./tiling { Tiling }

// The way that the grid has to move to clear a flag.
pub type Axis = sideways | vertical

// The left end or the floor, and the right end or the top.
pub type End = near | far

pub type Flag =
  // `line` is a position in `lines`, which has two courses if the pattern is brick.
  | thin(axis: Axis, line: Int, end: End, size: Int)
  // `gap` is from the hole's rim to the tile's edge. It's negative if the hole breaks that edge.
  | tight(axis: Axis, hole: NamedHole, gap: Int)

pub fn is_thin(span: Span, thinnest: Margin) -> Bool {
  claim result == (span.kind is :cut and span.to - span.from < thinnest)

  span.kind is :cut and span.size() < thinnest
}

pub fn lines(laid: Tiling, axis: Axis) -> List<Line> {
  if axis is :sideways { laid.courses() } else { [laid.up] }
}

// Only the pieces at the two ends can be cut.
fn has_thin_piece(line: Line, thinnest: Margin) -> Bool {
  is_thin(line.span_at(0), thinnest) or is_thin(line.span_at(line.length - 1), thinnest)
}

// How much tile is left between a hole's rim and the nearer of two opposite edges.
pub fn gap(laid: Tiling, hole: Hole, axis: Axis) -> Int {
  (line, center) = if axis is :sideways {
    (laid.course_at(hole.y), hole.x)
  } else {
    (laid.up, hole.y)
  }

  if center >= line.length { return -hole.radius() }
  span = line.span_at(center)
  if span.kind is :joint { return -hole.radius() }
  min(center - span.from, span.to - center) - hole.radius()
}

// This stops at the first problem, since a search for a shift asks thousands of times.
pub fn is_clear(laid: Tiling, holes: [NamedHole], axis: Axis) -> Bool {
  lines(laid, axis).all(line => not has_thin_piece(line, laid.thinnest_piece))
    and holes.all(named => gap(laid, named.hole, axis) >= laid.hole_margin)
}

pub fn on_axis(laid: Tiling, holes: [NamedHole], axis: Axis) -> List<Flag> {
  claim result.is_empty() == is_clear(laid, holes, axis)

  thin_pieces(laid, axis) + tight_holes(laid, holes, axis)
}

fn thin_pieces(laid: Tiling, axis: Axis) -> List<Flag> {
  claim result.is_empty()
    == lines(laid, axis).all(line => not has_thin_piece(line, laid.thinnest_piece))

  var found = List<Flag>()
  for i, line in lines(laid, axis) {
    (first, last) = (line.span_at(0), line.span_at(line.length - 1))
    if is_thin(first, laid.thinnest_piece) { found.push(:thin(axis, i, :near, first.size())) }
    if is_thin(last, laid.thinnest_piece) and last != first {
      found.push(:thin(axis, i, :far, last.size()))
    }
  }

  found
}

fn tight_holes(laid: Tiling, holes: [NamedHole], axis: Axis) -> List<Flag> {
  holes
    .filter(named => gap(laid, named.hole, axis) < laid.hole_margin)
    .map(named => Flag.tight(axis, named, gap(laid, named.hole, axis)))
}

// A wall that has no grid yet has no flags.
pub fn of_plan(plan: Plan) -> List<Flag> {
  claim if plan.tiling() is some(tiles) {
    result.is_empty()
      == (is_clear(tiles, plan.holes(), :sideways) and is_clear(tiles, plan.holes(), :vertical))
  }

  laid = plan.tiling() else return []
  holes = plan.holes()
  on_axis(laid, holes, :sideways) + on_axis(laid, holes, :vertical)
}

// ## Nothing is missed
// These two look at every millimeter of the wall, and not just where the code above does.

pub proof fn no_thin_piece_is_missed(laid: Tiling, holes: [NamedHole], x: Int, y: Int) {
  require 0 <= x < laid.width() and 0 <= y < laid.up.length
  require laid.up.span_at(y).kind is not :joint
  claim if is_thin(laid.course_at(y).span_at(x), laid.thinnest_piece) {
    not is_clear(laid, holes, :sideways)
  }

  claim if is_thin(laid.up.span_at(y), laid.thinnest_piece) { not is_clear(laid, holes, :vertical) }

  thin_piece_is_at_an_end(laid.course_at(y), x, laid.thinnest_piece)
  thin_piece_is_at_an_end(laid.up, y, laid.thinnest_piece)
  tiling.courses_cover_the_rows(laid, y)
}

proof fn thin_piece_is_at_an_end(line: Line, at: Int, thinnest: Margin) {
  require 0 <= at < line.length
  claim if is_thin(line.span_at(at), thinnest) { has_thin_piece(line, thinnest) }

  if line.span_at(at).from == 0 { same_span(line, at, 0) }
  if line.span_at(at).to == line.length { same_span(line, at, line.length - 1) }
}

// If nothing is flagged, then the hole and its margin are all on the wall, and on one piece.
pub proof fn no_tight_hole_is_missed(laid: Tiling, holes: [NamedHole], i: Int, x: Int, y: Int) {
  require 0 <= i < holes.size
    and is_clear(laid, holes, :sideways)
    and is_clear(laid, holes, :vertical)

  spec hole = holes[i].hole
  spec reach = hole.diameter + 2 * laid.hole_margin

  require 2 * hole.x - reach < 2 * x + 2 and 2 * x < 2 * hole.x + reach
  require 2 * hole.y - reach < 2 * y + 2 and 2 * y < 2 * hole.y + reach

  claim is_on_same_piece(laid.course_at(hole.y), hole.x, x) and is_on_same_piece(laid.up, hole.y, y)

  same_span(laid.course_at(hole.y), hole.x, x)
  same_span(laid.up, hole.y, y)
}

spec fn is_on_same_piece(line: Line, a: Int, b: Int) -> Bool {
  0 <= a < line.length
    and 0 <= b < line.length
    and line.span_at(a).kind is not :joint
    and line.span_at(a) == line.span_at(b)
}
