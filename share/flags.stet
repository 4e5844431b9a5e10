// What would go wrong if a wall were tiled as it's planned.
import ./grid { Margin }
import ./hole { Hole }
import ./line { Line, Span, same_span }
import ./plan { NamedHole, Part, Plan }
import ./tiling { Tiling }

// The way that the grid has to move to clear a flag.
pub type Axis = sideways | vertical

pub table Axis.other(self) -> Axis {
  :sideways => :vertical
  :vertical => :sideways
}

// The left end or the floor, and the right end or the top.
pub type End = near | far

pub type Flag =
  // `line` is a position in `lines`, which has two courses if the pattern is brick.
  | thin(axis: Axis, line: Int, end: End, size: Int)
  // `gap` is from the hole's rim to the tile's edge. It's negative if the hole breaks that edge.
  | tight(axis: Axis, hole: NamedHole, gap: Int)

pub fn is_thin(span: Span, thinnest: Margin) -> Bool {
  claim result == (span.kind is :cut and span.to - span.from < thinnest)

  span.kind is :cut and span.size() < thinnest
}

pub fn lines(laid: Tiling, axis: Axis) -> List<Line> {
  if axis is :sideways { laid.courses() } else { [laid.up] }
}

// Only the pieces at the two ends can be cut.
fn has_thin_piece(line: Line, thinnest: Margin) -> Bool {
  is_thin(line.span_at(0), thinnest) or is_thin(line.span_at(line.length - 1), thinnest)
}

// How much tile is left between a hole's rim and the nearer of two opposite edges.
pub fn gap(laid: Tiling, hole: Hole, axis: Axis) -> Int {
  claim every margin: Size { (result >= margin) == has_room(laid, hole, axis, margin) }

  (line, center) = if axis is :sideways {
    (laid.course_at(hole.y), hole.x)
  } else {
    (laid.up, hole.y)
  }

  if center >= line.length { return -hole.radius() }
  span = line.span_at(center)
  if span.kind is :joint { return -hole.radius() }
  min(center - span.from, span.to - center) - hole.radius()
}

// Whether the hole is on one piece, with this much of that piece on both sides of it.
pub spec fn has_room(laid: Tiling, hole: Hole, axis: Axis, margin: Int) -> Bool {
  match axis {
    :sideways => fits_on_a_piece(laid.course_at(hole.y), hole.x, hole.diameter + 2 * margin)
    :vertical => fits_on_a_piece(laid.up, hole.y, hole.diameter + 2 * margin)
  }
}

// Lengths are doubled here, so that half of an odd size is exact.
spec fn fits_on_a_piece(line: Line, center: Int, size: Int) -> Bool {
  if not 0 <= center < line.length { return false }
  piece = line.span_at(center)
  piece.kind is not :joint
    and 2 * piece.from <= 2 * center - size
    and 2 * center + size <= 2 * piece.to
}

// This stops at the first problem, since a search for a shift asks thousands of times.
pub fn is_clear(laid: Tiling, holes: [NamedHole], axis: Axis) -> Bool {
  lines(laid, axis).all(line => not has_thin_piece(line, laid.thinnest_piece))
    and holes.all(named => gap(laid, named.hole, axis) >= laid.hole_margin)
}

pub fn on_axis(laid: Tiling, holes: [NamedHole], axis: Axis) -> List<Flag> {
  claim result.is_empty() == is_clear(laid, holes, axis)
  claim every flag: Flag {
    result.has(flag) == (flag.axis() == axis and is_due(laid, holes, flag))
  }

  thin_pieces(laid, axis) + tight_holes(laid, holes, axis)
}

fn thin_pieces(laid: Tiling, axis: Axis) -> List<Flag> {
  claim result.is_empty()
    == lines(laid, axis).all(line => not has_thin_piece(line, laid.thinnest_piece))
  claim every flag: Flag {
    result.has(flag) == (flag.axis() == axis and is_due(laid, [], flag))
  }

  var found = List<Flag>()
  for i, line in lines(laid, axis) {
    (first, last) = (line.span_at(0), line.span_at(line.length - 1))
    if is_thin(first, laid.thinnest_piece) { found.push(:thin(axis, i, :near, first.size())) }
    if is_thin(last, laid.thinnest_piece) and last != first {
      found.push(:thin(axis, i, :far, last.size()))
    }
  }

  found
}

fn tight_holes(laid: Tiling, holes: [NamedHole], axis: Axis) -> List<Flag> {
  holes
    .filter(named => gap(laid, named.hole, axis) < laid.hole_margin)
    .map(named => Flag.tight(axis, named, gap(laid, named.hole, axis)))
}

// A wall that has no grid yet has no flags.
pub fn of_plan(plan: Plan) -> List<Flag> {
  claim never panics
  claim if plan.tiling() is some(tiles) {
    result.is_empty()
      == (is_clear(tiles, plan.holes(), :sideways) and is_clear(tiles, plan.holes(), :vertical))
  }

  claim if plan.tiling() is some(tiles) {
    every axis: Axis {
      is_clear(tiles, plan.holes(), axis) == (count_on(result, axis) == 0)
    }
  }

  // It lists every flag that's due, and no other.
  claim every flag: Flag {
    result.has(flag) == (plan.tiling() is some(tiles) and is_due(tiles, plan.holes(), flag))
  }

  laid = plan.tiling() else return []
  holes = plan.holes()
  (sideways, vertical) = (on_axis(laid, holes, :sideways), on_axis(laid, holes, :vertical))
  prove every flag in sideways { flag.axis() is :sideways }
  prove every flag in vertical { flag.axis() is :vertical }
  prove count_on(sideways, :sideways) == sideways.size and count_on(sideways, :vertical) == 0
  prove count_on(vertical, :vertical) == vertical.size and count_on(vertical, :sideways) == 0
  sideways + vertical
}

// Whether the wall has the problem that this flag tells of, at that place and of that size.
pub spec fn is_due(laid: Tiling, holes: [NamedHole], flag: Flag) -> Bool {
  match flag {
    :thin(:sideways, i, end, size) => laid.courses().get(i) is some(course)
      and has_cut(course, end, size)
      and size < laid.thinnest_piece
    :thin(:vertical, i, end, size) =>
      i == 0 and has_cut(laid.up, end, size) and size < laid.thinnest_piece
    :tight(axis, named, left) => holes.has(named)
      and not has_room(laid, named.hole, axis, laid.hole_margin)
      and left == gap(laid, named.hole, axis)
  }
}

spec fn has_cut(line: Line, end: End, size: Int) -> Bool {
  piece = if end is :near { line.span_at(0) } else { line.span_at(line.length - 1) }
  piece.kind is :cut and piece.to - piece.from == size and end_of(piece) == end
}

// A piece that reaches both ends counts as the near one.
spec fn end_of(piece: Span) -> End {
  if piece.from == 0 { :near } else { :far }
}

pub spec fn count_on(found: [Flag], axis: Axis) -> Int { found.count(flag => flag.axis() == axis) }

pub spec fn Flag.axis(self) -> Axis {
  match self {
    :thin(axis, _, _, _) | :tight(axis, _, _) => axis
  }
}

// ## Nothing is missed
// These two look at every millimeter of the wall, and not just where the code above does.

pub proof fn no_thin_piece_is_missed(laid: Tiling, holes: [NamedHole], x: Int, y: Int) {
  require 0 <= x < laid.width() and 0 <= y < laid.up.length
  require laid.up.span_at(y).kind is not :joint
  claim if is_thin(laid.course_at(y).span_at(x), laid.thinnest_piece) {
    not is_clear(laid, holes, :sideways)
  }

  claim if is_thin(laid.up.span_at(y), laid.thinnest_piece) { not is_clear(laid, holes, :vertical) }

  thin_piece_is_at_an_end(laid.course_at(y), x, laid.thinnest_piece)
  thin_piece_is_at_an_end(laid.up, y, laid.thinnest_piece)
  tiling.courses_cover_the_rows(laid, y)
}

proof fn thin_piece_is_at_an_end(line: Line, at: Int, thinnest: Margin) {
  require 0 <= at < line.length
  claim if is_thin(line.span_at(at), thinnest) { has_thin_piece(line, thinnest) }

  if line.span_at(at).from == 0 { same_span(line, at, 0) }
  if line.span_at(at).to == line.length { same_span(line, at, line.length - 1) }
}

// If nothing is flagged, then the hole and its margin are all on the wall, and on one piece.
pub proof fn no_tight_hole_is_missed(laid: Tiling, holes: [NamedHole], i: Int, x: Int, y: Int) {
  require 0 <= i < holes.size
    and is_clear(laid, holes, :sideways)
    and is_clear(laid, holes, :vertical)

  spec hole = holes[i].hole
  spec reach = hole.diameter + 2 * laid.hole_margin

  require 2 * hole.x - reach < 2 * x + 2 and 2 * x < 2 * hole.x + reach
  require 2 * hole.y - reach < 2 * y + 2 and 2 * y < 2 * hole.y + reach

  claim is_on_same_piece(laid.course_at(hole.y), hole.x, x) and is_on_same_piece(laid.up, hole.y, y)

  same_span(laid.course_at(hole.y), hole.x, x)
  same_span(laid.up, hole.y, y)
}

spec fn is_on_same_piece(line: Line, a: Int, b: Int) -> Bool {
  0 <= a < line.length
    and 0 <= b < line.length
    and line.span_at(a).kind is not :joint
    and line.span_at(a) == line.span_at(b)
}

// ## Each problem has a flag of its own
// These start from the plan, and don't rely on `is_due` or on the list of holes.

pub proof fn every_narrow_piece_is_flagged(plan: Plan, laid: Tiling, x: Int, y: Int) {
  require plan.tiling() == laid and 0 <= x < plan.area.width and 0 <= y < plan.area.height
  require laid.up.span_at(y).kind is not :joint

  spec course = laid.course_at(y)
  spec piece = course.span_at(x)

  require plan.grid is some(grid) and piece.kind is :cut and piece.size() < grid.thinnest_piece

  claim laid.courses().find(course) is some(i)
    and of_plan(plan).has(:thin(:sideways, i, end_of(piece), piece.size()))

  tiling.courses_cover_the_rows(laid, y)
  same_span(course, x, if piece.from == 0 { 0 } else { course.length - 1 })
}

pub proof fn every_shallow_row_is_flagged(plan: Plan, laid: Tiling, y: Int) {
  require plan.tiling() == laid and 0 <= y < plan.area.height

  spec band = laid.up.span_at(y)

  require plan.grid is some(grid) and band.kind is :cut and band.size() < grid.thinnest_piece

  claim of_plan(plan).has(:thin(:vertical, 0, end_of(band), band.size()))

  same_span(laid.up, y, if band.from == 0 { 0 } else { laid.up.length - 1 })
}

pub proof fn every_tight_hole_is_flagged(plan: Plan, part: Part, hole: Hole, axis: Axis) {
  require plan.has_hole(part, hole) and plan.holes() returns _
  require plan.grid is some(grid)
    and not has_room(Tiling(plan.area, grid, plan.openings.values()), hole, axis, grid.hole_margin)

  claim any flag in of_plan(plan) {
    flag is :tight(its_axis, named, _)
      and its_axis == axis
      and named.part == part
      and named.hole == hole
  }

  if plan.tiling() is some(laid)
      and plan.holes().first_where(it => it.part == part and it.hole == hole) is some(named) {
    prove of_plan(plan).has(:tight(axis, named, gap(laid, hole, axis)))
  }
}
