// Where a grid's tiles fall on a wall.
import ./grid { Grid, Margin }
import ./line { Line, Span, SpanKind }
import ./opening { Opening }
import ./plan { Area }
import ./ways { Way }

// `up` runs from the floor to the top, through the rows. A *course* is the line of tiles along a
// row. Row 0 is the one that begins at `up.offset`, and the rows take the two courses in turn.
// These lines run on behind the openings.
pub data Tiling {
  up: Line,
  even: Line,
  odd: Line,
  openings: List<Opening>,
  thinnest_piece: Margin,
  hole_margin: Margin,
} where odd.length == even.length

pub fn Tiling.new(area: Area, grid: Grid, openings: [Opening]) -> Tiling {
  // The tiles and the limits are the tiler's. All that's proved of flags and shifts rests on this.
  claim result.width() == area.width and result.up.length == area.height
  claim result.thinnest_piece == grid.thinnest_piece and result.hole_margin == grid.hole_margin
  claim result.up.has_sizes(area.height, grid.tile_height, grid.joint)
  claim result.up.has_tile_at(grid.start_y)
  claim result.openings == openings

  // That's every height that a row or a hole can be at.
  claim every y in 0..=20_000 {
    result.course_at(y).has_sizes(area.width, grid.tile_width, grid.joint)
      and result.course_at(y).has_tile_at(row_start(grid, y))
  }

  up = Line(area.height, grid.tile_height, grid.joint, grid.start_y)
  plain = Line(area.width, grid.tile_width, grid.joint, grid.start_x)
  stagger = if grid.pattern is :brick { plain.pitch() / 2 } else { 0 }
  staggered = Line(area.width, grid.tile_width, grid.joint, plain.offset + stagger)
  starts_in_even_row = grid.start_y.floor_div(up.pitch()).floor_mod(2) == 0
  (even, odd) = if starts_in_even_row { (plain, staggered) } else { (staggered, plain) }
  prove staggered.has_tile_at(grid.start_x + stagger)
  prove every y in 0..=20_000 {
    (y - up.offset).floor_div(up.pitch())
      == (y - grid.start_y).floor_div(up.pitch()) + grid.start_y.floor_div(up.pitch())
  } by {
    line.whole_steps(y - grid.start_y, grid.start_y.floor_div(up.pitch()), up.pitch())
  }

  Grid { thinnest_piece, hole_margin, .. } = grid
  Tiling { up, even, odd, openings, thinnest_piece, hole_margin }
}

// Where a tile begins in the row at this height. In a brick pattern, every other row from the
// starting point's is moved right by half of a tile and a joint.
pub spec fn row_start(grid: Grid, y: Int) -> Int {
  rows_above_start = (y - grid.start_y).floor_div(grid.tile_height + grid.joint)
  is_moved = grid.pattern is :brick and rows_above_start.floor_mod(2) == 1
  if is_moved { grid.start_x + (grid.tile_width + grid.joint) / 2 } else { grid.start_x }
}

pub fn Tiling.width(self) -> Int { @even.length }

// The course at this height. A joint between two rows counts as part of the lower one.
pub fn Tiling.course_at(self, y: Int) -> Line {
  require y >= 0
  claim never panics

  row = (y - @up.offset).floor_div(@up.pitch())
  if row.floor_mod(2) == 0 { @even } else { @odd }
}

// One row of tiles: the heights that it lies between, and what's along it from left to right.
pub data Row { band: Span, spans: List<Span> }

// The rows from the floor up.
pub fn Tiling.rows(self) -> List<Row> {
  claim never panics

  // Across every wall, the tiles, cut pieces and joints add up exactly to its width.
  claim every row in result { row.spans.sum(span => span.size()) == @width() }

  // No row is left out, and each has its own course.
  claim result.map(row => row.band) == @up.spans().filter(band => band.kind is not :joint)
  claim every row in result { row.spans == @course_at(row.band.from).spans() }

  var rows = List<Row>()
  for band in @up.spans() {
    if band.kind is not :joint {
      rows.push(Row { band, spans: @course_at(band.from).spans() })
    }
  }

  rows
}

// The different courses that the wall has, beginning with the bottom row's.
pub fn Tiling.courses(self) -> List<Line> {
  claim every course in result { course.length == @width() }

  has_cut_row_at_floor = @up.offset > @up.joint
  (first, second) = if has_cut_row_at_floor { (@odd, @even) } else { (@even, @odd) }
  second_row_from = if has_cut_row_at_floor { @up.offset } else { @up.offset + @up.pitch() }
  if second_row_from >= @up.length or second == first { [first] } else { [first, second] }
}

pub proof fn courses_cover_the_rows(laid: Tiling, y: Int) {
  require 0 <= y < laid.up.length and laid.up.span_at(y).kind is not :joint
  claim laid.courses().has(laid.course_at(y))
}

// Otherwise a sliver could be flagged in a row that the wall doesn't have.
pub proof fn each_course_has_a_row(laid: Tiling, i: Int) {
  require 0 <= i < laid.courses().size

  spec bottom_row = if laid.up.span_at(0).kind is :joint { laid.up.offset } else { 0 }
  spec y = if i == 0 { bottom_row } else { laid.up.span_at(bottom_row).to + laid.up.joint }
  claim y < laid.up.length
    and laid.up.span_at(y).kind is not :joint
    and laid.course_at(y) == laid.courses()[i]
}

// Part of a way's sum, such as five tiles of 300 mm.
pub data Term { kind: SpanKind, size: Int, count: Int }

// Groups what's along a way by its kind and size: tiles, cut pieces, joints and then openings.
pub fn terms(way: Way) -> List<Term> {
  claim never panics
  claim result.sum(term => term.count * term.size) == way.line.length

  // The right total isn't enough. They count just what the way has of each kind and size.
  claim every kind: SpanKind {
    every size: Int {
      in_terms(result, kind, size) == in_spans(way.spans(), kind, size)
    }
  }

  spans = way.spans()
  var found = List<Term>()
  for done, span in spans {
    invariant found.sum(term => term.count * term.size) == spans[..done].sum(it => it.size())
    invariant every term in found { term.count <= done }
    invariant every kind: SpanKind {
      every size: Int {
        in_terms(found, kind, size) == in_spans(spans[..done], kind, size)
      }
    }

    if found.find_where(term => term.kind == span.kind and term.size == span.size()) is some(i) {
      found[i].count += 1
    } else {
      found.push(Term { kind: span.kind, size: span.size(), count: 1 })
    }
  }

  found.sort_by(term => Int(term.kind))
  found
}

spec fn in_terms(found: [Term], kind: SpanKind, size: Int) -> Int {
  found.sum(term => if term.kind == kind and term.size == size { term.count } else { 0 })
}

spec fn in_spans(spans: [Span], kind: SpanKind, size: Int) -> Int {
  spans.count(span => span.kind == kind and span.to - span.from == size)
}
