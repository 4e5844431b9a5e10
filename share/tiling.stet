// Where a grid's tiles fall on a wall.
import ./grid { Grid, Start }
import ./line { Line, Span, SpanKind }
import ./plan { Area }

// `up` runs from the floor to the top, through the rows. A course runs along a row. The starting
// point's row has the `plain` one, and the rows on either side of that have the `staggered` one.
pub data Tiling { up: Line, plain: Line, staggered: Line, start_y: Start }
  where staggered.length == plain.length

pub fn Tiling.new(area: Area, grid: Grid) -> Tiling {
  claim result.width() == area.width and result.up.length == area.height

  plain = Line(area.width, grid.tile_width, grid.joint, grid.start_x)
  stagger = if grid.pattern is :brick { plain.pitch() / 2 } else { 0 }
  Tiling {
    up: Line(area.height, grid.tile_height, grid.joint, grid.start_y),
    plain,
    staggered: Line(area.width, grid.tile_width, grid.joint, plain.offset + stagger),
    start_y: grid.start_y,
  }
}

pub fn Tiling.width(self) -> Int { @plain.length }

// The course at this height. A joint between two rows counts as part of the lower one.
pub fn Tiling.course_at(self, y: Int) -> Line {
  rows_from_start = (y - @start_y).floor_div(@up.pitch())
  if rows_from_start.floor_mod(2) == 0 { @plain } else { @staggered }
}

// One row of tiles: the heights that it lies between, and what's along it from left to right.
pub data Row { band: Span, spans: List<Span> }

// The rows from the floor up.
pub fn Tiling.rows(self) -> List<Row> {
  // Across every wall, the tiles, cut pieces and joints add up exactly to its width.
  claim every row in result { row.spans.sum(span => span.size()) == @width() }

  var rows = List<Row>()
  for band in @up.spans() {
    if band.kind is not :joint {
      rows.push(Row { band, spans: @course_at(band.from).spans() })
    }
  }

  rows
}

// The different courses that the wall has, beginning with the bottom row's.
pub fn Tiling.courses(self) -> List<Line> {
  lowest = @up.span_at(0)
  bottom_row = if lowest.kind is :joint { @up.span_at(lowest.to) } else { lowest }
  first = @course_at(bottom_row.from)
  next_row = bottom_row.to + @up.joint
  if next_row >= @up.length or @course_at(next_row) == first { return [first] }
  [first, @course_at(next_row)]
}

// Part of a line's sum, such as five tiles of 300 mm.
pub data Term { kind: SpanKind, size: Int, count: Int }

// Groups what's along a line by its kind and size, with the tiles first and the joints last.
pub fn terms(line: Line) -> List<Term> {
  claim result.sum(term => term.count * term.size) == line.length

  spans = line.spans()
  var found = List<Term>()
  for done, span in spans {
    invariant found.sum(term => term.count * term.size) == spans[..done].sum(it => it.size())

    if found.find_where(term => term.kind == span.kind and term.size == span.size()) is some(i) {
      found[i].count += 1
    } else {
      found.push(Term { kind: span.kind, size: span.size(), count: 1 })
    }
  }

  found.sort_by(term => Int(term.kind))
  found
}
