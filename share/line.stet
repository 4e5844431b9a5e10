// One line of tiles, along a row or up a wall. All lengths are whole millimeters.

pub type Length = Int where 100 <= it <= 10_000, "Enter a length from 100 to 10,000 mm."
pub type TileSize = Int where 50 <= it <= 3_200, "Enter a size from 50 to 3,200 mm."
pub type JointWidth = Int where 0 <= it <= 20, "Enter a width from 0 to 20 mm."

// Tiles and joints repeat without end, and the wall shows the part from 0 to `length`. A tile
// begins at `offset`.
pub data Line { length: Length, tile: TileSize, joint: JointWidth, offset: Int }
  where 0 <= offset < tile + joint

// A line has no windows or doors of its own. ways.stet cuts those out of it.
pub type SpanKind = whole | cut | joint | window | door

// A tile, a cut piece, a joint or an opening. It covers the millimeters from `from` up to `to`.
pub data Span { kind: SpanKind, from: Int, to: Int } where 0 <= from < to <= 10_000

pub fn Span.size(self) -> Int {
  // The sums and their claims both call this.
  claim @from + result == @to

  @to - @from
}

// `start` is where any one of the tiles begins, and may be off the wall.
pub fn Line.new(length: Length, tile: TileSize, joint: JointWidth, start: Int) -> Line {
  claim result.has_sizes(length, tile, joint) and result.has_tile_at(start)

  Line { length, tile, joint, offset: start.floor_mod(tile + joint) }
}

pub spec fn Line.has_sizes(self, length: Int, tile: Int, joint: Int) -> Bool {
  @length == length and @tile == tile and @joint == joint
}

// Whether one of its tiles begins at `start`, on the wall or off it.
pub spec fn Line.has_tile_at(self, start: Int) -> Bool {
  start.floor_mod(@tile + @joint) == @offset
}

// The distance from the start of one tile to the start of the next.
pub fn Line.pitch(self) -> Int { @tile + @joint }

// Returns the tile, cut piece or joint that covers the millimeter after `at`.
pub fn Line.span_at(self, at: Int) -> Span {
  require 0 <= at < @length
  claim result.from <= at < result.to <= @length
  claim (result.kind is :joint) == ((at - @offset).floor_mod(@tile + @joint) >= @tile)
  claim @has_true_size(result)

  tile_start = at - (at - @offset).floor_mod(@pitch())
  tile_end = tile_start + @tile
  if at >= tile_end {
    return Span { kind: :joint, from: max(tile_end, 0), to: min(tile_end + @joint, @length) }
  }

  (from, to) = (max(tile_start, 0), min(tile_end, @length))
  Span { kind: if to - from == @tile { :whole } else { :cut }, from, to }
}

// Only the end of a wall makes a tile or a joint narrower than it should be.
pub spec fn Line.has_true_size(self, span: Span) -> Bool {
  is_at_end = span.from == 0 or span.to == @length
  match span.kind {
    :whole => span.size() == @tile
    :cut => span.size() < @tile and is_at_end
    :joint => span.size() == @joint or (span.size() < @joint and is_at_end)
    :window | :door => false
  }
}

// A piece is as much of its tile as is on the wall, and a joint follows each tile.
pub proof fn spans_are_the_tiles(line: Line, start: Int, at: Int) {
  spec end = start + line.tile

  require line.has_tile_at(start) and start <= at < end + line.joint and 0 <= at < line.length

  spec span = line.span_at(at)
  claim (span.kind is :joint) == (at >= end)
  claim if at < end {
    span.from == max(start, 0) and span.to == min(end, line.length)
  }
}

// Every millimeter of a span gives that same span.
pub proof fn same_span(line: Line, at: Int, other: Int) {
  require 0 <= at < line.length and line.span_at(at).from <= other < line.span_at(at).to
  claim line.span_at(other) == line.span_at(at)

  prove (other - line.offset).floor_div(line.pitch()) == (at - line.offset).floor_div(line.pitch())
}

// Returns the tiles, cut pieces and joints, in order.
pub fn Line.spans(self) -> List<Span> {
  // They add up exactly to the wall, with no gap and no overlap.
  claim result.sum(span => span.size()) == @length
  claim not result.is_empty() and result[0].from == 0 and result[result.size - 1].to == @length
  claim every i in 1..result.size { result[i].from == result[i - 1].to }
  claim every span in result { @has_true_size(span) }
  claim every span in result { span.to <= @length and span == @span_at(span.from) }

  var spans = List<Span>(), at = 0
  while at < @length {
    invariant at == @length or @span_at(at).from == at

    span = @span_at(at)

    // The next span can't begin inside this one, or they'd be the same.
    if span.to < @length and @span_at(span.to).from < span.to {
      proof same_span(self, at, span.to - 1)
      proof same_span(self, span.to, span.to - 1)
    }

    spans.push(span)
    at = span.to
  }

  spans
}

// Going on by whole tiles changes which tile a place is in, but not where in that tile.
pub proof fn whole_steps(at: Int, count: Int, pitch: Int) {
  require pitch > 0
  claim (at + count * pitch).floor_div(pitch) == at.floor_div(pitch) + count
  claim (at + count * pitch).floor_mod(pitch) == at.floor_mod(pitch)
}
