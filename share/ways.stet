// What a straight line meets on its way across a wall or up it, once the openings are cut out.
import ./axis { Axis }
import ./line { Line, Span, SpanKind }
import ./opening { Opening, OpeningKind }
import ./tiling { Tiling }

// The tiles of `line`, and the openings that it runs through.
pub data Way { axis: Axis, line: Line, openings: List<Opening> }

// A way's *level* is its height if it runs sideways, and else its distance from the left end.
pub fn Way.new(laid: Tiling, axis: Axis, level: Int) -> Way {
  require level >= 0

  tiles = if axis is :sideways { laid.course_at(level) } else { laid.up }
  Way { axis, line: tiles, openings: laid.openings.filter(it => is_crossed(it, axis, level)) }
}

// No tile lies along the joint between two rows. Upright joints are ignored, so that a sideways
// shift can't change what's found on the way up.
pub fn is_level(laid: Tiling, axis: Axis, level: Int) -> Bool {
  match axis {
    :sideways => 0 <= level < laid.up.length and laid.up.span_at(level).kind is not :joint
    :vertical => 0 <= level < laid.width()
  }
}

pub fn is_crossed(opening: Opening, axis: Axis, level: Int) -> Bool {
  from_of(opening, axis.other()) <= level < to_of(opening, axis.other())
}

// Where an opening begins and ends along an axis.
pub fn from_of(opening: Opening, axis: Axis) -> Int {
  if axis is :sideways { opening.x } else { opening.y }
}

pub fn to_of(opening: Opening, axis: Axis) -> Int {
  if axis is :sideways { opening.x + opening.width } else { opening.y + opening.height }
}

// Returns the tile, cut piece, joint or opening that covers the millimeter after `at`.
pub fn Way.span_at(self, at: Int) -> Span {
  require 0 <= at < @line.length
  claim never panics
  claim result.from <= at < result.to <= @line.length
  claim (result.kind is :window | :door) == @is_open_at(at)

  // No opening begins or ends inside it, so no tile is in an opening, and no opening hides a tile.
  claim every opening in @openings {
    not result.from < from_of(opening, @axis) < result.to
      and not result.from < to_of(opening, @axis) < result.to
  }

  // Away from the openings it's part of one of the grid's spans, which only an opening shortens.
  spec uncut = @line.span_at(at)
  claim if @is_open_at(at) {
    (result.from == 0 or @has_edge_at(result.from))
      and (result.to == @line.length or @has_edge_at(result.to))
  } else {
    (result.from == uncut.from or (result.from > uncut.from and @has_edge_at(result.from)))
      and (result.to == uncut.to or (result.to < uncut.to and @has_edge_at(result.to)))
      and (result.kind is :joint) == (uncut.kind is :joint)
      and (result.kind is :whole) == (uncut.kind is not :joint and result.size() == @line.tile)
  }

  behind = @line.span_at(at)
  cover = @openings.first_where(it => from_of(it, @axis) <= at < to_of(it, @axis))
  var from = if cover is none { behind.from } else { 0 }
  var to = if cover is none { behind.to } else { @line.length }
  for opening in @openings {
    (near, far) = (from_of(opening, @axis), to_of(opening, @axis))
    if near <= at { from = max(from, near) } else { to = min(to, near) }
    if far <= at { from = max(from, far) } else { to = min(to, far) }
  }

  if cover is some(opening) { return Span { kind: span_kind(opening.kind), from, to } }
  is_trimmed = behind.kind is :whole and to - from < @line.tile
  Span { kind: if is_trimmed { :cut } else { behind.kind }, from, to }
}

pub spec fn Way.is_open_at(self, at: Int) -> Bool {
  any opening in @openings { from_of(opening, @axis) <= at < to_of(opening, @axis) }
}

pub spec fn Way.has_edge_at(self, at: Int) -> Bool {
  any opening in @openings { from_of(opening, @axis) == at or to_of(opening, @axis) == at }
}

table span_kind(kind: OpeningKind) -> SpanKind {
  :window => :window
  :door   => :door
}

// Returns the tiles, cut pieces, joints and openings, in order.
pub fn Way.spans(self) -> List<Span> {
  // They add up exactly to the wall, with no gap and no overlap.
  claim result.sum(span => span.size()) == @line.length
  claim not result.is_empty() and result[0].from == 0 and result[result.size - 1].to == @line.length
  claim every i in 1..result.size { result[i].from == result[i - 1].to }
  claim every span in result { span.to <= @line.length and span == @span_at(span.from) }

  var spans = List<Span>(), at = 0
  while at < @line.length {
    invariant at == @line.length or @span_at(at).from == at

    span = @span_at(at)
    if span.to < @line.length {
      proof next_begins_at_end(self, at)
    }

    spans.push(span)
    at = span.to
  }

  spans
}

// Every millimeter of a stretch of tile gives that same stretch.
pub proof fn same_span(way: Way, at: Int, other: Int) {
  require 0 <= at < way.line.length and not way.is_open_at(at)
  require way.span_at(at).from <= other < way.span_at(at).to
  claim way.span_at(other) == way.span_at(at)

  line.same_span(way.line, at, other)
  prove not way.is_open_at(other)
}

proof fn next_begins_at_end(way: Way, at: Int) {
  require 0 <= at < way.line.length and way.span_at(at).to < way.line.length

  spec end = way.span_at(at).to
  claim way.span_at(end).from == end

  if not way.has_edge_at(end) and way.line.span_at(end).from < end {
    line.same_span(way.line, at, end - 1)
    line.same_span(way.line, end, end - 1)
  }
}

// A few levels that stand for all of them. A way only changes at an opening's edge or with the
// course, so the first two rows from each edge have every way that there is.
pub fn levels(laid: Tiling, axis: Axis) -> List<Int> {
  claim every level in result { is_level(laid, axis, level) }
  claim every level in 0..10_000 {
    not is_level(laid, axis, level) or result.has(stand_in(laid, axis, level))
  }

  edges = edges_of(laid.openings, axis.other())
  tried = if axis is :sideways { edges.flat_map(edge => two_rows(laid.up, edge)) } else { edges }
  prove every level in 0..10_000 {
    not is_level(laid, axis, level) or tried.has(stand_in(laid, axis, level))
  } by {
    if is_level(laid, axis, level) {
      edge = last_edge(laid.openings, axis.other(), level)
      prove edges_of(laid.openings, axis.other()).has(edge)
      if axis is :sideways {
        prove two_rows(laid.up, edge).has(stand_in(laid, axis, level))
      }
    }
  }

  tried.filter(level => is_level(laid, axis, level))
}

// The wall's near end, and both edges of each opening.
fn edges_of(openings: [Opening], axis: Axis) -> List<Int> {
  claim result.has(0) and every edge in result { 0 <= edge <= 20_000 }
  claim every it in openings {
    result.has(from_of(it, axis)) and result.has(to_of(it, axis))
  }

  var found: List<Int> = [0]
  for opening in openings {
    found.push(from_of(opening, axis))
    found.push(to_of(opening, axis))
  }

  found
}

// The lowest height in each of the first two rows at or above `edge`.
fn two_rows(up: Line, edge: Int) -> List<Int> {
  into_row = (edge - up.offset).floor_mod(up.pitch())
  next = edge - into_row + up.pitch()
  if into_row < up.tile { [edge, next] } else { [next, next + up.pitch()] }
}

// Every way along this axis. Some may be listed twice.
pub fn all(laid: Tiling, axis: Axis) -> List<Way> {
  claim every level in 0..10_000 {
    not is_level(laid, axis, level) or result.has(Way(laid, axis, level))
  } by {
    if is_level(laid, axis, level) { stands_in(laid, axis, level) }
  }

  claim every way in result {
    any level in 0..10_000 {
      is_level(laid, axis, level) and way == Way(laid, axis, level)
    }
  }

  levels(laid, axis).map(level => Way(laid, axis, level))
}

// Each different way across the wall, from the floor up.
pub fn across(laid: Tiling) -> List<Way> {
  // At every height of every row, what's across the wall is one of these, and so adds up.
  claim every way in result { way.line.length == laid.width() }
  claim every y in 0..10_000 {
    not is_level(laid, :sideways, y)
      or any way in result { way.spans() == Way(laid, :sideways, y).spans() }
  } by {
    if is_level(laid, :sideways, y) { stands_in(laid, :sideways, y) }
  }

  var found = List<Way>()
  heights = levels(laid, :sideways).sorted()
  for done, level in heights {
    invariant every y in heights[..done] {
      any way in found { way.spans() == Way(laid, :sideways, y).spans() }
    }

    way = Way(laid, :sideways, level)
    spans = way.spans()
    if not found.any(other => other.spans() == spans) { found.push(way) }
  }

  found
}

// The rows from the floor to the top, as they run on behind any opening.
pub fn floor_to_top(laid: Tiling) -> Way { Way { axis: :vertical, line: laid.up, openings: [] } }

// ## What follows

// Each height of a row, and each place along the floor, has a way through the grid's own tiles.
pub proof fn no_level_is_left_out(laid: Tiling, x: Int, y: Int) {
  claim is_level(laid, :vertical, x) == (0 <= x < laid.width())
  claim is_level(laid, :sideways, y)
    == (0 <= y < laid.up.length and laid.up.span_at(y).kind is not :joint)
  claim if x >= 0 { Way(laid, :vertical, x).line == laid.up }
  claim if y >= 0 { Way(laid, :sideways, y).line == laid.course_at(y) }
}

// A way is open just where the wall has an opening. This doesn't rely on `from_of` or `to_of`.
pub proof fn no_tile_is_in_an_opening(laid: Tiling, axis: Axis, level: Int, at: Int, other: Int) {
  require is_level(laid, axis, level) and 0 <= at < Way(laid, axis, level).line.length

  spec span = Way(laid, axis, level).span_at(at)

  require span.from <= other < span.to

  claim (span.kind is :window | :door) == any opening in laid.openings {
    if axis is :sideways {
      opening.rect().covers(other, level)
    } else {
      opening.rect().covers(level, other)
    }
  }
}

// The one of `levels` that has the same way as this level.
spec fn stand_in(laid: Tiling, axis: Axis, level: Int) -> Int {
  require is_level(laid, axis, level)
  claim is_level(laid, axis, result)

  edge = last_edge(laid.openings, axis.other(), level)
  if axis is :sideways { first_alike(laid, edge, level) } else { edge }
}

proof fn stands_in(laid: Tiling, axis: Axis, level: Int) {
  require is_level(laid, axis, level)

  spec other = stand_in(laid, axis, level)
  claim 0 <= other <= level and Way(laid, axis, other) == Way(laid, axis, level)

  filter_same(laid.openings, it => is_crossed(it, axis, other), it => is_crossed(it, axis, level))
}

// The last edge of an opening that's at or before `at`, or else 0.
spec fn last_edge(openings: [Opening], axis: Axis, at: Int) -> Int {
  require at >= 0
  claim 0 <= result <= at
  claim result == 0
    or any it in openings { from_of(it, axis) == result or to_of(it, axis) == result }
  claim every it in openings {
    not result < from_of(it, axis) <= at and not result < to_of(it, axis) <= at
  }

  last = openings.last() else return 0
  (near, far) = (from_of(last, axis), to_of(last, axis))
  own = if far <= at { far } else if near <= at { near } else { 0 }
  max(own, last_edge(openings[..openings.size - 1], axis, at))
}

// Whichever of the two rows from `edge` has the same course as `y`.
spec fn first_alike(laid: Tiling, edge: Int, y: Int) -> Int {
  require 0 <= edge <= y and is_level(laid, :sideways, y)
  claim two_rows(laid.up, edge).has(result) and edge <= result <= y
  claim is_level(laid, :sideways, result) and laid.course_at(result) == laid.course_at(y)

  rows = two_rows(laid.up, edge)
  if (row_at(laid.up, y) - row_at(laid.up, rows[0])).floor_mod(2) == 0 { rows[0] } else { rows[1] }
}

spec fn row_at(up: Line, y: Int) -> Int { (y - up.offset).floor_div(up.pitch()) }
