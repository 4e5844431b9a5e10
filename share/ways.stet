// What a straight line meets on its way across a wall or up it, once the openings are cut out.
import ./flags { Axis }
import ./line { Line, Span, SpanKind }
import ./opening { Opening, OpeningKind }
import ./tiling { Tiling }

// The tiles of `line`, and the openings that it runs through.
pub data Way { axis: Axis, line: Line, openings: List<Opening> }

// A way's *level* is its height if it runs sideways, and else its distance from the left end.
pub fn Way.new(laid: Tiling, axis: Axis, level: Int) -> Way {
  require level >= 0

  line = if axis is :sideways { laid.course_at(level) } else { laid.up }
  Way { axis, line, openings: laid.openings.filter(it => is_crossed(it, axis, level)) }
}

// No tile lies along the joint between two rows. Upright joints are ignored, so that a sideways
// shift can't change what's found on the way up.
pub fn is_level(laid: Tiling, axis: Axis, level: Int) -> Bool {
  match axis {
    :sideways => 0 <= level < laid.up.length and laid.up.span_at(level).kind is not :joint
    :vertical => 0 <= level < laid.width()
  }
}

pub fn is_crossed(opening: Opening, axis: Axis, level: Int) -> Bool {
  from_of(opening, axis.other()) <= level < to_of(opening, axis.other())
}

// Where an opening begins and ends along an axis.
pub fn from_of(opening: Opening, axis: Axis) -> Int {
  if axis is :sideways { opening.x } else { opening.y }
}

pub fn to_of(opening: Opening, axis: Axis) -> Int {
  if axis is :sideways { opening.x + opening.width } else { opening.y + opening.height }
}

// Returns the tile, cut piece, joint or opening that covers the millimeter after `at`.
pub fn Way.span_at(self, at: Int) -> Span {
  require 0 <= at < @line.length

  behind = @line.span_at(at)
  cover = @openings.first_where(it => from_of(it, @axis) <= at < to_of(it, @axis))
  var from = if cover is none { behind.from } else { 0 }
  var to = if cover is none { behind.to } else { @line.length }
  for opening in @openings {
    for edge in [from_of(opening, @axis), to_of(opening, @axis)] {
      if edge <= at { from = max(from, edge) } else { to = min(to, edge) }
    }
  }

  if cover is some(opening) { return Span { kind: span_kind(opening.kind), from, to } }
  is_trimmed = behind.kind is :whole and to - from < @line.tile
  Span { kind: if is_trimmed { :cut } else { behind.kind }, from, to }
}

table span_kind(kind: OpeningKind) -> SpanKind {
  :window => :window
  :door   => :door
}

// Returns the tiles, cut pieces, joints and openings, in order.
pub fn Way.spans(self) -> List<Span> {
  // They add up exactly to the wall, with no gap and no overlap.
  claim result.sum(span => span.size()) == @line.length
  claim not result.is_empty() and result[0].from == 0 and result[result.size - 1].to == @line.length
  claim every i in 1..result.size { result[i].from == result[i - 1].to }
  claim every span in result { span.to <= @line.length and span == @span_at(span.from) }

  var spans = List<Span>(), at = 0
  while at < @line.length {
    span = @span_at(at)
    spans.push(span)
    at = span.to
  }

  spans
}

// A few levels that stand for all of them. A way only changes at an opening's edge or with the
// course, so the first two rows from each edge have every way that there is.
pub fn levels(laid: Tiling, axis: Axis) -> List<Int> {
  edges = [0] + laid.openings.flat_map(it => [from_of(it, axis.other()), to_of(it, axis.other())])
  tried = if axis is :sideways { edges.flat_map(edge => two_rows(laid.up, edge)) } else { edges }
  tried.filter(level => is_level(laid, axis, level))
}

// The lowest height in each of the first two rows at or above `edge`.
fn two_rows(up: Line, edge: Int) -> List<Int> {
  into_row = (edge - up.offset).floor_mod(up.pitch())
  next = edge - into_row + up.pitch()
  if into_row < up.tile { [edge, next] } else { [next, next + up.pitch()] }
}

// Every way along this axis. Some may be listed twice.
pub fn all(laid: Tiling, axis: Axis) -> List<Way> {
  levels(laid, axis).map(level => Way(laid, axis, level))
}

// Each different way across the wall, from the floor up.
pub fn across(laid: Tiling) -> List<Way> {
  var found = List<Way>()
  for level in levels(laid, :sideways).sorted() {
    way = Way(laid, :sideways, level)
    spans = way.spans()
    if not found.any(other => other.spans() == spans) { found.push(way) }
  }

  found
}

// The rows from the floor to the top, as they run on behind any opening.
pub fn floor_to_top(laid: Tiling) -> Way { Way { axis: :vertical, line: laid.up, openings: [] } }
