// What would go wrong if a wall were tiled as it's planned.
import ./grid { Margin }
import ./hole { Hole }
import ./line { Line, Span, same_span }
import ./opening { Opening }
import ./plan { NamedHole, Part, Plan }
import ./tiling { Tiling }
import ./ways { Way }

// The way that the grid has to move to clear a flag.
pub type Axis = sideways | vertical

pub table Axis.other(self) -> Axis {
  :sideways => :vertical
  :vertical => :sideways
}

// The left or the bottom, and the right or the top, of a wall or an opening.
pub type End = near | far

pub type Flag =
  // `line` is a position in `lines`, which has two courses if the pattern is brick.
  | thin(axis: Axis, line: Int, end: End, size: Int)
  // The narrowest sliver that ends at this side of an opening.
  | beside(axis: Axis, opening: Opening, end: End, size: Int)
  // `gap` is from the hole's rim to the tile's edge. It's negative if the hole breaks that edge.
  | tight(axis: Axis, hole: NamedHole, gap: Int)
  // `gap` is from the square around the hole to the nearest opening. No shift changes it.
  | crowded(hole: NamedHole, opening: Opening, gap: Int)

pub fn Flag.hole(self) -> NamedHole? {
  if self is :tight(_, named, _) | :crowded(named, _, _) { named } else { none }
}

pub fn Flag.sliver(self) -> Int? {
  if self is :thin(_, _, _, size) | :beside(_, _, _, size) { size } else { none }
}

pub fn is_thin(span: Span, thinnest: Margin) -> Bool {
  claim result == (span.kind is :cut and span.to - span.from < thinnest)

  span.kind is :cut and span.size() < thinnest
}

pub fn lines(laid: Tiling, axis: Axis) -> List<Line> {
  if axis is :sideways { laid.courses() } else { [laid.up] }
}

// The size of the sliver at this end of a way. One that an opening touches is that opening's.
pub fn sliver_at_end(way: Way, end: End, thinnest: Margin) -> Int? {
  piece = way.line.span_at(if end is :near { 0 } else { way.line.length - 1 })
  is_touched = way.openings.any(it => {
    ways.from_of(it, way.axis) <= piece.to and piece.from <= ways.to_of(it, way.axis)
  })

  if is_thin(piece, thinnest) and end_of(piece) == end and not is_touched {
    piece.size()
  } else {
    none
  }
}

// A piece that reaches both ends counts as the near one.
fn end_of(piece: Span) -> End {
  if piece.from == 0 { :near } else { :far }
}

// The size of the sliver that ends at this side of an opening, along this way.
pub fn sliver_beside(way: Way, opening: Opening, end: End, thinnest: Margin) -> Int? {
  at = if end is :near {
    ways.from_of(opening, way.axis) - 1
  } else {
    ways.to_of(opening, way.axis)
  }

  if not (0 <= at < way.line.length and way.openings.has(opening)) { return none }
  stretch = way.span_at(at)
  if is_thin(stretch, thinnest) { stretch.size() } else { none }
}

// How much tile is left between a hole's rim and the nearer of two opposite edges.
pub fn gap(laid: Tiling, hole: Hole, axis: Axis) -> Int {
  claim every margin: Size { (result >= margin) == has_room(laid, hole, axis, margin) }

  (line, center) = if axis is :sideways {
    (laid.course_at(hole.y), hole.x)
  } else {
    (laid.up, hole.y)
  }

  if center >= line.length { return -hole.radius() }
  span = line.span_at(center)
  if span.kind is :joint { return -hole.radius() }
  min(center - span.from, span.to - center) - hole.radius()
}

// Whether the hole is on one piece, with this much of that piece on both sides of it.
pub spec fn has_room(laid: Tiling, hole: Hole, axis: Axis, margin: Int) -> Bool {
  match axis {
    :sideways => fits_on_a_piece(laid.course_at(hole.y), hole.x, hole.diameter + 2 * margin)
    :vertical => fits_on_a_piece(laid.up, hole.y, hole.diameter + 2 * margin)
  }
}

// Lengths are doubled here, so that half of an odd size is exact.
spec fn fits_on_a_piece(line: Line, center: Int, size: Int) -> Bool {
  if not 0 <= center < line.length { return false }
  piece = line.span_at(center)
  piece.kind is not :joint
    and 2 * piece.from <= 2 * center - size
    and 2 * center + size <= 2 * piece.to
}

// This stops at the first tight hole, since a search for a shift asks thousands of times.
pub fn is_clear(laid: Tiling, holes: [NamedHole], axis: Axis) -> Bool {
  holes.all(named => gap(laid, named.hole, axis) >= laid.hole_margin)
    and slivers(laid, axis).is_empty()
}

pub fn on_axis(laid: Tiling, holes: [NamedHole], axis: Axis) -> List<Flag> {
  claim result.is_empty() == is_clear(laid, holes, axis)
  claim every flag: Flag {
    result.has(flag) == (flag.axis() == axis and is_due(laid, holes, flag))
  }

  slivers(laid, axis) + tight_holes(laid, holes, axis)
}

fn slivers(laid: Tiling, axis: Axis) -> List<Flag> {
  claim every flag: Flag {
    result.has(flag) == (flag.axis() == axis and is_due(laid, [], flag))
  }

  (all, thinnest) = (ways.all(laid, axis), laid.thinnest_piece)
  at_ends(all, lines(laid, axis), axis, thinnest) + at_openings(all, laid.openings, axis, thinnest)
}

fn at_ends(all: [Way], courses: [Line], axis: Axis, thinnest: Margin) -> List<Flag> {
  var found = List<Flag>()
  for i, line in courses {
    for end in End.all {
      sizes = all.filter_map(way => if way.line == line {
        sliver_at_end(way, end, thinnest)
      } else {
        none
      })

      if sizes.first() is some(size) { found.push(:thin(axis, i, end, size)) }
    }
  }

  found
}

fn at_openings(all: [Way], openings: [Opening], axis: Axis, thinnest: Margin) -> List<Flag> {
  var found = List<Flag>()
  for opening in openings {
    for end in End.all {
      sizes = all.filter_map(way => sliver_beside(way, opening, end, thinnest))
      if sizes.min() is some(size) { found.push(:beside(axis, opening, end, size)) }
    }
  }

  found
}

fn tight_holes(laid: Tiling, holes: [NamedHole], axis: Axis) -> List<Flag> {
  holes
    .filter(named => gap(laid, named.hole, axis) < laid.hole_margin)
    .map(named => Flag.tight(axis, named, gap(laid, named.hole, axis)))
}

fn crowded_holes(laid: Tiling, holes: [NamedHole]) -> List<Flag> {
  claim every flag: Flag {
    result.has(flag) == (flag.axis() is none and is_due(laid, holes, flag))
  }

  holes.filter_map(named => crowding(laid, named))
}

fn crowding(laid: Tiling, named: NamedHole) -> Flag? {
  square = named.hole.square()
  nearest = try laid.openings.min_by(opening => square.gap_to(opening.rect()))
  left = square.gap_to(nearest.rect())
  if left < laid.hole_margin { Flag.crowded(named, nearest, left) } else { none }
}

// A wall that has no grid yet has no flags.
pub fn of_plan(plan: Plan) -> List<Flag> {
  claim never panics
  claim if plan.tiling() is some(tiles) {
    result.is_empty()
      == (is_clear(tiles, plan.holes(), :sideways)
        and is_clear(tiles, plan.holes(), :vertical)
        and every named in plan.holes() { is_clear_of_openings(tiles, named.hole) })
  }

  claim if plan.tiling() is some(tiles) {
    every axis: Axis {
      is_clear(tiles, plan.holes(), axis) == (count_on(result, axis) == 0)
    }
  }

  // It lists every flag that's due, and no other.
  claim every flag: Flag {
    result.has(flag) == (plan.tiling() is some(tiles) and is_due(tiles, plan.holes(), flag))
  }

  laid = plan.tiling() else return []
  holes = plan.holes()
  (sideways, vertical) = (on_axis(laid, holes, :sideways), on_axis(laid, holes, :vertical))
  prove every flag in sideways { flag.axis() is some(:sideways) }
  prove every flag in vertical { flag.axis() is some(:vertical) }
  prove count_on(sideways, :sideways) == sideways.size and count_on(sideways, :vertical) == 0
  prove count_on(vertical, :vertical) == vertical.size and count_on(vertical, :sideways) == 0
  sideways + vertical + crowded_holes(laid, holes)
}

// Whether the wall has the problem that this flag tells of, at that place and of that size.
pub spec fn is_due(laid: Tiling, holes: [NamedHole], flag: Flag) -> Bool {
  match flag {
    :thin(axis, i, end, size) => lines(laid, axis).get(i) is some(line) and any level in 0..10_000 {
      ways.is_level(laid, axis, level)
        and Way(laid, axis, level).line == line
        and sliver_at_end(Way(laid, axis, level), end, laid.thinnest_piece) == size
    }
    :beside(axis, opening, end, size) => (any level in 0..10_000 {
      beside_at(laid, axis, level, opening, end) == size
    })
      and every level in 0..10_000 {
        (beside_at(laid, axis, level, opening, end) else size) >= size
      }
    :tight(axis, named, left) => holes.has(named)
      and not has_room(laid, named.hole, axis, laid.hole_margin)
      and left == gap(laid, named.hole, axis)
    :crowded(named, opening, left) => holes.has(named)
      and not is_clear_of_openings(laid, named.hole)
      and laid.openings.min_by(it => named.hole.square().gap_to(it.rect())) == opening
      and left == named.hole.square().gap_to(opening.rect())
  }
}

pub spec fn is_clear_of_openings(laid: Tiling, hole: Hole) -> Bool {
  every opening in laid.openings {
    hole.square().is_apart_from(opening.rect(), laid.hole_margin)
  }
}

spec fn beside_at(laid: Tiling, axis: Axis, level: Int, opening: Opening, end: End) -> Int? {
  if not ways.is_level(laid, axis, level) { return none }
  sliver_beside(Way(laid, axis, level), opening, end, laid.thinnest_piece)
}

pub spec fn count_on(found: [Flag], axis: Axis) -> Int { found.count(flag => flag.axis() == axis) }

// The way that a shift could clear it, if any could.
pub fn Flag.axis(self) -> Axis? {
  match self {
    :thin(axis, _, _, _) | :beside(axis, _, _, _) | :tight(axis, _, _) => axis
    :crowded(_, _, _) => none
  }
}

// ## Nothing is missed
// These two look at every millimeter of the wall, and not just where the code above does.

pub proof fn no_thin_piece_is_missed(
  laid: Tiling,
  holes: [NamedHole],
  axis: Axis,
  level: Int,
  at: Int,
) {
  require ways.is_level(laid, axis, level)

  spec way = Way(laid, axis, level)

  require 0 <= at < way.line.length and is_thin(way.span_at(at), laid.thinnest_piece)

  claim not is_clear(laid, holes, axis)
}

// If nothing is flagged, then the hole and its margin are all on the wall, and on one piece.
pub proof fn no_tight_hole_is_missed(laid: Tiling, holes: [NamedHole], i: Int, x: Int, y: Int) {
  require 0 <= i < holes.size
    and is_clear(laid, holes, :sideways)
    and is_clear(laid, holes, :vertical)

  spec hole = holes[i].hole
  spec reach = hole.diameter + 2 * laid.hole_margin

  require 2 * hole.x - reach < 2 * x + 2 and 2 * x < 2 * hole.x + reach
  require 2 * hole.y - reach < 2 * y + 2 and 2 * y < 2 * hole.y + reach

  claim is_on_same_piece(laid.course_at(hole.y), hole.x, x) and is_on_same_piece(laid.up, hole.y, y)

  same_span(laid.course_at(hole.y), hole.x, x)
  same_span(laid.up, hole.y, y)
}

spec fn is_on_same_piece(line: Line, a: Int, b: Int) -> Bool {
  0 <= a < line.length
    and 0 <= b < line.length
    and line.span_at(a).kind is not :joint
    and line.span_at(a) == line.span_at(b)
}

// ## Each problem has a flag of its own
// These start from the plan, and don't rely on `is_due` or on the list of holes.

// A sliver that ends at an opening has a flag on that side of it, for one that's no wider. Any
// other has a flag at its end of the wall.
pub proof fn every_sliver_is_flagged(plan: Plan, laid: Tiling, axis: Axis, level: Int, at: Int) {
  require plan.tiling() == laid and ways.is_level(laid, axis, level)

  spec way = Way(laid, axis, level)

  require 0 <= at < way.line.length

  spec stretch = way.span_at(at)

  require plan.grid is some(grid) and stretch.kind is :cut and stretch.size() < grid.thinnest_piece

  claim every _, opening in plan.openings {
    every end: End {
      not ends_at(stretch, axis, level, opening, end)
        or any size in 1..=stretch.size() { of_plan(plan).has(:beside(axis, opening, end, size)) }
    }
  }

  claim (any opening in laid.openings {
    any end: End { ends_at(stretch, axis, level, opening, end) }
  })
    or (lines(laid, axis).find(way.line) is some(i)
      and of_plan(plan).has(:thin(axis, i, end_of(stretch), stretch.size())))
}

spec fn ends_at(stretch: Span, axis: Axis, level: Int, opening: Opening, end: End) -> Bool {
  space = opening.rect()
  match (axis, end) {
    (:sideways, :near) => stretch.to == space.left and space.bottom <= level < space.top
    (:sideways, :far) => stretch.from == space.right and space.bottom <= level < space.top
    (:vertical, :near) => stretch.to == space.bottom and space.left <= level < space.right
    (:vertical, :far) => stretch.from == space.top and space.left <= level < space.right
  }
}

pub proof fn every_tight_hole_is_flagged(plan: Plan, part: Part, hole: Hole, axis: Axis) {
  require plan.has_hole(part, hole) and plan.holes() returns _
  require plan.grid is some(grid)
    and not has_room(Tiling(plan.area, grid, plan.openings.values()), hole, axis, grid.hole_margin)

  claim any flag in of_plan(plan) {
    flag is :tight(its_axis, named, _)
      and its_axis == axis
      and named.part == part
      and named.hole == hole
  }

  if plan.tiling() is some(laid)
      and plan.holes().first_where(it => it.part == part and it.hole == hole) is some(named) {
    prove of_plan(plan).has(:tight(axis, named, gap(laid, hole, axis)))
  }
}

pub proof fn every_crowded_hole_is_flagged(plan: Plan, part: Part, hole: Hole, id: Text) {
  require plan.has_hole(part, hole) and plan.holes() returns _
  require plan.grid is some(grid)
    and plan.openings.get(id) is some(opening)
    and not hole.square().is_apart_from(opening.rect(), grid.hole_margin)

  claim any flag in of_plan(plan) {
    flag is :crowded(named, _, _) and named.part == part and named.hole == hole
  }
}
