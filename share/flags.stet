// What would go wrong if a wall were tiled as it's planned.
import ./axis { Axis }
import ./grid { Margin }
import ./hole { Hole }
import ./line { Line, Span, same_span }
import ./opening { Opening }
import ./plan { NamedHole, Part, Plan, lists }
import ./tiling { Tiling }
import ./ways { Way }

// The left or the bottom, and the right or the top, of a wall or an opening.
pub type End = near | far

pub type Flag =
  // `line` is a position in `lines`, which has two courses if the pattern is brick.
  | thin(axis: Axis, line: Int, end: End, size: Size)
  // The narrowest sliver that ends at this side of an opening.
  | beside(axis: Axis, opening: Opening, end: End, size: Size)
  // `gap` is from the hole's rim to the tile's edge. It's negative if the hole breaks that edge.
  | near_edge(axis: Axis, hole: NamedHole, gap: Int)
  // `gap` is from the square around the hole to the nearest opening. No shift changes it.
  | near_opening(hole: NamedHole, opening: Opening, gap: Int)
  // `gap` is between the squares around it and the nearest hole of another part. No shift changes
  // it.
  | near_hole(hole: NamedHole, other: NamedHole, gap: Int)

pub fn Flag.hole(self) -> NamedHole? {
  match self {
    :near_edge(_, named, _) | :near_opening(named, _, _) | :near_hole(named, _, _) => named
    :thin(_, _, _, _) | :beside(_, _, _, _) => none
  }
}

pub fn Flag.sliver(self) -> Size? {
  if self is :thin(_, _, _, size) | :beside(_, _, _, size) { size } else { none }
}

pub fn is_thin(span: Span, thinnest: Margin) -> Bool {
  claim result == (span.kind is :cut and span.to - span.from < thinnest)

  span.kind is :cut and span.size() < thinnest
}

pub fn lines(laid: Tiling, axis: Axis) -> List<Line> {
  if axis is :sideways { laid.courses() } else { [laid.up] }
}

// The size of the sliver at this end of a way. One that an opening touches is that opening's.
pub fn sliver_at_end(way: Way, end: End, thinnest: Margin) -> Size? {
  piece = way.line.span_at(if end is :near { 0 } else { way.line.length - 1 })
  is_touched = way.openings.any(it => {
    ways.from_of(it, way.axis) <= piece.to and piece.from <= ways.to_of(it, way.axis)
  })

  if is_thin(piece, thinnest) and end_of(piece) == end and not is_touched {
    piece.size()
  } else {
    none
  }
}

// A piece that reaches both ends counts as the near one.
fn end_of(piece: Span) -> End {
  if piece.from == 0 { :near } else { :far }
}

// The size of the sliver that ends at this side of an opening, along this way.
pub fn sliver_beside(way: Way, opening: Opening, end: End, thinnest: Margin) -> Size? {
  at = if end is :near {
    ways.from_of(opening, way.axis) - 1
  } else {
    ways.to_of(opening, way.axis)
  }

  if not (0 <= at < way.line.length and way.openings.has(opening)) { return none }
  stretch = way.span_at(at)
  if is_thin(stretch, thinnest) { stretch.size() } else { none }
}

// How much tile is left between a hole's rim and the nearer of two opposite edges.
pub fn gap(laid: Tiling, hole: Hole, axis: Axis) -> Int {
  claim every margin: Size { (result >= margin) == has_room(laid, hole, axis, margin) }

  (line, center) = if axis is :sideways {
    (laid.course_at(hole.y), hole.x)
  } else {
    (laid.up, hole.y)
  }

  if center >= line.length { return -hole.radius() }
  span = line.span_at(center)
  if span.kind is :joint { return -hole.radius() }
  min(center - span.from, span.to - center) - hole.radius()
}

// Whether the hole is on one piece, with this much of that piece on both sides of it.
pub spec fn has_room(laid: Tiling, hole: Hole, axis: Axis, margin: Int) -> Bool {
  match axis {
    :sideways => fits_on_a_piece(laid.course_at(hole.y), hole.x, hole.diameter + 2 * margin)
    :vertical => fits_on_a_piece(laid.up, hole.y, hole.diameter + 2 * margin)
  }
}

// Lengths are doubled here, so that half of an odd size is exact.
spec fn fits_on_a_piece(line: Line, center: Int, size: Int) -> Bool {
  if not 0 <= center < line.length { return false }
  piece = line.span_at(center)
  piece.kind is not :joint
    and 2 * piece.from <= 2 * center - size
    and 2 * center + size <= 2 * piece.to
}

// This stops at the first hole near an edge, since a search for a shift asks thousands of times.
pub fn is_clear(laid: Tiling, holes: [NamedHole], axis: Axis) -> Bool {
  holes.all(named => gap(laid, named.hole, axis) >= laid.hole_margin)
    and slivers(laid, axis).is_empty()
}

// `on_axis_is_exact` has what's claimed of this.
pub fn on_axis(laid: Tiling, holes: [NamedHole], axis: Axis) -> List<Flag> {
  slivers(laid, axis) + holes_near_edges(laid, holes, axis)
}

fn slivers(laid: Tiling, axis: Axis) -> List<Flag> {
  (all, thinnest) = (ways.all(laid, axis), laid.thinnest_piece)
  at_ends(all, lines(laid, axis), axis, thinnest) + at_openings(all, laid.openings, axis, thinnest)
}

fn at_ends(all: [Way], courses: [Line], axis: Axis, thinnest: Margin) -> List<Flag> {
  claim every flag: Flag {
    result.has(flag)
      == (flag is :thin(its_axis, i, end, size)
        and its_axis == axis
        and courses.get(i) is some(line)
        and in_course(all, line, end, thinnest) == size)
  }

  var found = List<Flag>()
  for i, line in courses {
    if in_course(all, line, :near, thinnest) is some(size) {
      found.push(:thin(axis, i, :near, size))
    }

    if in_course(all, line, :far, thinnest) is some(size) { found.push(:thin(axis, i, :far, size)) }
  }

  found
}

// It's the same size along every way that has it.
fn in_course(all: [Way], line: Line, end: End, thinnest: Margin) -> Size? {
  claim every size: Int {
    (result == size) == any way in all {
      way.line == line and sliver_at_end(way, end, thinnest) == size
    }
  }

  for way in all {
    if way.line == line and sliver_at_end(way, end, thinnest) is some(size) { return size }
  }

  none
}

fn at_openings(all: [Way], openings: [Opening], axis: Axis, thinnest: Margin) -> List<Flag> {
  claim every flag: Flag {
    result.has(flag)
      == (flag is :beside(its_axis, opening, end, size)
        and its_axis == axis
        and openings.has(opening)
        and narrowest(all, opening, end, thinnest) == size)
  }

  var found = List<Flag>()
  for opening in openings {
    if narrowest(all, opening, :near, thinnest) is some(size) {
      found.push(:beside(axis, opening, :near, size))
    }

    if narrowest(all, opening, :far, thinnest) is some(size) {
      found.push(:beside(axis, opening, :far, size))
    }
  }

  found
}

fn narrowest(all: [Way], opening: Opening, end: End, thinnest: Margin) -> Size? {
  claim if result is some(size) {
    any way in all { sliver_beside(way, opening, end, thinnest) == size }
  }

  claim every way in all {
    if sliver_beside(way, opening, end, thinnest) is some(size) {
      result is some(least) and least <= size
    }
  }

  var least: Size? = none
  for way in all {
    if sliver_beside(way, opening, end, thinnest) is some(size) {
      least = min(size, least else size)
    }
  }

  least
}

fn holes_near_edges(laid: Tiling, holes: [NamedHole], axis: Axis) -> List<Flag> {
  holes
    .filter(named => gap(laid, named.hole, axis) < laid.hole_margin)
    .map(named => Flag.near_edge(axis, named, gap(laid, named.hole, axis)))
}

fn holes_near_openings(laid: Tiling, holes: [NamedHole]) -> List<Flag> {
  claim result.is_empty() == every named in holes { is_clear_of_openings(laid, named.hole) }
  claim every flag: Flag {
    result.has(flag) == (flag is :near_opening(_, _, _) and is_due(laid, holes, flag))
  }

  holes.filter_map(named => near_opening_flag(laid, named))
}

fn near_opening_flag(laid: Tiling, named: NamedHole) -> Flag? {
  square = named.hole.square()
  nearest = try laid.openings.min_by(opening => square.gap_to(opening.rect()))
  left = square.gap_to(nearest.rect())
  if left < laid.hole_margin { Flag.near_opening(named, nearest, left) } else { none }
}

fn holes_near_holes(laid: Tiling, holes: [NamedHole]) -> List<Flag> {
  claim result.is_empty() == every named in holes { is_clear_of_others(laid, holes, named) }
  claim every flag: Flag {
    result.has(flag) == (flag is :near_hole(_, _, _) and is_due(laid, holes, flag))
  }

  holes.filter_map(named => near_hole_flag(laid, holes, named))
}

fn near_hole_flag(laid: Tiling, holes: [NamedHole], named: NamedHole) -> Flag? {
  claim never panics
  claim (result is none) == is_clear_of_others(laid, holes, named)
  claim every flag: Flag {
    (result == flag)
      == (flag is :near_hole(its, other, left)
        and its == named
        and is_nearest(holes, named, other, left)
        and left < laid.hole_margin)
  }

  square = named.hole.square()
  var nearest: Int? = none, least: Int = laid.hole_margin
  for i, other in holes {
    invariant if nearest is some(k) {
      0 <= k < i
        and holes[k].part != named.part
        and least == square.gap_to(holes[k].hole.square())
        and least < laid.hole_margin
    } else {
      least == laid.hole_margin
    }

    invariant every j in 0..i {
      holes[j].part == named.part
        or square.is_apart_from(
          holes[j].hole.square(),
          if j < (nearest else 0) { least + 1 } else { least },
        )
    }

    left = square.gap_to(other.hole.square())
    if left < least and other.part != named.part { (nearest, least) = (i, left) }
  }

  Flag.near_hole(named, holes[try nearest], least)
}

// A wall that has no grid yet has no flags.
pub fn of_plan(plan: Plan) -> List<Flag> {
  claim never panics
  claim if plan.tiling() is some(tiles) {
    result.is_empty()
      == (is_clear(tiles, plan.holes(), :sideways)
        and is_clear(tiles, plan.holes(), :vertical)
        and every named in plan.holes() {
          is_clear_of_openings(tiles, named.hole) and is_clear_of_others(tiles, plan.holes(), named)
        })
  }

  claim if plan.tiling() is some(tiles) {
    every axis: Axis {
      is_clear(tiles, plan.holes(), axis) returns _
        and is_clear(tiles, plan.holes(), axis) == (count_on(result, axis) == 0)
    }
  }

  // It lists every flag that's due, and no other.
  claim every flag: Flag {
    result.has(flag) == (plan.tiling() is some(tiles) and is_due(tiles, plan.holes(), flag))
  }

  laid = plan.tiling() else return []
  holes = plan.holes()
  (sideways, vertical) = (on_axis(laid, holes, :sideways), on_axis(laid, holes, :vertical))
  proof on_axis_is_exact(laid, holes, :sideways)
  proof on_axis_is_exact(laid, holes, :vertical)
  prove every flag in sideways { flag.axis() is some(:sideways) }
  prove every flag in vertical { flag.axis() is some(:vertical) }
  prove count_on(sideways, :sideways) == sideways.size and count_on(sideways, :vertical) == 0
  prove count_on(vertical, :vertical) == vertical.size and count_on(vertical, :sideways) == 0
  near_openings = holes_near_openings(laid, holes)
  prove every flag in near_openings { flag.axis() is none }
  prove count_on(near_openings, :sideways) == 0 and count_on(near_openings, :vertical) == 0
  near_holes = holes_near_holes(laid, holes)
  prove every flag in near_holes { flag.axis() is none }
  prove count_on(near_holes, :sideways) == 0 and count_on(near_holes, :vertical) == 0
  sideways + vertical + near_openings + near_holes
}

// Whether the wall has the problem that this flag tells of, at that place and of that size.
pub spec fn is_due(laid: Tiling, holes: [NamedHole], flag: Flag) -> Bool {
  match flag {
    :thin(axis, i, end, size) => lines(laid, axis).get(i) is some(line) and any level in 0..10_000 {
      ways.is_level(laid, axis, level)
        and Way(laid, axis, level).line == line
        and sliver_at_end(Way(laid, axis, level), end, laid.thinnest_piece) == size
    }
    :beside(axis, opening, end, size) => (any level in 0..10_000 {
      beside_at(laid, axis, level, opening, end) == size
    })
      and every level in 0..10_000 {
        (beside_at(laid, axis, level, opening, end) else size) >= size
      }
    :near_edge(axis, named, left) => holes.has(named)
      and not has_room(laid, named.hole, axis, laid.hole_margin)
      and left == gap(laid, named.hole, axis)
    :near_opening(named, opening, left) => holes.has(named)
      and not is_clear_of_openings(laid, named.hole)
      and laid.openings.min_by(it => named.hole.square().gap_to(it.rect())) == opening
      and left == named.hole.square().gap_to(opening.rect())
    :near_hole(named, other, left) =>
      holes.has(named) and is_nearest(holes, named, other, left) and left < laid.hole_margin
  }
}

pub spec fn is_clear_of_openings(laid: Tiling, hole: Hole) -> Bool {
  every opening in laid.openings {
    hole.square().is_apart_from(opening.rect(), laid.hole_margin)
  }
}

spec fn is_clear_of_others(laid: Tiling, holes: [NamedHole], named: NamedHole) -> Bool {
  every other in holes {
    other.part == named.part
      or named.hole.square().is_apart_from(other.hole.square(), laid.hole_margin)
  }
}

// Whether `other` is another part's hole that's this far away, and the first listed of the nearest.
spec fn is_nearest(holes: [NamedHole], named: NamedHole, other: NamedHole, left: Int) -> Bool {
  square = named.hole.square()
  other.part != named.part
    and square.gap_to(other.hole.square()) == left
    and any i in 0..holes.size {
      holes[i] == other and every j in 0..holes.size {
        holes[j].part == named.part
          or square.is_apart_from(holes[j].hole.square(), if j < i { left + 1 } else { left })
      }
    }
}

spec fn beside_at(laid: Tiling, axis: Axis, level: Int, opening: Opening, end: End) -> Int? {
  if not ways.is_level(laid, axis, level) { return none }
  sliver_beside(Way(laid, axis, level), opening, end, laid.thinnest_piece)
}

pub spec fn count_on(found: [Flag], axis: Axis) -> Int { found.count(flag => flag.axis() == axis) }

// The way that the grid has to move to clear it, if any shift could.
pub fn Flag.axis(self) -> Axis? {
  match self {
    :thin(axis, _, _, _) | :beside(axis, _, _, _) | :near_edge(axis, _, _) => axis
    :near_opening(_, _, _) | :near_hole(_, _, _) => none
  }
}

// These aren't claims on `on_axis` and `slivers`, which would hide their bodies from
// `same_vertical_flags`.
pub proof fn on_axis_is_exact(laid: Tiling, holes: [NamedHole], axis: Axis) {
  require on_axis(laid, holes, axis) returns _

  spec found = on_axis(laid, holes, axis)
  claim is_clear(laid, holes, axis) returns _
  claim found.is_empty() == is_clear(laid, holes, axis)
  claim every flag: Flag {
    found.has(flag) == (flag.axis() == axis and is_due(laid, holes, flag))
  }

  slivers_are_due(laid, axis)
}

proof fn slivers_are_due(laid: Tiling, axis: Axis) {
  require slivers(laid, axis) returns _
  claim every flag: Flag {
    slivers(laid, axis).has(flag) == (flag.axis() == axis and is_due(laid, [], flag))
  }

  (all, thinnest) = (ways.all(laid, axis), laid.thinnest_piece)
  prove every flag: Flag {
    if flag is :beside(its_axis, opening, end, size) and its_axis == axis {
      is_due(laid, [], flag)
        == (laid.openings.has(opening) and narrowest(all, opening, end, thinnest) == size)
    }
  } by {
    if flag is :beside(_, opening, end, size) {
      narrowest_is_due(laid, all, axis, opening, end, size)
    }
  }

  prove every flag: Flag {
    if flag is :thin(its_axis, i, end, size) and its_axis == axis and is_due(laid, [], flag) {
      lines(laid, axis).get(i) is some(line) and in_course(all, line, end, thinnest) == size
    }
  }

  ends = at_ends(all, lines(laid, axis), axis, thinnest)
  sides = at_openings(all, laid.openings, axis, thinnest)
  prove every flag: Flag {
    if flag is :thin(_, _, _, _) {
      ends.has(flag) == (flag.axis() == axis and is_due(laid, [], flag))
    }
  }

  prove every flag: Flag {
    if flag is :beside(_, _, _, _) {
      sides.has(flag) == (flag.axis() == axis and is_due(laid, [], flag))
    }
  }
}

proof fn narrowest_is_due(
  laid: Tiling,
  all: [Way],
  axis: Axis,
  opening: Opening,
  end: End,
  size: Size,
) {
  require every level in 0..10_000 {
    not ways.is_level(laid, axis, level) or all.has(Way(laid, axis, level))
  }

  require every way in all {
    any level in 0..10_000 {
      ways.is_level(laid, axis, level) and way == Way(laid, axis, level)
    }
  }

  spec found = narrowest(all, opening, end, laid.thinnest_piece)
  claim is_due(laid, [], :beside(axis, opening, end, size))
    == (laid.openings.has(opening) and found == size)

  prove every level in 0..10_000 {
    if beside_at(laid, axis, level, opening, end) is some(other) {
      laid.openings.has(opening) and found is some(least) and least <= other
    }
  }

  prove if found is some(least) {
    any level in 0..10_000 { beside_at(laid, axis, level, opening, end) == least }
  }
}

// ## Nothing is missed
// These two look at every millimeter of the wall, and not just where the code above does.

pub proof fn no_thin_piece_is_missed(
  laid: Tiling,
  holes: [NamedHole],
  axis: Axis,
  level: Int,
  at: Int,
) {
  require ways.is_level(laid, axis, level)

  spec way = Way(laid, axis, level)

  require 0 <= at < way.line.length and is_thin(way.span_at(at), laid.thinnest_piece)

  claim not is_clear(laid, holes, axis)

  if slivers(laid, axis) returns _ { slivers_are_due(laid, axis) }
  stretch = way.span_at(at)
  if laid.openings.first_where(it => ends_at(stretch, axis, level, it, :near)) is some(opening) {
    is_due_beside(laid, axis, level, at, opening, :near)
  } else if laid.openings.first_where(it => ends_at(stretch, axis, level, it, :far))
      is some(opening) {
    is_due_beside(laid, axis, level, at, opening, :far)
  } else {
    is_due_at_end(laid, axis, level, at)
  }
}

proof fn is_due_beside(laid: Tiling, axis: Axis, level: Int, at: Int, opening: Opening, end: End) {
  require ways.is_level(laid, axis, level)

  spec way = Way(laid, axis, level)

  require 0 <= at < way.line.length

  spec stretch = way.span_at(at)

  require is_thin(stretch, laid.thinnest_piece)
  require laid.openings.has(opening) and ends_at(stretch, axis, level, opening, end)

  claim least_beside(laid, axis, 10_000, opening, end) is some(size)
    and 1 <= size <= stretch.size()
    and is_due(laid, [], :beside(axis, opening, end, size))

  ways.same_span(way, at, if end is :near { stretch.to - 1 } else { stretch.from })
  prove way.openings.has(opening)
  prove beside_at(laid, axis, level, opening, end) == stretch.size()
}

// The narrowest sliver at this side of an opening, at any level that's less than `limit`.
spec fn least_beside(laid: Tiling, axis: Axis, limit: Int, opening: Opening, end: End) -> Int? {
  require 0 <= limit <= 10_000
  claim if result is some(size) {
    1 <= size <= 10_000
      and any level in 0..limit { beside_at(laid, axis, level, opening, end) == size }
  }

  claim every level in 0..limit {
    if beside_at(laid, axis, level, opening, end) is some(size) {
      result is some(least) and least <= size
    }
  }

  if limit == 0 { return none }
  earlier = least_beside(laid, axis, limit - 1, opening, end)
  size = beside_at(laid, axis, limit - 1, opening, end) else return earlier
  min(size, earlier else size)
}

proof fn is_due_at_end(laid: Tiling, axis: Axis, level: Int, at: Int) {
  require ways.is_level(laid, axis, level)

  spec way = Way(laid, axis, level)

  require 0 <= at < way.line.length

  spec stretch = way.span_at(at)

  require is_thin(stretch, laid.thinnest_piece)
  require every it in laid.openings {
    not ends_at(stretch, axis, level, it, :near) and not ends_at(stretch, axis, level, it, :far)
  }

  claim lines(laid, axis).find(way.line) is some(i)
    and is_due(laid, [], :thin(axis, i, end_of(stretch), stretch.size()))

  prove every it in way.openings {
    ways.from_of(it, axis) > stretch.to or ways.to_of(it, axis) < stretch.from
  }

  prove stretch == way.line.span_at(at)
  same_span(way.line, at, if stretch.from == 0 { 0 } else { way.line.length - 1 })
  prove sliver_at_end(way, end_of(stretch), laid.thinnest_piece) == stretch.size()
  if axis is :sideways { tiling.courses_cover_the_rows(laid, level) }
}

// If nothing is flagged, then the hole and its margin are all on the wall, and on one piece.
pub proof fn no_hole_near_an_edge_is_missed(
  laid: Tiling,
  holes: [NamedHole],
  i: Int,
  x: Int,
  y: Int,
) {
  require 0 <= i < holes.size
    and is_clear(laid, holes, :sideways)
    and is_clear(laid, holes, :vertical)

  spec hole = holes[i].hole
  spec reach = hole.diameter + 2 * laid.hole_margin

  require 2 * hole.x - reach < 2 * x + 2 and 2 * x < 2 * hole.x + reach
  require 2 * hole.y - reach < 2 * y + 2 and 2 * y < 2 * hole.y + reach

  claim is_on_same_piece(laid.course_at(hole.y), hole.x, x) and is_on_same_piece(laid.up, hole.y, y)

  same_span(laid.course_at(hole.y), hole.x, x)
  same_span(laid.up, hole.y, y)
}

spec fn is_on_same_piece(line: Line, a: Int, b: Int) -> Bool {
  0 <= a < line.length
    and 0 <= b < line.length
    and line.span_at(a).kind is not :joint
    and line.span_at(a) == line.span_at(b)
}

// ## Each problem has a flag of its own
// These start from the plan, and don't rely on `is_due` or on the list of holes.

// A sliver that ends at an opening has a flag on that side of it, for one that's no wider. Any
// other has a flag at its end of the wall.
pub proof fn every_sliver_is_flagged(plan: Plan, laid: Tiling, axis: Axis, level: Int, at: Int) {
  require plan.tiling() == laid and ways.is_level(laid, axis, level)

  spec way = Way(laid, axis, level)

  require 0 <= at < way.line.length

  spec stretch = way.span_at(at)

  require plan.grid is some(grid) and stretch.kind is :cut and stretch.size() < grid.thinnest_piece

  claim every opening in laid.openings {
    every end: End {
      not ends_at(stretch, axis, level, opening, end)
        or any flag in of_plan(plan) { covers_side(flag, axis, opening, end, stretch.size()) }
    }
  } by {
    if ends_at(stretch, axis, level, opening, end) {
      is_due_beside(laid, axis, level, at, opening, end)
      if least_beside(laid, axis, 10_000, opening, end) is some(size) {
        prove of_plan(plan).has(:beside(axis, opening, end, size))
      }
    }
  }

  spec is_apart = every it in laid.openings {
    not ends_at(stretch, axis, level, it, :near) and not ends_at(stretch, axis, level, it, :far)
  }

  claim if is_apart {
    lines(laid, axis).find(way.line) is some(i)
      and of_plan(plan).has(:thin(axis, i, end_of(stretch), stretch.size()))
  } by {
    is_due_at_end(laid, axis, level, at)
  }
}

spec fn covers_side(flag: Flag, axis: Axis, opening: Opening, end: End, most: Int) -> Bool {
  flag is :beside(its_axis, its_opening, its_end, size)
    and (its_axis, its_opening, its_end) == (axis, opening, end)
    and size <= most
}

spec fn ends_at(stretch: Span, axis: Axis, level: Int, opening: Opening, end: End) -> Bool {
  space = opening.rect()
  match (axis, end) {
    (:sideways, :near) => stretch.to == space.left and space.bottom <= level < space.top
    (:sideways, :far) => stretch.from == space.right and space.bottom <= level < space.top
    (:vertical, :near) => stretch.to == space.bottom and space.left <= level < space.right
    (:vertical, :far) => stretch.from == space.top and space.left <= level < space.right
  }
}

pub proof fn every_hole_near_an_edge_is_flagged(plan: Plan, part: Part, hole: Hole, axis: Axis) {
  require plan.has_hole(part, hole) and plan.holes() returns _
  require plan.grid is some(grid)
    and not has_room(Tiling(plan.area, grid, plan.openings.values()), hole, axis, grid.hole_margin)

  claim any flag in of_plan(plan) {
    flag is :near_edge(its_axis, named, _)
      and its_axis == axis
      and named.part == part
      and named.hole == hole
  }

  if plan.tiling() is some(laid)
      and plan.holes().first_where(it => it.part == part and it.hole == hole) is some(named) {
    prove of_plan(plan).has(:near_edge(axis, named, gap(laid, hole, axis)))
  }
}

pub proof fn every_hole_near_an_opening_is_flagged(plan: Plan, part: Part, hole: Hole, id: Text) {
  require plan.has_hole(part, hole) and plan.holes() returns _
  require plan.grid is some(grid)
    and plan.openings.get(id) is some(opening)
    and not hole.square().is_apart_from(opening.rect(), grid.hole_margin)

  claim any flag in of_plan(plan) {
    flag is :near_opening(named, _, _) and named.part == part and named.hole == hole
  }

  if plan.tiling() is some(laid)
      and plan.holes().first_where(it => it.part == part and it.hole == hole) is some(named) {
    prove plan.openings.get(id) is some(near) and laid.openings.has(near)
    prove not is_clear_of_openings(laid, hole)
    prove near_opening_flag(laid, named) is some(flag) and of_plan(plan).has(flag)
  }
}

pub proof fn every_hole_near_another_is_flagged(
  plan: Plan,
  part: Part,
  hole: Hole,
  other_part: Part,
  other: Hole,
) {
  require plan.has_hole(part, hole) and plan.holes() returns _
  require plan.has_hole(other_part, other) and other_part != part
  require plan.grid is some(grid)
    and not hole.square().is_apart_from(other.square(), grid.hole_margin)

  claim any flag in of_plan(plan) {
    flag is :near_hole(named, _, _) and named.part == part and named.hole == hole
  }

  if plan.tiling() is some(laid)
      and plan.holes().first_where(it => it.part == part and it.hole == hole) is some(named) {
    prove lists(plan.holes(), other_part, other)
    prove not is_clear_of_others(laid, plan.holes(), named)
    prove near_hole_flag(laid, plan.holes(), named) is some(flag) and of_plan(plan).has(flag)
  }
}

// ## No sliver's flag lacks a cause
// `is_due` calls the same two functions as the code, so these say what those find.

pub proof fn a_sliver_at_an_end_is_there(way: Way, end: End, thinnest: Margin) {
  spec stretch = way.span_at(if end is :near { 0 } else { way.line.length - 1 })
  claim if sliver_at_end(way, end, thinnest) is some(size) {
    stretch.kind is :cut
      and stretch.to - stretch.from == size
      and size < thinnest
      and (stretch.from == 0) == (end is :near)
  }
}

pub proof fn a_sliver_beside_is_there(
  laid: Tiling,
  axis: Axis,
  level: Int,
  opening: Opening,
  end: End,
) {
  require ways.is_level(laid, axis, level)

  spec way = Way(laid, axis, level)
  spec at = if end is :near { ways.from_of(opening, axis) - 1 } else { ways.to_of(opening, axis) }
  claim if sliver_beside(way, opening, end, laid.thinnest_piece) is some(size) {
    laid.openings.has(opening)
      and ends_at(way.span_at(at), axis, level, opening, end)
      and way.span_at(at).kind is :cut
      and way.span_at(at).size() == size
      and size < laid.thinnest_piece
  }
}

// ## What a shift can't change

// Whether two tilings differ only in where their upright joints fall.
pub spec fn has_same_rows(a: Tiling, b: Tiling) -> Bool {
  a.width() == b.width()
    and b == Tiling {
      ..b,
      up: a.up,
      openings: a.openings,
      thinnest_piece: a.thinnest_piece,
      hole_margin: a.hole_margin,
    }
}

pub proof fn same_flags_are_due(a: Tiling, b: Tiling, holes: [NamedHole], flag: Flag) {
  require has_same_rows(a, b) and flag.axis() is not some(:sideways)
  claim is_due(a, holes, flag) == is_due(b, holes, flag)

  prove every level in 0..10_000 { Way(a, :vertical, level) == Way(b, :vertical, level) }
}

pub proof fn same_vertical_flags(a: Tiling, b: Tiling, holes: [NamedHole]) {
  require has_same_rows(a, b)
  claim on_axis(a, holes, :vertical) == on_axis(b, holes, :vertical)
  claim is_clear(a, holes, :vertical) == is_clear(b, holes, :vertical)

  same_slivers(a, b)
  same_holes_near_edges(a, b, holes)
}

proof fn same_holes_near_edges(a: Tiling, b: Tiling, holes: [NamedHole]) {
  require has_same_rows(a, b)
  claim every named in holes {
    gap(a, named.hole, :vertical) == gap(b, named.hole, :vertical)
  }

  claim holes_near_edges(a, holes, :vertical) == holes_near_edges(b, holes, :vertical)

  prove every hole: Hole { gap(a, hole, :vertical) == gap(b, hole, :vertical) }

  filter_same(
    holes,
    named => gap(a, named.hole, :vertical) < a.hole_margin,
    named => gap(b, named.hole, :vertical) < b.hole_margin,
  )
}

proof fn same_slivers(a: Tiling, b: Tiling) {
  require has_same_rows(a, b)
  claim slivers(a, :vertical) == slivers(b, :vertical)

  unfold slivers(a, :vertical)
  unfold slivers(b, :vertical)
  same_ways_up(a, b)
}

proof fn same_ways_up(a: Tiling, b: Tiling) {
  require has_same_rows(a, b)
  claim identical(ways.all(a, :vertical), ways.all(b, :vertical))

  unfold ways.all
  unfold ways.levels
  prove ways.levels(a, :vertical) == ways.levels(b, :vertical)
}
