// What would go wrong if a wall were tiled as it's planned. This file finds the flags, and its
// parts say when one is due and prove that they agree.
import ./axis { Axis }
import ./grid { Margin }
import ./hole { Hole }
import ./line { Line, Span, same_span }
import ./opening { Opening }
import ./plan { NamedHole, Part, Plan, lists }
import ./tiling { Tiling }
import ./ways { Way }

part flags/specification, flags/promises, flags/lemmas

// The left or the bottom, and the right or the top, of a wall or an opening.
pub type End = near | far

pub type Flag =
  // `line` is a position in `lines`, which has two courses if the pattern is brick.
  | thin(axis: Axis, line: Int, end: End, size: Size)
  // The narrowest sliver that ends at this side of an opening.
  | beside(axis: Axis, opening: Opening, end: End, size: Size)
  // `gap` is from the hole's rim to the tile's edge. It's negative if the hole breaks that edge.
  | near_edge(axis: Axis, hole: NamedHole, gap: Int)
  // `gap` is from the square around the hole to the nearest opening. No shift changes it.
  | near_opening(hole: NamedHole, opening: Opening, gap: Int)
  // `gap` is between the squares around it and the nearest hole of another part. No shift changes
  // it.
  | near_hole(hole: NamedHole, other: NamedHole, gap: Int)

// The way that the grid has to move to clear it, if any shift could.
pub fn Flag.axis(self) -> Axis? {
  match self {
    :thin(axis, _, _, _) | :beside(axis, _, _, _) | :near_edge(axis, _, _) => axis
    :near_opening(_, _, _) | :near_hole(_, _, _) => none
  }
}

pub fn Flag.hole(self) -> NamedHole? {
  match self {
    :near_edge(_, named, _) | :near_opening(named, _, _) | :near_hole(named, _, _) => named
    :thin(_, _, _, _) | :beside(_, _, _, _) => none
  }
}

pub fn Flag.sliver(self) -> Size? {
  if self is :thin(_, _, _, size) | :beside(_, _, _, size) { size } else { none }
}

// A wall that has no grid yet has no flags.
pub fn of_plan(plan: Plan) -> List<Flag> {
  claim never panics
  claim if plan.tiling() is some(tiles) {
    result.is_empty()
      == (is_clear(tiles, plan.holes(), :sideways)
        and is_clear(tiles, plan.holes(), :vertical)
        and every named in plan.holes() {
          is_clear_of_openings(tiles, named.hole) and is_clear_of_others(tiles, plan.holes(), named)
        })
  }

  claim if plan.tiling() is some(tiles) {
    every axis: Axis {
      is_clear(tiles, plan.holes(), axis) returns _
        and is_clear(tiles, plan.holes(), axis) == (count_on(result, axis) == 0)
    }
  }

  // It lists every flag that's due, and no other.
  claim every flag: Flag {
    result.has(flag) == (plan.tiling() is some(tiles) and is_due(tiles, plan.holes(), flag))
  }

  laid = plan.tiling() else return []
  holes = plan.holes()
  (sideways, vertical) = (on_axis(laid, holes, :sideways), on_axis(laid, holes, :vertical))
  proof on_axis_is_exact(laid, holes, :sideways)
  proof on_axis_is_exact(laid, holes, :vertical)
  prove every flag in sideways { flag.axis() is some(:sideways) }
  prove every flag in vertical { flag.axis() is some(:vertical) }
  prove count_on(sideways, :sideways) == sideways.size and count_on(sideways, :vertical) == 0
  prove count_on(vertical, :vertical) == vertical.size and count_on(vertical, :sideways) == 0
  near_openings = holes_near_openings(laid, holes)
  prove every flag in near_openings { flag.axis() is none }
  prove count_on(near_openings, :sideways) == 0 and count_on(near_openings, :vertical) == 0
  near_holes = holes_near_holes(laid, holes)
  prove every flag in near_holes { flag.axis() is none }
  prove count_on(near_holes, :sideways) == 0 and count_on(near_holes, :vertical) == 0
  sideways + vertical + near_openings + near_holes
}

// `on_axis_is_exact` has what's claimed of this.
pub fn on_axis(laid: Tiling, holes: [NamedHole], axis: Axis) -> List<Flag> {
  slivers(laid, axis) + holes_near_edges(laid, holes, axis)
}

// This stops at the first hole near an edge, since a search for a shift asks thousands of times.
pub fn is_clear(laid: Tiling, holes: [NamedHole], axis: Axis) -> Bool {
  holes.all(named => gap(laid, named.hole, axis) >= laid.hole_margin)
    and slivers(laid, axis).is_empty()
}

// ## Slivers

pub fn is_thin(span: Span, thinnest: Margin) -> Bool {
  claim result == (span.kind is :cut and span.to - span.from < thinnest)

  span.kind is :cut and span.size() < thinnest
}

pub fn lines(laid: Tiling, axis: Axis) -> List<Line> {
  if axis is :sideways { laid.courses() } else { [laid.up] }
}

fn slivers(laid: Tiling, axis: Axis) -> List<Flag> {
  (all, thinnest) = (ways.all(laid, axis), laid.thinnest_piece)
  at_ends(all, lines(laid, axis), axis, thinnest) + at_openings(all, laid.openings, axis, thinnest)
}

fn at_ends(all: [Way], courses: [Line], axis: Axis, thinnest: Margin) -> List<Flag> {
  claim every flag: Flag {
    result.has(flag)
      == (flag is :thin(its_axis, i, end, size)
        and its_axis == axis
        and courses.get(i) is some(line)
        and in_course(all, line, end, thinnest) == size)
  }

  var found = List<Flag>()
  for i, line in courses {
    if in_course(all, line, :near, thinnest) is some(size) {
      found.push(:thin(axis, i, :near, size))
    }

    if in_course(all, line, :far, thinnest) is some(size) { found.push(:thin(axis, i, :far, size)) }
  }

  found
}

// It's the same size along every way that has it.
fn in_course(all: [Way], line: Line, end: End, thinnest: Margin) -> Size? {
  claim every size: Int {
    (result == size) == any way in all {
      way.line == line and sliver_at_end(way, end, thinnest) == size
    }
  }

  for way in all {
    if way.line == line and sliver_at_end(way, end, thinnest) is some(size) { return size }
  }

  none
}

// The size of the sliver at this end of a way. One that an opening touches is that opening's.
pub fn sliver_at_end(way: Way, end: End, thinnest: Margin) -> Size? {
  piece = way.line.span_at(if end is :near { 0 } else { way.line.length - 1 })
  is_touched = way.openings.any(it => {
    ways.from_of(it, way.axis) <= piece.to and piece.from <= ways.to_of(it, way.axis)
  })

  if is_thin(piece, thinnest) and end_of(piece) == end and not is_touched {
    piece.size()
  } else {
    none
  }
}

// A piece that reaches both ends counts as the near one.
fn end_of(piece: Span) -> End {
  if piece.from == 0 { :near } else { :far }
}

fn at_openings(all: [Way], openings: [Opening], axis: Axis, thinnest: Margin) -> List<Flag> {
  claim every flag: Flag {
    result.has(flag)
      == (flag is :beside(its_axis, opening, end, size)
        and its_axis == axis
        and openings.has(opening)
        and narrowest(all, opening, end, thinnest) == size)
  }

  var found = List<Flag>()
  for opening in openings {
    if narrowest(all, opening, :near, thinnest) is some(size) {
      found.push(:beside(axis, opening, :near, size))
    }

    if narrowest(all, opening, :far, thinnest) is some(size) {
      found.push(:beside(axis, opening, :far, size))
    }
  }

  found
}

fn narrowest(all: [Way], opening: Opening, end: End, thinnest: Margin) -> Size? {
  claim if result is some(size) {
    any way in all { sliver_beside(way, opening, end, thinnest) == size }
  }

  claim every way in all {
    if sliver_beside(way, opening, end, thinnest) is some(size) {
      result is some(least) and least <= size
    }
  }

  var least: Size? = none
  for way in all {
    if sliver_beside(way, opening, end, thinnest) is some(size) {
      least = min(size, least else size)
    }
  }

  least
}

// The size of the sliver that ends at this side of an opening, along this way.
pub fn sliver_beside(way: Way, opening: Opening, end: End, thinnest: Margin) -> Size? {
  at = if end is :near {
    ways.from_of(opening, way.axis) - 1
  } else {
    ways.to_of(opening, way.axis)
  }

  if not (0 <= at < way.line.length and way.openings.has(opening)) { return none }
  stretch = way.span_at(at)
  if is_thin(stretch, thinnest) { stretch.size() } else { none }
}

// ## Holes

// How much tile is left between a hole's rim and the nearer of two opposite edges.
pub fn gap(laid: Tiling, hole: Hole, axis: Axis) -> Int {
  claim every margin: Size { (result >= margin) == has_room(laid, hole, axis, margin) }

  (line, center) = if axis is :sideways {
    (laid.course_at(hole.y), hole.x)
  } else {
    (laid.up, hole.y)
  }

  if center >= line.length { return -hole.radius() }
  span = line.span_at(center)
  if span.kind is :joint { return -hole.radius() }
  min(center - span.from, span.to - center) - hole.radius()
}

fn holes_near_edges(laid: Tiling, holes: [NamedHole], axis: Axis) -> List<Flag> {
  holes
    .filter(named => gap(laid, named.hole, axis) < laid.hole_margin)
    .map(named => Flag.near_edge(axis, named, gap(laid, named.hole, axis)))
}

fn holes_near_openings(laid: Tiling, holes: [NamedHole]) -> List<Flag> {
  claim result.is_empty() == every named in holes { is_clear_of_openings(laid, named.hole) }
  claim every flag: Flag {
    result.has(flag) == (flag is :near_opening(_, _, _) and is_due(laid, holes, flag))
  }

  holes.filter_map(named => near_opening_flag(laid, named))
}

fn near_opening_flag(laid: Tiling, named: NamedHole) -> Flag? {
  square = named.hole.square()
  nearest = try laid.openings.min_by(opening => square.gap_to(opening.rect()))
  left = square.gap_to(nearest.rect())
  if left < laid.hole_margin { Flag.near_opening(named, nearest, left) } else { none }
}

fn holes_near_holes(laid: Tiling, holes: [NamedHole]) -> List<Flag> {
  claim result.is_empty() == every named in holes { is_clear_of_others(laid, holes, named) }
  claim every flag: Flag {
    result.has(flag) == (flag is :near_hole(_, _, _) and is_due(laid, holes, flag))
  }

  holes.filter_map(named => near_hole_flag(laid, holes, named))
}

fn near_hole_flag(laid: Tiling, holes: [NamedHole], named: NamedHole) -> Flag? {
  claim never panics
  claim (result is none) == is_clear_of_others(laid, holes, named)
  claim every flag: Flag {
    (result == flag)
      == (flag is :near_hole(its, other, left)
        and its == named
        and is_nearest(holes, named, other, left)
        and left < laid.hole_margin)
  }

  square = named.hole.square()
  var nearest: Int? = none, least: Int = laid.hole_margin
  for i, other in holes {
    invariant if nearest is some(k) {
      0 <= k < i
        and holes[k].part != named.part
        and least == square.gap_to(holes[k].hole.square())
        and least < laid.hole_margin
    } else {
      least == laid.hole_margin
    }

    invariant every j in 0..i {
      holes[j].part == named.part
        or square.is_apart_from(
          holes[j].hole.square(),
          if j < (nearest else 0) { least + 1 } else { least },
        )
    }

    left = square.gap_to(other.hole.square())
    if left < least and other.part != named.part { (nearest, least) = (i, left) }
  }

  Flag.near_hole(named, holes[try nearest], least)
}
