// What people can rely on of a wall's flags. These check the specification too, since their claims
// don't use `is_due`.
part of flags

// ## Each problem has a flag of its own
// These start from the plan, and not from its list of holes or the levels that the code tries.

// A sliver that ends at an opening has a flag on that side of it, for one that's no wider. Any
// other has a flag at its end of the wall.
pub proof fn every_sliver_is_flagged(plan: Plan, laid: Tiling, axis: Axis, level: Int, at: Int) {
  require plan.tiling() == laid and ways.is_level(laid, axis, level)

  spec way = Way(laid, axis, level)

  require 0 <= at < way.line.length

  spec stretch = way.span_at(at)

  require plan.grid is some(grid) and stretch.kind is :cut and stretch.size() < grid.thinnest_piece

  claim every opening in laid.openings {
    every end: End {
      not ends_at(stretch, axis, level, opening, end)
        or any flag in of_plan(plan) { covers_side(flag, axis, opening, end, stretch.size()) }
    }
  } by {
    if ends_at(stretch, axis, level, opening, end) {
      is_due_beside(laid, axis, level, at, opening, end)
      if least_beside(laid, axis, 10_000, opening, end) is some(size) {
        prove of_plan(plan).has(:beside(axis, opening, end, size))
      }
    }
  }

  spec is_apart = every it in laid.openings {
    not ends_at(stretch, axis, level, it, :near) and not ends_at(stretch, axis, level, it, :far)
  }

  claim if is_apart {
    lines(laid, axis).find(way.line) is some(i)
      and of_plan(plan).has(:thin(axis, i, end_of(stretch), stretch.size()))
  } by {
    is_due_at_end(laid, axis, level, at)
  }
}

spec fn covers_side(flag: Flag, axis: Axis, opening: Opening, end: End, most: Int) -> Bool {
  flag is :beside(its_axis, its_opening, its_end, size)
    and (its_axis, its_opening, its_end) == (axis, opening, end)
    and size <= most
}

spec fn ends_at(stretch: Span, axis: Axis, level: Int, opening: Opening, end: End) -> Bool {
  space = opening.rect()
  match (axis, end) {
    (:sideways, :near) => stretch.to == space.left and space.bottom <= level < space.top
    (:sideways, :far) => stretch.from == space.right and space.bottom <= level < space.top
    (:vertical, :near) => stretch.to == space.bottom and space.left <= level < space.right
    (:vertical, :far) => stretch.from == space.top and space.left <= level < space.right
  }
}

pub proof fn every_hole_near_an_edge_is_flagged(plan: Plan, part: Part, hole: Hole, axis: Axis) {
  require plan.has_hole(part, hole) and plan.holes() returns _
  require plan.grid is some(grid)
    and not has_room(Tiling(plan.area, grid, plan.openings.values()), hole, axis, grid.hole_margin)

  claim any flag in of_plan(plan) {
    flag is :near_edge(its_axis, named, _)
      and its_axis == axis
      and named.part == part
      and named.hole == hole
  }

  if plan.tiling() is some(laid)
      and plan.holes().first_where(it => it.part == part and it.hole == hole) is some(named) {
    prove of_plan(plan).has(:near_edge(axis, named, gap(laid, hole, axis)))
  }
}

pub proof fn every_hole_near_an_opening_is_flagged(plan: Plan, part: Part, hole: Hole, id: Text) {
  require plan.has_hole(part, hole) and plan.holes() returns _
  require plan.grid is some(grid)
    and plan.openings.get(id) is some(opening)
    and not hole.square().is_apart_from(opening.rect(), grid.hole_margin)

  claim any flag in of_plan(plan) {
    flag is :near_opening(named, _, _) and named.part == part and named.hole == hole
  }

  if plan.tiling() is some(laid)
      and plan.holes().first_where(it => it.part == part and it.hole == hole) is some(named) {
    prove plan.openings.get(id) is some(near) and laid.openings.has(near)
    prove not is_clear_of_openings(laid, hole)
    prove near_opening_flag(laid, named) is some(flag) and of_plan(plan).has(flag)
  }
}

pub proof fn every_hole_near_another_is_flagged(
  plan: Plan,
  part: Part,
  hole: Hole,
  other_part: Part,
  other: Hole,
) {
  require plan.has_hole(part, hole) and plan.holes() returns _
  require plan.has_hole(other_part, other) and other_part != part
  require plan.grid is some(grid)
    and not hole.square().is_apart_from(other.square(), grid.hole_margin)

  claim any flag in of_plan(plan) {
    flag is :near_hole(named, _, _) and named.part == part and named.hole == hole
  }

  if plan.tiling() is some(laid)
      and plan.holes().first_where(it => it.part == part and it.hole == hole) is some(named) {
    prove lists(plan.holes(), other_part, other)
    prove not is_clear_of_others(laid, plan.holes(), named)
    prove near_hole_flag(laid, plan.holes(), named) is some(flag) and of_plan(plan).has(flag)
  }
}

// ## A hole with no flag has room
// This looks at every millimeter around it, and not just where the code does.

// If nothing is flagged, then the hole and its margin are all on the wall, and on one piece.
pub proof fn no_hole_near_an_edge_is_missed(
  laid: Tiling,
  holes: [NamedHole],
  i: Int,
  x: Int,
  y: Int,
) {
  require 0 <= i < holes.size
    and is_clear(laid, holes, :sideways)
    and is_clear(laid, holes, :vertical)

  spec hole = holes[i].hole
  spec reach = hole.diameter + 2 * laid.hole_margin

  require 2 * hole.x - reach < 2 * x + 2 and 2 * x < 2 * hole.x + reach
  require 2 * hole.y - reach < 2 * y + 2 and 2 * y < 2 * hole.y + reach

  claim is_on_same_piece(laid.course_at(hole.y), hole.x, x) and is_on_same_piece(laid.up, hole.y, y)

  same_span(laid.course_at(hole.y), hole.x, x)
  same_span(laid.up, hole.y, y)
}

spec fn is_on_same_piece(line: Line, a: Int, b: Int) -> Bool {
  0 <= a < line.length
    and 0 <= b < line.length
    and line.span_at(a).kind is not :joint
    and line.span_at(a) == line.span_at(b)
}

// ## No sliver's flag lacks a cause
// `is_due` calls the same two functions as the code, so these say what those find.

pub proof fn a_sliver_at_an_end_is_there(way: Way, end: End, thinnest: Margin) {
  spec stretch = way.span_at(if end is :near { 0 } else { way.line.length - 1 })
  claim if sliver_at_end(way, end, thinnest) is some(size) {
    stretch.kind is :cut
      and stretch.to - stretch.from == size
      and size < thinnest
      and (stretch.from == 0) == (end is :near)
  }
}

pub proof fn a_sliver_beside_is_there(
  laid: Tiling,
  axis: Axis,
  level: Int,
  opening: Opening,
  end: End,
) {
  require ways.is_level(laid, axis, level)

  spec way = Way(laid, axis, level)
  spec at = if end is :near { ways.from_of(opening, axis) - 1 } else { ways.to_of(opening, axis) }
  claim if sliver_beside(way, opening, end, laid.thinnest_piece) is some(size) {
    laid.openings.has(opening)
      and ends_at(way.span_at(at), axis, level, opening, end)
      and way.span_at(at).kind is :cut
      and way.span_at(at).size() == size
      and size < laid.thinnest_piece
  }
}
