// Steps toward the claims about flags and shifts.
part of flags

// ## The flags that are found are those that are due

// These aren't claims on `on_axis` and `slivers`, which would hide their bodies from
// `same_vertical_flags`.
pub proof fn on_axis_is_exact(laid: Tiling, holes: [NamedHole], axis: Axis) {
  require on_axis(laid, holes, axis) returns _

  spec found = on_axis(laid, holes, axis)
  claim is_clear(laid, holes, axis) returns _
  claim found.is_empty() == is_clear(laid, holes, axis)
  claim every flag: Flag {
    found.has(flag) == (flag.axis() == axis and is_due(laid, holes, flag))
  }

  slivers_are_due(laid, axis)
}

proof fn slivers_are_due(laid: Tiling, axis: Axis) {
  require slivers(laid, axis) returns _
  claim every flag: Flag {
    slivers(laid, axis).has(flag) == (flag.axis() == axis and is_due(laid, [], flag))
  }

  (all, thinnest) = (ways.all(laid, axis), laid.thinnest_piece)
  prove every flag: Flag {
    if flag is :beside(its_axis, opening, end, size) and its_axis == axis {
      is_due(laid, [], flag)
        == (laid.openings.has(opening) and narrowest(all, opening, end, thinnest) == size)
    }
  } by {
    if flag is :beside(_, opening, end, size) {
      narrowest_is_due(laid, all, axis, opening, end, size)
    }
  }

  prove every flag: Flag {
    if flag is :thin(its_axis, i, end, size) and its_axis == axis and is_due(laid, [], flag) {
      lines(laid, axis).get(i) is some(line) and in_course(all, line, end, thinnest) == size
    }
  }

  ends = at_ends(all, lines(laid, axis), axis, thinnest)
  sides = at_openings(all, laid.openings, axis, thinnest)
  prove every flag: Flag {
    if flag is :thin(_, _, _, _) {
      ends.has(flag) == (flag.axis() == axis and is_due(laid, [], flag))
    }
  }

  prove every flag: Flag {
    if flag is :beside(_, _, _, _) {
      sides.has(flag) == (flag.axis() == axis and is_due(laid, [], flag))
    }
  }
}

proof fn narrowest_is_due(
  laid: Tiling,
  all: [Way],
  axis: Axis,
  opening: Opening,
  end: End,
  size: Size,
) {
  require every level in 0..10_000 {
    not ways.is_level(laid, axis, level) or all.has(Way(laid, axis, level))
  }

  require every way in all {
    any level in 0..10_000 {
      ways.is_level(laid, axis, level) and way == Way(laid, axis, level)
    }
  }

  spec found = narrowest(all, opening, end, laid.thinnest_piece)
  claim is_due(laid, [], :beside(axis, opening, end, size))
    == (laid.openings.has(opening) and found == size)

  prove every level in 0..10_000 {
    if beside_at(laid, axis, level, opening, end) is some(other) {
      laid.openings.has(opening) and found is some(least) and least <= other
    }
  }

  prove if found is some(least) {
    any level in 0..10_000 { beside_at(laid, axis, level, opening, end) == least }
  }
}

// ## Each sliver makes a flag due

proof fn is_due_beside(laid: Tiling, axis: Axis, level: Int, at: Int, opening: Opening, end: End) {
  require ways.is_level(laid, axis, level)

  spec way = Way(laid, axis, level)

  require 0 <= at < way.line.length

  spec stretch = way.span_at(at)

  require is_thin(stretch, laid.thinnest_piece)
  require laid.openings.has(opening) and ends_at(stretch, axis, level, opening, end)

  claim least_beside(laid, axis, 10_000, opening, end) is some(size)
    and 1 <= size <= stretch.size()
    and is_due(laid, [], :beside(axis, opening, end, size))

  ways.same_span(way, at, if end is :near { stretch.to - 1 } else { stretch.from })
  prove way.openings.has(opening)
  prove beside_at(laid, axis, level, opening, end) == stretch.size()
}

// The narrowest sliver at this side of an opening, at any level that's less than `limit`.
spec fn least_beside(laid: Tiling, axis: Axis, limit: Int, opening: Opening, end: End) -> Int? {
  require 0 <= limit <= 10_000
  claim if result is some(size) {
    1 <= size <= 10_000
      and any level in 0..limit { beside_at(laid, axis, level, opening, end) == size }
  }

  claim every level in 0..limit {
    if beside_at(laid, axis, level, opening, end) is some(size) {
      result is some(least) and least <= size
    }
  }

  if limit == 0 { return none }
  earlier = least_beside(laid, axis, limit - 1, opening, end)
  size = beside_at(laid, axis, limit - 1, opening, end) else return earlier
  min(size, earlier else size)
}

proof fn is_due_at_end(laid: Tiling, axis: Axis, level: Int, at: Int) {
  require ways.is_level(laid, axis, level)

  spec way = Way(laid, axis, level)

  require 0 <= at < way.line.length

  spec stretch = way.span_at(at)

  require is_thin(stretch, laid.thinnest_piece)
  require every it in laid.openings {
    not ends_at(stretch, axis, level, it, :near) and not ends_at(stretch, axis, level, it, :far)
  }

  claim lines(laid, axis).find(way.line) is some(i)
    and is_due(laid, [], :thin(axis, i, end_of(stretch), stretch.size()))

  prove every it in way.openings {
    ways.from_of(it, axis) > stretch.to or ways.to_of(it, axis) < stretch.from
  }

  prove stretch == way.line.span_at(at)
  same_span(way.line, at, if stretch.from == 0 { 0 } else { way.line.length - 1 })
  prove sliver_at_end(way, end_of(stretch), laid.thinnest_piece) == stretch.size()
  if axis is :sideways { tiling.courses_cover_the_rows(laid, level) }
}

// ## What a sideways shift can't change

// Whether two tilings differ only in where their upright joints fall.
pub spec fn has_same_rows(a: Tiling, b: Tiling) -> Bool {
  a.width() == b.width()
    and b == Tiling {
      ..b,
      up: a.up,
      openings: a.openings,
      thinnest_piece: a.thinnest_piece,
      hole_margin: a.hole_margin,
    }
}

pub proof fn same_flags_are_due(a: Tiling, b: Tiling, holes: [NamedHole], flag: Flag) {
  require has_same_rows(a, b) and flag.axis() is not some(:sideways)
  claim is_due(a, holes, flag) == is_due(b, holes, flag)

  prove every level in 0..10_000 { Way(a, :vertical, level) == Way(b, :vertical, level) }
}

pub proof fn same_vertical_flags(a: Tiling, b: Tiling, holes: [NamedHole]) {
  require has_same_rows(a, b)
  claim on_axis(a, holes, :vertical) == on_axis(b, holes, :vertical)
  claim is_clear(a, holes, :vertical) == is_clear(b, holes, :vertical)

  same_slivers(a, b)
  same_holes_near_edges(a, b, holes)
}

proof fn same_holes_near_edges(a: Tiling, b: Tiling, holes: [NamedHole]) {
  require has_same_rows(a, b)
  claim every named in holes {
    gap(a, named.hole, :vertical) == gap(b, named.hole, :vertical)
  }

  claim holes_near_edges(a, holes, :vertical) == holes_near_edges(b, holes, :vertical)

  prove every hole: Hole { gap(a, hole, :vertical) == gap(b, hole, :vertical) }

  filter_same(
    holes,
    named => gap(a, named.hole, :vertical) < a.hole_margin,
    named => gap(b, named.hole, :vertical) < b.hole_margin,
  )
}

proof fn same_slivers(a: Tiling, b: Tiling) {
  require has_same_rows(a, b)
  claim slivers(a, :vertical) == slivers(b, :vertical)

  unfold slivers(a, :vertical)
  unfold slivers(b, :vertical)
  same_ways_up(a, b)
}

proof fn same_ways_up(a: Tiling, b: Tiling) {
  require has_same_rows(a, b)
  claim identical(ways.all(a, :vertical), ways.all(b, :vertical))

  unfold ways.all
  unfold ways.levels
  prove ways.levels(a, :vertical) == ways.levels(b, :vertical)
}
