// When a flag is due, in the terms that the claims use. None of this is built.
part of flags

// Whether the wall has the problem that this flag tells of, at that place and of that size.
pub spec fn is_due(laid: Tiling, holes: [NamedHole], flag: Flag) -> Bool {
  match flag {
    :thin(axis, i, end, size) => lines(laid, axis).get(i) is some(line) and any level in 0..10_000 {
      ways.is_level(laid, axis, level)
        and Way(laid, axis, level).line == line
        and sliver_at_end(Way(laid, axis, level), end, laid.thinnest_piece) == size
    }
    :beside(axis, opening, end, size) => (any level in 0..10_000 {
      beside_at(laid, axis, level, opening, end) == size
    })
      and every level in 0..10_000 {
        (beside_at(laid, axis, level, opening, end) else size) >= size
      }
    :near_edge(axis, named, left) => holes.has(named)
      and not has_room(laid, named.hole, axis, laid.hole_margin)
      and left == gap(laid, named.hole, axis)
    :near_opening(named, opening, left) => holes.has(named)
      and not is_clear_of_openings(laid, named.hole)
      and laid.openings.min_by(it => named.hole.square().gap_to(it.rect())) == opening
      and left == named.hole.square().gap_to(opening.rect())
    :near_hole(named, other, left) =>
      holes.has(named) and is_nearest(holes, named, other, left) and left < laid.hole_margin
  }
}

spec fn beside_at(laid: Tiling, axis: Axis, level: Int, opening: Opening, end: End) -> Int? {
  if not ways.is_level(laid, axis, level) { return none }
  sliver_beside(Way(laid, axis, level), opening, end, laid.thinnest_piece)
}

// Whether the hole is on one piece, with this much of that piece on both sides of it.
pub spec fn has_room(laid: Tiling, hole: Hole, axis: Axis, margin: Int) -> Bool {
  match axis {
    :sideways => fits_on_a_piece(laid.course_at(hole.y), hole.x, hole.diameter + 2 * margin)
    :vertical => fits_on_a_piece(laid.up, hole.y, hole.diameter + 2 * margin)
  }
}

// Lengths are doubled here, so that half of an odd size is exact.
spec fn fits_on_a_piece(line: Line, center: Int, size: Int) -> Bool {
  if not 0 <= center < line.length { return false }
  piece = line.span_at(center)
  piece.kind is not :joint
    and 2 * piece.from <= 2 * center - size
    and 2 * center + size <= 2 * piece.to
}

pub spec fn is_clear_of_openings(laid: Tiling, hole: Hole) -> Bool {
  every opening in laid.openings {
    hole.square().is_apart_from(opening.rect(), laid.hole_margin)
  }
}

spec fn is_clear_of_others(laid: Tiling, holes: [NamedHole], named: NamedHole) -> Bool {
  every other in holes {
    other.part == named.part
      or named.hole.square().is_apart_from(other.hole.square(), laid.hole_margin)
  }
}

// Whether `other` is another part's hole that's this far away, and the first listed of the nearest.
spec fn is_nearest(holes: [NamedHole], named: NamedHole, other: NamedHole, left: Int) -> Bool {
  square = named.hole.square()
  other.part != named.part
    and square.gap_to(other.hole.square()) == left
    and any i in 0..holes.size {
      holes[i] == other and every j in 0..holes.size {
        holes[j].part == named.part
          or square.is_apart_from(holes[j].hole.square(), if j < i { left + 1 } else { left })
      }
    }
}

pub spec fn count_on(found: [Flag], axis: Axis) -> Int { found.count(flag => flag.axis() == axis) }
