fn piece_widths(tiling: Tiling) -> List<List<Int>> {
  tiling.rows().map(row => row.spans.filter(span => span.kind is not :joint).map(Span.size))
}

const metro = Grid { tile_width: 200, tile_height: 100, joint: 2 }

test "stacked rows are all alike" {
  tiling = Tiling(Area { width: 500, height: 250 }, metro, [])
  expect piece_widths(tiling) == [[200, 200, 96], [200, 200, 96], [200, 200, 96]]
  expect tiling.rows().map(row => row.band.size()) == [100, 100, 46]
  expect tiling.courses().size == 1
}

test "brick rows alternate, above and below the starting point" {
  grid = Grid { ..metro, pattern: :brick, start_y: 102 }
  tiling = Tiling(Area { width: 500, height: 250 }, grid, [])
  expect piece_widths(tiling) == [[99, 200, 197], [200, 200, 96], [99, 200, 197]]
}

test "a splashback of one row has one course, even in a brick pattern" {
  grid = Grid { ..metro, pattern: :brick, start_y: each(0, 2) }
  expect Tiling(Area { width: 500, height: 102 }, grid, []).courses().map(it => it.offset) == [0]
}

test "the courses are just those of the rows" (area: Area, grid: Grid) {
  tiling = Tiling(area, grid, [])
  of_rows = Set.of(tiling.rows().map(row => row.spans))
  expect Set.of(tiling.courses().map(course => course.spans())) == of_rows
}

test "a sum groups what's alike" {
  expect terms(Way { axis: :sideways, line: Line(997, 300, 3, 197), openings: [] }) == [
    Term { kind: :whole, size: 300, count: 2 },
    Term { kind: :cut, size: 194, count: 2 },
    Term { kind: :joint, size: 3, count: 3 },
  ]
}
