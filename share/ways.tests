import ./grid { Grid, Pattern }
import ./plan { Area }
import ./testing/painted_model { Painted, Run, painted }

fn as_span(wall: Painted, run: Run) -> Span {
  kind: SpanKind = match run.paint {
    :tile(_, _) => if run.to - run.from == wall.grid.tile_width { :whole } else { :cut }
    :joint => :joint
    :opening(i) => if wall.openings[i].kind is :door { :door } else { :window }
  }

  Span { kind, from: run.from, to: run.to }
}

test "the ways across are those of a model that paints every millimeter" (
  seed: u64,
  pattern: Pattern,
) {
  set_time_limit(2m)
  wall = painted(seed, pattern)
  var expected = List<List<Span>>()
  for y in wall.heights() {
    spans = wall.runs(:sideways, y).map(run => as_span(wall, run))
    if not expected.has(spans) { expected.push(spans) }
  }

  expect across(wall.laid()).map(way => way.spans()) == expected
}

test "a sum adds up even while an opening is tried out off the wall, or over another" (
  area: Area,
  grid: Grid,
  openings: [Opening; 3],
) {
  for way in across(Tiling(area, grid, openings)) {
    expect tiling.terms(way).sum(term => term.count * term.size) == area.width
  }
}
