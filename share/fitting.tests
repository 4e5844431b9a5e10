const mirror = Fitting { kind: :mirror, x: 100, y: 1_000, width: 600, height: 800, screws: :four }

fn centers(fitting: Fitting) -> List<(Int, Int)> {
  fitting.holes().map(((_, hole)) => (hole.x, hole.y))
}

test "screws are set in from the edges" {
  expect centers(mirror) == [(140, 1_760), (660, 1_760), (140, 1_040), (660, 1_040)]
  expect centers(Fitting { ..mirror, screws: :one }) == [(400, 1_760)]
  expect centers(Fitting { ..mirror, screws: :glued }).is_empty()
}

test "a shelf's screws are halfway up it" {
  expect centers(Fitting { ..mirror, height: 30, screws: :two }) == [(140, 1_015), (660, 1_015)]
}

test "every screw hole is wholly behind its fitting" (fitting: Fitting) {
  for (x, y) in centers(fitting) {
    expect fitting.x + 3 <= x <= fitting.x + fitting.width - 3
    expect fitting.y + 3 <= y <= fitting.y + fitting.height - 3
  }
}
