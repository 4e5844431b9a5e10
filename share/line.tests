fn written(line: Line) -> Text {
  line.spans().map(span => "{span.kind.name} {span.size()}").join(", ")
}

test "a line is cut at both ends" {
  expect written(Line(700, 300, 3, 90))
    == "cut 87, joint 3, whole 300, joint 3, whole 300, joint 3, cut 4"
}

test "a start that's off the wall gives the same line" {
  expect Line(700, 300, 3, each(-213, 393, 3_120)) == Line(700, 300, 3, 90)
}

test "a wall can begin or end in a joint" {
  expect written(Line(304, 300, 3, 2)) == "joint 2, whole 300, joint 2"
}

test "tiles can be butted together, and can be larger than the wall" {
  expect written(Line(200, 100, 0, 0)) == "whole 100, whole 100"
  expect written(Line(200, 600, 2, -50)) == "cut 200"
}

test "spans match tiles laid one at a time" (
  length: Length,
  tile: TileSize,
  joint: JointWidth,
  back: u8,
) {
  // Each millimeter is marked with the number of the tile that's laid over it.
  var laid = List.filled(length, -1), from = -Int(back), number = 0
  while from < length {
    for at in max(from, 0)..min(from + tile, length) { laid[at] = number }
    from += tile + joint
    number += 1
  }

  var covered = 0
  for span in Line(length, tile, joint, -Int(back)).spans() {
    expect span.from == covered
    expect laid[span.from..span.to].all(mark => mark == laid[span.from])
    expect span.from == 0 or laid[span.from - 1] != laid[span.from]
    expect (span.kind is :joint) == (laid[span.from] == -1)
    expect (span.kind is :whole) == (span.size() == tile)
    covered = span.to
  }

  expect covered == length
}
