// A slow, plain model that paints every square millimeter of a wall, with its openings. It shares
// no code with what it checks.
import random
import ../axis { Axis }
import ../grid { Grid, Pattern }
import ../opening { Opening, OpeningKind }
import ../plan { Area, Plan }
import ../tiling { Tiling }
import ./laid_model { small_wall }

// Tiles are told apart by the row and the column that they have in the grid.
pub type Paint = tile(row: Int, column: Int) | joint | opening(Int)

pub data Painted { area: Area, grid: Grid, openings: List<Opening> }

pub fn Painted.plan(self) -> Plan {
  Plan { area: @area, grid: @grid, openings: Map.of(@openings, it => ("{it.x} {it.y}", it)) }
}

pub fn Painted.laid(self) -> Tiling { Tiling(@area, @grid, @openings) }

pub fn Painted.at(self, x: Int, y: Int, has_upright_joints: Bool = true) -> Paint {
  if @openings.find_where(it => 0 <= x - it.x < it.width and 0 <= y - it.y < it.height) is some(i) {
    return :opening(i)
  }

  (across, up) = (@grid.tile_width + @grid.joint, @grid.tile_height + @grid.joint)
  row = (y - @grid.start_y).floor_div(up)
  if y - @grid.start_y - row * up >= @grid.tile_height { return :joint }
  if not has_upright_joints { return :tile(row, 0) }
  start = @grid.start_x + if @grid.pattern is :brick and row % 2 != 0 { across / 2 } else { 0 }
  column = (x - start).floor_div(across)
  if x - start - column * across >= @grid.tile_width { :joint } else { :tile(row, column) }
}

// The heights at which the bare wall has tiles.
pub fn Painted.heights(self) -> List<Int> {
  bare = Painted { ..self, openings: [] }
  List.filled_by(@area.height, y => y).filter(y => bare.at(0, y, false) is not :joint)
}

pub data Run { paint: Paint, from: Int, to: Int }

pub fn Painted.runs(self, axis: Axis, level: Int) -> List<Run> {
  var found = List<Run>()
  for at in 0..(if axis is :sideways { @area.width } else { @area.height }) {
    paint = if axis is :sideways { @at(at, level) } else { @at(level, at, false) }
    if found.last()?.paint == paint {
      found[found.size - 1].to += 1
    } else {
      found.push(Run { paint, from: at, to: at + 1 })
    }
  }

  found
}

// `dots` are the square millimeters that are left of one tile, from the bottom up.
pub data PaintedPiece { row: Int, number: Int, dots: List<(Int, Int)> }

pub fn Painted.pieces(self) -> List<PaintedPiece> {
  var left_of = Map<(Int, Int), List<(Int, Int)>>()
  for y in 0..@area.height {
    for x in 0..@area.width {
      if @at(x, y) is :tile(row, column) { left_of.get_or_insert((row, column), []).push((x, y)) }
    }
  }

  bare = Painted { ..self, openings: [] }
  :tile(first_row, _) = bare.at(0, bare.heights()[0], false) else panic("that's a row's height")
  tiles = left_of.keys().sorted()
  tiles.map(tile => PaintedPiece {
    row: tile.0 - first_row + 1,
    number: tiles.count(other => other.0 == tile.0 and other.1 <= tile.1),
    dots: left_of[tile],
  })
}

// Makes a wall with up to four openings, which often touch its edges, a joint or each other.
pub fn painted(seed: u64, pattern: Pattern) -> Painted {
  var rng = random.new(seed), sizes: [u8; 9] = [0; 9]
  for i in 0..9 { sizes[i] = u8(rng.below(256)) }
  (area, usual) = small_wall(sizes, pattern)

  // Some tiles are large enough to have a whole opening in them.
  larger = [0, 0, 120][rng.below(3)]
  grid = Grid {
    ..usual,
    tile_width: usual.tile_width + larger,
    tile_height: usual.tile_height + larger,
    thinnest_piece: usual.thinnest_piece * [1, 1, 2, 4][rng.below(4)],
  }

  var openings = List<Opening>()
  for _ in 0..rng.below(8) {
    (x, width) = drawn_extent(edit rng, area.width, grid.start_x, openings.last()?.x else 0)
    (y, height) = drawn_extent(edit rng, area.height, grid.start_y, openings.last()?.y else 0)
    kind: OpeningKind = if y == 0 { :door } else { :window }
    is_free = openings.all(it => {
      it.x + it.width <= x or x + width <= it.x or it.y + it.height <= y or y + height <= it.y
    })

    if is_free and openings.size < 4 { openings.push(Opening { kind, x, y, width, height }) }
  }

  Painted { area, grid, openings }
}

fn drawn_extent(edit rng: random.Rng, length: Int, tile_at: Int, last: Int) -> (Int, Int) {
  size = min([100, 100, 100, 100 + rng.below(60), length][rng.below(5)], length)
  choices = [0, length, rng.below(length), tile_at - rng.below(4), last, last + 100, last + 110]
  (choices[rng.below(7)].clamp(0, length - size), size)
}
