// All that's planned for one wall. Lengths are in millimeters.
import ./fitting { Fitting }
import ./grid { Grid }
import ./hole { Hole }
import ./line { Length }
import ./opening { Opening }
import ./pipe { Pipe }
import ./rect { Rect }
import ./tiling { Tiling }

pub data Area { width: Length, height: Length }

pub fn Area.describe(self) -> Text { "{@width} × {@height} mm" }

// The outlets, the fittings and the openings are kept by id, in the order that they were added.
pub data Plan {
  area: Area,
  grid: Grid? = none,
  pipes: Map<Text, Pipe> = Map(),
  fittings: Map<Text, Fitting> = Map(),
  openings: Map<Text, Opening> = Map(),
}

// Something on a wall that one person can move.
pub type Part = grid | pipe(id: Text) | fitting(id: Text) | opening(id: Text)

// Measured from the wall's left end, and from the floor.
pub data Point { x: Int, y: Int }

// The point by which a part is placed: a grid's start, an outlet's center, or else its corner.
pub fn Plan.place_of(self, part: Part) -> Point? {
  match part {
    :grid => @grid.map(grid => Point { x: grid.start_x, y: grid.start_y })
    :pipe(id) => @pipes.get(id).map(pipe => Point { x: pipe.x, y: pipe.y })
    :fitting(id) => @fittings.get(id).map(fitting => Point { x: fitting.x, y: fitting.y })
    :opening(id) => @openings.get(id).map(opening => Point { x: opening.x, y: opening.y })
  }
}

// The place that's nearest to `wanted`, of those that keep the part on the wall, and a door on
// the floor.
pub fn Plan.nearest_place(self, part: Part, wanted: Point) -> Point {
  (low, right, top) = match part {
    :pipe(id) if @pipes.get(id) is some(pipe) => {
      radius = pipe.hole().radius()
      (radius, @area.width - radius, @area.height - radius)
    }
    :fitting(id) if @fittings.get(id) is some(fitting) =>
      (0, @area.width - fitting.width, @area.height - fitting.height)
    :opening(id) if @openings.get(id) is some(opening) => {
      highest = if opening.kind is :door { 0 } else { @area.height - opening.height }
      (0, @area.width - opening.width, highest)
    }
    else => (-10_000, 10_000, 10_000)
  }

  Point { x: max(low, min(wanted.x, right)), y: max(low, min(wanted.y, top)) }
}

pub data NamedHole { part: Part, name: Text, hole: Hole }

// Every hole that the tiler has to make: the outlets, and then the fittings' screws.
pub fn Plan.holes(self) -> List<NamedHole> {
  claim every id, pipe in @pipes { lists(result, :pipe(id), pipe.hole()) }
  claim every id, fitting in @fittings {
    every screw in fitting.holes() { lists(result, :fitting(id), screw.1) }
  }

  // There are no others, and none is listed twice.
  claim every named in result { @has_hole(named.part, named.hole) }
  claim result.size == @pipes.size + @fittings.values().sum(fitting => fitting.screws.count())

  var found = List<NamedHole>()
  for id, pipe in @pipes {
    found.push(NamedHole { part: :pipe(id), name: pipe.title(), hole: pipe.hole() })
  }

  for id, fitting in @fittings {
    for (screw, hole) in fitting.holes() {
      found.push(NamedHole { part: :fitting(id), name: "{fitting.title()}, {screw}", hole })
    }
  }

  found
}

pub spec fn lists(holes: [NamedHole], part: Part, hole: Hole) -> Bool {
  any named in holes { named.part == part and named.hole == hole }
}

// Whether the part is on this wall, and needs this hole.
pub spec fn Plan.has_hole(self, part: Part, hole: Hole) -> Bool {
  match part {
    :grid | :opening(_) => false
    :pipe(id) => @pipes.get(id) is some(pipe) and pipe.hole() == hole
    :fitting(id) => @fittings.get(id) is some(fitting)
      and any screw in fitting.holes() { screw.1 == hole }
  }
}

// Returns the title of something that isn't wholly on the wall, if there's any.
pub fn Plan.misfit(self) -> Text? {
  claim (result is none) == @has_all_on_wall()

  for _, pipe in @pipes {
    if not pipe.fits(@area) { return pipe.title() }
  }

  for _, fitting in @fittings {
    if not fitting.fits(@area) { return fitting.title() }
  }

  for _, opening in @openings {
    if not opening.fits(@area) { return opening.title() }
  }

  none
}

spec fn Plan.has_all_on_wall(self) -> Bool {
  opaque

  (every _, pipe in @pipes { pipe.fits(@area) })
    and (every _, fitting in @fittings { fitting.fits(@area) })
    and every _, opening in @openings { opening.fits(@area) }
}

// Returns the titles of something that's partly in an opening, and of that opening.
pub fn Plan.overlap(self) -> (Text, Text)? {
  claim (result is none) == @has_empty_openings()

  for id, opening in @openings {
    if @intruder(id, opening.rect()) is some(title) { return (title, opening.title()) }
  }

  none
}

fn Plan.intruder(self, opening_id: Str, space: Rect) -> Text? {
  claim (result is none) == @keeps_out_of(opening_id, space)

  for _, pipe in @pipes {
    if pipe.hole().square().overlaps(space) { return pipe.title() }
  }

  for _, fitting in @fittings {
    if fitting.rect().overlaps(space) { return fitting.title() }
  }

  for id, other in @openings {
    if id != opening_id and other.rect().overlaps(space) { return other.title() }
  }

  none
}

// It's opaque to keep it out of the way of the store's proofs, which meet it in every saved wall.
spec fn Plan.has_empty_openings(self) -> Bool {
  opaque

  every id, opening in @openings { @keeps_out_of(id, opening.rect()) }
}

spec fn Plan.keeps_out_of(self, opening_id: Str, space: Rect) -> Bool {
  (every _, pipe in @pipes { pipe.hole().square().is_apart_from(space, 0) })
    and (every _, fitting in @fittings { fitting.rect().is_apart_from(space, 0) })
    and every id, other in @openings { id == opening_id or other.rect().is_apart_from(space, 0) }
}

pub fn Plan.tiling(self) -> Tiling? {
  claim if @grid is some(grid) {
    result == Tiling(@area, grid, @openings.values())
  } else {
    result is none
  }

  Tiling(@area, try @grid, @openings.values())
}

// A wall that's given another's rows doesn't step at their corner, whatever grid it had.
pub proof fn level_joints_meet(source: Plan, other: Plan, y: Int) {
  require 0 <= y < min(source.area.height, other.area.height)

  claim if source.grid is some(given) {
    source.tiling() is some(here)
      and Plan { ..other, grid: given.rows_on(other.grid) }.tiling() is some(there)
      and (here.up.span_at(y).kind is :joint) == (there.up.span_at(y).kind is :joint)
  }
}
