// A small move of one outlet or fitting that clears its flags. It's the only cure once a wall has
// been started.
import ./axis { Axis }
import ./fitting { Fitting }
import ./flags { End }
import ./grid { Margin }
import ./hole { Hole }
import ./plan { Part, Plan, Point }
import ./rect { Rect }
import ./tiling { Tiling }

// Returns where to put the part. The height is settled first, since in a brick pattern that decides
// where the joints are.
pub fn clear_place(plan: Plan, part: Part) -> Point? {
  claim never panics

  // Each of its holes then has its margin, both ways.
  claim if result is some(to) {
    plan.tiling() is some(tiles)
      and plan.place_of(part) is some(from)
      and every named in plan.holes() {
        named.part != part or every axis: Axis {
          flags.has_room(tiles, moved(named.hole, from, to), axis, tiles.hole_margin)
        }
      }
  }

  // Its holes have their margin from each opening too, and no part of a fitting is in one.
  claim if result is some(to)
      and plan.tiling() is some(tiles)
      and plan.place_of(part) is some(from) {
    every named in plan.holes() {
      named.part != part or flags.is_clear_of_openings(tiles, moved(named.hole, from, to))
    }
  }

  claim if result is some(to) and part is :fitting(id) and plan.fittings.get(id) is some(fitting) {
    every _, opening in plan.openings { placed(fitting, to).is_apart_from(opening.rect(), 0) }
  }

  // None of its holes is left too near another part's.
  claim if result is some(to) and plan.grid is some(grid) and plan.place_of(part) is some(from) {
    every own in plan.holes() {
      every other in plan.holes() {
        own.part != part
          or other.part == part
          or moved(own.hole, from, to).square().is_apart_from(other.hole.square(), grid.hole_margin)
      }
    }
  }

  laid = try plan.tiling()
  origin = try plan.place_of(part)
  holes = plan.holes().filter(named => named.part == part).map(named => named.hole)
  search = Search { plan, laid, part, origin, holes, blocks: blocks(plan, laid, part, holes) }
  usual = try search.nearest(try search.nearest(origin, :vertical), :sideways)
  place = if search.is_unblocked(usual) { usual } else { try search.around_blocks() }
  prove search.is_good(place)
  prove every named in plan.holes() { named.part != part or search.holes.has(named.hole) }
  place
}

// The furthest that one Rect can be from another, with a margin.
type Move = Int where -31_500 <= it <= 31_500

// The moves, to the right and up, that would bring a part too near one thing. They're those that
// are strictly between these limits.
data Block { left: Move, right: Move, bottom: Move, top: Move }

fn Block.new(outline: Rect, obstacle: Rect, margin: Margin) -> Block {
  Block {
    left: obstacle.left - margin - outline.right,
    right: obstacle.right + margin - outline.left,
    bottom: obstacle.bottom - margin - outline.top,
    top: obstacle.top + margin - outline.bottom,
  }
}

fn Block.is_level_with(self, up: Int) -> Bool { @bottom < up < @top }

fn Block.stops(self, across: Int, up: Int) -> Bool {
  @left < across < @right and @is_level_with(up)
}

fn blocks_between(outlines: [Rect], obstacles: [Rect], margin: Margin) -> List<Block> {
  claim never panics
  claim every outline in outlines {
    every obstacle in obstacles { result.has(Block(outline, obstacle, margin)) }
  }

  outlines.flat_map(outline => obstacles.map(obstacle => Block(outline, obstacle, margin)))
}

// A part's holes keep their margin from the openings and from other parts' holes. The rest of a
// fitting only has to stay out of the openings.
fn blocks(plan: Plan, laid: Tiling, part: Part, holes: [Hole]) -> List<Block> {
  claim never panics
  claim every hole in holes {
    every opening in laid.openings {
      result.has(Block(hole.square(), opening.rect(), laid.hole_margin))
    }
  }

  claim every hole in holes {
    every other in plan.holes() {
      other.part == part or result.has(Block(hole.square(), other.hole.square(), laid.hole_margin))
    }
  }

  claim if part is :fitting(id) and plan.fittings.get(id) is some(fitting) {
    every opening in laid.openings { result.has(Block(fitting.rect(), opening.rect(), 0)) }
  }

  squares = holes.map(hole => hole.square())
  spaces = laid.openings.map(opening => opening.rect())
  others = plan.holes().filter(named => named.part != part).map(named => named.hole.square())
  prove every other in plan.holes() { other.part == part or others.has(other.hole.square()) }
  var found = blocks_between(squares, spaces + others, laid.hole_margin)
  if part is :fitting(id) and plan.fittings.get(id) is some(fitting) {
    found.append(blocks_between([fitting.rect()], spaces, 0))
  }

  found
}

type Search {
  plan: Plan,
  laid: Tiling,
  part: Part,
  origin: Point,
  holes: List<Hole>,
  blocks: List<Block>,
}
  claim @plan.place_of(@part) == @origin
  claim every hole in @holes { @plan.has_hole(@part, hole) }

// A search looks a whole tile each way, since the end of the wall or an opening may block one side.
// A hole there needs up to its margin first, just to get clear of it.
fn Search.reach(self, axis: Axis) -> Int {
  @laid.hole_margin + if axis is :sideways { @laid.even.pitch() } else { @laid.up.pitch() }
}

// This only minds the tiles' edges.
fn Search.nearest(self, from: Point, axis: Axis) -> Point? {
  require -20_000 <= from.x <= 20_000 and -20_000 <= from.y <= 20_000
  claim never panics
  claim if result is some(to) {
    @is_clear_at(to, axis) and (axis is :vertical or to.y == from.y)
  }

  for distance in 0..=@reach(axis) {
    for by in [-distance, distance] {
      place = if axis is :sideways {
        Point { ..from, x: from.x + by }
      } else {
        Point { ..from, y: from.y + by }
      }

      if @is_clear_at(place, axis) { return place }
    }
  }

  none
}

// The way out from beside an opening or a hole may be along either axis, so this takes the shortest
// of all.
fn Search.around_blocks(self) -> Point? {
  claim never panics
  claim if result is some(to) { @is_good(to) }

  levels: List<Int> = @blocks.flat_map(block => [block.bottom + 1, block.top]).sorted()
  var best: Point? = none, tried = Set<(List<Bool>, Int)>()
  for distance in 0..=@reach(:vertical) {
    invariant if best is some(to) { @is_good(to) }

    for up in [-distance, distance] {
      invariant if best is some(to) { @is_good(to) }

      start = Point { ..@origin, y: @origin.y + up }
      if not @is_clear_at(start, :vertical) or not tried.add(@outlook(start, levels)) { continue }
      in_the_way = @blocks.filter(block => block.is_level_with(up))
      for end in End.all {
        invariant if best is some(to) { @is_good(to) }

        place = @slide(start, end, in_the_way) else continue
        proof keeps_its_height(self, start, place)
        if best is some(other) and @distance_to(other) <= @distance_to(place) { continue }
        best = place
      }
    }

    if best is some(found) and @distance_to(found) <= distance { break }
  }

  best
}

// Returns the first clear place from `start` toward that end of the wall. A crowded wall has
// hundreds of heights to try, so this leaps over the places that can't be clear.
fn Search.slide(self, start: Point, end: End, in_the_way: [Block]) -> Point? {
  require start.x == @origin.x and @keeps_on_wall(start)
  claim never panics
  claim if result is some(to) {
    to.y == start.y
      and @is_clear_at(to, :sideways)
      and every block in in_the_way { not (block.left < to.x - start.x < block.right) }
  }

  var distance = 0
  while distance <= @reach(:sideways) {
    across = if end is :near { -distance } else { distance }
    place = Point { ..start, x: start.x + across }
    if not @keeps_on_wall(place) { return none }

    // A gap grows by no more than its hole moves.
    gaps = @holes.map(hole => flags.gap(@laid, moved(hole, @origin, place), :sideways))
    if gaps.min() is some(gap) and gap < @laid.hole_margin {
      distance += @laid.hole_margin - gap
    } else {
      block = in_the_way.first_where(it => it.left < across < it.right) else return place
      distance = if end is :near { -block.left } else { block.right }
    }
  }

  none
}

spec fn Search.is_good(self, place: Point) -> Bool {
  @is_clear_at(place, :vertical) and @is_clear_at(place, :sideways) and @is_unblocked(place)
}

proof fn keeps_its_height(search: Search, from: Point, to: Point) {
  require search.is_clear_at(from, :vertical)
    and search.is_clear_at(to, :sideways)
    and to.y == from.y
  claim search.is_clear_at(to, :vertical)
}

fn Search.distance_to(self, place: Point) -> Int {
  (place.x - @origin.x).abs() + (place.y - @origin.y).abs()
}

// Two heights have the same clear places along them if they put each hole in the same course, and
// no block begins or ends between them, as they do at `levels`. So only the nearer is searched.
fn Search.outlook(self, place: Point, levels: [Int]) -> (List<Bool>, Int) {
  require @keeps_on_wall(place)
  claim never panics

  courses = @holes.map(hole => @laid.course_at(moved(hole, @origin, place).y) == @laid.even)
  (courses, levels.partition_point(level => level <= place.y - @origin.y))
}

fn Search.is_unblocked(self, place: Point) -> Bool {
  require @keeps_on_wall(place)
  claim never panics
  claim result
    == every block in @blocks { not block.stops(place.x - @origin.x, place.y - @origin.y) }
  claim if result {
    every hole in @holes {
      every obstacle: Rect {
        not @blocks.has(Block(hole.square(), obstacle, @laid.hole_margin))
          or moved(hole, @origin, place).square().is_apart_from(obstacle, @laid.hole_margin)
      }
    }
  }

  not @blocks.any(block => block.stops(place.x - @origin.x, place.y - @origin.y))
}

spec fn placed(fitting: Fitting, at: Point) -> Rect {
  Fitting { ..fitting, x: at.x, y: at.y }.rect()
}

fn Search.keeps_on_wall(self, place: Point) -> Bool { @plan.nearest_place(@part, place) == place }

fn Search.is_clear_at(self, place: Point, axis: Axis) -> Bool {
  @keeps_on_wall(place)
    and @holes.all(hole => flags.gap(@laid, moved(hole, @origin, place), axis) >= @laid.hole_margin)
}

fn moved(hole: Hole, from: Point, to: Point) -> Hole {
  // The search and its claim both call this. A hole keeps its place on its part.
  claim result.x - to.x == hole.x - from.x and result.y - to.y == hole.y - from.y
  claim result.diameter == hole.diameter

  Hole { ..hole, x: hole.x + to.x - from.x, y: hole.y + to.y - from.y }
}
