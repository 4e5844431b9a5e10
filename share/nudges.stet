// A small move of one outlet or fitting that clears its flags. It's the only cure once a wall has
// been started.
import ./fitting { Fitting }
import ./flags { Axis }
import ./hole { Hole }
import ./plan { Part, Plan, Point }
import ./rect { Rect }
import ./tiling { Tiling }

// Returns where to put the part. The height is settled first, since in a brick pattern that decides
// where the joints are.
pub fn clear_place(plan: Plan, part: Part) -> Point? {
  claim never panics

  // Each of its holes then has its margin, both ways.
  claim if result is some(to) {
    plan.tiling() is some(tiles)
      and plan.place_of(part) is some(from)
      and every named in plan.holes() {
        named.part != part or every axis: Axis {
          flags.has_room(tiles, moved(named.hole, from, to), axis, tiles.hole_margin)
        }
      }
  }

  // Its holes have their margin from each opening too, and no part of a fitting is in one.
  claim if result is some(to)
      and plan.tiling() is some(tiles)
      and plan.place_of(part) is some(from) {
    every named in plan.holes() {
      named.part != part or flags.is_clear_of_openings(tiles, moved(named.hole, from, to))
    }
  }

  claim if result is some(to) and part is :fitting(id) and plan.fittings.get(id) is some(fitting) {
    every _, opening in plan.openings { placed(fitting, to).is_apart_from(opening.rect(), 0) }
  }

  // None of its holes is left too near another part's.
  claim if result is some(to) and plan.grid is some(grid) and plan.place_of(part) is some(from) {
    every own in plan.holes() {
      every other in plan.holes() {
        own.part != part
          or other.part == part
          or moved(own.hole, from, to).square().is_apart_from(other.hole.square(), grid.hole_margin)
      }
    }
  }

  laid = try plan.tiling()
  origin = try plan.place_of(part)
  holes = plan.holes().filter(named => named.part == part).map(named => named.hole)
  search = Search { plan, laid, part, origin, holes }
  usual = try search.nearest(try search.nearest(origin, :vertical), :sideways)
  if search.avoids_openings(usual) { usual } else { search.around_openings() }
}

type Search { plan: Plan, laid: Tiling, part: Part, origin: Point, holes: List<Hole> }
  claim @plan.place_of(@part) == @origin
  claim every hole in @holes { @plan.has_hole(@part, hole) }

// A search looks a whole tile each way, since the end of the wall or an opening may block one side.
// A hole there needs up to its margin first, just to get clear of it.
fn Search.reach(self, axis: Axis) -> Int {
  @laid.hole_margin + if axis is :sideways { @laid.even.pitch() } else { @laid.up.pitch() }
}

fn Search.nearest(self, from: Point, axis: Axis, minds_openings: Bool = false) -> Point? {
  require -20_000 <= from.x <= 20_000 and -20_000 <= from.y <= 20_000
  claim never panics
  claim if result is some(to) {
    @is_clear_at(to, axis)
      and (axis is :vertical or to.y == from.y)
      and (not minds_openings or @avoids_openings(to))
  }

  for distance in 0..=@reach(axis) {
    for by in [-distance, distance] {
      place = if axis is :sideways {
        Point { ..from, x: from.x + by }
      } else {
        Point { ..from, y: from.y + by }
      }

      if @is_clear_at(place, axis) and (not minds_openings or @avoids_openings(place)) {
        return place
      }
    }
  }

  none
}

// The way out from beside an opening may be along either axis, so this takes the shortest of all.
fn Search.around_openings(self) -> Point? {
  claim never panics
  claim if result is some(to) { @is_good(to) }

  var best: Point? = none, tried = Set<List<Bool>>()
  for distance in 0..=@reach(:vertical) {
    invariant if best is some(to) { @is_good(to) }

    for by in [-distance, distance] {
      invariant if best is some(to) { @is_good(to) }

      start = Point { ..@origin, y: @origin.y + by }
      if not @is_clear_at(start, :vertical) or not tried.add(@outlook(start)) { continue }
      place = @nearest(start, :sideways, minds_openings: true) else continue
      proof keeps_its_height(self, start, place)
      if best is some(other) and @distance_to(other) <= @distance_to(place) { continue }
      best = place
    }

    if best is some(found) and @distance_to(found) <= distance { break }
  }

  best
}

spec fn Search.is_good(self, place: Point) -> Bool {
  @is_clear_at(place, :vertical) and @is_clear_at(place, :sideways) and @avoids_openings(place)
}

proof fn keeps_its_height(search: Search, from: Point, to: Point) {
  require search.is_clear_at(from, :vertical)
    and search.is_clear_at(to, :sideways)
    and to.y == from.y
  claim search.is_clear_at(to, :vertical)
}

fn Search.distance_to(self, place: Point) -> Int {
  (place.x - @origin.x).abs() + (place.y - @origin.y).abs()
}

// Two heights have the same clear places along them if they put each hole in the same course, and
// have the same openings in the way. So only the nearer is searched.
fn Search.outlook(self, place: Point) -> List<Bool> {
  require @keeps_on_wall(place)
  claim never panics

  courses = @holes.map(hole => @laid.course_at(moved(hole, @origin, place).y) == @laid.even)
  courses + @outlines(place).flat_map(((outline, margin)) => {
    @laid.openings.map(opening => outline.gap_up_to(opening.rect()) < margin)
  })
}

fn Search.avoids_openings(self, place: Point) -> Bool {
  require @keeps_on_wall(place)
  claim never panics
  claim if result {
    every hole in @holes {
      flags.is_clear_of_openings(@laid, moved(hole, @origin, place))
    }
  }

  claim if result and @part is :fitting(id) and @plan.fittings.get(id) is some(fitting) {
    every opening in @laid.openings { placed(fitting, place).is_apart_from(opening.rect(), 0) }
  }

  @outlines(place).all(((outline, margin)) => {
    @laid.openings.all(opening => outline.gap_to(opening.rect()) >= margin)
  })
}

// What has to be kept from the openings, and how far.
fn Search.outlines(self, place: Point) -> List<(Rect, Int)> {
  require @keeps_on_wall(place)

  var found = @holes.map(hole => (moved(hole, @origin, place).square(), Int(@laid.hole_margin)))
  if @part is :fitting(id) and @plan.fittings.get(id) is some(fitting) {
    found.push((placed(fitting, place), 0))
  }

  found
}

fn placed(fitting: Fitting, at: Point) -> Rect { Fitting { ..fitting, x: at.x, y: at.y }.rect() }

fn Search.keeps_on_wall(self, place: Point) -> Bool { @plan.nearest_place(@part, place) == place }

fn Search.is_clear_at(self, place: Point, axis: Axis) -> Bool {
  @keeps_on_wall(place)
    and @holes.all(hole => flags.gap(@laid, moved(hole, @origin, place), axis) >= @laid.hole_margin)
}

fn moved(hole: Hole, from: Point, to: Point) -> Hole {
  // The search and its claim both call this. A hole keeps its place on its part.
  claim result.x - to.x == hole.x - from.x and result.y - to.y == hole.y - from.y
  claim result.diameter == hole.diameter

  Hole { ..hole, x: hole.x + to.x - from.x, y: hole.y + to.y - from.y }
}
