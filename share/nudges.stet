// A small move of one outlet or fitting that clears its flags. It's the only cure once a wall has
// been started.
import ./flags { Axis }
import ./hole { Hole }
import ./plan { Part, Plan, Point }
import ./tiling { Tiling }

// Returns where to put the part. The height is settled first, since in a brick pattern that decides
// where the joints are.
pub fn clear_place(plan: Plan, part: Part) -> Point? {
  claim never panics

  // Each of its holes then has its margin, both ways.
  claim if result is some(to) {
    plan.tiling() is some(tiles)
      and plan.place_of(part) is some(from)
      and every named in plan.holes() {
        named.part != part or every axis: Axis {
          flags.has_room(tiles, moved(named.hole, from, to), axis, tiles.hole_margin)
        }
      }
  }

  laid = try plan.tiling()
  origin = try plan.place_of(part)
  holes = plan.holes().filter(named => named.part == part).map(named => named.hole)
  search = Search { plan, laid, part, origin, holes }
  search.nearest(try search.nearest(origin, :vertical), :sideways)
}

data Search { plan: Plan, laid: Tiling, part: Part, origin: Point, holes: List<Hole> }

// This looks a whole tile each way, since the end of the wall may block one side. A hole at that
// end needs up to its margin first, just to get clear of it.
fn Search.nearest(self, from: Point, axis: Axis) -> Point? {
  claim if result is some(to) {
    @is_clear_at(to, axis) and (axis is :vertical or to.y == from.y)
  }

  pitch = if axis is :sideways { @laid.even.pitch() } else { @laid.up.pitch() }
  for distance in 0..=pitch + @laid.hole_margin {
    for by in [-distance, distance] {
      place = if axis is :sideways {
        Point { ..from, x: from.x + by }
      } else {
        Point { ..from, y: from.y + by }
      }

      if @is_clear_at(place, axis) { return place }
    }
  }

  none
}

fn Search.is_clear_at(self, place: Point, axis: Axis) -> Bool {
  @plan.nearest_place(@part, place) == place
    and @holes.all(hole => flags.gap(@laid, moved(hole, @origin, place), axis) >= @laid.hole_margin)
}

fn moved(hole: Hole, from: Point, to: Point) -> Hole {
  // The search and its claim both call this. A hole keeps its place on its part.
  claim result.x - to.x == hole.x - from.x and result.y - to.y == hole.y - from.y
  claim result.diameter == hole.diameter

  Hole { ..hole, x: hole.x + to.x - from.x, y: hole.y + to.y - from.y }
}
