// What's in a part's form, and the plan that it would make.
import ../../share/fitting { Fitting }
import ../../share/grid { Grid }
import ../../share/opening { Opening }
import ../../share/pipe { Pipe }
import ../../share/plan { Plan }
import ../../src/walls { ShownWall }

pub type Trial =
  | grid(Grid)
  | pipe(id: Text, pipe: Pipe)
  | fitting(id: Text, fitting: Fitting)
  | opening(id: Text, opening: Opening)

// Stands for the id of something that hasn't been added yet.
pub const new_id = "new"

// A trial counts for nothing if its part has been removed meanwhile, or fixed by a start.
pub fn Trial.on_wall(self, wall: ShownWall) -> Plan {
  var plan = copy wall.plan
  match self {
    :grid(grid) => if wall.started_at is none { plan.grid = grid }
    :pipe(id, pipe) => if id == new_id or plan.pipes.has(id) { plan.pipes[id] = pipe }
    :fitting(id, fitting) => if id == new_id or plan.fittings.has(id) {
      plan.fittings[id] = fitting
    }
    :opening(id, opening) => if wall.started_at is none
        and (id == new_id or plan.openings.has(id)) {
      plan.openings[id] = opening
    }
  }

  plan
}
