// Compares the server with a plain model of one wall. The model follows NOTES.md, and shares no
// code with the server.
import calls { Edit, Seen }
import json
import server/scenarios { Reply, TestClient, kill }
import ../share/fitting { Fitting }
import ../share/grid { Grid }
import ../share/hole { Position }
import ../share/line { Length }
import ../share/opening { Opening }
import ../share/pipe { Pipe }
import ../share/plan { Area, Plan }
import ../share/roles { Role }
import ../share/testing/samples { cold_feed, shelf, square }
import ./fittings
import ./grids
import ./history
import ./openings
import ./pipes
import ./testing/job { Job, add_fitting, add_opening, add_pipe, tiled_job }
import ./testing/scene { play }
import ./walls { Measurements, ShownWall }

with scenarios

// The middle outlet and shelf just fit the middle wall, and the high ones are a millimeter too far.
// The same goes for the high window, which they touch or overlap.
table Choice | width: Length | pipe_x: Position | shelf_x: Position | window_x: Position {
  low        | 1_000         | 320              | 0                 | 330
  middle     | 1_460         | 1_450            | 960               | 860
  high       | 1_800         | 1_451            | 961               | 1_460
}

type Act =
  | resize(Choice)
  | add_shelf(Choice)
  | move_shelf(Choice)
  | remove_shelf
  | add_outlet(Choice)
  | move_outlet(Choice)
  | remove_outlet
  | add_window(Choice)
  | move_window(Choice)
  | remove_window
  | set_grid(Choice)
  | mark_started

table Act.owner(self) -> Role {
  :add_outlet(_) or :move_outlet(_) or :remove_outlet => :plumber
  :set_grid(_) or :mark_started => :tiler
  else                          => :homeowner
}

// An old screen shows the wall as it was before its latest change.
type Step = own(Act) | from_old_screen(Act) | by(Role, Act) | restart

data Model { plan: Plan, is_started: Bool = false }

// A move or a removal is of the newest outlet, fitting or window on the screen.
fn newest<T: Copy>(parts: Map<Text, T>, usual: T) -> (Text, T) {
  id = parts.keys().last() else return ("missing", usual)
  (id, parts[id])
}

fn send(job: Job, person: TestClient, act: Act, screen: ShownWall) -> Reply {
  (pipe_id, pipe) = newest(screen.plan.pipes, cold_feed)
  (shelf_id, fitting) = newest(screen.plan.fittings, shelf)
  (window_id, window) = newest(screen.plan.openings, window_at(:low))
  measured = Measurements { name: screen.name, area: screen.plan.area }
  match act {
    :resize(to) => {
      resized = Measurements { ..measured, area: Area { ..measured.area, width: to.width } }
      person.post_call(Server.walls.measure(job.wall, Edit.of(measured, resized)))
    }
    :add_shelf(at) => person.post_call(Server.fittings.add(job.wall, shelf_at(at)))
    :move_shelf(to) =>
      person.post_call(Server.fittings.change(job.wall, shelf_id, Edit.of(fitting, shelf_at(to))))
    :remove_shelf => person.post_call(Server.fittings.remove(job.wall, shelf_id, Seen.of(fitting)))
    :add_outlet(at) => person.post_call(Server.pipes.add(job.wall, outlet_at(at)))
    :move_outlet(to) =>
      person.post_call(Server.pipes.change(job.wall, pipe_id, Edit.of(pipe, outlet_at(to))))
    :remove_outlet => person.post_call(Server.pipes.remove(job.wall, pipe_id, Seen.of(pipe)))
    :add_window(at) => person.post_call(Server.openings.add(job.wall, window_at(at)))
    :move_window(to) =>
      person.post_call(Server.openings.change(job.wall, window_id, Edit.of(window, window_at(to))))
    :remove_window => person.post_call(Server.openings.remove(job.wall, window_id, Seen.of(window)))
    :set_grid(to) =>
      person.post_call(Server.grids.set(job.wall, Edit.of(screen.plan.grid, some(grid_at(to)))))
    :mark_started => person.post_call(Server.grids.mark_started(Seen.of(screen)))
  }
}

fn shelf_at(at: Choice) -> Fitting { Fitting { ..shelf, x: at.shelf_x } }
fn outlet_at(at: Choice) -> Pipe { Pipe { ..cold_feed, x: at.pipe_x } }
fn grid_at(at: Choice) -> Grid { Grid { ..square, start_x: at.shelf_x } }

// It's as high as the outlets and the shelves, so only their places along the wall matter.
fn window_at(at: Choice) -> Opening {
  Opening { kind: :window, x: at.window_x, y: 400, width: 100, height: 500 }
}

// Returns none if the act should be refused. `new_id` is for whatever it adds.
fn Model.after(self, act: Act, screen: Plan, new_id: Str) -> Model? {
  (pipe_id, pipe) = newest(screen.pipes, cold_feed)
  (shelf_id, fitting) = newest(screen.fittings, shelf)
  (window_id, window) = newest(screen.openings, window_at(:low))
  is_allowed = match act {
    :resize(to) => screen.area == @plan.area and (not @is_started or to.width == @plan.area.width)
    :add_shelf(_) | :add_outlet(_) => true
    :move_shelf(_) | :remove_shelf => @plan.fittings.get(shelf_id) == fitting
    :move_outlet(_) | :remove_outlet => @plan.pipes.get(pipe_id) == pipe
    :add_window(_) => not @is_started
    :move_window(_) | :remove_window => @plan.openings.get(window_id) == window and not @is_started
    :set_grid(_) => screen.grid == @plan.grid and not @is_started
    :mark_started => screen == @plan and not @is_started
  }

  var plan = copy @plan
  match act {
    :resize(to) => plan.area.width = to.width
    :add_shelf(at) => plan.fittings[new_id] = shelf_at(at)
    :move_shelf(to) => plan.fittings[shelf_id] = shelf_at(to)
    :remove_shelf => _ = plan.fittings.swap_remove(shelf_id)
    :add_outlet(at) => plan.pipes[new_id] = outlet_at(at)
    :move_outlet(to) => plan.pipes[pipe_id] = outlet_at(to)
    :remove_outlet => _ = plan.pipes.swap_remove(pipe_id)
    :add_window(at) => plan.openings[new_id] = window_at(at)
    :move_window(to) => plan.openings[window_id] = window_at(to)
    :remove_window => _ = plan.openings.swap_remove(window_id)
    :set_grid(to) => plan.grid = grid_at(to)
    :mark_started => {}
  }

  all_fit = plan.pipes.all((_, it) => it.x + 10 <= plan.area.width)
    and plan.fittings.all((_, it) => it.x + 500 <= plan.area.width)

  windows_have_room = plan.openings.all((_, hole) => {
    hole.x + 100 <= plan.area.width
      and plan.pipes.all((_, it) => it.x + 10 <= hole.x or hole.x + 100 <= it.x - 10)
      and plan.fittings.all((_, it) => it.x + 500 <= hole.x or hole.x + 100 <= it.x)
      and plan.openings.count((_, it) => it.x == hole.x) == 1
  })

  if not (is_allowed and all_fit and windows_have_room) { return none }
  Model { plan, is_started: @is_started or act is :mark_started }
}

// With eleven steps, the history fits on two pages.
test "the server accepts, refuses, saves and records just as a plain model does" (
  steps: [Step; 11],
) {
  set_time_limit(5m)
  play(() => {
    job = tiled_job()
    _ = (add_pipe(job), add_fitting(job), add_opening(job, window_at(:middle)))
    var model = Model { plan: job.saved().plan }, old_screen = job.saved()
    var authors: List<Role> = [:homeowner, :tiler, :plumber, :homeowner, :homeowner]
    for step in steps {
      current = job.saved()
      (role, act, screen) = match step {
        :own(it) => (it.owner(), it, current)
        :from_old_screen(it) => (it.owner(), it, old_screen)
        :by(who, it) => (who, it, current)
        :restart => {
          kill()
          scenarios.start([])
          continue
        }
      }

      reply = send(job, job.person(role), act, screen)
      expected = model.after(act, screen.plan, json.try_decode<Text>(reply.body) else "")
      if role != act.owner() {
        expect reply.status() == 403
      } else if expected is some(next) {
        expect reply.status() == 200
        if next != model {
          authors.push(role)
          (model, old_screen) = (next, current)
        }
      } else {
        expect reply.status() is 400 | 404 | 409
      }

      saved = job.saved()
      expect Model { plan: saved.plan, is_started: saved.started_at is not none } == model
    }

    page = job.pat.send(Server.history.of_wall(job.wall, none))
    var entries = page.entries
    if page.older is some(older) {
      entries.append(job.pat.send(Server.history.of_wall(job.wall, older)).entries)
    }

    expect entries.map(entry => entry.role) == authors.reversed()
  })
}
