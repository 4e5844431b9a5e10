// What someone is trying out on a wall. It's drawn and checked at once, before it's saved.
import form_state
import router
import widgets/toasts
import ../../share/fitting { Fitting }
import ../../share/flags { Axis }
import ../../share/grid { Grid }
import ../../share/opening { Opening }
import ../../share/pipe { Pipe }
import ../../share/plan { Area, Part, Plan, Point }
import ../../share/roles { Role }
import ../../share/shifts
import ../../src/walls { ShownWall }

pub table Panel | title: Str {
  grid          | "Grid"
  pipes         | "Pipes"
  fittings      | "Fittings"
  openings      | "Openings"
}

pub type Trial =
  | grid(Grid)
  | pipe(id: Text, pipe: Pipe)
  | fitting(id: Text, fitting: Fitting)
  | opening(id: Text, opening: Opening)

// Stands for the id of something that hasn't been added yet.
pub const new_id = "new"

// The id of whichever part's form is open.
pub const form_id = "part-form"

pub helper sketch(wall: ShownWall, role: Role) {
  var open_panel = own_panel(role)
  var open_part: Part? = none
  var trial: Trial? = none
  var shift_axis: Axis? = none
  var wanted_place: Point? = none
  var is_picked_up = false
  var awaited: List<Part> = []
  var area_when_opened: Area = wall.plan.area

  pub live panel = @open_panel
  pub live editing = @open_part

  // A new part starts in the middle of this. A form follows the value that it starts with, so the
  // wall's own area would change its fields whenever the wall was measured again.
  pub live first_area = @area_when_opened

  // The open form puts this in its fields, and then calls `move_to(none)`.
  pub live destination = @wanted_place

  // A form that's opened from the drawing leaves the focus alone, so that the page doesn't scroll.
  pub live wants_focus = not @is_picked_up

  pub live unshifted = if @trial is some(tried) and @previewed is none {
    with_trial(wall, tried)
  } else {
    wall.plan
  }

  // A preview is of one plan's suggestion. If it followed the next, it would hide the new flags.
  task end_preview {
    restart on wall.plan

    @shift_axis = none
  }

  pub live previewed = if @shift is some(by) and by != 0 { @shift_axis } else { none }

  live shift = if @shift_axis is some(axis) and wall.started_at is none {
    shifts.offer(wall.plan, axis)?.by
  } else {
    none
  }

  pub live plan = if @previewed is some(axis) and @shift is some(by) {
    shifts.applied(wall.plan, axis, by)
  } else {
    @unshifted
  }

  pub live flags = flags.of_plan(@plan)
  pub live is_unsaved = @plan != wall.plan

  // Whether closing the form would lose something. An entry that isn't valid is never drawn.
  pub live has_change = @unshifted != wall.plan or form_state.is_dirty(form_id)

  task guard_change {
    run while @has_change

    await router.ask_before_leaving("Leave without saving your change?")
  }

  // Closes the open form, unless that would lose a change.
  fn make_way() -> Bool {
    if @has_change {
      toasts.show("Save or cancel your other change first.")
      return false
    }

    clear()
    true
  }

  fn clear() {
    (@open_part, @trial, @shift_axis, @wanted_place) = (none, none, none, none)
  }

  // The answer that a part is waiting for will close its form, so nothing more may be put in that.
  fn is_free(part: Part) -> Bool {
    if not @awaited.has(part) { return true }
    toasts.show("Your last change to that is still being saved.")
    false
  }

  // Makes the request that saves or removes a part, and closes its form if that succeeds.
  pub fn send<E>(part: Part, request: fn() fails E) {
    @awaited.push(part)
    on_exit(() => if @awaited.find(part) is some(i) { _ = @awaited.remove(i) })
    await request()
    close(part)
  }

  pub fn show(chosen: Panel) {
    if chosen != @open_panel and make_way() { @open_panel = chosen }
  }

  pub fn open(part: Part) {
    if is_free(part) and make_way() {
      (@open_panel, @open_part, @is_picked_up) = (panel_of(part), part, false)
      @area_when_opened = wall.plan.area
    }
  }

  // Returns whether the part's form is now open.
  pub fn pick_up(part: Part) -> Bool {
    if not is_free(part) { return false }
    if @open_part == some(part) { return true }
    if not make_way() { return false }
    (@open_panel, @open_part, @is_picked_up) = (panel_of(part), part, true)
    true
  }

  // The tiles cover the wall, so they're only dragged while the grid's form is open.
  pub fn may_move(part: Part) -> Bool {
    match part {
      :grid => @open_part is some(:grid) and wall.started_at is none
      :pipe(_) => role.may(:plumb)
      :fitting(_) => role.may(:fit)
      :opening(_) => role.may(:manage) and wall.started_at is none
    }
  }

  // A drag may go on after Enter has sent the form.
  pub fn move_to(place: Point?) {
    @wanted_place = if @open_part is some(part) and @awaited.has(part) { none } else { place }
  }

  // By the time that an answer comes, another part's form may be open.
  pub fn close(part: Part) {
    if @open_part == some(part) { clear() }
  }

  // This ends a preview, unless it's just the grid's form taking up that preview's start.
  pub fn try_out(tried: Trial) {
    is_preview = @previewed is not none and tried is :grid(grid) and @plan.grid == grid
    @trial = tried
    if not is_preview { @shift_axis = none }
  }

  // The grid's form gets the start that's drawn, so that's the one that it saves.
  pub fn preview(axis: Axis?) {
    has_form = @open_part is some(:grid)
    if has_form and not is_free(:grid) { return }
    (@trial, @shift_axis) = (none, axis)
    if has_form { @wanted_place = @plan.place_of(:grid) }
  }
}

table own_panel(role: Role) -> Panel {
  :homeowner => :fittings
  :plumber   => :pipes
  :tiler     => :grid
}

table panel_of(part: Part) -> Panel {
  :grid       => :grid
  :pipe(_)    => :pipes
  :fitting(_) => :fittings
  :opening(_) => :openings
}

// A trial counts for nothing if its part has been removed meanwhile, or fixed by a start.
fn with_trial(wall: ShownWall, trial: Trial) -> Plan {
  var plan = copy wall.plan
  match trial {
    :grid(grid) => if wall.started_at is none { plan.grid = grid }
    :pipe(id, pipe) => if id == new_id or plan.pipes.has(id) { plan.pipes[id] = pipe }
    :fitting(id, fitting) => if id == new_id or plan.fittings.has(id) {
      plan.fittings[id] = fitting
    }
    :opening(id, opening) => if wall.started_at is none
        and (id == new_id or plan.openings.has(id)) {
      plan.openings[id] = opening
    }
  }

  plan
}
