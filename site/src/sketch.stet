// What someone is trying out on a wall. It's drawn and checked at once, before it's saved.
import form_state
import router
import runs
import widgets/toasts
import ../../share/flags
import ../../share/plan { Part, Point }
import ../../share/roles { Role }
import ../../src/walls { ShownWall }
import ./awaited_parts { awaited_parts }
import ./shift_preview { shift_preview }
import ./side_panel { OpenForm, Panel, side_panel }
import ./trial { Trial }

// The id of whichever part's form is open.
pub const form_id = "part-form"

pub helper sketch(wall: ShownWall, role: Role) {
  live side = side_panel(role)
  live awaited = awaited_parts()
  pub live preview = shift_preview(wall, @side, @awaited)

  pub live panel = @side.panel
  pub live form = @side.form
  pub live editing = @side.editing
  pub live wants_focus = @form?.wants_focus == true

  // ## What's drawn
  // That's a previewed shift, or else the open form's trial, or else the saved wall.

  pub live plan = @preview.plan else @unshifted

  pub live unshifted = if @side.trial is some(tried) and @preview.axis is none {
    tried.on_wall(wall)
  } else {
    wall.plan
  }

  pub live flags = flags.of_plan(@plan)
  pub live is_unsaved = @plan != wall.plan

  // ## Opening and closing forms
  // Each of these ends a preview.

  // Whether closing the form would lose something. An entry that isn't valid is never drawn.
  pub live has_change = @unshifted != wall.plan or form_state.is_dirty(form_id)

  task guard_change {
    run while @has_change

    await router.ask_before_leaving("Leave without saving your change?")
  }

  // Returns false, and tells the person, if the open form has a change that would be lost.
  fn make_way() -> Bool {
    if @has_change {
      toasts.show("Save or cancel your other change first.")
      return false
    }

    @preview.end()
    true
  }

  pub fn show(chosen: Panel) {
    if chosen != @panel and make_way() { @side.show_list(chosen) }
  }

  pub fn open(part: Part) {
    if @awaited.check_free(part) and make_way() {
      @side.show_form(OpenForm { part, first_area: wall.plan.area, wants_focus: true })
    }
  }

  // Returns whether the part's form is now open.
  pub fn pick_up(part: Part) -> Bool {
    if not @awaited.check_free(part) { return false }
    if @editing == some(part) { return true }
    if not make_way() { return false }
    @side.show_form(OpenForm { part, first_area: wall.plan.area, wants_focus: false })
    true
  }

  // By the time that an answer comes, another part's form may be open.
  pub fn close(part: Part) {
    if @editing != some(part) { return }
    @preview.end()
    @side.show_list(@panel)
  }

  // `part_requests` keeps the result until its answer has come.
  pub fn hold(part: Part) -> runs.OnExit { @awaited.hold(part) }

  // ## Filling in the open form

  pub fn try_out(tried: Trial) {
    @preview.give_way_to(tried)
    @side.set_trial(tried)
  }

  // The tiles cover the wall, so they're only dragged while the grid's form is open.
  pub fn may_move(part: Part) -> Bool {
    match part {
      :grid => @editing is some(:grid) and wall.started_at is none
      :pipe(_) => role.may(:plumb)
      :fitting(_) => role.may(:fit)
      :opening(_) => role.may(:manage) and wall.started_at is none
    }
  }

  // A drag may go on after Enter has sent the form.
  pub fn move_to(place: Point) {
    if @editing is some(part) and not @awaited.has(part) { @side.move_to(place) }
  }
}
