// Previewing the shift that's offered for the saved wall, and taking it.
//
// All that's special about a preview under the grid's form is here. That form always has the start
// that's drawn, so that's the one that it saves.
import calls { Seen }
import ../../share/axis { Axis }
import ../../share/plan { Plan }
import ../../share/shifts
import ../../src/grids
import ../../src/walls { ShownWall }
import ./awaited_parts { awaited_parts }
import ./side_panel { side_panel }
import ./trial { Trial }

pub helper shift_preview(wall: ShownWall, side: side_panel, awaited: awaited_parts) {
  var asked: Axis? = none

  // The wall with the shift, while one is previewed.
  pub live plan: Plan? = if @asked is some(along)
      and wall.started_at is none
      and shifts.offer(wall.plan, along) is some(offer)
      and offer.by != 0 {
    shifts.applied(wall.plan, along, offer.by)
  } else {
    none
  }

  pub live axis = if @plan is none { none } else { @asked }
  live has_grid_form = side.editing is some(:grid)

  // A preview is of one plan's suggestion. If it followed the next, it would hide the new flags.
  task end_with_plan {
    restart on wall.plan

    end()
  }

  // Whatever is in the grid's form stays there.
  pub fn end() { @asked = none }

  // With none, this puts the saved start back.
  pub fn show(along: Axis?) {
    if @has_grid_form and not awaited.check_free(:grid) { return }
    side.set_trial(none)
    @asked = along
    if @has_grid_form and (@plan else wall.plan).place_of(:grid) is some(start) {
      side.move_to(start)
    }
  }

  // A new trial ends a preview, unless it's just the grid's form taking up that preview's start.
  pub fn give_way_to(tried: Trial) {
    if not (tried is :grid(grid) and @plan?.grid == grid) { end() }
  }

  pub fn take_shift(seen: Seen<ShownWall>, along: Axis) {
    // The grid's form would take a preview's start for an edit, and the shift for someone else's.
    if @has_grid_form { show(none) }
    await Server.grids.take_suggestion(seen, along)
  }
}
