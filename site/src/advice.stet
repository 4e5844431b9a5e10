// The ways to clear a wall's flags: a shift of its grid, or a nudge of one outlet or fitting.
import calls
import icons { Icon }
import ../../share/axis { Axis }
import ../../share/flags
import ../../share/moves
import ../../share/nudges
import ../../share/plan { Part, Plan }
import ../../share/shifts { Shift }
import ../../src/walls { ShownWall }
import ./sketch { sketch }

// Anyone can preview a shift, and the tiler can take it.
pub view Advice(wall: ShownWall, axis: Axis, may_shift: Bool, sketch: sketch) {
  live plan = sketch.unshifted
  live offer = shifts.offer(@plan, axis)

  if @offer?.is_next_best != false {
    <p class="advice">
      "No {axis.name} shift clears all the flags on {edges(axis)}. "
      if @plan.holes().is_empty() {
        "Try another size of tile."
      } else {
        "Try moving a hole, or another size of tile."
      }
    </p>
  }
  if @offer is some(offer) and offer.by != 0 {
    by = offer.by
    <div class="advice stack">
      <p class="suggestion">
        <Icon name={if axis is :sideways { icons.move_horizontal } else { icons.move_vertical }}/>
        <span>
          <strong>
            if offer.is_next_best { "The next best is" } else { "Shift the grid" }
            " {moves.describe(axis, by)}."
          </strong>
          " {outcome(@plan, axis, by)}"
        </span>
      </p>
      // While something else is being tried out, this shift isn't the saved wall's.
      if not sketch.has_change or sketch.preview.axis is not none {
        <ShiftButtons wall={wall} axis={axis} by={by} may_shift={may_shift} sketch={sketch}/>
      }
    </div>
  }
}

table edges(axis: Axis) -> Str {
  :sideways => "left and right edges"
  :vertical => "top and bottom edges"
}

fn outcome(plan: Plan, axis: Axis, by: Shift) -> Text {
  left = flags.of_plan(shifts.applied(plan, axis, by))
  if left.is_empty() { return "That clears every flag." }
  own = left.count(flag => flag.axis() == axis)
  others = (left.size - own).with_noun("other", "others")
  if own == 0 {
    return "That clears all the flags on {edges(axis)}, and leaves {others}."
  }

  if own == left.size { return "That leaves {own.with_noun("flag", "flags")}." }
  "That leaves {own.with_noun("flag", "flags")} on {edges(axis)}, and {others}."
}

view ShiftButtons(wall: ShownWall, axis: Axis, by: Shift, may_shift: Bool, sketch: sketch) {
  live decision = calls.deciding_on(wall)
  live is_previewed = sketch.preview.axis == some(axis)

  <div class="row">
    if may_shift {
      <button
        class="small primary"
        on.click={await sketch.preview.take_shift(@decision.seen, axis)}
      >
        "Shift {moves.describe(axis, by)}"
      </button>
    }
    <button
      class="small"
      aria-label="Preview the {axis.name} shift"
      aria-pressed={@is_previewed}
      on.click={sketch.preview.show(if @is_previewed { none } else { some(axis) })}
    >
      <Icon name={icons.eye}/>
      "Preview"
    </button>
  </div>
}

// A nudge is for the grid where it is, so none is offered while a shift is previewed.
pub view Nudge(part: Part, sketch: sketch) {
  live place = nudges.clear_place(sketch.plan, part)

  if sketch.preview.axis is none
      and @place is some(to)
      and sketch.plan.place_of(part) is some(from) {
    <small class="nudge muted">
      "Moving {if part is :pipe(_) { "it" } else { "the fitting" }} {moves.describe_between(from, to)} would clear it. "
      if sketch.may_move(part) {
        <button
          class="link"
          aria-label="Try it {moves.describe_between(from, to)}"
          on.click={if sketch.pick_up(part) { sketch.move_to(to) }}
        >
          "Try it"
        </button>
      }
    </small>
  }
}
