// What someone is trying out on a wall. It's drawn and checked at once, before it's saved.
import ../../share/grid { Grid }
import ../../share/plan { Plan }

// Something on a wall that has an editor.
pub type Part = grid

pub type Trial = grid(Grid)

pub helper sketch(saved: Plan) {
  var open_part: Part? = none
  var trial: Trial? = none

  pub live editing = @open_part
  pub live plan = if @trial is some(tried) { with_trial(saved, tried) } else { saved }
  pub live is_unsaved = @plan != saved

  pub fn open(part: Part) {
    if @open_part != some(part) { (@open_part, @trial) = (part, none) }
  }

  pub fn close() { (@open_part, @trial) = (none, none) }

  pub fn try_out(tried: Trial?) { @trial = tried }
}

fn with_trial(saved: Plan, trial: Trial) -> Plan {
  var plan = copy saved
  match trial {
    :grid(grid) => plan.grid = grid
  }

  plan
}
