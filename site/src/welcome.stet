// What a visitor sees: a small wall to try the idea on, and the form to sign in.
import ../../share/fitting { Fitting }
import ../../share/grid { Grid }
import ../../share/moves
import ../../share/pipe { Pipe }
import ../../share/plan { Area, Plan }
import ../../share/shifts
import ./drawing { Thumbnail }
import ./flag_list { FlagBadge }
import ./sign_in { SignInForm }

pub view Welcome() {
  <main class="welcome">
    <div class="stack">
      <h1>"Where the Tiles Fall"</h1>
      <p class="muted">
        "The plumber's pipes, your fittings and the tiler's grid on one drawing, so that you see the slivers and awkward holes before anything is cut."
      </p>
      <Example/>
    </div>
    <SignInForm/>
  </main>
}

view Example() {
  var is_shifted = false
  live by = shifts.suggested(example, :sideways) else 0
  live plan = if @is_shifted { shifts.applied(example, :sideways, @by) } else { example }

  <div class="example stack">
    <Thumbnail plan={@plan}/>
    <div class="row">
      <FlagBadge plan={@plan}/>
      <button class="small end" on.click={@is_shifted = not @is_shifted}>
        if @is_shifted { "Put it back" } else { "Shift the grid {moves.describe(:sideways, @by)}" }
      </button>
    </div>
  </div>
}

const example = example_plan()

fn example_plan() -> Plan {
  grid = Grid { tile_width: 300, tile_height: 150, joint: 3 }
  var plan = Plan { area: Area { width: 1_850, height: 1_221 }, grid }
  plan.pipes["hot"] = Pipe { kind: :hot, x: 910, y: 230, diameter: 25 }
  plan.pipes["cold"] = Pipe { kind: :cold, x: 1_060, y: 230, diameter: 25 }
  plan.fittings["mirror"] = Fitting {
    kind: :mirror,
    x: 735,
    y: 500,
    width: 500,
    height: 520,
    screws: :four,
  }

  plan
}
