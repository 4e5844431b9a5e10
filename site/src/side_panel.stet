// What's beside the drawing: one panel's list of parts, or one part's form.
import ../../share/plan { Area, Part, Point }
import ../../share/roles { Role }
import ./trial { Trial }

pub table Panel | title: Str {
  grid          | "Grid"
  pipes         | "Pipes"
  fittings      | "Fittings"
  openings      | "Openings"
}

// A place that a drag, a nudge or a preview has given a part. Moves are numbered, so that one to
// the same place again still replaces what's been typed since.
pub data Move { number: Int, to: Point }

pub data OpenForm {
  part: Part,

  // A new part starts in the middle of this. A form follows the value that it starts with, so the
  // wall's own area would change its fields whenever the wall was measured again.
  first_area: Area,

  // A form that's opened from the drawing leaves the focus alone, so that the page doesn't scroll.
  wants_focus: Bool,

  trial: Trial? = none,  // its last valid entries
  last_move: Move? = none,
}

type Showing = list(Panel) | form(OpenForm)

pub helper side_panel(role: Role) {
  var showing = Showing.list(own_panel(role))

  pub live panel = match @showing {
    :list(listed) => listed
    :form(open) => panel_of(open.part)
  }

  pub live form: OpenForm? = if @showing is :form(open) { open } else { none }
  pub live editing = @form?.part
  pub live trial = @form?.trial

  pub fn show_list(chosen: Panel) { @showing = :list(chosen) }

  pub fn show_form(open: OpenForm) { @showing = :form(open) }

  pub fn set_trial(tried: Trial?) {
    if edit @showing is :form(open) { open.trial = tried }
  }

  pub fn move_to(to: Point) {
    if edit @showing is :form(open) {
      open.last_move = Move { number: (open.last_move?.number else 0) + 1, to }
    }
  }
}

table own_panel(role: Role) -> Panel {
  :homeowner => :fittings
  :plumber   => :pipes
  :tiler     => :grid
}

table panel_of(part: Part) -> Panel {
  :grid       => :grid
  :pipe(_)    => :pipes
  :fitting(_) => :fittings
  :opening(_) => :openings
}
