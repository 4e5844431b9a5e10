// What holds for every part's form: nothing drops or changes work that isn't saved.
import test_tabs { BrowserTab, css }
import server/scenarios { becomes_true, wait }
import ../share/fitting { Fitting }
import ../share/line { Length }
import ../share/opening { Opening }
import ../share/pipe { Pipe }
import ../share/plan { Area }
import ../share/roles { Role }
import ../share/testing/samples { cold_feed, shelf }
import ./testing/job { Job, add_fitting, add_opening, add_pipe, flagged_job, new_job, tiled_job }
import ./testing/page { Delay, entries, press_any }
import ./testing/scene { play }

with scenarios

// `exports` is the server's module for it. `to_add` and `to_edit` are the buttons that open it.
table Form | role: Role | exports: Str | panel: Str | to_add: Str      | to_edit: Str {
  grid     | :tiler     | "grids"      | "Grid"     | "Set the grid"   | "Change the grid"
  outlet   | :plumber   | "pipes"      | "Pipes"    | "Add an outlet"  | "Edit Cold water"
  fitting  | :homeowner | "fittings"   | "Fittings" | "Add a fitting"  | "Edit Shelf"
  opening  | :homeowner | "openings"   | "Openings" | "Add an opening" | "Edit Window"
}

// Two fields that its person might type in. The first says where the part is.
table Form.fields(self) -> (Str, Str) {
  :grid                => ("Start from left", "Joint")
  :outlet              => ("Center from floor", "Center from left")
  :fitting or :opening => ("Gap to floor", "Width")
}

// A label alone could also be a column's heading.
fn Form.each_field(self) -> Text { css("input[aria-label='{each(@fields().0, @fields().1)}']") }

fn Form.opener(self, is_new: Bool) -> Str {
  if is_new { @to_add } else { @to_edit }
}

fn Form.open(self, job: Job, is_new: Bool = false) -> BrowserTab {
  tab = job.open_as(job.person(@role))
  tab.click(@panel)
  tab.click(@opener(is_new))
  tab
}

fn each_form() -> Form { Form.all[each(0..Form.all.size)] }

// Each form has a part to edit. Each person has another part that's flagged, and so a button that
// would pick that up.
fn job_to_edit() -> Job {
  job = tiled_job()
  _ = (add_pipe(job, Pipe { ..cold_feed, kind: :hot, x: 320 }), add_pipe(job))
  _ = (add_fitting(job), add_fitting(job, Fitting { ..shelf, kind: :rail, x: 880 }))
  _ = add_opening(job, Opening { kind: :window, x: 1_300, y: 100, width: 100, height: 100 })
  job
}

fn one_more(entry: Str) -> Text { "{(entry.to_int() else panic("it's a number")) + 1}" }

test "nothing outside a form drops its change, or starts the wall without it" with test_tabs {
  set_time_limit(5m)
  play(() => {
    (job, form) = (job_to_edit(), each_form())
    (tab, field, before) = (form.open(job), form.each_field(), job.saved())

    // The first of these is valid, and the second isn't.
    entry: Text = each(one_more(tab.value(field)), "{tab.value(field)}.5")
    tab.type(field, entry)

    for kind in ["[role=tab]", ".flags button", ".advice button", "header button", "nav a"] {
      for text in tab.texts(css(kind)) {
        tab.click(css(kind, text: text))
        expect not tab.is_visible("Start tiling")
        if tab.count(css("dialog[open]")) > 0 { tab.press("escape") }
        wait(1s)
        expect tab.count(css(".panels form")) == 1
        expect tab.value(field) == entry
      }
    }

    expect job.saved() == before
  })
}

test "the screen can be left once a change has been saved or canceled" with test_tabs {
  set_time_limit(2m)
  play(() => {
    (job, form) = (job_to_edit(), each_form())
    (tab, field) = (form.open(job), form.each_field())
    tab.type(field, one_more(tab.value(field)))
    tab.click(css(".panels footer > {each(".primary", ":last-child")}"))
    tab.click("Upstairs")
    expect tab.address() == "/bathrooms/{job.bathroom}"
  })
}

test "a shift that's slow to save doesn't close a form that was opened meanwhile" with test_tabs {
  play(() => {
    job = flagged_job()
    tab = job.open_as(job.tom)
    tab.set_network(:late_request(5s), only: "/_calls/grids/take_suggestion")
    tab.click("Shift 13 mm left")
    tab.click("Change the grid")
    tab.type("Joint", "4")
    wait(15s)
    expect tab.value("Joint") == "4" and tab.value("Start from left") == "-13"
  })
}

test "whatever size a wall is given, no field of a new part's form changes" (
  form: Form,
  entry: Length?,
  sizes: [Area; 2],
) with test_tabs {
  set_time_limit(5m)
  play(() => {
    job = new_job()
    tab = form.open(job, is_new: true)
    if entry is some(number) { tab.type(form.each_field(), "{number}") }
    before = entries(tab)
    expect before.size >= 5

    for area in sizes {
      _ = job.hana.send(job.measuring(area))
      expect becomes_true(15s, () => tab.is_visible(area.describe()))
      expect entries(tab) == before
    }
  })
}

test "a late answer closes only the form that it's for, and only if that's still as it was sent"
    with test_tabs {
  set_time_limit(5m)
  play(() => {
    job = flagged_job()
    _ = add_pipe(job, Pipe { ..cold_feed, kind: :hot, x: 325, y: 150 })
    _ = add_fitting(job, Fitting { ..shelf, x: 886 })
    _ = add_fitting(job, Fitting { ..shelf, kind: :rail, x: 880, y: 1_050 })
    _ = add_opening(job, Opening { kind: :window, x: 1_400, y: 400, width: 100, height: 100 })
    form = each_form()
    is_new = form is :outlet and each(false, true)
    tab = form.open(job, is_new: is_new)
    is_removal = tab.is_visible("Remove") and each(false, true)
    if not is_removal and each(false, true) { tab.type(form.fields().0, "451") }
    sent = entries(tab)

    if is_removal { tab.click("Remove") }
    each(Delay.late_request, Delay.late_reply, Delay.offline).begin(tab, form.exports, 20s)
    tab.click(if is_removal { "Remove it" } else { css(".panels footer .primary") })

    // Each outlet and each fitting has a nudge, which picks it up as a drag would.
    nudges = [6, 8, 12, 13].map(by => "Try it {by} mm right")
    panels = ["Pipes", "Fittings"].map(name => css("[role=tab]", text: name))
    press_any(
      tab,
      nudges
        + panels
        + ["Preview the sideways shift", css(".panels form:not([aria-busy]) footer > :last-child")],
    )
    press_any(tab, [form.opener(is_new), css("[role=tabpanel] > button")])
    number = css(".panels form:not([aria-busy]) .pair:not([inert]) > :nth-child(3) input")
    if tab.count(number) == 1 { tab.type(number, "117") }
    meanwhile = entries(tab)

    tab.set_network(:ok)
    wait(1m)
    expect entries(tab) == if meanwhile == sent { [] } else { meanwhile }
  })
}

test "a part can be changed again once its save or its removal has failed" with test_tabs {
  play(() => {
    job = flagged_job()
    tab = job.open_as(job.pat)
    tab.click("Edit Cold water")
    if each(true, false) {
      // The page refuses the first of these, and the server the second.
      tab.type("Center from floor", each("", "5000"))
      tab.click("Save")
    } else {
      tab.click("Remove")
      tab.set_network(:offline)
      tab.click("Remove it")
      wait(2m)
      tab.set_network(:ok)
    }

    tab.type("Center from floor", "460")
    tab.click("Try it 13 mm right")
    tab.click("Save")
    expect job.saved().plan.pipes.values() == [Pipe { ..cold_feed, x: 333, y: 460 }]
  })
}

test "a reload doesn't warn of a change that was saved, though its answer was lost" with test_tabs {
  play(() => {
    (job, form) = (job_to_edit(), each_form())
    (tab, field, before) = (form.open(job), form.each_field(), job.saved())
    tab.set_allowed(:dialogs, true)
    tab.type(field, one_more(tab.value(field)))
    tab.set_network(:lost_reply(1), only: "/_calls/{form.exports}/")
    tab.click(css(".panels footer .primary"))
    tab.reload()
    wait(1m)
    expect job.saved().plan != before.plan and not tab.has_text(css("body"), "before you left")
  })
}
