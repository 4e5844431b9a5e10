// What holds for every part's form: nothing drops or changes work that isn't saved.
import test_tabs { css }
import server/scenarios { becomes_true, wait }
import ../share/fitting { Fitting }
import ../share/line { Length }
import ../share/opening { Opening }
import ../share/pipe { Pipe }
import ../share/plan { Area }
import ../share/roles { Role }
import ../share/testing/samples { cold_feed, shelf }
import ./testing/job { add_fitting, add_opening, add_pipe, flagged_job, new_job }
import ./testing/page { Delay, entries, press_any }
import ./testing/scene { play }

with scenarios

// `fits` and `misfit` are entries for `field`.
table Editor | role: Role | opener: Str       | field: Str         | fits: Str | misfit: Str {
  grid       | :tiler     | "Change the grid" | "Joint"            | "4"       | "3.5"
  outlet     | :plumber   | "Edit Hot water"  | "Center from left" | "455"     | "450.5"
  fitting    | :homeowner | "Edit Shelf"      | "Gap to floor"     | "760"     | "750.5"
}

// Each person has another part that's flagged, and so a button that would pick that up.
test "nothing outside a form drops its change, or starts the wall without it" with test_tabs {
  set_time_limit(5m)
  play(() => {
    job = flagged_job()
    _ = (add_pipe(job, Pipe { ..cold_feed, kind: :hot }), add_fitting(job))
    _ = add_fitting(job, Fitting { ..shelf, kind: :rail, x: 880 })
    editor = each(Editor.grid, Editor.outlet, Editor.fitting)
    (tab, before) = (job.open_as(job.person(editor.role)), job.saved())
    entry = each(editor.fits, editor.misfit)
    tab.click(editor.opener)
    tab.type(editor.field, entry)

    for kind in ["[role=tab]", ".flags button", ".advice button", "header button", "nav a"] {
      for text in tab.texts(css(kind)) {
        tab.click(css(kind, text: text))
        expect not tab.is_visible("Start tiling")
        if tab.count(css("dialog[open]")) > 0 { tab.press("escape") }
        wait(1s)
        expect tab.count(css(".panels form")) == 1
        expect tab.value(editor.field) == entry
      }
    }

    expect job.saved() == before
  })
}

test "the screen can be left once a change has been saved or canceled" with test_tabs {
  play(() => {
    job = flagged_job()
    _ = (add_pipe(job, Pipe { ..cold_feed, kind: :hot }), add_fitting(job))
    editor = each(Editor.grid, Editor.outlet, Editor.fitting)
    tab = job.open_as(job.person(editor.role))
    tab.click(editor.opener)
    tab.type(editor.field, editor.fits)
    tab.click(css(".panels footer > {each(".primary", ":last-child")}"))
    tab.click("Upstairs")
    expect tab.address() == "/bathrooms/{job.bathroom}"
  })
}

test "a shift that's slow to save doesn't close a form that was opened meanwhile" with test_tabs {
  play(() => {
    job = flagged_job()
    tab = job.open_as(job.tom)
    tab.set_network(:late_request(5s), only: "/_calls/grids/take_suggestion")
    tab.click("Shift 13 mm left")
    tab.click("Change the grid")
    tab.type("Joint", "4")
    wait(15s)
    expect tab.value("Joint") == "4" and tab.value("Start from left") == "-13"
  })
}

table NewPart | role: Role | panel: Str | opener: Str      | field: Str {
  grid        | :tiler     | "Grid"     | "Set the grid"   | "Start from left"
  outlet      | :plumber   | "Pipes"    | "Add an outlet"  | "Center from left"
  fitting     | :homeowner | "Fittings" | "Add a fitting"  | "Gap to floor"
  opening     | :homeowner | "Openings" | "Add an opening" | "Width"
}

test "whatever size a wall is given, no field of a new part's form changes" (
  part: NewPart,
  entry: Length?,
  sizes: [Area; 2],
) with test_tabs {
  set_time_limit(5m)
  play(() => {
    job = new_job()
    tab = job.open_as(job.person(part.role))
    tab.click(part.panel)
    tab.click(part.opener)
    if entry is some(number) { tab.type(part.field, "{number}") }
    before = entries(tab)
    expect before.size >= 5

    for area in sizes {
      _ = job.hana.send(job.measuring(area))
      expect becomes_true(15s, () => tab.is_visible(area.describe()))
      expect entries(tab) == before
    }
  })
}

// Each form that can wait for an answer, with a field that its person might type in.
table Sender | role: Role | exports: Str | panel: Str | opener: Str       | field: Str {
  grid       | :tiler     | "grids"      | "Grid"     | "Change the grid" | "Start from left"
  outlet     | :plumber   | "pipes"      | "Pipes"    | "Edit Cold water" | "Center from floor"
  fitting    | :homeowner | "fittings"   | "Fittings" | "Edit Shelf"      | "Gap to floor"
  opening    | :homeowner | "openings"   | "Openings" | "Edit Window"     | "Gap to floor"
  new_outlet | :plumber   | "pipes"      | "Pipes"    | "Add an outlet"   | "Center from floor"
}

test "a late answer closes only the form that it's for, and only if that's still as it was sent"
    with test_tabs {
  set_time_limit(5m)
  play(() => {
    job = flagged_job()
    _ = add_pipe(job, Pipe { ..cold_feed, kind: :hot, x: 325, y: 150 })
    _ = add_fitting(job, Fitting { ..shelf, x: 886 })
    _ = add_fitting(job, Fitting { ..shelf, kind: :rail, x: 880, y: 1_050 })
    _ = add_opening(job, Opening { kind: :window, x: 1_400, y: 400, width: 100, height: 100 })
    sender = Sender.all[each(0..Sender.all.size)]
    tab = job.open_as(job.person(sender.role))
    tab.click(sender.panel)
    tab.click(sender.opener)
    is_removal = tab.is_visible("Remove") and each(false, true)
    if not is_removal and each(false, true) { tab.type(sender.field, "451") }
    sent = entries(tab)

    if is_removal { tab.click("Remove") }
    each(Delay.late_request, Delay.late_reply, Delay.offline).begin(tab, sender.exports, 20s)
    tab.click(if is_removal { "Remove it" } else { css(".panels footer .primary") })

    // Each outlet and each fitting has a nudge, which picks it up as a drag would.
    nudges = [6, 8, 12, 13].map(by => "Try it {by} mm right")
    panels = ["Pipes", "Fittings"].map(name => css("[role=tab]", text: name))
    press_any(
      tab,
      nudges
        + panels
        + ["Preview the sideways shift", css(".panels form:not([aria-busy]) footer > :last-child")],
    )
    press_any(tab, [sender.opener, css("[role=tabpanel] > button")])
    number = css(".panels form:not([aria-busy]) .pair:not([inert]) > :nth-child(3) input")
    if tab.count(number) == 1 { tab.type(number, "117") }
    meanwhile = entries(tab)

    tab.set_network(:ok)
    wait(1m)
    expect entries(tab) == if meanwhile == sent { [] } else { meanwhile }
  })
}

test "a part can be changed again once its save or its removal has failed" with test_tabs {
  play(() => {
    job = flagged_job()
    tab = job.open_as(job.pat)
    tab.click("Edit Cold water")
    if each(true, false) {
      // The page refuses the first of these, and the server the second.
      tab.type("Center from floor", each("", "5000"))
      tab.click("Save")
    } else {
      tab.click("Remove")
      tab.set_network(:offline)
      tab.click("Remove it")
      wait(2m)
      tab.set_network(:ok)
    }

    tab.type("Center from floor", "460")
    tab.click("Try it 13 mm right")
    tab.click("Save")
    expect job.saved().plan.pipes.values() == [Pipe { ..cold_feed, x: 333, y: 460 }]
  })
}
