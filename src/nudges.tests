// Offering a nudge on the page, and trying it. share/nudges.tests checks how it's found.
import test_tabs { css }
import server/scenarios
import ../share/opening { Opening }
import ../share/pipe { Pipe }
import ../share/testing/samples { cold_feed, hook_at, hot_feed, window }
import ./testing/job { add_fitting, add_opening, add_pipe, flagged_job, starting, tiled_job }
import ./testing/scene { play }

with scenarios

test "on a started wall, everyone sees how to move an outlet clear, and the plumber does it"
    with test_tabs {
  play(() => {
    job = tiled_job()
    id = add_pipe(job, Pipe { ..cold_feed, x: 320, y: 580 })
    job.tom.send(starting(job))
    expect job.open_as(job.hana).texts(css(".nudge"))
      == ["Moving it 13 mm right and 7 mm down would clear it."]

    tab = job.open_as(job.pat)
    tab.click("Try it 13 mm right and 7 mm down")
    tab.click("Save")
    expect job.saved().plan.pipes.get(id) == Pipe { ..cold_feed, x: 333, y: 573 }
    expect tab.is_visible("All clear")
  })
}

test "no nudge is offered for a grid that's only being previewed" with test_tabs {
  play(() => {
    job = flagged_job()
    _ = add_pipe(job, Pipe { ..cold_feed, kind: :hot, y: 580 })
    tab = job.open_as(job.pat)
    expect tab.count(css(".nudge")) == 2
    tab.click("Preview the sideways shift")
    expect tab.count(css(".flags li")) == 1 and tab.count(css(".nudge")) == 0
  })
}

test "a screw through an outlet is saved, both are flagged, and either can be nudged clear"
    with test_tabs {
  play(() => {
    job = tiled_job()
    _ = (add_pipe(job, Pipe { ..cold_feed, diameter: 25 }), add_fitting(job, hook_at(425)))
    expect job.open_as(job.tom).count(css(".advice")) == 0

    (person, part) = each((job.pat, "it"), (job.hana, "the fitting"))
    tab = job.open_as(person)
    expect tab.texts(css(".flags p"))
      == ["Cold water overlaps Hook, screw", "Hook, screw overlaps Cold water"]
    expect tab.is_visible("2 flags")
      and tab.count(css(".pin[transform='translate(450 -450)']")) == 2
    expect tab.texts(css(".nudge")) == ["Moving {part} 36 mm left would clear it. Try it"]
    tab.click("Try it 36 mm left")
    tab.click("Save")
    expect job.open_as(job.tom).is_visible("All clear")
  })
}

test "an outlet isn't nudged into the one beside it" with test_tabs {
  play(() => {
    job = tiled_job()
    for x in [251, 301] { _ = add_pipe(job, Pipe { ..cold_feed, kind: :heating, x }) }
    tab = job.open_as(job.pat)
    expect tab.texts(css(".flags p")) == ["Heating pipe breaks through a tile's side"]
    tab.click("Try it 32 mm right")
    tab.click("Save")
    expect job.saved().plan.pipes.values().map(pipe => Int(pipe.x)) == [251, 333]
    expect tab.is_visible("All clear")
  })
}

test "an outlet that's too near a window is flagged, and the plumber nudges it clear"
    with test_tabs {
  play(() => {
    job = tiled_job()
    _ = add_opening(job, Opening { ..window, x: 700 })
    id = add_pipe(job, Pipe { ..hot_feed, y: 485 })
    tab = job.open_as(job.pat)
    expect tab.texts(css(".flags p")) == ["Hot water is 0 mm from Window"]
    expect tab.count(css(".advice")) == 0 and tab.count(css(".alarm[cx='1050'][cy='-485']")) == 1

    tab.click("Edit Hot water")
    tab.type("Center from floor", "560")
    expect tab.texts(css(".flags p")) == ["Hot water overlaps Window"]
    expect tab.texts(css(".drill-list tbody tr")) == ["Hot water In an opening 30"]
    tab.type("Center from floor", "475")
    expect tab.texts(css(".flags p")) == ["Hot water is 10 mm from Window"]
    tab.click("Try it 10 mm down")
    tab.click("Save")
    expect job.saved().plan.pipes.get(id) == hot_feed and tab.is_visible("All clear")
  })
}

test "an outlet between two windows is flagged for the first, and nudged clear of both"
    with test_tabs {
  play(() => {
    job = tiled_job()
    east = Opening { kind: :window, label: "East", x: 780, y: 400, width: 400, height: 400 }
    _ = add_opening(job, east)
    _ = add_opening(job, Opening { ..east, label: "West", x: 380, width: 360 })
    _ = add_pipe(job, Pipe { kind: :cold, x: 760, y: 450, diameter: 20 })
    tab = job.open_as(job.pat)
    expect tab.texts(css(".flags p")) == [
      "40 mm sliver at the left of East",
      "29 mm sliver at the right of East",
      "40 mm sliver at the right of West",
      "Cold water is 10 mm from East",
    ]
    expect tab.texts(css(".nudge")) == ["Moving it 80 mm down would clear it. Try it"]
  })
}

test "a nudge to the same place again replaces what's been typed since" with test_tabs {
  play(() => {
    job = flagged_job()
    tab = job.open_as(job.pat)
    tab.click("Try it 13 mm right")
    tab.type("Center from left", "320")
    tab.click("Try it 13 mm right")
    expect tab.value("Center from left") == "333"
  })
}
