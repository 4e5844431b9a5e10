// Marking a wall as started, which fixes its grid for good.
import calls
import icons { Icon }
import locale
import widgets/dialog
import widgets/toasts
import ../../share/flags
import ../../src/grids
import ../../src/walls { ShownWall }

pub view StartedBadge(wall: ShownWall) {
  if wall.started_at is some(at) and locale.local_date(at) is some(day) {
    <span class="badge primary"><Icon name={icons.lock}/>"Started on {locale.date(day)}"</span>
  }
}

pub view StartButton(wall: ShownWall, is_unsaved: Bool) {
  live decision = calls.deciding_on(wall)

  fn start() {
    // Otherwise the grid that's fixed wouldn't be the one on the screen.
    if is_unsaved {
      toasts.show("There's a change that isn't saved. Save it or put it back first.")
      return
    }

    count = flags.of_plan(wall.plan).size
    warning = if count == 0 { "" } else { "It still has {count.with_noun("flag", "flags")}. " }
    detail = "{warning}Once it's started, nobody can shift its grid, or change its size or its openings. This can't be undone."
    if await dialog.confirm("Start tiling {wall.name}?", detail: detail, accept: "Start tiling") {
      await Server.grids.mark_started(@decision.seen)
    }
  }

  <button on.click={await start()}><Icon name={icons.lock}/>"Mark as started"</button>
}
