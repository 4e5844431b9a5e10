// The homeowner's dialogs for adding a wall, and for measuring it again.
import calls
import editing { Draft }
import router
import widgets/dialog
import ../../src/walls { Measurements, ShownWall }
import ./layout { Field, MmField }

pub view NewWallDialog(bathroom_id: Text, on.close) {
  var draft = Draft<Measurements>.blank()

  <dialog.Dialog aria-label="Add a wall" on.close={on.close()}>
    <form
      edits={edit @draft}
      key={bathroom_id}
      on.submit={
        id = await Server.walls.add(bathroom_id, form)
        form.reset()
        router.push("/bathrooms/{bathroom_id}/walls/{id}")
      }
    >
      <h2>"Add a wall"</h2>
      <MeasurementFields wall={edit @draft}/>
      <footer>
        <button class="primary">"Add wall"</button>
        <button type="button" on.click={on.close()}>"Cancel"</button>
      </footer>
    </form>
  </dialog.Dialog>
}

pub view WallEditor(bathroom_id: Text, wall: ShownWall, on.close) {
  var draft = Draft.of(Measurements { name: wall.name, area: wall.plan.area })
  live decision = calls.deciding_on(wall)

  // If the tiler starts meanwhile, a size that's been typed could be neither saved nor corrected.
  task keep_started_size {
    restart on wall.started_at, wall.plan.area

    if wall.started_at is not none { @draft.area.set(wall.plan.area) }
  }

  fn remove() {
    detail = "Its grid, its openings, its fittings and everyone's notes go too."
    if await dialog.confirm(
      "Remove {wall.name}?",
      detail: detail,
      accept: "Remove",
      is_destructive: true,
    ) {
      await Server.walls.remove(@decision.seen)
      router.push("/bathrooms/{bathroom_id}")
    }
  }

  <dialog.Dialog aria-label="Edit wall" on.close={on.close()}>
    <form
      edits={edit @draft}
      key={wall.id}
      on.submit={
        await Server.walls.measure(wall.id, form)
        on.close()
      }
    >
      <h2>"Edit wall"</h2>
      <MeasurementFields wall={edit @draft} is_started={wall.started_at is not none}/>
      <footer>
        if wall.started_at is none {
          <button type="button" class="ghost danger apart" on.click={await remove()}>
            "Remove wall"
          </button>
        }
        <button class="primary">"Save"</button>
        <button type="button" on.click={on.close()}>"Cancel"</button>
      </footer>
    </form>
  </dialog.Dialog>
}

view MeasurementFields(edit wall: Draft<Measurements>, is_started: Bool = false) {
  <Field label="Name" value={edit @wall.name} placeholder="Basin wall" required/>
  <div class="pair">
    <MmField label="Width" value={edit @wall.area.width} readonly={is_started}/>
    <MmField label="Height" value={edit @wall.area.height} readonly={is_started}/>
  </div>
  <p class="muted">
    if is_started {
      "Tiling has started, so this wall's size is fixed."
    } else {
      "Measure from corner to corner, and from the floor to where the tiles will end."
    }
  </p>
}
