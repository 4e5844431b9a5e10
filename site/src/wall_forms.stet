// The homeowner's dialogs for adding a wall, and for measuring it again.
import calls
import editing { Draft }
import router
import widgets/dialog
import ../../src/walls { Measurements, ShownWall }
import ./layout { Field, MmField }

pub view NewWallDialog(bathroom_id: Text, on.close) {
  var draft = Draft<Measurements>.blank()

  <dialog.Dialog aria-label="Add a wall" on.close={on.close()}>
    <form
      edits={edit @draft}
      key={bathroom_id}
      on.submit={
        id = await Server.walls.add(bathroom_id, form)
        form.reset()
        router.push("/bathrooms/{bathroom_id}/walls/{id}")
      }
    >
      <h2>"Add a wall"</h2>
      <MeasurementFields wall={edit @draft}/>
      <footer>
        <button class="primary">"Add wall"</button>
        <button type="button" on.click={on.close()}>"Cancel"</button>
      </footer>
    </form>
  </dialog.Dialog>
}

pub view WallEditor(bathroom_id: Text, wall: ShownWall, on.close) {
  var draft = Draft.of(Measurements { name: wall.name, area: wall.plan.area })
  live decision = calls.deciding_on(wall)

  fn remove() {
    detail = "Its grid and its fittings go too."
    if await dialog.confirm(
      "Remove {wall.name}?",
      detail: detail,
      accept: "Remove",
      is_destructive: true,
    ) {
      await Server.walls.remove(@decision.seen)
      router.push("/bathrooms/{bathroom_id}")
    }
  }

  <dialog.Dialog aria-label="Edit wall" on.close={on.close()}>
    <form
      edits={edit @draft}
      key={wall.id}
      on.submit={
        await Server.walls.measure(wall.id, form)
        on.close()
      }
    >
      <h2>"Edit wall"</h2>
      <MeasurementFields wall={edit @draft}/>
      <footer>
        <button type="button" class="ghost danger apart" on.click={await remove()}>
          "Remove wall"
        </button>
        <button class="primary">"Save"</button>
        <button type="button" on.click={on.close()}>"Cancel"</button>
      </footer>
    </form>
  </dialog.Dialog>
}

view MeasurementFields(edit wall: Draft<Measurements>) {
  <Field label="Name" value={edit @wall.name} placeholder="Basin wall" required/>
  <div class="pair">
    <MmField label="Width" value={edit @wall.area.width}/>
    <MmField label="Height" value={edit @wall.area.height}/>
  </div>
  <p class="muted">
    "Measure from corner to corner, and from the floor to where the tiles will end."
  </p>
}
