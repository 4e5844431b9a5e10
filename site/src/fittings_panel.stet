// A wall's shelves and mirrors, and the homeowner's form for each.
import calls { Edit }
import editing { Draft }
import ../../share/fitting { Fitting, FittingKind, Screws }
import ../../share/plan { Area }
import ../../src/fittings
import ../../src/walls { ShownWall }
import ./layout { Field, MmField }
import ./part_form { PartForm }
import ./part_requests { part_requests }
import ./part_row { PartRow }
import ./sketch { sketch }
import ./trial { Trial, new_id }

pub view FittingsPanel(wall: ShownWall, may_edit: Bool, sketch: sketch) {
  if sketch.form is some(open)
      and open.part is :fitting(id)
      and fitting_to_edit(wall, id, open.first_area) is some(fitting) {
    <FittingForm key={id} wall_id={wall.id} id={id} fitting={fitting} sketch={sketch}/>
  } else {
    if wall.plan.fittings.is_empty() {
      <p class="empty">"The homeowner hasn't placed any shelves or mirrors on this wall."</p>
    }
    <ul class="list parts">
      for id, fitting in wall.plan.fittings key id {
        <PartRow title={fitting.title()} may_edit={may_edit} on.edit={sketch.open(:fitting(id))}>
          "{fitting.width} × {fitting.height} mm, {fitting.x} from the left, {fitting.y} up"
        </PartRow>
      }
    </ul>
    if may_edit {
      <button on.click={sketch.open(:fitting(new_id))}>"Add a fitting"</button>
    }
  }
}

fn fitting_to_edit(wall: ShownWall, id: Str, area: Area) -> Fitting? {
  if id != new_id { return wall.plan.fittings.get(id) }
  Area { width, height } = area
  kind = FittingKind.shelf
  x = max(width - kind.width, 0) / 2
  Fitting { kind, x, y: height / 2, width: kind.width, height: kind.height, screws: kind.screws }
}

view FittingForm(wall_id: Text, id: Text, fitting: Fitting, sketch: sketch) {
  var draft = Draft.of(fitting)
  live decision = calls.deciding_on(fitting)
  live requests = part_requests<Fitting>(
    :fitting(id),
    sketch,
    on.add: _ = await Server.fittings.add(wall_id, value),
    on.change: await Server.fittings.change(wall_id, id, value),
    on.remove: await Server.fittings.remove(wall_id, id, @decision.seen),
  )

  fn use_usual_size() {
    if id == new_id and @draft.kind.value() is some(kind) {
      @draft.width.set(kind.width)
      @draft.height.set(kind.height)
      @draft.screws.set(kind.screws)
    }
  }

  // Glue hides that field, so a mistake in it would stop the form and couldn't be corrected.
  fn mend_hidden_inset() {
    if @draft.screws.value() is some(:glued) and @draft.inset.value() is none {
      @draft.inset.set(fitting.inset)
    }
  }

  fn add(entered: Fitting) { await @requests.add(entered) }
  fn change(entered: Edit<Fitting>) { await @requests.change(entered) }

  <PartForm
    aria-label="Fitting"
    edits={edit @draft}
    key={id}
    part={:fitting(id)}
    title={fitting.title()}
    trial={@draft.value().map(typed => Trial.fitting(id, typed))}
    sketch={sketch}
    on.move={
      @draft.x.set(value.x)
      @draft.y.set(value.y)
    }
    on.submit={
      if id != new_id { return await change(form) }
      // allow(unchecked-edit): a new fitting replaces nothing.
      await add(form)
      form.reset()
    }
    on.remove={await @requests.remove()}
  >
    <label>
      "Kind"
      <select value={edit @draft.kind} on.change={use_usual_size()} autofocus={sketch.wants_focus}>
        for kind in FittingKind.all { <option value={kind.name}>{kind.title}</option> }
      </select>
    </label>
    <Field label="Label" value={edit @draft.label} placeholder="Optional"/>
    <MmField label="Width" value={edit @draft.width}/>
    <MmField label="Height" value={edit @draft.height}/>
    <MmField label="Gap to left end" value={edit @draft.x}/>
    <MmField label="Gap to floor" value={edit @draft.y}/>
    <label>
      "Screws"
      <select value={edit @draft.screws} on.change={mend_hidden_inset()}>
        for screws in Screws.all { <option value={screws.name}>{screws.title}</option> }
      </select>
    </label>
    if @draft.screws.value() is not some(:glued) {
      <MmField label="Screws set in by" value={edit @draft.inset}/>
    }
  </PartForm>
}
