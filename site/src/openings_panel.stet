// A wall's windows and doors, and the homeowner's form for each.
import calls { Edit }
import editing { Draft }
import ../../share/opening { Opening, OpeningKind }
import ../../share/plan { Area }
import ../../src/openings
import ../../src/walls { ShownWall }
import ./layout { Field, MmField }
import ./part_form { PartForm }
import ./part_requests { part_requests }
import ./part_row { PartRow }
import ./sketch { sketch }
import ./trial { Trial, new_id }

pub view OpeningsPanel(wall: ShownWall, may_edit: Bool, sketch: sketch) {
  live is_open = may_edit and wall.started_at is none

  if @is_open
      and sketch.form is some(open)
      and open.part is :opening(id)
      and opening_to_edit(wall, id, open.first_area) is some(opening) {
    <OpeningForm key={id} wall={wall} id={id} opening={opening} sketch={sketch}/>
  } else {
    if wall.plan.openings.is_empty() {
      <p class="empty">"This wall has no windows or doors."</p>
    }
    <ul class="list parts">
      for id, opening in wall.plan.openings key id {
        <PartRow title={opening.title()} may_edit={@is_open} on.edit={sketch.open(:opening(id))}>
          "{opening.width} × {opening.height} mm, {opening.x} from the left, {opening.y} up"
        </PartRow>
      }
    </ul>
    if wall.started_at is not none {
      <p class="muted">"Tiling has started, so nobody can change this wall's openings."</p>
    }
    if @is_open {
      <button on.click={sketch.open(:opening(new_id))}>"Add an opening"</button>
    }
  }
}

fn opening_to_edit(wall: ShownWall, id: Str, area: Area) -> Opening? {
  if id != new_id { return wall.plan.openings.get(id) }
  Area { width, height } = usual_size(:window, area)
  (x, y) = ((area.width - width) / 2, (area.height - height) / 2)
  Opening { kind: :window, x, y, width, height }
}

// Tiles often end below the top of a door.
fn usual_size(kind: OpeningKind, wall: Area) -> Area {
  Area { width: min(kind.width, wall.width), height: min(kind.height, wall.height) }
}

view OpeningForm(wall: ShownWall, id: Text, opening: Opening, sketch: sketch) {
  var draft = Draft.of(opening)
  live decision = calls.deciding_on(opening)
  live requests = part_requests<Opening>(
    :opening(id),
    sketch,
    on.add: _ = await Server.openings.add(wall.id, value),
    on.change: await Server.openings.change(wall.id, id, value),
    on.remove: await Server.openings.remove(wall.id, id, @decision.seen),
  )

  fn suit_kind() {
    kind = @draft.kind.value() else return
    if kind is :door { @draft.y.set(0) }
    if id == new_id {
      size = usual_size(kind, wall.plan.area)
      @draft.width.set(size.width)
      @draft.height.set(size.height)
    }
  }

  fn add(entered: Opening) { await @requests.add(entered) }
  fn change(entered: Edit<Opening>) { await @requests.change(entered) }

  <PartForm
    aria-label="Opening"
    edits={edit @draft}
    key={id}
    part={:opening(id)}
    title={opening.title()}
    trial={@draft.value().map(typed => Trial.opening(id, typed))}
    sketch={sketch}
    on.move={
      @draft.x.set(value.x)
      @draft.y.set(value.y)
    }
    on.submit={
      if id != new_id { return await change(form) }
      // allow(unchecked-edit): a new opening replaces nothing.
      await add(form)
      form.reset()
    }
    on.remove={await @requests.remove()}
  >
    <label>
      "Kind"
      <select value={edit @draft.kind} on.change={suit_kind()} autofocus={sketch.wants_focus}>
        for kind in OpeningKind.all { <option value={kind.name}>{kind.title}</option> }
      </select>
    </label>
    <Field label="Name" value={edit @draft.label} placeholder="Optional"/>
    <MmField label="Width" value={edit @draft.width}/>
    <MmField label="Height" value={edit @draft.height}/>
    <MmField label="Gap to left end" value={edit @draft.x}/>
    <MmField label="Gap to floor" value={edit @draft.y}/>
  </PartForm>
}
