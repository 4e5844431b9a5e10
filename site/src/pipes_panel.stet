// A wall's pipe outlets, and the plumber's form for each.
import calls { Edit }
import editing { Draft }
import ../../share/pipe { Pipe, PipeKind }
import ../../share/plan { Area }
import ../../src/pipes
import ../../src/walls { ShownWall }
import ./layout { Field, MmField }
import ./part_form { PartForm }
import ./part_requests { part_requests }
import ./part_row { PartRow }
import ./sketch { sketch }
import ./trial { Trial, new_id }

pub view PipesPanel(wall: ShownWall, may_edit: Bool, sketch: sketch) {
  if sketch.form is some(open)
      and open.part is :pipe(id)
      and pipe_to_edit(wall, id, open.first_area) is some(pipe) {
    <PipeForm key={id} wall_id={wall.id} id={id} pipe={pipe} sketch={sketch}/>
  } else {
    if wall.plan.pipes.is_empty() {
      <p class="empty">"The plumber hasn't marked any outlets on this wall."</p>
    }
    <ul class="list parts">
      for id, pipe in wall.plan.pipes key id {
        <PartRow title={pipe.title()} may_edit={may_edit} on.edit={sketch.open(:pipe(id))}>
          "Ø{pipe.diameter} mm, {pipe.x} from the left, {pipe.y} up"
        </PartRow>
      }
    </ul>
    if may_edit {
      <button on.click={sketch.open(:pipe(new_id))}>"Add an outlet"</button>
    }
  }
}

fn pipe_to_edit(wall: ShownWall, id: Str, area: Area) -> Pipe? {
  if id != new_id { return wall.plan.pipes.get(id) }
  Area { width, height } = area
  Pipe { kind: :cold, x: width / 2, y: height / 2, diameter: PipeKind.cold.usual_diameter }
}

view PipeForm(wall_id: Text, id: Text, pipe: Pipe, sketch: sketch) {
  var draft = Draft.of(pipe)
  live decision = calls.deciding_on(pipe)
  live requests = part_requests<Pipe>(
    :pipe(id),
    sketch,
    on.add: _ = await Server.pipes.add(wall_id, value),
    on.change: await Server.pipes.change(wall_id, id, value),
    on.remove: await Server.pipes.remove(wall_id, id, @decision.seen),
  )

  fn use_usual_size() {
    if id == new_id and @draft.kind.value() is some(kind) {
      @draft.diameter.set(kind.usual_diameter)
    }
  }

  fn add(entered: Pipe) { await @requests.add(entered) }
  fn change(entered: Edit<Pipe>) { await @requests.change(entered) }

  <PartForm
    aria-label="Outlet"
    edits={edit @draft}
    key={id}
    part={:pipe(id)}
    title={pipe.title()}
    trial={@draft.value().map(typed => Trial.pipe(id, typed))}
    sketch={sketch}
    on.move={
      @draft.x.set(value.x)
      @draft.y.set(value.y)
    }
    on.submit={
      if id != new_id { return await change(form) }
      // allow(unchecked-edit): a new outlet replaces nothing.
      await add(form)
      form.reset()
    }
    on.remove={await @requests.remove()}
  >
    <label>
      "Kind"
      <select value={edit @draft.kind} on.change={use_usual_size()} autofocus={sketch.wants_focus}>
        for kind in PipeKind.all { <option value={kind.name}>{kind.title}</option> }
      </select>
    </label>
    <Field label="Label" value={edit @draft.label} placeholder="Optional"/>
    <MmField label="Center from left" value={edit @draft.x}/>
    <MmField label="Center from floor" value={edit @draft.y}/>
    <MmField label="Hole diameter" value={edit @draft.diameter}/>
  </PartForm>
}
