// A wall's pipe outlets, and the plumber's form for each.
import calls
import editing { Draft }
import ../../share/pipe { Pipe, PipeKind }
import ../../share/plan { Area }
import ../../src/pipes
import ../../src/walls { ShownWall }
import ./layout { Field, MmField }
import ./part_row { PartEditor, PartRow }
import ./sketch { Trial, form_id, new_id, sketch }

pub view PipesPanel(wall: ShownWall, may_edit: Bool, sketch: sketch) {
  if sketch.editing is some(:pipe(id)) and pipe_to_edit(wall, id, sketch.first_area) is some(pipe) {
    <PipeForm key={id} wall_id={wall.id} id={id} pipe={pipe} sketch={sketch}/>
  } else {
    if wall.plan.pipes.is_empty() {
      <p class="empty">"The plumber hasn't marked any outlets on this wall."</p>
    }
    <ul class="list parts">
      for id, pipe in wall.plan.pipes key id {
        <PartRow title={pipe.title()} may_edit={may_edit} on.edit={sketch.open(:pipe(id))}>
          "Ø{pipe.diameter} mm, {pipe.x} from the left, {pipe.y} up"
        </PartRow>
      }
    </ul>
    if may_edit {
      <button on.click={sketch.open(:pipe(new_id))}>"Add an outlet"</button>
    }
  }
}

fn pipe_to_edit(wall: ShownWall, id: Str, area: Area) -> Pipe? {
  if id != new_id { return wall.plan.pipes.get(id) }
  Area { width, height } = area
  Pipe { kind: :cold, x: width / 2, y: height / 2, diameter: PipeKind.cold.usual_diameter }
}

view PipeForm(wall_id: Text, id: Text, pipe: Pipe, sketch: sketch) {
  var draft = Draft.of(pipe)
  live typed = @draft.value()
  live decision = calls.deciding_on(pipe)

  task follow_drag {
    restart on sketch.destination

    place = sketch.destination else return
    await next_draw()  // A form that has just appeared is about to start its draft afresh.
    @draft.x.set(place.x)
    @draft.y.set(place.y)
    sketch.move_to(none)
  }

  task preview {
    restart on @typed, id

    if @typed is some(tried) { sketch.try_out(Trial.pipe(id, tried)) }
  }

  fn use_usual_size() {
    if id == new_id and @draft.kind.value() is some(kind) {
      @draft.diameter.set(kind.usual_diameter)
    }
  }

  <form
    id={form_id}
    aria-label="Outlet"
    edits={edit @draft}
    key={id}
    on.submit={
      _held = sketch.hold(:pipe(id))
      if id == new_id {
        // allow(unchecked-edit): a new outlet replaces nothing.
        _ = await Server.pipes.add(wall_id, form)
        form.reset()
      } else {
        await Server.pipes.change(wall_id, id, form)
      }
      sketch.close(:pipe(id))
    }
  >
    <PartEditor
      part={:pipe(id)}
      title={pipe.title()}
      is_new={id == new_id}
      sketch={sketch}
      on.click={
        form.reset()
        sketch.close(:pipe(id))
      }
      on.remove={await Server.pipes.remove(wall_id, id, @decision.seen)}
    >
      <label>
        "Kind"
        <select
          value={edit @draft.kind}
          on.change={use_usual_size()}
          autofocus={sketch.wants_focus}
        >
          for kind in PipeKind.all { <option value={kind.name}>{kind.title}</option> }
        </select>
      </label>
      <Field label="Label" value={edit @draft.label} placeholder="Optional"/>
      <MmField label="Center from left" value={edit @draft.x}/>
      <MmField label="Center from floor" value={edit @draft.y}/>
      <MmField label="Hole diameter" value={edit @draft.diameter}/>
    </PartEditor>
  </form>
}
