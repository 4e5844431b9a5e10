// What the forms of the grid, the outlets, the fittings and the openings share.
import widgets/dialog
import ../../share/plan { Part, Point }
import ./sketch { form_id, sketch }
import ./trial { Trial, new_id }

// The children are its fields, and `trial` is what they come to, if that's valid. `on.move` has to
// put the place that a drag or a nudge gives in them. `title` names the part that "Remove" removes.
//
// Stet only keeps a draft, and reads `form`, where their type is known. So each caller passes its
// own `edits`, and an `on.submit` that gives `form` to a function of its own. That function and
// `on.remove` make their requests through `part_requests`.
pub view PartForm(
  part: Part,
  trial: Trial?,
  sketch: sketch,
  title: Str = "",
  on.move: Point,
  on.remove,
  children: view(),
  hint: view(),
  ...form,
) {
  var is_removing = false
  live is_new = part is :pipe(id) | :fitting(id) | :opening(id) and id == new_id

  task follow_moves {
    restart on sketch.form?.last_move

    move = sketch.form?.last_move else return
    await next_draw()  // A form that has just appeared is about to start its draft afresh.
    on.move(move.to)
  }

  task show_trial {
    restart on trial

    if trial is some(tried) { sketch.try_out(tried) }
  }

  fn remove() {
    if await dialog.confirm("Remove {title}?", accept: "Remove it", is_destructive: true) {
      @is_removing = true
      on_exit(() => { @is_removing = false })
      await on.remove()
    }
  }

  <form id={form_id} ...>
    // Stet only stops typing while the form itself is being sent.
    <div class="pair" inert={@is_removing}>children()</div>
    hint()
    <footer>
      if part is not :grid and not @is_new {
        <button type="button" class="ghost danger apart" on.click={await remove()}>"Remove"</button>
      }
      <button class="primary">
        if part is :grid { "Save grid" } else if @is_new { "Add" } else { "Save" }
      </button>
      <button
        type="button"
        on.click={
          form.reset()
          sketch.close(part)
        }
      >
        "Cancel"
      </button>
    </footer>
  </form>
}
