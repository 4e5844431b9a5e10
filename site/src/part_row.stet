// What the lists and forms of outlets, fittings and openings share.
import widgets/dialog
import ../../share/plan { Part }
import ./sketch { sketch }

pub view PartRow(title: Str, may_edit: Bool, on.edit, children: view()) {
  <li>
    <div>{title} <small>children()</small></div>
    if may_edit {
      <button class="ghost small" aria-label="Edit {title}" on.click={on.edit()}>"Edit"</button>
    }
  </li>
}

// A form's fields, which are its children, and its buttons. Any other handler goes to Cancel, so
// that a form can reset itself there.
pub view PartEditor(
  part: Part,
  title: Str,
  is_new: Bool,
  sketch: sketch,
  on.remove,
  children: view(),
  ...button,
) {
  var is_removing = false

  fn remove() {
    if await dialog.confirm("Remove {title}?", accept: "Remove it", is_destructive: true) {
      _held = sketch.hold(part)
      @is_removing = true
      on_exit(() => { @is_removing = false })
      await on.remove()
      sketch.close(part)
    }
  }

  // Stet only stops typing while the form itself is being sent.
  <div class="pair" inert={@is_removing}>children()</div>
  <footer>
    if not is_new {
      <button type="button" class="ghost danger apart" on.click={await remove()}>"Remove"</button>
    }
    <button class="primary">
      if is_new { "Add" } else { "Save" }
    </button>
    <button type="button" ...>"Cancel"</button>
  </footer>
}
