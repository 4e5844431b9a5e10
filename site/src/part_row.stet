// What the lists and forms of outlets, fittings and openings share.
import widgets/dialog

pub view PartRow(title: Str, may_edit: Bool, on.edit, children: view()) {
  <li>
    <div>{title} <small>children()</small></div>
    if may_edit {
      <button class="ghost small" aria-label="Edit {title}" on.click={on.edit()}>"Edit"</button>
    }
  </li>
}

// Any other handler goes to Cancel, so that a form can reset itself there.
pub view EditorButtons(title: Str, is_new: Bool, on.remove, ...button) {
  fn remove() {
    if await dialog.confirm("Remove {title}?", accept: "Remove it", is_destructive: true) {
      await on.remove()
    }
  }

  <footer>
    if not is_new {
      <button type="button" class="ghost danger apart" on.click={await remove()}>"Remove"</button>
    }
    <button class="primary">
      if is_new { "Add" } else { "Save" }
    </button>
    <button type="button" ...>"Cancel"</button>
  </footer>
}
