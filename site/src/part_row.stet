// A line in the list of outlets, fittings or openings.

pub view PartRow(title: Str, may_edit: Bool, on.edit, children: view()) {
  <li>
    <div>{title} <small>children()</small></div>
    if may_edit {
      <button class="ghost small" aria-label="Edit {title}" on.click={on.edit()}>"Edit"</button>
    }
  </li>
}
