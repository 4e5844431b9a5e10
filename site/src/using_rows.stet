// The tiler's button that gives one wall's rows to the others, and the question that it asks first.
import calls
import fields
import icons { Icon }
import locale
import extra/data_table
import widgets/dialog
import widgets/toasts
import ../../src/corners { Proposal, WallChange }
import ./one_page_table { OnePageTable }

pub view UseRowsButton(wall_id: Text) {
  var is_asking = false

  <button on.click={@is_asking = true}>
    <Icon name={icons.rows_3}/>"Use these rows on all walls"
  </button>
  if @is_asking {
    <UseRowsDialog wall_id={wall_id} on.close={@is_asking = false}/>
  }
}

view UseRowsDialog(wall_id: Text, on.close) {
  live proposal = Server.corners.proposal(wall_id)

  <dialog.Dialog aria-label="Use these rows on all walls" on.close={on.close()}>
    if @proposal is some(shown) {
      <Question proposal={shown} on.close={on.close()}/>
    } else {
      <div class="stack">
        <p role="status">{@proposal.failure?.message else "Looking at the other walls…"}</p>
        <button on.click={on.close()}>"Cancel"</button>
      </div>
    }
  </dialog.Dialog>
}

view Question(proposal: Proposal, on.close) {
  live decision = calls.deciding_on(proposal)
  live grid = proposal.grid

  fn use_rows() {
    changed = await Server.corners.use_rows(@decision.seen)
    toasts.show("Changed the rows on {locale.list(changed)}.", kind: :success, duration: 15s)
    await on.close()
  }

  <form class="rows-question" on.submit={await use_rows()}>
    // This is drawn after the dialog has opened, so it has to ask for the focus.
    <h2 tabindex="-1" autofocus>
      if proposal.changes.is_empty() {
        "No wall would change"
      } else {
        "Use {proposal.name}'s rows on these walls?"
      }
    </h2>
    if proposal.changes.is_empty() {
      if proposal.started.is_empty() { <p>"There's no wall whose rows differ from these."</p> }
    } else {
      <p>
        "They get its saved rows: {@grid.tile_width} × {@grid.tile_height} mm tiles in a {@grid.pattern.name} pattern, a {@grid.joint} mm joint, and a start of {@grid.start_y} mm from the floor."
      </p>
      <ChangeList changes={proposal.changes}/>
    }
    if not proposal.started.is_empty() {
      <p class="alert warning">
        "Tiling has started on {locale.list(proposal.started)}, so the rows there stay as they are, and may not meet these."
      </p>
    }
    <footer>
      if proposal.changes.is_empty() {
        <button type="button" on.click={on.close()}>"Close"</button>
      } else {
        <button class="primary">"Change {proposal.changes.size.with_noun("wall", "walls")}"</button>
        <button type="button" on.click={on.close()}>"Cancel"</button>
      }
    </footer>
  </form>
}

data ChangeRow { id: Text, name: Text, flags_now: Int, flags_after: Int }
ChangeRow is fields.Fields

view ChangeList(changes: List<WallChange>) {
  live rows = changes.map(it => {
    ChangeRow { id: it.id, name: it.name, flags_now: it.flags_now, flags_after: it.flags_after }
  })

  live columns = [
    data_table.column("name", "Wall", sortable: false, cell_class: "wall-name"),
    data_table.column("flags_now", "Flags now", sortable: false),
    data_table.column("flags_after", "Flags after", sortable: false),
  ]

  <OnePageTable
    label="Walls that would change"
    rows={@rows}
    id_of={row => row.id}
    columns={@columns}
  />
}
