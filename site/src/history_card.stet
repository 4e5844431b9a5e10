// Who has changed what on a wall, and the notes by which people ask each other for changes.
import widgets/relative_time { RelativeTime }
import ../../src/history { ShownEntry }

pub view HistoryCard(wall_id: Text) {
  var before: Text? = none
  live page = Server.history.of_wall(wall_id, @before)

  <div class="card stack history">
    <h2>"Notes and changes"</h2>
    <form
      on.submit={
        await Server.history.add_note(wall_id, form)
        form.reset()
        @before = none
      }
    >
      <div>
        <textarea
          name="note"
          aria-label="Note"
          placeholder="Ask the others for a change, or say why"
          required
        ></textarea>
      </div>
      <button>"Add note"</button>
    </form>
    if @page is some(shown) {
      <ol class="entries">
        for entry in shown.entries { <EntryRow entry={entry}/> }
      </ol>
      <div class="row">
        if @before is not none {
          <button class="link" on.click={@before = none}>"Newest"</button>
        }
        if shown.older is some(older) {
          <button class="link" on.click={@before = older}>"Older"</button>
        }
      </div>
    }
  </div>
}

view EntryRow(entry: ShownEntry) {
  <li class={entry.role.name} class.note={entry.is_note}>
    if entry.is_note {
      <p><strong>{entry.author}</strong> ": {entry.text}"</p>
    } else {
      <p><strong>{entry.author}</strong> " {entry.text}."</p>
    }
    <small class="muted">
      "{entry.role.title()}, " <RelativeTime at={entry.at} is_past={true}/>
    </small>
  </li>
}
