// The discussion beside an answer.
import avatar { Avatar }
import widgets/relative_time { RelativeTime }
import ../../src/notes { ShownNote }

pub view NotesPanel(number: Int, shown: [ShownNote]) {
  <aside class="stack notes" aria-label="Notes">
    <hgroup><h2>"Notes"</h2><p>"For the team. These never go to the boat."</p></hgroup>
    if shown.is_empty() { <p class="muted">"No notes yet."</p> }
    for at, note in shown key at {
      <div class="note">
        <Avatar name={note.author}/>
        <div>
          <strong>{note.author}</strong>
          <small class="muted">" " <RelativeTime at={note.written_at} is_past={true}/></small>
          <p>{note.text}</p>
        </div>
      </div>
    }
    <form
      key={number}
      on.submit={
        await Server.notes.add(number, form)
        form.reset()
      }
    >
      <div>
        <textarea
          name="text"
          aria-label="Note"
          placeholder="Add to the discussion"
          required
        ></textarea>
      </div>
      <button>"Add note"</button>
    </form>
  </aside>
}
