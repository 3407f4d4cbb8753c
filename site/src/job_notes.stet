// A job's private notes, for its researcher to write and the managers to read.
import editing { Draft }
import icons { Icon }
import widgets/toasts
import ../../src/notes
import ../../src/planner { JobId }
import ../../src/state { NotesText }

pub view JobNotes(id: JobId, text: NotesText, may_edit: Bool) {
  <section>
    <h2>"Private notes"</h2>
    <p class="muted"><Icon name={icons.lock}/>" Only its researcher and the managers see these."</p>
    if may_edit { <NotesForm id={id} text={text}/> } else { <p class="notes">{text}</p> }
  </section>
}

view NotesForm(id: JobId, text: NotesText) {
  var draft = Draft.of(text)

  <form
    edits={edit @draft}
    key={id}
    on.submit={
      await Server.notes.save(id, form)
      toasts.show("Your notes are saved.", kind: :success)
    }
  >
    <div><textarea aria-label="Private notes" value={edit @draft}></textarea></div>
    <div><button>"Save notes"</button></div>
  </form>
}
