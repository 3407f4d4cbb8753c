// A job's private notes, such as its client or an unpublished method. The rest of the lab needs
// only its scores.
import calls { Edit }
import server/backend { Tx, User }
import server/private_rows { Private }
import ./access
import ./planner { JobId }
import ./state { Notes, NotesText, State }

// Returns none if the notes aren't this user's to read, whether or not there are any.
export query get(user: User, db: State, id: JobId) -> NotesText? {
  job = access.job_to_read(db, id)
  stored = db.notes.get(id) else Private(job.owner_id, Notes { text: "" })
  access.read_private(user, stored)?.text
}

export mutation save(
  user: User,
  edit db: State,
  edit tx: Tx,
  id: JobId,
  change: Edit<NotesText>,
) -> NotesText {
  job = access.job(db, user, id, :annotate, tx.now)
  text = change.over(get(user, db, id) else panic("a researcher can read their own notes"))
  db.notes.put(id, Private(job.owner_id, Notes { text }))
  text
}
