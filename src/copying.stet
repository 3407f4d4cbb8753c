// Listing a job as a copy of another. Anyone may copy any job, at any stage.
import server/backend { Tx, User }
import server/private_rows { Private }
import ./access
import ./jobs { Details }
import ./planner { JobId }
import ./state { State }

// Lists a job as `jobs.add` does. It only gets the original's notes if this user may read them,
// since they'll own the copy.
export mutation add(
  user: User,
  edit db: State,
  edit tx: Tx,
  original: JobId,
  details: Details,
) -> JobId {
  _ = access.job_to_read(db, original)
  id = jobs.add(user, edit db, edit tx, details)
  if db.notes.get(original) is some(stored) and access.read_private(user, stored) is some(notes) {
    db.notes.put(id, Private(user.id, notes))
  }

  id
}
