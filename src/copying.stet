// Listing a job as a copy of another. Anyone may copy any job, at any stage.
import time { Date }
import server/backend { Now, Tx, User }
import server/private_rows { Private }
import ../share/noise { Points, RoomId }
import ./access
import ./jobs { Details, Title }
import ./notes
import ./planner { JobId }
import ./state { State }

// What a copy's form starts with. `gets_notes` doesn't say whether the original has any.
pub data Original {
  id: JobId,
  title: Title,
  room: RoomId?,
  noise: Points,
  tolerance: Points,
  is_attended: Bool,
  not_before: Date?,
  gets_notes: Bool,
}

// This leaves out a room that has been retired, and a date that has passed.
export query start(user: User, db: State, now: Now, id: JobId) -> Original {
  Details { title, room, noise, tolerance, is_attended, not_before } =
    jobs.details_of(access.job_to_read(db, id))
  Original {
    id,
    title,
    room: if db.rooms.get(room)?.is_retired == false { room } else { none },
    noise,
    tolerance,
    is_attended,
    not_before: if not_before is some(date) and date >= db.clock(now).today { date } else { none },
    gets_notes: notes.get(user, db, id) is not none,
  }
}

// Lists a job as `jobs.add` does. It only gets the original's notes if this user may read them,
// since they'll own the copy.
export mutation add(
  user: User,
  edit db: State,
  edit tx: Tx,
  original: JobId,
  details: Details,
) -> JobId {
  _ = access.job_to_read(db, original)
  id = jobs.add(user, edit db, edit tx, details)
  if db.notes.get(original) is some(stored) and access.read_private(user, stored) is some(row) {
    db.notes.put(id, Private(user.id, row))
  }

  id
}
