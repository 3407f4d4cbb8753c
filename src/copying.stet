// Listing a job as a copy of another. Anyone may copy any job, at any stage.
import time { Date }
import server/backend { Now, Tx, User }
import server/private_rows { Private }
import ../share/noise { Points, RoomId }
import ./access
import ./jobs { Details }
import ./notes
import ./planner { JobId }
import ./state { Notes, State, Title }

// What a copy's form starts with. `gets_notes` doesn't say whether the original has any.
pub data Original {
  id: JobId,
  title: Title,
  room: RoomId?,
  noise: Points,
  tolerance: Points,
  is_attended: Bool,
  not_before: Date?,
  gets_notes: Bool,
}

// This leaves out a room that has been retired, and a date that has passed.
export query start(user: User, db: State, now: Now, id: JobId) -> Original {
  Details { title, room, noise, tolerance, is_attended, not_before } =
    jobs.details_of(access.job_to_read(db, id))
  Original {
    id,
    title,
    room: if db.rooms.get(room)?.is_retired == false { room } else { none },
    noise,
    tolerance,
    is_attended,
    not_before: if not_before is some(date) and date >= db.clock(now).today { date } else { none },
    gets_notes: notes.get(user, db, id) is not none,
  }
}

// Lists a job as `jobs.add` does. It only gets the original's notes if this user may read them,
// since they'll own the copy.
export mutation add(
  user: User,
  edit db: State,
  edit tx: Tx,
  original: JobId,
  details: Details,
) -> JobId {
  // It lists one waiting job of this user's, as the form has it, with one entry. Or it does
  // nothing.
  claim if succeeds {
    (old db).jobs.row(result) is none
      and db.jobs.row(result) is some(job)
      and job.owner_id == user.id
      and job.status is :waiting
      and jobs.details_of(job) == details
      and db.entry_count(result) == (old db).entry_count(result) + 1
  } else {
    identical(db, old db)
  }

  // The original, and every other job, keeps its row, its notes and its history.
  claim identical(db, State { ..old db, jobs: db.jobs, notes: db.notes, history: db.history })
  claim if succeeds {
    result != original
      and db.jobs.differs_only_at((old db).jobs, result)
      and db.notes.differs_only_at((old db).notes, result)
      and db.history.differs_only_at((old db).history, (result, (old db).entry_count(result)))
  }

  // Whoever may read the original's notes gets them as they are now, and nobody else gets any.
  claim if succeeds {
    if (old db).notes.row(original) is some(stored)
        and access.read_private(user, stored) is some(row) {
      db.notes.row(result) == Private(user.id, Notes { text: row.text })
    } else {
      db.notes.row(result) == (old db).notes.row(result)
    }
  }

  _ = access.job_to_read(db, original)
  id = jobs.add(user, edit db, edit tx, details)
  if db.notes.get(original) is some(stored) and access.read_private(user, stored) is some(row) {
    db.notes.put(id, Private(user.id, row))
  }

  id
}
