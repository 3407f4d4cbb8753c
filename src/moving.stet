// Moves jobs into and out of confirmed sessions, for each mutation that does so.
import server/backend { Tx }
import ./planner { JobId }
import ./state { Happening, Job, State, Status }

// Confirms each of these jobs or takes it out, with one entry in its history.
pub fn move_jobs(edit db: State, tx: Tx, ids: [JobId], status: Status) {
  proved require ids.all_distinct(id => id)
  claim are_moved(ids, status, tx, old db, db)

  for done, id in ids {
    invariant are_moved(ids[..done], status, tx, old db, db)

    prove not ids[..done].has(id)
    prove every other: JobId {
      ids[..done + 1].has(other) == (other == id or ids[..done].has(other))
    }

    job = db.job(id)
    what: Happening = match (job.status, status) {
      (:waiting, :confirmed(slot)) => :confirmed(slot)
      (:confirmed(slot), :waiting) => :taken_out(slot)
      else => panic("a job is only confirmed while it waits, and taken out while it's confirmed")
    }

    db.jobs.put(id, Job { ..job, status })
    db.record(tx, id, what)
  }
}

// Just these jobs have changed, in their status alone, and each has gained just the entry that says
// so.
pub spec fn are_moved(ids: [JobId], status: Status, tx: Tx, before: State, after: State) -> Bool {
  after.jobs.size() == before.jobs.size()
    and (every id: JobId {
      if ids.has(id) {
        before.jobs.row(id) is some(job)
          and after.jobs.row(id) == Job { ..job, status }
          and after.entry_count(id) == before.entry_count(id) + 1
      } else {
        after.jobs.row(id) == before.jobs.row(id)
          and after.entry_count(id) == before.entry_count(id)
      }
    })
    and every key: (JobId, Int) {
      if ids.has(key.0) and key.1 == before.entry_count(key.0) {
        before.history.row(key) is none
          and after.history.row(key) is some(event)
          and event.at == tx.now
          and event.by_id == tx.user_id
          and match status {
            :confirmed(slot) => event.what == :confirmed(slot)
            else =>
              event.what is :taken_out(slot) and before.jobs.row(key.0)?.status == :confirmed(slot)
          }
      } else {
        after.history.row(key) == before.history.row(key)
      }
    }
}
