// A manager confirms a session, or reopens it.
import calls { Seen }
import server/backend { Staff, Tx }
import ../share/slots { Slot, slot_name }
import ./planner { JobId, Place }
import ./schedule { Schedule, are_safe_to_confirm }
import ./state { Job, State }

// Some of a session's jobs, with their scores, as a manager saw them.
pub data Lineup { key slot: Slot, places: List<Place> }

pub fn lineup(places: [Place], slot: Slot) -> Lineup {
  Lineup { slot, places: places.filter(place => place.slot == slot) }
}

// Confirms the jobs that are proposed for a session. `seen` is only compared with them.
export mutation confirm(_manager: Staff, edit db: State, edit tx: Tx, seen: Seen<Lineup>) {
  (slot, schedule) = (seen.value.slot, Schedule(db, tx.now))
  if slot < schedule.clock.next {
    fail calls.invalid("{slot_name(slot)} has begun, so its jobs have moved to later sessions.")
  }

  proposal = lineup(schedule.proposed(), slot)
  if proposal.places.is_empty() {
    fail calls.invalid("No jobs are waiting to be confirmed for {slot_name(slot)}.")
  }

  seen.check_unchanged(proposal, "That session's jobs have changed. Check them, and confirm again.")
  book(edit db, tx, proposal.places)
}

fn book(edit db: State, tx: Tx, places: [Place]) {
  proved require are_safe_to_confirm(places, db)
  claim if (old db).is_peaceful() { db.is_peaceful() }

  for place in places {
    invariant every id: JobId {
      db.jobs.row(id)?.sound == (old db).jobs.row(id)?.sound
        and db.jobs.row(id)?.not_before == (old db).jobs.row(id)?.not_before
    }

    invariant every id: JobId {
      if db.place_of(id) is some(booked) { (old db).place_of(id) == booked or places.has(booked) }
    }

    job = db.job(place.job)
    db.jobs.put(place.job, Job { ..job, status: :confirmed(place.slot) })
    db.record(tx, place.job, :confirmed(place.slot))
  }
}

// Returns all of a session's confirmed jobs to the queue.
export mutation reopen(_manager: Staff, edit db: State, edit tx: Tx, seen: Seen<Lineup>) {
  slot = seen.value.slot
  if slot < db.clock(tx.now).next {
    fail calls.invalid("{slot_name(slot)} has begun, so report on its jobs instead.")
  }

  confirmed = lineup(db.confirmed_places(), slot)
  seen.check_unchanged(confirmed, "That session's jobs have changed. Check them, and try again.")
  for place in confirmed.places {
    job = db.job(place.job)
    db.jobs.put(place.job, Job { ..job, status: :waiting })
    db.record(tx, place.job, :taken_out(slot))
  }
}
