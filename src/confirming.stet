// A manager confirms a session, or reopens it.
import calls { Seen }
import server/backend { Staff, Tx }
import ../share/slots { Slot, slot_name }
import ./moving { are_moved, move_jobs }
import ./planner { JobId, Place }
import ./schedule { Schedule, are_safe_to_confirm }
import ./state { State }

// Some of a session's jobs, with their scores, as a manager saw them.
pub data Lineup { key slot: Slot, places: List<Place> }

pub fn lineup(places: [Place], slot: Slot) -> Lineup {
  Lineup { slot, places: places.filter(place => place.slot == slot) }
}

// Confirms the jobs that are proposed for a session. `seen` is only compared with them.
export mutation confirm(_manager: Staff, edit db: State, edit tx: Tx, seen: Seen<Lineup>) {
  // It's refused unless the manager saw the plan as it stands, and never refused if they did.
  spec chosen = seen.value.slot
  spec shown = seen.value.places
  spec proposed = lineup(Schedule(old db, old tx.now).proposed(), chosen).places
  claim succeeds == (shown == proposed and not shown.is_empty())

  // The jobs that they saw are confirmed, with the scores that they saw, and no others.
  spec ids = shown.map(place => place.job)
  claim if succeeds {
    are_moved(ids, :confirmed(chosen), tx, old db, db)
      and every place in shown { db.place_of(place.job) == place }
  } else {
    identical(db, old db)
  }

  // They were waiting, and the session is open and hasn't begun.
  claim if succeeds {
    chosen >= (old db).clock(tx.now).next
      and db.calendar.is_open(chosen)
      and every id in ids { (old db).jobs.row(id)?.status is some(:waiting) }
  }

  claim if (old db).is_peaceful() { db.is_peaceful() }
  claim if (old db).keeps_absences() { db.keeps_absences() }

  (slot, schedule) = (seen.value.slot, Schedule(db, tx.now))
  prove every place in schedule.proposed() {
    place.slot >= schedule.clock.next and db.calendar.is_open(place.slot)
  }

  name = slot_name(slot, schedule.clock.today)
  if slot < schedule.clock.next {
    fail calls.invalid("{name} has begun, so its jobs have moved to later sessions.")
  }

  proposal = lineup(schedule.proposed(), slot)
  if proposal.places.is_empty() {
    fail calls.invalid("No jobs are waiting to be confirmed for {name}.")
  }

  seen.check_unchanged(proposal, "That session's jobs have changed. Check them, and confirm again.")
  prove are_safe_to_confirm(proposal.places, db)
  prove every id in ids { db.jobs.row(id)?.status is some(:waiting) }
  move_jobs(edit db, tx, proposal.places.map(it => it.job), :confirmed(slot))
  prove every id: JobId {
    if db.place_of(id) is some(booked) { (old db).place_of(id) == booked or shown.has(booked) }
  }
}

// Returns all of a session's confirmed jobs to the queue.
export mutation reopen(_manager: Staff, edit db: State, edit tx: Tx, seen: Seen<Lineup>) {
  // It moves the jobs that the manager saw, and no others.
  claim if succeeds {
    every id: JobId {
      if any place in seen.value.places { place.job == id } {
        db.jobs.row(id)?.status is some(:waiting)
      } else {
        db.jobs.row(id) == (old db).jobs.row(id)
      }
    }
  }

  (slot, clock) = (seen.value.slot, db.clock(tx.now))
  if slot < clock.next {
    fail calls.invalid("{slot_name(slot, clock.today)} has begun, so report on its jobs instead.")
  }

  confirmed = lineup(db.confirmed_places(), slot)
  seen.check_unchanged(confirmed, "That session's jobs have changed. Check them, and try again.")
  ids = db.jobs.all_with_key(it => it.session, slot).keys()
  move_jobs(edit db, tx, ids, :waiting)
}
