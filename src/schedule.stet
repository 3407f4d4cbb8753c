// The plan for the jobs that are saved, at one moment.
import time { Date }
import ../share/slots { Slot, slot_at }
import ./calendar { LabTime }
import ./planner { JobId, Place, Request, are_at_peace }
import ./state { State }

// `places` has those that are confirmed, and then one for each request in `queue`.
pub data Schedule { clock: LabTime, queue: List<Request>, places: List<Place> }

pub fn Schedule.new(db: State, now: Moment) -> Schedule {
  claim result.queue.size <= result.places.size
  claim are_safe_to_confirm(result.proposed(), db)

  clock = db.clock(now)
  queue = waiting_jobs(db, clock)
  places = planner.plan(db.confirmed_places(), queue, db.calendar, db.losses)
  Schedule { clock, queue, places }
}

// These places have their jobs' saved scores, and clash with neither each other nor a confirmed
// job.
pub spec fn are_safe_to_confirm(places: [Place], db: State) -> Bool {
  every place in places {
    db.jobs.row(place.job)?.sound == place.sound
      and every other in places { are_at_peace(place, other, db.losses) }
      and every id: JobId {
        if db.place_of(id) is some(other) {
          are_at_peace(place, other, db.losses) and are_at_peace(other, place, db.losses)
        }
      }
  }
}

// Oldest first, since the index is in the order of the jobs' numbers.
fn waiting_jobs(db: State, clock: LabTime) -> List<Request> {
  claim every request in result { db.jobs.row(request.job)?.sound == request.sound }

  db.jobs.all_by(it => it.waiting).map(row => {
    job = row.value()
    Request { job: row.key(), sound: job.sound, from: first_chance(job.not_before, clock) }
  })
}

pub fn first_chance(not_before: Date?, clock: LabTime) -> Slot {
  ready: Slot = if not_before is some(date) { slot_at(date, :morning) else 0 } else { 0 }
  max(clock.next, ready)
}

pub fn Schedule.confirmed(self) -> [Place] { @places[..@places.size - @queue.size] }
pub fn Schedule.proposed(self) -> [Place] { @places[@places.size - @queue.size..] }

// The places that were taken before this one in the queue had its turn.
pub fn Schedule.ahead_of(self, position: Int) -> [Place] {
  @places[..@places.size - @queue.size + position]
}

// Counting from 0. Only a job that's waiting has one.
pub fn Schedule.position_of(self, id: JobId) -> Int? { @queue.find_where(it => it.job == id) }

pub fn Schedule.slot_of(self, id: JobId) -> Slot? { @places.first_where(it => it.job == id)?.slot }
