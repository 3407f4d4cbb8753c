// The plan for the jobs that are saved, at one moment.
import time { Date }
import ../share/slots { Slot, slot_at }
import ./calendar { LabTime }
import ./planner { Diary, JobId, Place, Request, are_at_peace, is_first_fit }
import ./state { State }

// `places` has those that are confirmed, and then one for each request in `queue`.
pub data Schedule { clock: LabTime, queue: List<Request>, places: List<Place> }

pub fn Schedule.new(db: State, now: Moment) -> Schedule {
  claim result.clock == db.clock(now)
  claim result.is_plan_for(db)
  claim are_safe_to_confirm(result.proposed(), db)

  // The harm: a job never loses a session to a newer job that's only proposed, or for no reason.
  claim every position, request in result.queue {
    every slot in request.from..result.proposed()[position].slot {
      not db.calendar.is_open(slot)
        or db.is_away(request.owner_id, slot)
        or any other in result.places {
          other.slot == slot
            and not request.can_join(other, db.losses)
            and (db.place_of(other.job) == other or Int(other.job) < Int(request.job))
        }
    }
  }

  // The harm: someone is expected in two rooms at once, or while they're away.
  claim every one in result.proposed() {
    db.jobs.row(one.job) is some(job)
      and not db.is_away(job.owner_id, one.slot)
      and every other in result.places {
        if other.job != one.job
            and other.slot == one.slot
            and db.jobs.row(other.job) is some(beside) {
          beside.owner_id != job.owner_id
            or not beside.sound.is_attended
            or not job.sound.is_attended
        }
      }
  }

  clock = db.clock(now)
  queue = waiting_jobs(db, clock)
  places = planner.plan(db.confirmed_places(), queue, db.calendar, db.losses)
  Schedule { clock, queue, places }
}

// The brief's plan: the confirmed jobs stay where they are, and each waiting job in turn, oldest
// first, takes the earliest session that's left for it.
pub spec fn Schedule.is_plan_for(self, db: State) -> Bool {
  @queue.size <= @places.size
    and @confirmed() == db.confirmed_places()
    and is_queue(@queue, db, @clock)
    and every position, request in @queue {
      is_first_fit(@proposed()[position], request, @ahead_of(position), db.calendar, db.losses)
    }
}

// Every waiting job and no other, oldest first, with its saved scores and time away.
spec fn is_queue(queue: [Request], db: State, clock: LabTime) -> Bool {
  (every id: JobId {
    if db.jobs.row(id)?.status is some(:waiting) {
      any request in queue { request.job == id }
    }
  })
    and (every request in queue {
      db.jobs.row(request.job) is some(job)
        and job.status is :waiting
        and request.owner_id == job.owner_id
        and request.sound == job.sound
        and is_first_chance(request.from, job.not_before, clock)
        and db.is_diary_of(job.owner_id, request.diary)
    })
    and every later in 0..queue.size {
      every earlier in 0..later { Int(queue[earlier].job) < Int(queue[later].job) }
    }
}

// The sessions from this one on are just those that haven't begun, and aren't before the date.
pub spec fn is_first_chance(from: Slot, not_before: Date?, clock: LabTime) -> Bool {
  from == if not_before is some(date) { max(clock.next, 2 * date.day_number()) } else { clock.next }
}

// These places have their jobs' saved owners and scores, and clash with neither each other nor a
// confirmed job. No owner is away for theirs.
pub spec fn are_safe_to_confirm(places: [Place], db: State) -> Bool {
  every place in places {
    db.jobs.row(place.job)?.sound == place.sound
      and db.jobs.row(place.job)?.owner_id == place.owner_id
      and not db.is_away(place.owner_id, place.slot)
      and every other in places { are_at_peace(place, other, db.losses) }
      and every id: JobId {
        if db.place_of(id) is some(other) {
          are_at_peace(place, other, db.losses) and are_at_peace(other, place, db.losses)
        }
      }
  }
}

fn waiting_jobs(db: State, clock: LabTime) -> List<Request> {
  claim is_queue(result, db, clock)

  ids = db.jobs.all_with_key(it => it.is_waiting, true).keys()
  owners = Set.of(ids.map(id => db.job(id).owner_id))
  var diaries = Map<Text, Diary>()
  for owner_id in owners {
    invariant every person_id, diary in diaries { db.is_diary_of(person_id, diary) }

    diaries[owner_id] = db.diary_of(owner_id)
  }

  ids.map(id => {
    job = db.job(id)
    Request {
      job: id,
      owner_id: job.owner_id,
      sound: job.sound,
      from: first_chance(job.not_before, clock),
      diary: diaries.get(job.owner_id) else panic("each owner has one"),
    }
  })
}

pub fn first_chance(not_before: Date?, clock: LabTime) -> Slot {
  claim is_first_chance(result, not_before, clock)

  ready: Slot = if not_before is some(date) { slot_at(date, :morning) else 0 } else { 0 }
  max(clock.next, ready)
}

pub fn Schedule.confirmed(self) -> [Place] { @places[..@places.size - @queue.size] }
pub fn Schedule.proposed(self) -> [Place] { @places[@places.size - @queue.size..] }

// The places that were taken before this one in the queue had its turn.
pub fn Schedule.ahead_of(self, position: Int) -> [Place] {
  @places[..@places.size - @queue.size + position]
}

// Counting from 0. Only a job that's waiting has one.
pub fn Schedule.position_of(self, id: JobId) -> Int? {
  claim if result is some(position) {
    0 <= position < @queue.size and @queue[position].job == id
  } else {
    every request in @queue { request.job != id }
  }

  @queue.find_where(it => it.job == id)
}

pub fn Schedule.slot_of(self, id: JobId) -> Slot? { @places.first_where(it => it.job == id)?.slot }
