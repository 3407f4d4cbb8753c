// Names the conflict behind each wait.
import time { Date }
import server/backend { Now, User }
import ../share/noise { Clash, Losses, Sound, clash }
import ../share/slots { Slot, date_of }
import ./calendar { LabTime }
import ./cards { Card, card }
import ./planner { JobId, Place, Request }
import ./schedule { Schedule, first_chance }
import ./state { State }

// Another job that has the session first. `why` goes on from that job's title.
pub data Conflict { key job: JobId, title: Text, slot: Slot, clash: Clash, why: Text }

// A run of sessions that a manager has closed for one reason.
pub data Closure { key first: Slot, last: Slot, reason: Text }

// Why a job isn't in the very next session. `held_until` is a "not before" date that's still ahead.
// `conflicts` may have just the first few, in the order of their sessions.
pub data Wait {
  slot: Slot,
  held_until: Date?,
  closures: List<Closure>,
  conflicts: List<Conflict>,
  conflict_count: Int,
}

pub data QueuedJob { card: Card, wait: Wait }

// Every waiting job, oldest first, with the first conflict that holds it up.
export query queue(user: User, db: State, now: Now) -> List<QueuedJob> {
  schedule = Schedule(db, now)
  List.filled_by(schedule.queue.size, position => queued_job(db, user, schedule, position))
}

pub fn queued_job(db: State, user: User, schedule: Schedule, position: Int) -> QueuedJob {
  QueuedJob {
    card: card(db, user, schedule, schedule.queue[position].job),
    wait: wait_at(db, schedule, position, limit: 1),
  }
}

// Where a job with these scores would go. If `id` is waiting, the job takes its turn in the queue,
// and otherwise it goes last. There's no answer for a date that a job couldn't have.
export query forecast(db: State, now: Now, sound: Sound, not_before: Date?, id: JobId?) -> Wait? {
  schedule = Schedule(db, now)
  if not_before is some(date) and schedule.clock.is_too_far(date) { return none }
  job = id else JobId(db.jobs.size() + 1)
  ahead = schedule.ahead_of(schedule.position_of(job) else schedule.queue.size)
  request = Request { job, sound, from: first_chance(not_before, schedule.clock) }
  slot = planner.first_fit(request, ahead, db.calendar, db.losses).slot
  explain(db, schedule.clock, request, slot, ahead, limit: 3)
}

pub fn wait_at(db: State, schedule: Schedule, position: Int, limit: Int? = none) -> Wait {
  (request, slot) = (schedule.queue[position], schedule.proposed()[position].slot)
  explain(db, schedule.clock, request, slot, schedule.ahead_of(position), limit)
}

fn explain(
  db: State,
  clock: LabTime,
  request: Request,
  slot: Slot,
  ahead: [Place],
  limit: Int?,
) -> Wait {
  var obstacles = planner.obstacles(request, slot, ahead, db.losses)
  conflict_count = obstacles.size
  obstacles.sort_by(other => other.slot)
  obstacles.truncate(limit else conflict_count)
  Wait {
    slot,
    held_until: if request.from > clock.next { date_of(request.from) } else { none },
    closures: closures(db, request, slot),
    conflicts: obstacles.map(other => conflict(db, request.sound, other)),
    conflict_count,
  }
}

// The sessions on the way that a manager has closed. Weekends go without saying.
fn closures(db: State, request: Request, until: Slot) -> List<Closure> {
  var found = List<Closure>()
  for slot in request.from..until {
    some(:closed(reason)) = db.calendar.exceptions.get(slot) else continue
    if found.last() is some(run) and run.last + 1 == slot and run.reason == reason {
      found[found.size - 1].last = slot
    } else {
      found.push(Closure { first: slot, last: slot, reason })
    }
  }

  found
}

pub fn conflict(db: State, sound: Sound, other: Place) -> Conflict {
  kind = clash(sound, other.sound, db.losses) else panic("an obstacle is a job that clashes")
  hears = "would hear {level(sound, other.sound, db.losses)} from this job, and tolerates only {other.sound.tolerance}."
  sends = "would send {level(other.sound, sound, db.losses)} to this job, which tolerates only {sound.tolerance}."
  why: Text = match kind {
    :same_room => "is using {db.room_name(sound.room)}."
    :disturbs => hears
    :is_disturbed => sends
    :both_ways => "{hears} It also {sends}"
  }

  title = db.job(other.job).title
  Conflict { job: other.job, title, slot: other.slot, clash: kind, why }
}

// The noise that arrives, with its working, as in "50 (90 less 40)".
fn level(source: Sound, listener: Sound, losses: Losses) -> Text {
  heard = losses.heard(source, listener.room)
  match losses.between(source.room, listener.room) {
    some(loss) => "{heard} ({source.noise} less {loss})"
    none => "all {heard} (no loss entered)"
  }
}
