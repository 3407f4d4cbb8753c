// All that's known about one session, for its own screen.
import time { Date }
import server/backend { Now, User }
import ../share/noise { Points }
import ../share/slots { Half, Slot, slot_at }
import ./board { Session, off_the_calendar, session_at }
import ./cards { Card, card }
import ./planner { JobId, Place, Request }
import ./schedule { Schedule }
import ./state { State }
import ./waits { Conflict, conflict, names }

// The loudest thing that a job hears from the others in its session.
pub data Level { listener: JobId, source: JobId, source_title: Text, heard: Points }

// A waiting job that would have had this session, if not for its conflicts there.
pub data KeptOut { card: Card, conflicts: List<Conflict> }

// A job that hears nothing has no level. `kept_out` has the oldest few. There's only a
// `reason_closed` if a manager has closed the session.
pub data SessionFile {
  session: Session,
  reason_closed: Text?,
  levels: List<Level>,
  kept_out: List<KeptOut>,
  kept_out_count: Int,
}

const max_kept_out = 20

export query get(user: User, db: State, now: Now, date: Date, half: Half) -> SessionFile {
  // It counts every job that passes over this session while its researcher is here, and tells why
  // for the oldest 20.
  claim if succeeds and Schedule(db, now) returns plan {
    passing = range_list(0, plan.queue.size)
      .filter(position => passes_over(db, plan, position, result.session.slot))
    result.session.slot == 2 * date.day_number() + Int(half)
      and result.kept_out_count == passing.size
      and result.kept_out.size == min(passing.size, 20)
      and every i, job in result.kept_out {
        tells_why(job, db, plan, passing[i], result.session.slot)
      }
  }

  slot = slot_at(date, half) else fail off_the_calendar()
  schedule = Schedule(db, now)
  session = session_at(db, user, schedule, slot)
  places = session.confirmed.places + session.proposed.places
  positions = positions_kept_out(db, schedule, slot)
  SessionFile {
    session,
    reason_closed: db.calendar.reason_closed(slot),
    levels: places.filter_map(place => loudest(db, place, places)),
    kept_out: positions[..min(positions.size, max_kept_out)].map(
      position => kept_out(db, user, schedule, position, slot)
    ),
    kept_out_count: positions.size,
  }
}

fn loudest(db: State, listener: Place, places: [Place]) -> Level? {
  room = listener.sound.room
  others = places.filter(other => other.job != listener.job)
  source = try others.max_by(other => db.losses.heard(other.sound, room))
  heard = db.losses.heard(source.sound, room)
  if heard == 0 { return none }
  Level {
    listener: listener.job,
    source: source.job,
    source_title: db.job(source.job).title,
    heard,
  }
}

// The job at this position in the queue was ready for the session, as was its researcher, and has
// a later one.
spec fn passes_over(db: State, schedule: Schedule, position: Int, slot: Slot) -> Bool {
  0 <= position < schedule.queue.size <= schedule.places.size
    and db.calendar.is_open(slot)
    and not schedule.queue[position].is_away(slot)
    and schedule.queue[position].from <= slot < schedule.proposed()[position].slot
}

// It names just the jobs that are ahead of this one and clash with it there, and there's always
// one.
spec fn tells_why(job: KeptOut, db: State, schedule: Schedule, position: Int, slot: Slot) -> Bool {
  request = schedule.queue[position]
  blocking = schedule.ahead_of(position)
    .filter(other => other.slot == slot and not request.can_join(other, db.losses))
  job.card.id == request.job
    and job.conflicts.size == blocking.size
    and blocking.size > 0
    and every i, named in job.conflicts { names(named, request, blocking[i], db.losses) }
}

fn positions_kept_out(db: State, schedule: Schedule, slot: Slot) -> List<Int> {
  proved require schedule.queue.size <= schedule.places.size
  claim result == range_list(0, schedule.queue.size)
    .filter(position => passes_over(db, schedule, position, slot))

  var positions = List<Int>()
  if not db.calendar.is_open(slot) { return positions }
  for position, request in schedule.queue {
    if request.is_away(slot) { continue }
    if request.from <= slot < schedule.proposed()[position].slot { positions.push(position) }
  }

  positions
}

fn kept_out(db: State, user: User, schedule: Schedule, position: Int, slot: Slot) -> KeptOut {
  proved require schedule.is_plan_for(db) and passes_over(db, schedule, position, slot)
  claim tells_why(result, db, schedule, position, slot)

  request = Request { ..schedule.queue[position], from: slot }
  obstacles = planner.obstacles(request, slot + 1, schedule.ahead_of(position), db.losses)
  KeptOut {
    card: card(db, user, schedule, request.job),
    conflicts: obstacles.map(other => conflict(db, request, other)),
  }
}
