// All that's known about one session, for its own screen.
import time { Date }
import server/backend { Now, User }
import ../share/noise { Points }
import ../share/slots { Half, Slot, slot_at }
import ./board { Session, off_the_calendar, session_at }
import ./cards { Card, card }
import ./planner { JobId, Place, Request }
import ./schedule { Schedule }
import ./state { State }
import ./waits { Conflict, conflict }

// The loudest thing that a job hears from the others in its session.
pub data Level { listener: JobId, source: JobId, source_title: Text, heard: Points }

// A waiting job that would have had this session, if not for its conflicts there.
pub data KeptOut { card: Card, conflicts: List<Conflict> }

// A job that hears nothing has no level. `kept_out` has the oldest few.
pub data SessionFile {
  session: Session,
  levels: List<Level>,
  kept_out: List<KeptOut>,
  kept_out_count: Int,
}

const max_kept_out = 20

export query get(user: User, db: State, now: Now, date: Date, half: Half) -> SessionFile {
  slot = slot_at(date, half) else fail off_the_calendar()
  schedule = Schedule(db, now)
  session = session_at(db, user, schedule, slot)
  places = session.confirmed.places + session.proposed.places
  positions = positions_kept_out(db, schedule, slot)
  SessionFile {
    session,
    levels: places.filter_map(place => loudest(db, place, places)),
    kept_out: positions[..min(positions.size, max_kept_out)].map(
      position => kept_out(db, user, schedule, position, slot)
    ),
    kept_out_count: positions.size,
  }
}

fn loudest(db: State, listener: Place, places: [Place]) -> Level? {
  room = listener.sound.room
  others = places.filter(other => other.job != listener.job)
  source = try others.max_by(other => db.losses.heard(other.sound, room))
  heard = db.losses.heard(source.sound, room)
  if heard == 0 { return none }
  Level {
    listener: listener.job,
    source: source.job,
    source_title: db.job(source.job).title,
    heard,
  }
}

fn positions_kept_out(db: State, schedule: Schedule, slot: Slot) -> List<Int> {
  var positions = List<Int>()
  if not db.calendar.is_open(slot) { return positions }
  for position, request in schedule.queue {
    if request.from <= slot < schedule.proposed()[position].slot { positions.push(position) }
  }

  positions
}

fn kept_out(db: State, user: User, schedule: Schedule, position: Int, slot: Slot) -> KeptOut {
  request = Request { ..schedule.queue[position], from: slot }
  obstacles = planner.obstacles(request, slot + 1, schedule.ahead_of(position), db.losses)
  KeptOut {
    card: card(db, user, schedule, request.job),
    conflicts: obstacles.map(other => conflict(db, request.sound, other)),
  }
}
