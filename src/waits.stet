// Names the conflict or the absence behind each wait.
import time { Date }
import server/backend { Now, User }
import ../share/noise { Clash, Losses, Sound, clash }
import ../share/slots { Slot, Span, date_of }
import ./account
import ./calendar { LabTime }
import ./cards { Card, card }
import ./planner { JobId, Place, Request, is_first_fit }
import ./schedule { Schedule, first_chance }
import ./state { State }

// Another job that has the session first. `why` goes on from that job's title.
pub data Conflict { key job: JobId, title: Text, slot: Slot, clash: Clash, why: Text }

// A run of sessions that a manager has closed for one reason.
pub data Closure { key first: Slot, last: Slot, reason: Text }

// Why a job isn't in the very next session. `held_until` is a "not before" date that's still ahead.
// `conflicts` may have just the first few, in the order of their sessions. `absences` are the
// researcher's, and has all that made it pass over an open session.
pub data Wait {
  slot: Slot,
  held_until: Date?,
  closures: List<Closure>,
  researcher: Text,
  absences: List<Span>,
  conflicts: List<Conflict>,
  conflict_count: Int,
}

pub data QueuedJob { card: Card, wait: Wait }

// Every waiting job, oldest first, with the first conflict that holds it up.
export query queue(user: User, db: State, now: Now) -> List<QueuedJob> {
  spec plan = Schedule(db, now)
  claim succeeds and result.size == plan.queue.size
  claim succeeds and every position, row in result {
    row.card.id == plan.queue[position].job and explains_turn(row.wait, db, plan, position, 1)
  }

  schedule = Schedule(db, now)
  List.filled_by(schedule.queue.size, position => queued_job(db, user, schedule, position))
}

pub fn queued_job(db: State, user: User, schedule: Schedule, position: Int) -> QueuedJob {
  claim result.card.id == schedule.queue[position].job
  claim explains_turn(result.wait, db, schedule, position, 1)

  QueuedJob {
    card: card(db, user, schedule, schedule.queue[position].job),
    wait: wait_at(db, schedule, position, limit: 1),
  }
}

// Where a job with these scores would go. If `id` is waiting, the job takes its turn in the queue,
// and otherwise it's the user's own and goes last. There's no answer for a date that a job couldn't
// have.
export query forecast(
  user: User,
  db: State,
  now: Now,
  sound: Sound,
  not_before: Date?,
  id: JobId?,
) -> Wait? {
  spec plan = Schedule(db, now)
  claim succeeds and (result is none) == (not_before is some(date) and plan.clock.is_too_far(date))
  claim if succeeds and result is some(wait) {
    turn = (if id is some(known) { plan.position_of(known) } else { none }) else plan.queue.size
    owner_id = plan.queue.get(turn)?.owner_id else user.id
    (from, diary) = (first_chance(not_before, plan.clock), db.diary_of(owner_id))
    wish = Request { job: id else JobId(db.jobs.size() + 1), owner_id, sound, from, diary }
    place = Place { job: wish.job, owner_id, sound, slot: wait.slot }
    is_first_fit(place, wish, plan.ahead_of(turn), db.calendar, db.losses)
      and explains(wait, wish, plan.ahead_of(turn), db.losses, 3)
      and names_absences(wait.absences, wish, wait.slot, db)
  }

  schedule = Schedule(db, now)
  if not_before is some(date) and schedule.clock.is_too_far(date) { return none }
  turn: Int? = if id is some(known) { schedule.position_of(known) } else { none }
  ahead = schedule.ahead_of(turn else schedule.queue.size)
  owner_id: Text = if turn is some(position) { schedule.queue[position].owner_id } else { user.id }
  request = Request {
    job: id else JobId(db.jobs.size() + 1),
    owner_id,
    sound,
    from: first_chance(not_before, schedule.clock),
    diary: db.diary_of(owner_id),
  }

  slot = planner.first_fit(request, ahead, db.calendar, db.losses).slot
  explain(db, schedule.clock, request, slot, ahead, limit: 3)
}

pub fn wait_at(db: State, schedule: Schedule, position: Int, limit: Size? = none) -> Wait {
  claim explains_turn(result, db, schedule, position, limit)

  (request, slot) = (schedule.queue[position], schedule.proposed()[position].slot)
  explain(db, schedule.clock, request, slot, schedule.ahead_of(position), limit)
}

// The wait of the job that has this position in the queue.
pub spec fn explains_turn(
  wait: Wait,
  db: State,
  schedule: Schedule,
  position: Int,
  limit: Int?,
) -> Bool {
  request = schedule.queue[position]
  wait.slot == schedule.proposed()[position].slot
    and explains(wait, request, schedule.ahead_of(position), db.losses, limit)
    and names_absences(wait.absences, request, wait.slot, db)
}

// These are just the absences that cover an open session on the way.
spec fn names_absences(named: [Span], request: Request, until: Slot, db: State) -> Bool {
  (every span in named {
    any slot in request.from..until {
      db.calendar.is_open(slot) and request.diary.get(slot) == span
    }
  })
    and every slot in request.from..until {
      if db.calendar.is_open(slot) and request.diary.get(slot) is some(span) { named.has(span) }
    }
}

// The wait counts every job ahead that clashes in a session on the way, unless the researcher is
// away for it. It names the earliest of them, up to the limit, and nobody else.
spec fn explains(
  wait: Wait,
  request: Request,
  ahead: [Place],
  losses: Losses,
  limit: Int?,
) -> Bool {
  blocking = ahead.filter(other => request.is_held_up_by(other, wait.slot, losses))
  wait.conflict_count == blocking.size
    and wait.conflicts.size == min(blocking.size, limit else blocking.size)
    and (every named in wait.conflicts {
      any other in blocking { names(named, request, other, losses) }
    })
    and every other in blocking {
      (any named in wait.conflicts { names(named, request, other, losses) })
        or (wait.conflicts.size < blocking.size
          and every named in wait.conflicts { named.slot <= other.slot })
    }
}

pub spec fn names(named: Conflict, request: Request, other: Place, losses: Losses) -> Bool {
  named.job == other.job
    and named.slot == other.slot
    and clash(request.sound, other.sound, request.owner_id == other.owner_id, losses) == named.clash
}

fn explain(
  db: State,
  clock: LabTime,
  request: Request,
  slot: Slot,
  ahead: [Place],
  limit: Size?,
) -> Wait {
  claim result.slot == slot and explains(result, request, ahead, db.losses, limit)
  claim names_absences(result.absences, request, slot, db)

  var obstacles = planner.obstacles(request, slot, ahead, db.losses)
  conflict_count = obstacles.size
  obstacles.sort_by(other => other.slot)
  obstacles.truncate(limit else conflict_count)
  Wait {
    slot,
    held_until: if request.from > clock.next { date_of(request.from) } else { none },
    closures: closures(db, request, slot),
    researcher: account.name_of(db, request.owner_id),
    absences: absences(db, request, slot),
    conflicts: obstacles.map(other => conflict(db, request, other)),
    conflict_count,
  }
}

// The sessions on the way that a manager has closed. Weekends go without saying.
fn closures(db: State, request: Request, until: Slot) -> List<Closure> {
  var found = List<Closure>()
  for slot in request.from..until {
    reason = db.calendar.reason_closed(slot) else continue
    if found.last() is some(run) and run.last + 1 == slot and run.reason == reason {
      found[found.size - 1].last = slot
    } else {
      found.push(Closure { first: slot, last: slot, reason })
    }
  }

  found
}

fn absences(db: State, request: Request, until: Slot) -> List<Span> {
  claim names_absences(result, request, until, db)

  var found = List<Span>()
  for slot in request.from..until {
    span = request.diary.get(slot) else continue
    if found.last() != span and db.calendar.is_open(slot) { found.push(span) }
  }

  found
}

pub fn conflict(db: State, request: Request, other: Place) -> Conflict {
  claim names(result, request, other, db.losses)

  sound = request.sound
  kind = request.clash_with(other, db.losses) else panic("an obstacle is a job that clashes")
  hears = "would hear {level(sound, other.sound, db.losses)} from this job, and tolerates only {other.sound.tolerance}."
  sends = "would send {level(other.sound, sound, db.losses)} to this job, which tolerates only {sound.tolerance}."
  why: Text = match kind {
    :same_room => "is using {db.room_name(sound.room)}."
    :disturbs => hears
    :is_disturbed => sends
    :both_ways => "{hears} It also {sends}"
    :same_person =>
      "needs {account.name_of(db, other.owner_id)} in {db.room_name(other.sound.room)}."
  }

  title = db.job(other.job).title
  Conflict { job: other.job, title, slot: other.slot, clash: kind, why }
}

// The noise that arrives, with its working, as in "50 (90 less 40)".
fn level(source: Sound, listener: Sound, losses: Losses) -> Text {
  heard = losses.heard(source, listener.room)
  match losses.between(source.room, listener.room) {
    some(loss) => "{heard} ({source.noise} less {loss})"
    none => "all {heard} (no loss entered)"
  }
}
