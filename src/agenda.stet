// The jobs that one person has to keep an eye on.
import server/backend { Now, User }
import ./access
import ./cards { Card, card }
import ./jobs { Standing, standing_of }
import ./planner { Place }
import ./schedule { Schedule }
import ./state { State }
import ./waits { QueuedJob, queued_job }

pub data BookedJob { card: Card, standing: Standing }

// `booked` is in the order of the sessions, and `waiting` in that of the queue.
pub data Agenda { booked: List<BookedJob>, waiting: List<QueuedJob> }

export query mine(user: User, db: State, now: Now) -> Agenda {
  schedule = Schedule(db, now)
  own = Set.of(db.jobs.all_with_key(it => it.owner, user.id).keys())
  var waiting = List<QueuedJob>()
  for position, request in schedule.queue {
    if own.has(request.job) { waiting.push(queued_job(db, user, schedule, position)) }
  }

  places = schedule.confirmed().filter(place => own.has(place.job))
  Agenda { booked: places.map(place => booked_job(db, user, schedule, place)), waiting }
}

// The jobs that this person could report on now, which for a manager is everyone's.
export query to_report(user: User, db: State, now: Now) -> List<BookedJob> {
  schedule = Schedule(db, now)
  schedule.confirmed()
    .filter(place => access.allowed(user, db.job(place.job), schedule.clock).has(:report))
    .map(place => booked_job(db, user, schedule, place))
}

fn booked_job(db: State, user: User, schedule: Schedule, place: Place) -> BookedJob {
  BookedJob {
    card: card(db, user, schedule, place.job),
    standing: standing_of(place.job, db.job(place.job)),
  }
}
