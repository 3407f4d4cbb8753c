// All that's known about one job, for its own screen.
import server/backend { Now, User }
import ./access
import ./access { JobAction }
import ./cards { Card, card }
import ./history
import ./jobs { Details, Standing, details_of, standing_of }
import ./planner { JobId }
import ./schedule { Schedule }
import ./state { State }
import ./waits { Wait, wait_at }

// Only a waiting job has a `wait`.
pub data JobFile {
  card: Card,
  standing: Standing,
  details: Details,
  allowed: List<JobAction>,
  wait: Wait?,
  history: List<history.Entry>,
}

export query get(user: User, db: State, now: Now, id: JobId) -> JobFile {
  (job, schedule) = (access.job_to_read(db, id), Schedule(db, now))
  JobFile {
    card: card(db, user, schedule, id),
    standing: standing_of(id, job),
    details: details_of(job),
    allowed: access.allowed(user, job, schedule.clock),
    wait: schedule.position_of(id).map(position => wait_at(db, schedule, position)),
    history: history.entries(db, id),
  }
}
