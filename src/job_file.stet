// All that's known about one job, for its own screen.
import server/backend { Now, User }
import ./access
import ./access { JobAction }
import ./cards { Card, card }
import ./history
import ./jobs { Details, Standing, details_of, standing_of }
import ./planner { JobId }
import ./schedule { Schedule }
import ./state { State }
import ./waits { Wait, explains_turn, wait_at }

// Only a waiting job has a `wait`.
pub data JobFile {
  card: Card,
  standing: Standing,
  details: Details,
  allowed: List<JobAction>,
  wait: Wait?,
  history: List<history.Entry>,
}

export query get(user: User, db: State, now: Now, id: JobId) -> JobFile {
  // A waiting job's screen has all of its conflicts.
  spec plan = Schedule(db, now)
  claim if succeeds {
    (result.wait is not none) == (db.jobs.row(id)?.status is some(:waiting))
  }

  claim if succeeds and result.wait is some(wait) {
    any position in 0..plan.queue.size {
      plan.queue[position].job == id and explains_turn(wait, db, plan, position, none)
    }
  }

  (job, schedule) = (access.job_to_read(db, id), Schedule(db, now))
  JobFile {
    card: card(db, user, schedule, id),
    standing: standing_of(id, job),
    details: details_of(job),
    allowed: access.allowed(user, job, schedule.clock),
    wait: schedule.position_of(id).map(position => wait_at(db, schedule, position)),
    history: history.entries(db, id, schedule.clock.today),
  }
}
