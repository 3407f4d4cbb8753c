// All that's known about one job, for its own screen.
import server/backend { Now, User }
import ./access
import ./access { JobAction, Stage }
import ./account
import ./jobs { Details, Standing, details_of, standing_of }
import ./planner { JobId }
import ./state { State }

pub data JobFile {
  standing: Standing,
  details: Details,
  stage: Stage,
  researcher: Text,
  room: Text,
  allowed: List<JobAction>,
}

export query get(user: User, db: State, now: Now, id: JobId) -> JobFile {
  (job, clock) = (access.job_to_read(db, id), db.calendar.time_at(now))
  JobFile {
    standing: standing_of(id, job),
    details: details_of(job),
    stage: access.stage_of(job, clock),
    researcher: account.name_of(db, job.owner_id),
    room: db.room_name(job.sound.room),
    allowed: access.allowed(user, job, clock),
  }
}
