// A job in brief, as every list shows it.
import server/backend { User }
import ../share/noise { Points }
import ../share/slots { Slot }
import ./access
import ./access { Stage }
import ./account
import ./planner { JobId }
import ./schedule { Schedule }
import ./state { State }

// `slot` is the session that the job is confirmed or proposed for.
pub data Card {
  key id: JobId,
  title: Text,
  researcher: Text,
  is_mine: Bool,
  room: Text,
  noise: Points,
  tolerance: Points,
  is_attended: Bool,
  stage: Stage,
  slot: Slot?,
}

pub fn card(db: State, user: User, schedule: Schedule, id: JobId) -> Card {
  job = db.job(id)
  Card {
    id,
    title: job.title,
    researcher: account.name_of(db, job.owner_id),
    is_mine: job.owner_id == user.id,
    room: db.room_name(job.sound.room),
    noise: job.sound.noise,
    tolerance: job.sound.tolerance,
    is_attended: job.sound.is_attended,
    stage: access.stage_of(job, schedule.clock),
    slot: schedule.slot_of(id),
  }
}
