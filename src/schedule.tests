// Compares the plan for saved jobs with a slow model, which fills one session at a time where the
// planner takes one job at a time.
import ../share/noise { Points, RoomId, Sound }
import ./state { Job, Status }

type FewRooms = Int where 1 <= it <= 3
type FewDays = Int where -2 <= it <= 8

// A job's date is some days from today, and may have passed.
data Drawn { room: FewRooms, noise: Points, tolerance: Points, days: FewDays?, fate: Fate }

type FewJobs = List<Drawn> where it.size <= 12
type Fate = waits | confirmed(FewDays) | finished | withdrawn

// Ten in the morning on Thursday 8 January 1970, whose sessions are 14 and 15.
const now = Moment.epoch() + 178h

fn saved(drawn: Drawn) -> Job {
  status: Status = match drawn.fate {
    :waits => :waiting
    :confirmed(offset) => :confirmed(15 + offset)
    :finished => :finished
    :withdrawn => :withdrawn
  }

  Job {
    owner_id: "ann",
    title: "Job",
    sound: Sound { room: RoomId(drawn.room), noise: drawn.noise, tolerance: drawn.tolerance },
    not_before: drawn.days.map(days => Date.from_day_number(7 + days)),
    status,
  }
}

// `wall` is the loss between rooms 1 and 2. The others have none.
fn get_along(a: Drawn, b: Drawn, wall: Int) -> Bool {
  loss = if a.room + b.room == 3 { wall } else { 0 }
  a.room != b.room and a.noise <= b.tolerance + loss and b.noise <= a.tolerance + loss
}

fn model(jobs: [Drawn], wall: Int) -> List<Int?> {
  var slots: List<Int?> =
    jobs.map(job => if job.fate is :confirmed(n) { some(15 + n) } else { none })
  for slot in 15..40 + 2 * jobs.size {
    is_weekend = slot / 2 % 7 is 2 | 3
    for i, job in jobs {
      is_ready = job.fate is :waits and slots[i] is none and slot / 2 >= 7 + (job.days else 0)
      fits = List.filled_by(jobs.size, j => slots[j] != slot or get_along(job, jobs[j], wall))
      if is_ready and not is_weekend and not fits.has(false) { slots[i] = slot }
    }
  }

  slots
}

test "the plan matches a model that fills each session in turn" (jobs: FewJobs, wall: Points) {
  var db = State {}
  db.losses.set(RoomId(1), RoomId(2), wall)
  for i, drawn in jobs { db.jobs.put(JobId(i + 1), saved(drawn)) }
  schedule = Schedule(db, now)
  planned: List<Int?> =
    List.filled_by(jobs.size, i => schedule.slot_of(JobId(i + 1)).map(it => Int(it)))
  expect planned == model(jobs, wall)
}
