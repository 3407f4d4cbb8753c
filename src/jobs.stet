// What researchers do with their jobs. access.stet says who may do each of these, and when.
import calls { Edit, Seen }
import time { Date }
import server/backend { Tx, User }
import ../share/lock { lock_notice }
import ../share/noise { Points, RoomId, Sound }
import ../share/slots { Slot, slot_name }
import ./access
import ./moving { move_jobs }
import ./planner { JobId }
import ./state { Job, Outcome, Remark, Report, State, Title }

// For each person, so that nobody can swamp the queue.
const max_jobs_to_run = 200

// What a researcher fills in.
pub data Details {
  title: Title,
  room: RoomId,
  noise: Points,
  tolerance: Points,
  is_attended: Bool = false,
  not_before: Date?,
}

pub fn Details.sound(self) -> Sound {
  Sound { room: @room, noise: @noise, tolerance: @tolerance, is_attended: @is_attended }
}

pub fn details_of(job: Job) -> Details {
  Sound { room, noise, tolerance, is_attended } = job.sound
  Details { title: job.title, room, noise, tolerance, is_attended, not_before: job.not_before }
}

// A job as someone saw it when they pressed a button, which may have been a session or two ago.
pub data Standing { key id: JobId, title: Text, confirmed_for: Slot? }

pub fn standing_of(id: JobId, job: Job) -> Standing {
  confirmed_for: Slot? = if job.status is :confirmed(slot) { slot } else { none }
  Standing { id, title: job.title, confirmed_for }
}

export mutation add(user: User, edit db: State, edit tx: Tx, details: Details) -> JobId {
  if db.jobs.count_by(it => it.owner_to_run, user.id) >= max_jobs_to_run {
    fail calls.invalid(
      "You can have at most {max_jobs_to_run} jobs waiting or confirmed. Finish or withdraw one first."
    )
  }

  check_room(db, details.room)
  check_date(db, details.not_before, tx.now)
  (id, sound) = (JobId(db.jobs.size() + 1), details.sound())
  job = Job { owner_id: user.id, title: details.title, sound, not_before: details.not_before }
  db.jobs.insert(id, job)
  db.record(tx, id, :listed(sound))
  id
}

export mutation update(
  user: User,
  edit db: State,
  edit tx: Tx,
  id: JobId,
  change: Edit<Details>,
) -> Details {
  job = access.job(db, user, id, :update, tx.now)
  details = change.over(details_of(job))
  (sound, not_before) = (details.sound(), details.not_before)
  if job.status is :confirmed(slot) and (sound != job.sound or not_before != job.not_before) {
    fail calls.invalid(lock_notice(slot_name(slot, db.clock(tx.now).today)))
  }

  check_room(db, details.room)
  if not_before != job.not_before { check_date(db, not_before, tx.now) }
  db.jobs.put(id, Job { ..job, title: details.title, sound, not_before })
  if sound != job.sound { db.record(tx, id, :rescored(sound)) }
  details
}

export mutation withdraw(user: User, edit db: State, edit tx: Tx, seen: Seen<Standing>) {
  id = seen.value.id
  job = access.job(db, user, id, :withdraw, tx.now)
  seen.check_unchanged(standing_of(id, job))
  db.jobs.put(id, Job { ..job, status: :withdrawn })
  db.record(tx, id, :withdrawn)
}

// Gives up a confirmed place before its session begins.
export mutation take_out(user: User, edit db: State, edit tx: Tx, seen: Seen<Standing>) {
  id = seen.value.id
  job = access.job(db, user, id, :take_out, tx.now)
  seen.check_unchanged(standing_of(id, job))
  move_jobs(edit db, tx, [id], :waiting)
}

// A job that needs another try returns to the queue, where its number keeps its age.
export mutation report(
  user: User,
  edit db: State,
  edit tx: Tx,
  seen: Seen<Standing>,
  outcome: Outcome,
  remark: Remark,
) {
  id = seen.value.id
  job = access.job(db, user, id, :report, tx.now)
  seen.check_unchanged(standing_of(id, job))
  :confirmed(slot) = job.status else panic("only a confirmed job can be reported on")
  db.jobs.put(id, Job { ..job, status: if outcome is :finished { :finished } else { :waiting } })
  db.record(tx, id, :reported(Report { slot, sound: job.sound, outcome, remark }))
}

fn check_room(db: State, id: RoomId) {
  room = db.rooms.get(id) else fail calls.invalid("Choose one of the lab's rooms.", field: "room")
  if room.is_retired {
    fail calls.invalid("{room.name} has been retired. Choose another room.", field: "room")
  }
}

fn check_date(db: State, not_before: Date?, now: Moment) {
  date = not_before else return
  clock = db.clock(now)
  if date < clock.today {
    fail calls.invalid("That date has already passed.", field: "not_before")
  }

  clock.check_within_year(date, field: "not_before")
}
