// Who may do what to a job or an absence. The exports ask here, and don't test the user themselves.
// Everyone who is signed in may read every job but for its notes, and every absence but for its
// reason. What's only for managers takes a `Staff`.
import calls
import server/backend { User }
import server/private_rows { Private }
import ./calendar { LabTime }
import ./planner { JobId }
import ./roles { Role }
import ./state { Job, State }

// A job's status, as it looks at some time. A confirmed job is `due` once its session has begun.
pub type Stage = waiting | confirmed | due | finished | withdrawn

pub fn stage_of(job: Job, clock: LabTime) -> Stage {
  match job.status {
    :waiting => :waiting
    :confirmed(slot) => if slot < clock.next { :due } else { :confirmed }
    :finished => :finished
    :withdrawn => :withdrawn
  }
}

pub type JobAction = update | annotate | withdraw | take_out | report
type Relation = owner | manager | colleague

fn relation(user: User, job: Job) -> Relation {
  if job.owner_id == user.id { return :owner }
  if user.role >= Role.manager.rank() { :manager } else { :colleague }
}

// Why the action is refused, or none if it's allowed. The first row that matches wins.
table refusal(action: JobAction, who: Relation, stage: Stage) -> Str? {
  _         | :colleague | _          => "That isn't your job."
  :annotate | :manager   | _          => "Only its researcher can write a job's notes."
  :annotate | :owner     | _          => none
  :update   | :manager   | _          => "Only its researcher can edit a job."
  _         | _          | :finished  => "That job has already been marked finished."
  _         | _          | :withdrawn => "That job has been withdrawn."
  :update   | _          | _          => none
  :withdraw | _          | :waiting   => none
  :withdraw | _          | _          => "That job is in a confirmed session, so it can't be withdrawn."
  _         | _          | :waiting   => "That job is waiting, and isn't in a confirmed session."
  :take_out | _          | :confirmed => none
  :take_out | _          | :due       => "That job's session has begun, so report on it instead."
  :report   | _          | :confirmed => "That job's session hasn't begun yet."
  :report   | _          | :due       => none
}

// The page offers just these.
pub fn allowed(user: User, job: Job, clock: LabTime) -> List<JobAction> {
  JobAction.all.filter(action => refusal(action, relation(user, job), stage_of(job, clock)) is none)
}

pub fn job_to_read(db: State, id: JobId) -> Job {
  db.jobs.get(id) else fail calls.not_found("There's no such job.")
}

// Returns the job if `user` may do `action` to it now. Otherwise the page shows why they may not.
pub fn job(db: State, user: User, id: JobId, action: JobAction, now: Moment) -> Job {
  saved = job_to_read(db, id)
  stage = stage_of(saved, db.clock(now))
  if refusal(action, relation(user, saved), stage) is some(reason) { fail calls.forbidden(reason) }
  saved
}

// Whether `user` may enter and cancel this person's absences.
pub fn may_plan_for(user: User, person_id: Str) -> Bool {
  user.id == person_id or user.role >= Role.manager.rank()
}

pub fn check_may_plan_for(user: User, person_id: Str) {
  if not may_plan_for(user, person_id) {
    fail calls.forbidden("Only a manager can enter or cancel someone else's absence.")
  }
}

// The only way to look inside a job's notes or an absence's reason. It returns none to anyone but
// their owner and the managers.
pub fn read_private<T>(user: User, stored: Private<T>) -> read T? {
  from stored

  claim (result is not none) == (stored.owner == user.id or user.role >= Role.manager.rank())

  reader = if user.role >= Role.manager.rank() { stored.owner } else { user.id }
  stored.read(private_rows.read_as(reader))
}
