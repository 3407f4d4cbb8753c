// What's required of `jobs`. A job's room and session are also in lab.stet, its researcher's time
// away in absences.stet, and the record of its steps in history.stet.
part of state

fn job_rules(before: State, after: State, edit tx: saved_state.Tx, next: Slot) {
  is_own = after.jobs.all_changes(before.jobs, (_, was, job) => keeps_owner(was, job, tx.user_id))
  kept_owner = tx.keeps_rule("a job is listed and edited only by its researcher", is_own)
  proved require kept_owner

  is_locked = after.jobs.all_changes(before.jobs, (_, was, job) => keeps_confirmed_scores(was, job))
  kept_scores = tx.keeps_rule("a confirmed job's scores don't change", is_locked)
  proved require kept_scores

  is_manager = tx.role >= Role.manager.rank()
  is_permitted = after.jobs.all_changes(before.jobs, (_, was, job) => {
    is_manager or is_researchers_step(was, job, tx.user_id)
  })

  kept_roles = tx.keeps_rule("only a manager confirms, or moves another's job", is_permitted)
  proved require kept_roles

  // The queue goes by number, so this is what makes a lower number an older job.
  is_numbered = after.jobs.all_changes(before.jobs, (id, was, _) => {
    was is not none or before.jobs.size() < Int(id) <= after.jobs.size()
  })

  kept_numbers = tx.keeps_rule("a new job takes the next number", is_numbered)
  proved require kept_numbers

  // This only judges a job that's newly listed, since someone who already has more keeps them.
  is_within_limit = after.jobs.all_new_values(
    before.jobs,
    job => if job.is_still_to_run() { some(copy job.owner_id) } else { none },
    owner => owner is not some(id) or after.jobs.count_by(it => it.owner_to_run, id) <= 200,
  )

  kept_limit = tx.keeps_rule("nobody goes over 200 waiting and confirmed jobs", is_within_limit)
  proved require kept_limit

  is_in_order = after.jobs.all_changes(before.jobs, (_, was, job) => {
    is_next_step(was?.status, job?.status, next)
  })

  kept_order =
    tx.keeps_rule("a job is confirmed before its session, and finished after", is_in_order)
  proved require kept_order

  if not tx.skips_proof {
    // `is_peaceful` forgets a job that has been reported on, so its session takes no more.
    proved require every id: JobId {
      if after.place_of(id) is some(place) and before.has_report(place.slot) {
        before.place_of(id) == place
      }
    }

    // The harm: two jobs are shown in one room at once.
    proved require if before.is_peaceful() and before.keeps_used_rooms() {
      after.keeps_used_rooms()
    }

    // The harm: a new job goes ahead of an old one.
    proved require if before.is_numbered() {
      after.is_numbered() and lists_at_the_back(before, after)
    }

    // The harm: one person is expected in two rooms at once.
    proved require if before.is_peaceful() { after.needs_nobody_twice() }
  }
}

fn job_invariants(after: State, edit checks: saved_state.Checks) {
  checks.guard_rule("confirmed jobs can share their session", after.find_clash() is none)
}

// `was` is none for a job that's being listed, and `job` would be for one that's being deleted.
fn keeps_owner(was: Job?, job: Job?, user_id: Str) -> Bool {
  new_job = job else return false
  old_job = was else return new_job.owner_id == user_id
  is_edited = Job { ..new_job, status: old_job.status } != old_job
  new_job.owner_id == old_job.owner_id and (old_job.owner_id == user_id or not is_edited)
}

// This also covers the change that confirms a job, and the one that takes it out.
fn keeps_confirmed_scores(was: Job?, job: Job?) -> Bool {
  (some(old_job), some(new_job)) = (was, job) else return true
  is_confirmed = old_job.status is :confirmed(_) or new_job.status is :confirmed(_)
  not is_confirmed or (new_job.sound == old_job.sound and new_job.not_before == old_job.not_before)
}

fn is_researchers_step(was: Job?, job: Job?, user_id: Str) -> Bool {
  new_job = job else return false
  new_job.owner_id == user_id
    and (new_job.status is not :confirmed(_) or was?.status == new_job.status)
}

// `next` is the first session that hasn't begun.
fn is_next_step(from: Status?, to: Status?, next: Slot) -> Bool {
  match (from, to) {
    (none | some(:confirmed(_)), some(:waiting)) => true
    (some(:waiting), some(:withdrawn)) => true
    (some(:waiting), some(:confirmed(slot))) => slot >= next
    (some(:confirmed(slot)), some(:finished)) => slot < next
    else => from == to
  }
}

// A job that has been reported on had its room to itself in that session. Its neighbors' noise
// isn't compared, since the losses may have been measured again since.
spec fn State.keeps_used_rooms(self) -> Bool {
  every key: (JobId, Int) {
    if @history.row(key)?.what is some(:reported(report)) {
      (every id: JobId {
        if @place_of(id) is some(place) {
          place.slot != report.slot or place.sound.room != report.sound.room
        }
      })
        and every other_key: (JobId, Int) {
          if other_key != key and @history.row(other_key)?.what is some(:reported(other)) {
            other.slot != report.slot or other.sound.room != report.sound.room
          }
        }
    }
  }
}

spec fn State.is_numbered(self) -> Bool {
  every id: JobId { @jobs.row(id) is none or Int(id) <= @jobs.size() }
}

spec fn lists_at_the_back(before: State, after: State) -> Bool {
  every id: JobId {
    if before.jobs.row(id) is none and after.jobs.row(id) is not none {
      every older: JobId { before.jobs.row(older) is none or Int(older) < Int(id) }
    }
  }
}

spec fn State.needs_nobody_twice(self) -> Bool {
  every a: JobId {
    every b: JobId {
      if a != b
          and @jobs.row(a) is some(one)
          and @jobs.row(b) is some(other)
          and one.status is :confirmed(_)
          and one.status == other.status {
        one.owner_id != other.owner_id or not one.sound.is_attended or not other.sound.is_attended
      }
    }
  }
}

// The limit and its rule both count by this index, so neither would notice a mistake in it.
pub proof fn the_limit_counts_the_right_jobs(db: State, owner_id: Text, id: JobId) {
  claim if db.jobs.all_with_key(it => it.owner_to_run, owner_id).keys() returns counted {
    counted.has(id)
      == (db.jobs.row(id) is some(job)
        and job.owner_id == owner_id
        and job.status is not :finished | :withdrawn)
  }
}
