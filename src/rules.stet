// The rules about saved data. They run after every change, whichever mutation made it, and if one
// is broken nothing is saved. Each `proved require` says that no mutation can break its rule.
part of state

pub State is saved_state.Stored {
  keeps_members = true
  keeps_jobs = true                 // These are the library's jobs, which send mail.
  staff_role = Role.manager.rank()  // The lowest rank for an export that takes `Staff`.

  fn rules(before: State, after: State, edit tx: saved_state.Tx) {
    // A new table won't compile until it's listed here.
    State { names, rooms, losses, calendar, jobs, notes, history, absences, reasons, senders } =
      after
    is_manager = tx.role >= Role.manager.rank()

    only_own_name = names.all_changes(before.names, (member_id, _, _) => member_id == tx.user_id)
    tx.guard_rule("only a manager can set someone else's name", only_own_name or is_manager)

    // This isn't an invariant, since two people who already had one name keep it.
    is_free = names.all_new_values(
      before.names,
      name => look_of(name),
      look => names.count_by(it => it.look, look) == 1,
    )

    kept_names = tx.keeps_rule("nobody gets a name that someone else has", is_free)
    proved require kept_names

    // Nor is this, since a name that an earlier release saved stays.
    are_ordinary = names.all_new_values(before.names, name => name, name => is_ordinary(name))
      and rooms.all_new_values(before.rooms, room => copy room.name, name => is_ordinary(name))
    kept_letters = tx.keeps_rule("a new name has only ordinary characters", are_ordinary)
    proved require kept_letters

    // This looks at every row, since a change to an account changes none of them.
    is_vouched_for = senders.all().to_list().all(((id, sender_id)) => {
      tx.members.get(id)?.invited == false
        or (tx.members.get(sender_id) is some(sender)
          and not sender.disabled
          and sender.role >= Role.manager.rank())
    })

    tx.guard_rule("an invitation's sender can still invite people", is_vouched_for)

    is_same_lab = rooms.all_changes(before.rooms, (_, _, _) => false)
      and losses == before.losses
      and calendar == before.calendar
    kept_lab = tx.keeps_rule("only a manager sets up the lab", is_manager or is_same_lab)
    proved require kept_lab

    is_own = jobs.all_changes(before.jobs, (_, was, job) => keeps_owner(was, job, tx.user_id))
    kept_owner = tx.keeps_rule("a job is listed and edited only by its researcher", is_own)
    proved require kept_owner

    is_locked = jobs.all_changes(before.jobs, (_, was, job) => keeps_confirmed_scores(was, job))
    kept_scores = tx.keeps_rule("a confirmed job's scores don't change", is_locked)
    proved require kept_scores

    is_permitted = jobs.all_changes(before.jobs, (_, was, job) => {
      is_manager or is_researchers_step(was, job, tx.user_id)
    })

    kept_roles = tx.keeps_rule("only a manager confirms, or moves another's job", is_permitted)
    proved require kept_roles

    // The queue goes by number, so this is what makes a lower number an older job.
    is_numbered = jobs.all_changes(before.jobs, (id, was, _) => {
      was is not none or before.jobs.size() < Int(id) <= jobs.size()
    })

    kept_numbers = tx.keeps_rule("a new job takes the next number", is_numbered)
    proved require kept_numbers

    // This only judges a job that becomes open, since someone who already has more keeps them.
    is_within_limit = jobs.all_new_values(
      before.jobs,
      job => if job.is_open() { some(copy job.owner_id) } else { none },
      owner => owner is not some(id) or jobs.count_by(it => it.open_owner, id) <= 200,
    )

    kept_limit = tx.keeps_rule("nobody goes over 200 waiting and confirmed jobs", is_within_limit)
    proved require kept_limit

    next = before.clock(tx.now).next
    is_in_order = jobs.all_changes(before.jobs, (_, was, job) => {
      is_next_step(was?.status, job?.status, next)
    })

    kept_order =
      tx.keeps_rule("a job is confirmed before its session, and finished after", is_in_order)
    proved require kept_order

    // Otherwise new hours would be a way around each rule that goes by `next`.
    prove if before.has_report(next - 1) { after.has_report(next - 1) }
    new_next = after.clock(tx.now).next
    stays_begun =
      before.confirmed_places().all(place => place.slot >= next or place.slot < new_next)
    kept_begun = tx.keeps_rule("a confirmed session that has begun stays begun", stays_begun)
    proved require kept_begun

    only_own_notes = notes.all_changes(before.notes, (id, _, row) => {
      jobs.get(id)?.owner_id == tx.user_id and row?.owner == tx.user_id
    })

    kept_notes = tx.keeps_rule("only its researcher writes a job's notes", only_own_notes)
    proved require kept_notes

    is_fixed = history.all_old_rows(before.history, _ => false)
    kept_history = tx.keeps_rule("the history is never rewritten", is_fixed)
    proved require kept_history

    is_recorded = jobs.all_changes(before.jobs, (id, was, job) => {
      (was?.status == job?.status and was?.sound == job?.sound)
        or history.count_under(id) > before.history.count_under(id)
    })

    kept_record = tx.keeps_rule("a job's steps and scores go in its history", is_recorded)
    proved require kept_record

    is_signed = history.all_changes(before.history, (_, _, event) => {
      event?.by_id == tx.user_id and event?.at == tx.now
    })

    kept_signature = tx.keeps_rule("an entry says who made the change, and when", is_signed)
    proved require kept_signature

    is_true = history.all_changes(before.history, (key, _, event) => {
      (id, number) = key
      number == before.history.count_under(id)
        and event is some(entry)
        and jobs.get(id) is some(job)
        and describes(entry.what, before.jobs.get(id), job)
    })

    kept_truth = tx.keeps_rule("a job's next entry describes its change", is_true)
    proved require kept_truth

    is_timely = history.all_changes(before.history, (_, _, event) => is_in_time(event?.what, next))
    kept_times =
      tx.keeps_rule("a job is taken out before its session, and reported on after", is_timely)
    proved require kept_times

    is_theirs = absences.all_changes(before.absences, (_, was, absence) => {
      is_manager or (is_own_absence(was, tx.user_id) and is_own_absence(absence, tx.user_id))
    })

    kept_absences = tx.keeps_rule("only a manager enters or cancels another's absence", is_theirs)
    proved require kept_absences

    // Someone whose invitation is deleted has no name, and their absences go whenever they were.
    is_ahead = absences.all_changes(before.absences, (_, was, absence) => match (was, absence) {
      (none, some(entered)) => entered.span.first >= next
      (some(cancelled), none) => cancelled.span.last >= next or not names.has(cancelled.person_id)
      else => was == absence
    })

    kept_ahead =
      tx.keeps_rule("an absence is entered in time, and cancelled whole and in time", is_ahead)
    proved require kept_ahead

    // A reason's owner is who may read it.
    is_attached = reasons.all_changes(before.reasons, (id, _, reason) => {
      before.absences.has(id) != absences.has(id) and reason?.owner == absences.get(id)?.person_id
    })
      and absences.all_changes(
        before.absences,
        (id, _, absence) => absence is not none or not reasons.has(id),
      )

    kept_reasons =
      tx.keeps_rule("a reason comes and goes with its absence, and is that person's", is_attached)
    proved require kept_reasons

    // No mutation even tries to save a clash, or a job in a closed session or an absence.
    // `invariants` would refuse those too.
    if not tx.skips_proof {
      proved require if before.is_peaceful() { after.is_peaceful() }
      proved require if before.keeps_closures() { after.keeps_closures() }
      proved require if before.keeps_absences() { after.keeps_absences() }

      // `is_peaceful` forgets a job that has been reported on, so its session takes no more.
      proved require every id: JobId {
        if after.place_of(id) is some(place) and before.has_report(place.slot) {
          before.place_of(id) == place
        }
      }

      // The harms: two jobs are shown in one room at once, or a new job goes ahead of an old one.
      proved require if before.is_peaceful() and before.keeps_used_rooms() {
        after.keeps_used_rooms()
      }

      proved require if before.is_numbered() {
        after.is_numbered() and lists_at_the_back(before, after)
      }

      // The harm: one person is expected in two rooms at once.
      proved require if before.is_peaceful() { after.needs_nobody_twice() }

      // The harm: one person comes to pass for another.
      proved require adds_no_namesakes(before, after)
    }
  }

  // A new release also tests these on the rows that it starts with.
  fn invariants(before: State, after: State, edit checks: saved_state.Checks) {
    checks.guard_rule("confirmed jobs can share their session", after.find_clash() is none)

    is_open = after.confirmed_places().all(place => after.calendar.is_open(place.slot))
    checks.guard_rule("a closed session has no confirmed jobs", is_open)

    has_room = after.jobs.all_changes(before.jobs, (_, _, job) => after.has_room_for(job))
      and after.rooms.all_changes(before.rooms, (id, _, room) => {
        room?.is_retired == false or (room is not none and after.count_open_jobs(id) == 0)
      })

    checks.guard_rule("a job that's still to run has a room that's in use", has_room)

    is_present = after.jobs.all_changes(before.jobs, (id, _, _) => {
      place = after.place_of(id) else return true
      not after.time_away(place.owner_id).any(span => span.covers(place.slot))
    })
      and after.absences.all_new_values(
        before.absences,
        absence => absence,
        absence => {
          not after.confirmed_places()
            .any(place => place.owner_id == absence.person_id and absence.span.covers(place.slot))
        },
      )

    checks.guard_rule("no job is confirmed while its researcher is away", is_present)

    is_apart = after.absences.all_new_values(
      before.absences,
      absence => absence,
      absence => {
        Span { first, last } = absence.span
        after.time_away(absence.person_id)
            .count(other => other.first <= last and first <= other.last)
          == 1
      },
    )

    checks.guard_rule("one person's absences don't overlap", is_apart)

    is_known = after.absences.all_new_values(
      before.absences,
      absence => copy absence.person_id,
      id => after.names.has(id),
    )
      and after.names.all_changes(before.names, (id, _, name) => {
        name is not none or after.absences.count_by(it => it.person, id) == 0
      })

    checks.guard_rule("an absence is of someone in the lab", is_known)
  }
}

spec fn State.keeps_closures(self) -> Bool {
  every id: JobId {
    if @place_of(id) is some(place) { @calendar.is_open(place.slot) }
  }
}

pub spec fn State.keeps_absences(self) -> Bool {
  every id: JobId {
    if @place_of(id) is some(place) { not @is_away(place.owner_id, place.slot) }
  }
}

spec fn State.needs_nobody_twice(self) -> Bool {
  every a: JobId {
    every b: JobId {
      if a != b
          and @jobs.row(a) is some(one)
          and @jobs.row(b) is some(other)
          and one.status is :confirmed(_)
          and one.status == other.status {
        one.owner_id != other.owner_id or not one.sound.is_attended or not other.sound.is_attended
      }
    }
  }
}

// A job that has been reported on had its room to itself in that session. Its neighbors' noise
// isn't compared, since the losses may have been measured again since.
spec fn State.keeps_used_rooms(self) -> Bool {
  every key: (JobId, Int) {
    if @history.row(key)?.what is some(:reported(report)) {
      (every id: JobId {
        if @place_of(id) is some(place) {
          place.slot != report.slot or place.sound.room != report.sound.room
        }
      })
        and every other_key: (JobId, Int) {
          if other_key != key and @history.row(other_key)?.what is some(:reported(other)) {
            other.slot != report.slot or other.sound.room != report.sound.room
          }
        }
    }
  }
}

spec fn State.is_numbered(self) -> Bool {
  every id: JobId { @jobs.row(id) is none or Int(id) <= @jobs.size() }
}

spec fn lists_at_the_back(before: State, after: State) -> Bool {
  every id: JobId {
    if before.jobs.row(id) is none and after.jobs.row(id) is not none {
      every older: JobId { before.jobs.row(older) is none or Int(older) < Int(id) }
    }
  }
}

// Two people only have the very same name if each already had it, in some spelling.
spec fn adds_no_namesakes(before: State, after: State) -> Bool {
  every one, name in after.names.contents() {
    every other, other_name in after.names.contents() {
      if one != other and name == other_name {
        before.names.contents().get(one) is some(was)
          and (was == name or look_of(was) == look_of(name))
      }
    }
  }
}

// The limit and its rule both count by this index, so neither would notice a mistake in it.
pub proof fn the_limit_counts_the_right_jobs(db: State, owner_id: Text, id: JobId) {
  claim if db.jobs.all_with_key(it => it.open_owner, owner_id).keys() returns counted {
    counted.has(id)
      == (db.jobs.row(id) is some(job)
        and job.owner_id == owner_id
        and job.status is not :finished | :withdrawn)
  }
}

// The proofs above go from one change to the next, and this is where they start.
pub proof fn a_new_lab_is_in_order() {
  spec lab = State {}
  claim lab.is_peaceful() and lab.keeps_closures() and lab.keeps_used_rooms() and lab.is_numbered()
  claim lab.keeps_absences()
}

// `was` is none for a job that's being listed, and `job` would be for one that's being deleted.
fn keeps_owner(was: Job?, job: Job?, user_id: Str) -> Bool {
  new_job = job else return false
  old_job = was else return new_job.owner_id == user_id
  is_edited = Job { ..new_job, status: old_job.status } != old_job
  new_job.owner_id == old_job.owner_id and (old_job.owner_id == user_id or not is_edited)
}

// This also covers the change that confirms a job, and the one that takes it out.
fn keeps_confirmed_scores(was: Job?, job: Job?) -> Bool {
  (some(old_job), some(new_job)) = (was, job) else return true
  is_confirmed = old_job.status is :confirmed(_) or new_job.status is :confirmed(_)
  not is_confirmed or (new_job.sound == old_job.sound and new_job.not_before == old_job.not_before)
}

fn is_researchers_step(was: Job?, job: Job?, user_id: Str) -> Bool {
  new_job = job else return false
  new_job.owner_id == user_id
    and (new_job.status is not :confirmed(_) or was?.status == new_job.status)
}

fn is_own_absence(row: Absence?, user_id: Str) -> Bool {
  absence = row else return true
  absence.person_id == user_id
}

// `next` is the first session that hasn't begun.
fn is_next_step(from: Status?, to: Status?, next: Slot) -> Bool {
  match (from, to) {
    (none | some(:confirmed(_)), some(:waiting)) => true
    (some(:waiting), some(:withdrawn)) => true
    (some(:waiting), some(:confirmed(slot))) => slot >= next
    (some(:confirmed(slot)), some(:finished)) => slot < next
    else => from == to
  }
}

fn describes(what: Happening, was: Job?, job: Job) -> Bool {
  old_job = was else return what == :listed(job.sound)
  (from, to) = (old_job.status, job.status)
  if job.sound != old_job.sound {
    return what == :rescored(job.sound) and from is :waiting and to is :waiting
  }

  match what {
    :listed(_) | :rescored(_) => false
    :confirmed(slot) => from is :waiting and to == :confirmed(slot)
    :taken_out(slot) => from == :confirmed(slot) and to is :waiting
    :withdrawn => from is :waiting and to is :withdrawn
    :reported(report) => from == :confirmed(report.slot)
      and report.sound == job.sound
      and if report.outcome is :finished { to is :finished } else { to is :waiting }
  }
}

// A job that returns to the queue has one of these entries, so this says when it may.
fn is_in_time(what: Happening?, next: Slot) -> Bool {
  match what {
    some(:taken_out(slot)) => slot >= next
    some(:reported(report)) => report.slot < next
    else => true
  }
}

fn State.has_room_for(self, job: Job?) -> Bool {
  saved = job else return true
  room = @rooms.get(saved.sound.room) else return false
  not room.is_retired or saved.status is :finished | :withdrawn
}

// How many jobs are waiting for this room, or confirmed in it.
pub fn State.count_open_jobs(self, room: RoomId) -> Int {
  @jobs.all_with_key(it => it.is_waiting, true).values().count(job => job.sound.room == room)
    + @confirmed_places().count(place => place.sound.room == room)
}
