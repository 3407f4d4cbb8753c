// What's required of `history`.
part of state

fn history_rules(before: State, after: State, edit tx: saved_state.Tx, next: Slot) {
  is_fixed = after.history.all_old_rows(before.history, _ => false)
  kept_history = tx.keeps_rule("the history is never rewritten", is_fixed)
  proved require kept_history

  is_recorded = after.jobs.all_changes(before.jobs, (id, was, job) => {
    (was?.status == job?.status and was?.sound == job?.sound)
      or after.history.count_under(id) > before.history.count_under(id)
  })

  kept_record = tx.keeps_rule("a job's steps and scores go in its history", is_recorded)
  proved require kept_record

  is_signed = after.history.all_changes(before.history, (_, _, event) => {
    event?.by_id == tx.user_id and event?.at == tx.now
  })

  kept_signature = tx.keeps_rule("an entry says who made the change, and when", is_signed)
  proved require kept_signature

  is_true = after.history.all_changes(before.history, (key, _, event) => {
    (id, number) = key
    number == before.history.count_under(id)
      and event is some(entry)
      and after.jobs.get(id) is some(job)
      and describes(entry.what, before.jobs.get(id), job)
  })

  kept_truth = tx.keeps_rule("a job's next entry describes its change", is_true)
  proved require kept_truth

  is_timely =
    after.history.all_changes(before.history, (_, _, event) => is_in_time(event?.what, next))
  kept_times =
    tx.keeps_rule("a job is taken out before its session, and reported on after", is_timely)
  proved require kept_times
}

fn describes(what: Happening, was: Job?, job: Job) -> Bool {
  old_job = was else return what == :listed(job.sound)
  (from, to) = (old_job.status, job.status)
  if job.sound != old_job.sound {
    return what == :rescored(job.sound) and from is :waiting and to is :waiting
  }

  match what {
    :listed(_) | :rescored(_) => false
    :confirmed(slot) => from is :waiting and to == :confirmed(slot)
    :taken_out(slot) => from == :confirmed(slot) and to is :waiting
    :withdrawn => from is :waiting and to is :withdrawn
    :reported(report) => from == :confirmed(report.slot)
      and report.sound == job.sound
      and if report.outcome is :finished { to is :finished } else { to is :waiting }
  }
}

// A job that returns to the queue has one of these entries, so this says when it may.
fn is_in_time(what: Happening?, next: Slot) -> Bool {
  match what {
    some(:taken_out(slot)) => slot >= next
    some(:reported(report)) => report.slot < next
    else => true
  }
}
