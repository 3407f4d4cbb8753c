// What's required of `rooms`, `losses` and `calendar`. A room's name is in names.stet, and
// jobs.stet has the rule that no loss makes confirmed jobs clash.
part of state

fn lab_rules(before: State, after: State, edit tx: saved_state.Tx, next: Slot) {
  is_manager = tx.role >= Role.manager.rank()
  is_same_lab = after.rooms.all_changes(before.rooms, (_, _, _) => false)
    and after.losses == before.losses
    and after.calendar == before.calendar
  kept_lab = tx.keeps_rule("only a manager sets up the lab", is_manager or is_same_lab)
  proved require kept_lab

  // Otherwise new hours would be a way around each rule that goes by `next`.
  prove if before.has_report(next - 1) { after.has_report(next - 1) }
  new_next = after.clock(tx.now).next
  stays_begun = before.confirmed_places().all(place => place.slot >= next or place.slot < new_next)
  kept_begun = tx.keeps_rule("a confirmed session that has begun stays begun", stays_begun)
  proved require kept_begun
}

fn lab_invariants(before: State, after: State, edit checks: saved_state.Checks) {
  is_open = after.confirmed_places().all(place => after.calendar.is_open(place.slot))
  checks.guard_rule("a closed session has no confirmed jobs", is_open)

  has_room = after.jobs.all_changes(before.jobs, (_, _, job) => after.has_room_for(job))
    and after.rooms.all_changes(before.rooms, (id, _, room) => {
      room?.is_retired == false or (room is not none and after.count_jobs_to_run(id) == 0)
    })

  checks.guard_rule("a job that's still to run has a room that's in use", has_room)
}

spec fn State.keeps_closures(self) -> Bool {
  every id: JobId {
    if @place_of(id) is some(place) { @calendar.is_open(place.slot) }
  }
}

fn State.has_room_for(self, job: Job?) -> Bool {
  saved = job else return true
  room = @rooms.get(saved.sound.room) else return false
  not room.is_retired or saved.status is :finished | :withdrawn
}
