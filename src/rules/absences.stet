// What's required of `absences` and `reasons`.
part of state

fn absence_rules(before: State, after: State, edit tx: saved_state.Tx, next: Slot) {
  is_manager = tx.role >= Role.manager.rank()
  is_theirs = after.absences.all_changes(before.absences, (_, was, absence) => {
    is_manager or (is_own_absence(was, tx.user_id) and is_own_absence(absence, tx.user_id))
  })

  kept_absences = tx.keeps_rule("only a manager enters or cancels another's absence", is_theirs)
  proved require kept_absences

  // Someone whose invitation is deleted has no name, and their absences go whenever they were.
  is_ahead = after.absences.all_changes(before.absences, (_, was, absence) => match (was, absence) {
    (none, some(entered)) => entered.span.first >= next
    (some(cancelled), none) =>
      cancelled.span.last >= next or not after.names.has(cancelled.person_id)
    else => was == absence
  })

  kept_ahead =
    tx.keeps_rule("an absence is entered in time, and cancelled whole and in time", is_ahead)
  proved require kept_ahead

  // A reason's owner is who may read it.
  is_attached = after.reasons.all_changes(before.reasons, (id, _, reason) => {
    before.absences.has(id) != after.absences.has(id)
      and reason?.owner == after.absences.get(id)?.person_id
  })
    and after.absences.all_changes(
      before.absences,
      (id, _, absence) => absence is not none or not after.reasons.has(id),
    )

  kept_reasons =
    tx.keeps_rule("a reason comes and goes with its absence, and is that person's", is_attached)
  proved require kept_reasons
}

fn absence_invariants(before: State, after: State, edit checks: saved_state.Checks) {
  is_present = after.jobs.all_changes(before.jobs, (id, _, _) => {
    place = after.place_of(id) else return true
    not after.time_away(place.owner_id).any(span => span.covers(place.slot))
  })
    and after.absences.all_new_values(
      before.absences,
      absence => absence,
      absence => {
        not after.confirmed_places()
          .any(place => place.owner_id == absence.person_id and absence.span.covers(place.slot))
      },
    )

  checks.guard_rule("no job is confirmed while its researcher is away", is_present)

  is_apart = after.absences.all_new_values(
    before.absences,
    absence => absence,
    absence => {
      Span { first, last } = absence.span
      after.time_away(absence.person_id).count(other => other.first <= last and first <= other.last)
        == 1
    },
  )

  checks.guard_rule("one person's absences don't overlap", is_apart)

  is_known = after.absences.all_new_values(
    before.absences,
    absence => copy absence.person_id,
    id => after.names.has(id),
  )
    and after.names.all_changes(before.names, (id, _, name) => {
      name is not none or after.absences.count_by(it => it.person, id) == 0
    })

  checks.guard_rule("an absence is of someone in the lab", is_known)
}

fn is_own_absence(row: Absence?, user_id: Str) -> Bool {
  absence = row else return true
  absence.person_id == user_id
}

pub spec fn State.keeps_absences(self) -> Bool {
  every id: JobId {
    if @place_of(id) is some(place) { not @is_away(place.owner_id, place.slot) }
  }
}
