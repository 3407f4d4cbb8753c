// The rules about saved data, with a file in rules/ for each table or group of tables. They run
// after every change, whichever mutation made it, and if one is broken nothing is saved.
//
// Each `proved require` says that no mutation can even try to break its rule. Those under
// `if not tx.skips_proof` never run, and the `if` lets state.tests break them on purpose.
part of state

pub State is saved_state.Stored {
  keeps_members = true
  keeps_jobs = true                 // These are the library's jobs, which send mail.
  staff_role = Role.manager.rank()  // The lowest rank for an export that takes `Staff`.

  fn rules(before: State, after: State, edit tx: saved_state.Tx) {
    // A new table won't compile until it's listed here, so that its rules aren't forgotten.
    State {
      names: _,
      senders: _,
      rooms: _,
      losses: _,
      calendar: _,
      jobs: _,
      notes: _,
      history: _,
      absences: _,
      reasons: _,
    } = after

    next = before.clock(tx.now).next  // the first session that hasn't begun
    name_rules(before, after, edit tx)
    invitation_rules(after, edit tx)
    lab_rules(before, after, edit tx, next)
    job_rules(before, after, edit tx, next)
    note_rules(before, after, edit tx)
    history_rules(before, after, edit tx, next)
    absence_rules(before, after, edit tx, next)

    // No mutation even tries to save a clash, or a job in a closed session or an absence, which
    // `invariants` would refuse. These stay here, since a function only passes its helpers'
    // `proved require` lines on to the mutations if it has one of its own.
    if not tx.skips_proof {
      proved require if before.is_peaceful() { after.is_peaceful() }
      proved require if before.keeps_closures() { after.keeps_closures() }
      proved require if before.keeps_absences() { after.keeps_absences() }
    }
  }

  // A new release also tests these on the rows that it starts with.
  fn invariants(before: State, after: State, edit checks: saved_state.Checks) {
    job_invariants(after, edit checks)
    lab_invariants(before, after, edit checks)
    absence_invariants(before, after, edit checks)
  }
}

// The proofs of those rules go from one change to the next, and this is where they start.
pub proof fn a_new_lab_is_in_order() {
  spec lab = State {}
  claim lab.is_peaceful() and lab.keeps_closures() and lab.keeps_used_rooms() and lab.is_numbered()
  claim lab.keeps_absences()
}
