// What's required of `notes`.
part of state

fn note_rules(before: State, after: State, edit tx: saved_state.Tx) {
  only_own_notes = after.notes.all_changes(before.notes, (id, _, row) => {
    after.jobs.get(id)?.owner_id == tx.user_id and row?.owner == tx.user_id
  })

  kept_notes = tx.keeps_rule("only its researcher writes a job's notes", only_own_notes)
  proved require kept_notes
}
