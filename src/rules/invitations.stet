// What's required of `senders`.
part of state

fn invitation_rules(after: State, edit tx: saved_state.Tx) {
  // This looks at every row, since a change to an account changes none of them.
  is_vouched_for = after.senders.all().to_list().all(((id, sender_id)) => {
    tx.members.get(id)?.invited == false
      or (tx.members.get(sender_id) is some(sender)
        and not sender.disabled
        and sender.role >= Role.manager.rank())
  })

  tx.guard_rule("an invitation's sender can still invite people", is_vouched_for)
}
