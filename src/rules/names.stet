// What's required of `names`, and of a room's name.
part of state

fn name_rules(before: State, after: State, edit tx: saved_state.Tx) {
  is_manager = tx.role >= Role.manager.rank()
  only_own_name =
    after.names.all_changes(before.names, (member_id, _, _) => member_id == tx.user_id)
  tx.guard_rule("only a manager can set someone else's name", only_own_name or is_manager)

  // This isn't an invariant, since two people who already had one name keep it.
  is_free = after.names.all_new_values(
    before.names,
    name => look_of(name),
    look => after.names.count_by(it => it.look, look) == 1,
  )

  kept_names = tx.keeps_rule("nobody gets a name that someone else has", is_free)
  proved require kept_names

  // Nor is this, since a name that an earlier release saved stays.
  are_ordinary = after.names.all_new_values(before.names, name => name, name => is_ordinary(name))
    and after.rooms.all_new_values(before.rooms, room => copy room.name, name => is_ordinary(name))
  kept_letters = tx.keeps_rule("a new name has only ordinary characters", are_ordinary)
  proved require kept_letters

  if not tx.skips_proof {
    // The harm: one person comes to pass for another.
    proved require adds_no_namesakes(before, after)
  }
}

// Two people only have the very same name if each already had it, in some spelling.
spec fn adds_no_namesakes(before: State, after: State) -> Bool {
  every one, name in after.names.contents() {
    every other, other_name in after.names.contents() {
      if one != other and name == other_name {
        before.names.contents().get(one) is some(was)
          and (was == name or look_of(was) == look_of(name))
      }
    }
  }
}
