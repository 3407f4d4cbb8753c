// These tests break each rule on purpose. The mutations never do, so nothing else would notice if a
// rule were weakened or removed.

fn is_allowed(user_id: Str, role: Role = :researcher, make_edit: fn(edit State)) -> Bool {
  before = State {}
  var after = copy before, tx = saved_state.fake_tx(user_id, Moment.epoch(), role.rank())
  make_edit(edit after)
  saved_state.run_rules(before, after, edit tx)
  tx.broken_rule is none
}

test "only a manager can set someone else's name" {
  expect is_allowed("ann", db => db.names.put("ann", "Ann"))
  expect not is_allowed("bo", db => db.names.put("ann", "Ann"))
  expect is_allowed("bo", :manager, db => db.names.put("ann", "Ann"))
}

test "only a manager sets up the lab" {
  expect is_allowed("max", :manager, db => db.rooms.put(RoomId(9), Room { name: "Den" }))
  expect not is_allowed("ann", db => db.rooms.put(RoomId(9), Room { name: "Den" }))
  expect not is_allowed("ann", db => db.losses.set(RoomId(1), RoomId(2), 99))
}
