// The lab's rooms, and the noise that's lost between them. Everyone may read them, and only a
// manager may change them.
import calls { Edit }
import server/backend { Staff, Tx, User }
import ../share/noise { Losses, Points, RoomId }
import ../share/slots { slot_name }
import ./looks { is_ordinary, look_of, ordinary_only }
import ./state { RoomName, State }

pub data Room { key id: RoomId, name: RoomName, is_retired: Bool }
pub data Building { rooms: List<Room>, losses: Losses }

export query list(_user: User, db: State) -> Building {
  rooms = db.rooms.all().map(row => {
    saved = row.value()
    Room { id: row.key(), name: saved.name, is_retired: saved.is_retired }
  })

  Building { rooms, losses: db.losses }
}

export mutation add(_manager: Staff, edit db: State, name: RoomName) -> RoomId {
  id = RoomId(db.rooms.size() + 1)
  check_name(db, id, name)
  db.rooms.insert(id, state.Room { name })
  id
}

export mutation rename(
  _manager: Staff,
  edit db: State,
  id: RoomId,
  change: Edit<RoomName>,
) -> RoomName {
  room = saved_room(db, id)
  name = change.over(room.name)
  check_name(db, id, name)
  db.rooms.put(id, state.Room { ..room, name })
  name
}

export mutation set_retired(_manager: Staff, edit db: State, id: RoomId, is_retired: Bool) {
  room = saved_room(db, id)
  to_run = db.count_jobs_to_run(id)
  if is_retired and to_run > 0 {
    fail calls.invalid("{room.name} still has {to_run.with_noun("job", "jobs")} to run.")
  }

  db.rooms.put(id, state.Room { ..room, is_retired })
}

// A loss of none says that the pair hasn't been measured.
export mutation set_loss(
  _manager: Staff,
  edit db: State,
  edit tx: Tx,
  from: RoomId,
  to: RoomId,
  change: Edit<Points?>,
) -> Points? {
  _ = (saved_room(db, from), saved_room(db, to))
  if from == to { fail calls.invalid("A loss is between two different rooms.") }
  loss = change.over(db.losses.between(from, to))
  db.losses.set(from, to, loss)
  if db.find_clash() is some((one, other)) {
    name = slot_name(one.slot, db.clock(tx.now).today)
    fail calls.invalid(
      "With that loss, #{Int(one.job)} and #{Int(other.job)} would clash, and both are confirmed for {name}. Take one of them out of that session first, or report on it."
    )
  }

  loss
}

fn saved_room(db: State, id: RoomId) -> state.Room {
  db.rooms.get(id) else fail calls.not_found("There's no such room.")
}

// A room may keep the name that it has, even if only an earlier release would have allowed it.
fn check_name(db: State, id: RoomId, name: RoomName) {
  if db.rooms.get(id)?.name != name and not is_ordinary(name) { fail calls.invalid(ordinary_only) }
  check_name_is_free(db, id, name)
}

fn check_name_is_free(db: State, id: RoomId, name: Str) {
  for row in db.rooms.all() {
    taken = row.value().name
    if row.key() != id and look_of(taken) == look_of(name) {
      fail calls.invalid("There's already a room called {taken}.")
    }
  }
}
