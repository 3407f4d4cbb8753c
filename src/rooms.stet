// The lab's rooms. Everyone may read them, and only a manager may change them.
import calls
import unicode
import server/backend { Staff, User }
import ../share/noise { RoomId }
import ./state { State }

pub type RoomName = state.RoomName

pub data Room { key id: RoomId, name: RoomName }

export query list(_user: User, db: State) -> List<Room> {
  db.rooms.all().map(row => Room { id: row.key(), name: row.value().name })
}

export mutation add(_manager: Staff, edit db: State, name: RoomName) -> RoomId {
  id = RoomId(db.rooms.size() + 1)
  check_name_is_free(db, id, name)
  db.rooms.insert(id, state.Room { name })
  id
}

fn check_name_is_free(db: State, id: RoomId, name: Str) {
  for row in db.rooms.all() {
    taken = row.value().name
    if row.key() != id and unicode.name_key(taken) == unicode.name_key(name) {
      fail calls.invalid("There's already a room called {taken}.", field: "name")
    }
  }
}
