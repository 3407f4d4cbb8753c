// The lab that most scenes are played in.
import calls { Edit }
import server/scenarios { TestClient }
import ../share/noise { RoomId }
import ./people { invited }
import ./rooms

pub const anechoic = RoomId(1)
pub const reverb = RoomId(2)
pub const booth = RoomId(3)

// Returns the manager of a lab with three rooms. Anechoic and Reverb lose 40 points between them,
// Anechoic and Booth lose 20, and nobody has measured Reverb and Booth.
pub fn open_lab() -> TestClient {
  (manager, _) = invited("Mia", :manager)
  for name in ["Anechoic", "Reverb", "Booth"] { _ = manager.send(Server.rooms.add(name)) }
  _ = manager.send(Server.rooms.set_loss(anechoic, reverb, Edit.of(none, 40)))
  _ = manager.send(Server.rooms.set_loss(booth, anechoic, Edit.of(none, 20)))
  manager
}
