// The lab's rooms.
import ../../src/rooms
import ./layout { Field, Shell }

view RoomsScreen() at "/" in Shell {
  live all_rooms = await Server.rooms.list()

  <h1>"Rooms"</h1>
  <ul class="list">
    for room in @all_rooms { <li class="room-name">{room.name}</li> }
  </ul>
  <form
    on.submit={
      _ = await Server.rooms.add(form)
      form.reset()
    }
  >
    <Field label="New room" name="name" required/>
    <button>"Add room"</button>
  </form>
}
