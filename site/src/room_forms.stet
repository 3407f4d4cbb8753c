// The manager's forms for rooms and losses.
import editing { Draft }
import widgets/dialog { Dialog }
import ../../share/noise { Points }
import ../../src/rooms { Room }
import ./layout { Field }

pub view NewRoomForm() {
  <form
    class="row"
    on.submit={
      _ = await Server.rooms.add(form)
      form.reset()
    }
  >
    <div><input name="name" aria-label="New room" placeholder="New room" required/></div>
    <button class="primary">"Add room"</button>
  </form>
}

pub view RoomDialog(room: Room, on.close) {
  var draft = Draft.of(room.name)

  <Dialog aria-label="Edit a room" on.close={on.close()}>
    <form
      edits={edit @draft}
      key={room.id}
      on.submit={
        await Server.rooms.rename(room.id, form)
        await on.close()
      }
    >
      <h2>{room.name}</h2>
      <Field label="Name" value={edit @draft} required autofocus/>
      <footer>
        <button class="primary">"Save"</button>
        <button type="button" on.click={on.close()}>"Cancel"</button>
        <button
          type="button"
          class="ghost danger end"
          on.click={
            await Server.rooms.set_retired(room.id, true)
            await on.close()
          }
        >
          "Retire room"
        </button>
      </footer>
    </form>
  </Dialog>
}

pub view LossDialog(from: Room, to: Room, loss: Points?, on.close) {
  var draft = Draft.of(loss)

  <Dialog aria-label="Enter a loss" on.close={on.close()}>
    <form
      edits={edit @draft}
      key={(from.id, to.id)}
      on.submit={
        await Server.rooms.set_loss(from.id, to.id, form)
        await on.close()
      }
    >
      <h2>"{from.name} and {to.name}"</h2>
      <Field label="Points lost between them" inputmode="numeric" value={edit @draft} autofocus/>
      <p class="muted">"From 0 to 100. Leave it blank if it hasn't been measured."</p>
      <footer>
        <button class="primary">"Save"</button>
        <button type="button" on.click={on.close()}>"Cancel"</button>
      </footer>
    </form>
  </Dialog>
}
