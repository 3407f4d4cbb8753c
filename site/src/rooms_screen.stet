// The lab's rooms, and a table of the noise that's lost between each pair.
import fields
import icons { Icon }
import extra/data_table
import ../../share/noise { Losses, RoomId }
import ../../src/account
import ../../src/rooms { Room }
import ./layout { Shell }
import ./room_forms { LossDialog, NewRoomForm, RoomDialog }

view RoomsScreen() at "/rooms" in Shell {
  live building = await Server.rooms.list()
  live is_manager = await Server.account.is_manager()
  live in_use = @building.rooms.filter(room => not room.is_retired)
  live retired = @building.rooms.filter(room => room.is_retired)
  live missing = count_unmeasured(@in_use, @building.losses)

  <title>"Rooms"</title>
  <header>
    <hgroup>
      <h1>"Rooms"</h1>
      <p>"The points of noise that are lost between each pair, the same in both directions."</p>
    </hgroup>
    if @is_manager { <NewRoomForm/> }
  </header>
  if @missing > 0 {
    <p class="alert warning">
      "No loss has been entered for {@missing.with_noun("pair", "pairs")} of rooms. Until it is, the planner assumes that all the noise gets through."
    </p>
  }
  if @in_use.is_empty() {
    <p class="empty">"There are no rooms yet. A manager adds them here."</p>
  } else {
    <LossTable in_use={@in_use} losses={@building.losses} may_edit={@is_manager}/>
  }
  if not @retired.is_empty() {
    <RetiredRooms retired={@retired} may_edit={@is_manager}/>
  }
}

fn count_unmeasured(in_use: [Room], losses: Losses) -> Int {
  in_use.sum(a => in_use.count(b => Int(a.id) < Int(b.id) and losses.between(a.id, b.id) is none))
}

data LossRow { id: RoomId, name: Text }

LossRow is fields.Fields

// The first column has the rooms' names. Each other column's field is a room's id.
view LossTable(in_use: List<Room>, losses: Losses, may_edit: Bool) {
  var open_room: RoomId? = none
  var open_pair: (RoomId, RoomId)? = none
  live rows = in_use.map(room => LossRow { id: room.id, name: room.name })
  live columns = [data_table.column("name", "Room", sortable: false, cell_class: "room-name")]
    + in_use.map(room => data_table.column("{Int(room.id)}", room.name, has_data: false))
  live table = data_table.table(@rows, row => "{Int(row.id)}", @columns, is_paged: false)

  fn room(id: RoomId) -> Room? { in_use.first_where(it => it.id == id).map(it => copy it) }

  <data_table.Table table={@table} label="Losses between rooms" class="losses">
    view cell(row, field) {
      if room(RoomId(field.to_int() else 0)) is some(other) {
        if other.id != row.id {
          <LossCell
            loss={losses.between(row.id, other.id)}
            pair="{row.name} to {other.name}"
            disabled={not may_edit}
            on.click={@open_pair = (row.id, other.id)}
          />
        }
      } else if may_edit {
        <button class="ghost" aria-label="Edit {row.name}" on.click={@open_room = row.id}>
          {row.name}
          <Icon name={icons.pencil}/>
        </button>
      } else {
        {row.name}
      }
    }
  </data_table.Table>
  if @open_room is some(id) and room(id) is some(chosen) {
    <RoomDialog room={chosen} on.close={@open_room = none}/>
  }
  if @open_pair is some((a, b)) and (room(a), room(b)) is (some(from), some(to)) {
    <LossDialog from={from} to={to} loss={losses.between(a, b)} on.close={@open_pair = none}/>
  }
}

// The better the wall, the deeper the cell's color.
view LossCell(loss: Int?, pair: Str, ...button) {
  live shown: Text = if loss is some(points) { "{points}" } else { "Not set" }

  <button
    class="plain loss"
    class.unmeasured={loss is none}
    style.--depth="{loss else 0}%"
    aria-label="{pair}: {@shown}"
    ...
  >
    {@shown}
  </button>
}

view RetiredRooms(retired: List<Room>, may_edit: Bool) {
  <section>
    <h2>"Retired rooms"</h2>
    <ul class="list">
      for room in retired {
        <li>
          <div>{room.name}</div>
          if may_edit {
            <button
              aria-label="Bring back {room.name}"
              on.click={await Server.rooms.set_retired(room.id, false)}
            >
              "Bring back"
            </button>
          }
        </li>
      }
    </ul>
  </section>
}
