// Everyone's absences that aren't over, soonest first.
import icons { Icon }
import time { Date }
import extra/data_table { DataTable }
import widgets/dialog
import ../../share/slots { slot_name, span_name }
import ../../src/away { Row }
import ../../src/board
import ./away_form { AwayDialog }
import ./layout { Shell }

view AwayScreen() at "/away" in Shell {
  live absences = await Server.away.list()
  live people = await Server.away.people()
  live today = await Server.board.today()
  var is_entering = false

  <title>"Away"</title>
  <header>
    <hgroup>
      <h1>"Away"</h1>
      <p>"Nobody's jobs are planned for a session that they're away for."</p>
    </hgroup>
    <button class="primary" on.click={@is_entering = true}>
      <Icon name={icons.plus}/>"Enter time away"
    </button>
  </header>
  <Absences absences={@absences} today={@today}/>
  if @is_entering {
    <AwayDialog people={@people} today={@today} on.close={@is_entering = false}/>
  }
}

view Absences(absences: List<Row>, today: Date) {
  live columns = [
    data_table.column("person", "Who", sortable: false, cell_class: "wrap"),
    data_table.column("from", "From", has_data: false),
    data_table.column("through", "Through", has_data: false),
    data_table.column("reason", "Private reason", sortable: false, cell_class: "wrap"),
    data_table.actions_column("Actions", width: 96),
  ]
  live table = data_table.table(absences, row => copy row.id, @columns)

  <DataTable table={@table} label="Absences" empty="Nobody has any time away ahead.">
    view cell(row, field) {
      match field {
        "from" => "{slot_name(row.span.first, today)}"
        "through" => "{slot_name(row.span.last, today)}"
        "actions" => if row.may_cancel { <CancelButton absence={row} today={today}/> }
        else => "{@table.cell_text(row, field)}"
      }
    }
  </DataTable>
}

view CancelButton(absence: Row, today: Date) {
  live name = "{absence.person}'s absence {span_name(absence.span, today)}"

  <button
    class="small"
    aria-label="Cancel {@name}"
    on.click={
      id = absence.id
      detail = "Waiting jobs can be proposed for those sessions again. No confirmed job moves."
      if await dialog.confirm(
        "Cancel {@name}?",
        detail: detail,
        accept: "Cancel the absence",
        decline: "Keep it",
        is_destructive: true,
      ) {
        await Server.away.cancel(id)
      }
    }
  >
    "Cancel"
  </button>
}
