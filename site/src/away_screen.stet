// Everyone's absences that aren't over, soonest first.
import icons { Icon }
import extra/data_table { DataTable }
import widgets/dialog
import ../../src/away { Row }
import ./away_form { AwayDialog }
import ./lab_dates { Dated, lab_dates }

view AwayScreen() at "/away" in Dated {
  live absences = await Server.away.list()
  live people = await Server.away.people()
  var is_entering = false

  <title>"Away"</title>
  <header>
    <hgroup>
      <h1>"Away"</h1>
      <p>"Nobody's jobs are planned for a session that they're away for."</p>
    </hgroup>
    <button class="primary" on.click={@is_entering = true}>
      <Icon name={icons.plus}/>"Enter time away"
    </button>
  </header>
  <Absences absences={@absences}/>
  if @is_entering {
    <AwayDialog people={@people} on.close={@is_entering = false}/>
  }
}

view Absences(absences: List<Row>) {
  live dates = lab_dates()
  live columns = [
    data_table.column("person", "Who", sortable: false, cell_class: "wrap"),
    data_table.column("from", "From", has_data: false),
    data_table.column("through", "Through", has_data: false),
    data_table.column("reason", "Private reason", sortable: false, cell_class: "wrap"),
    data_table.actions_column("Actions", width: 96),
  ]
  live table = data_table.table(absences, row => copy row.id, @columns)

  <DataTable table={@table} label="Absences" empty="Nobody has any time away ahead.">
    view cell(row, field) {
      match field {
        "from" => "{@dates.slot_name(row.span.first)}"
        "through" => "{@dates.slot_name(row.span.last)}"
        "actions" => if row.may_cancel { <CancelButton absence={row}/> }
        else => "{@table.cell_text(row, field)}"
      }
    }
  </DataTable>
}

view CancelButton(absence: Row) {
  live dates = lab_dates()
  live name = "{absence.person}'s absence {@dates.span_name(absence.span)}"

  <button
    class="small"
    aria-label="Cancel {@name}"
    on.click={
      id = absence.id
      detail = "Waiting jobs can be proposed for those sessions again. No confirmed job moves."
      if await dialog.confirm(
        "Cancel {@name}?",
        detail: detail,
        accept: "Cancel the absence",
        decline: "Keep it",
        is_destructive: true,
      ) {
        await Server.away.cancel(id)
      }
    }
  >
    "Cancel"
  </button>
}
