// A person's own jobs that are still to run, and a table of everyone's.
import calls
import extra/data_table { DataTable, FilterOption, Query }
import widgets/tabs
import ../../src/access { Stage }
import ../../src/agenda { Agenda }
import ../../src/catalog
import ./job_parts { NewJobButton, StageBadge, stage_name }
import ./job_rows { BookedRow, QueueRow }
import ./lab_dates { Dated, lab_dates }

type Scope = mine | everyone

view JobsScreen(
  edit show: Scope = :mine,
  edit search: Text = "",
  edit filter: Text = "",
  edit sort: Text = "",
  edit page: Int = 1,
  edit page_size: Int = 25,
) at "/jobs" in Dated {
  live own = await Server.agenda.mine()
  live query = Query {
    search: @search,
    filter: @filter,
    sort: @sort,
    page: @page,
    page_size: @page_size,
  }

  <title>"Jobs"</title>
  <header><h1>"Jobs"</h1><NewJobButton/></header>
  <tabs.Tabs
    id="scope"
    aria-label="Whose jobs"
    items={Scope.all}
    selected={@show}
    on.select={@show = value}
  >
    view label(scope) {
      if scope is :mine { "My open jobs" } else { "All jobs" }
    }
  </tabs.Tabs>
  <tabs.Panel id="scope">
    match @show {
      :mine => <OwnJobs own={@own}/>
      :everyone => <AllJobs
        query={@query}
        on.query={(@search, @filter, @sort, @page, @page_size) = value.parts()}
      />
    }
  </tabs.Panel>
}

view OwnJobs(own: Agenda) {
  live dates = lab_dates()

  if own.booked.is_empty() and own.waiting.is_empty() {
    <p class="empty">"You have no jobs waiting or confirmed."</p>
  }
  if not own.booked.is_empty() {
    <h2>"In confirmed sessions"</h2>
    <ul class="job-rows">
      for job in own.booked key job.card.id { <BookedRow job={job} dates={@dates}/> }
    </ul>
  }
  if not own.waiting.is_empty() {
    <h2>"Waiting for a manager to confirm"</h2>
    <ul class="job-rows">
      for queued in own.waiting key queued.card.id { <QueueRow queued={queued} dates={@dates}/> }
    </ul>
  }
}

view AllJobs(query: Query, on.query: Query) {
  live latest = Server.catalog.page(query)
  live found = calls.keep_previous(@latest)
  live stages = Stage.all.map(stage => FilterOption { value: stage.name, label: stage_name(stage) })
  live columns = [
    data_table.column("title", "Job", cell_class: "wrap"),
    data_table.column("number", "No."),
    data_table.column("researcher", "Researcher"),
    data_table.column("room", "Room"),
    data_table.column("noise", "Noise"),
    data_table.column("tolerance", "Tolerance"),
    data_table.column("stage", "Status", options: @stages),
  ]
  live table = data_table.table(
    @found.value?.rows,
    row => "{row.number}",
    @columns,
    query,
    default_sort: "-number",
    server_total: @found.value?.total else 0,
    is_loading: @found.is_stale,
    on.query: on.query(value),
  )

  <DataTable table={@table} label="All jobs" empty="No jobs have been listed yet.">
    view cell(row, field) {
      match field {
        "title" => <a class="row-link" href="/jobs/{row.number}">{row.title}</a>
        "stage" => <StageBadge stage={row.stage}/>
        else => "{@table.cell_text(row, field)}"
      }
    }
  </DataTable>
}
