// Every job that has ever been listed, to search and sort a page at a time.
import fields
import text_search
import unicode
import extra/data_table { Query, ServerPage }
import server/backend { Now }
import ./access
import ./access { Stage }
import ./account
import ./calendar { LabTime }
import ./planner { JobId }
import ./state { Job, State }

pub data Row {
  number: Int,
  title: Text,
  researcher: Text,
  room: Text,
  noise: Int,
  tolerance: Int,
  stage: Stage,
}

pub Row is fields.Fields

export query page(db: State, now: Now, query: Query) -> ServerPage<Row> {
  clock = db.clock(now)
  (words, stages) = (query.search_words(), query.filter_values("stage"))
  var rows = db.jobs.all().map(saved => row_for(db, saved.key(), saved.value(), clock))
  rows.retain(row => stages.is_empty() or stages.has(row.stage.name))
  rows.retain(row => words.all(word => mentions(row, word)))

  order = query.order("-number")
  sort(edit rows, order.field)
  if order.is_descending { rows.reverse() }
  query.page_of(rows)
}

fn row_for(db: State, id: JobId, job: Job, clock: LabTime) -> Row {
  Row {
    number: Int(id),
    title: job.title,
    researcher: account.name_of(db, job.owner_id),
    room: db.room_name(job.sound.room),
    noise: job.sound.noise,
    tolerance: job.sound.tolerance,
    stage: access.stage_of(job, clock),
  }
}

fn mentions(row: Row, word: Str) -> Bool {
  text_search.contains("#{row.number} {row.title} {row.researcher} {row.room}", word)
}

// The rows begin in the order of their numbers, which also settles ties.
fn sort(edit rows: List<Row>, field: Str) {
  match field {
    "title" => rows.sort_by(row => unicode.lower(row.title))
    "researcher" => rows.sort_by(row => unicode.lower(row.researcher))
    "room" => rows.sort_by(row => unicode.lower(row.room))
    "noise" => rows.sort_by(row => row.noise)
    "tolerance" => rows.sort_by(row => row.tolerance)
    "stage" => rows.sort_by(row => Int(row.stage))
    else => {}
  }
}
