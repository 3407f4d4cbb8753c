// What has happened to a job, in words.
import ../share/noise { Sound }
import ../share/slots { slot_name }
import ./account
import ./planner { JobId }
import ./state { Happening, State }

pub data Entry { key number: Int, at: Moment, by: Text, what: Text, remark: Text }

// Newest first.
pub fn entries(db: State, id: JobId) -> List<Entry> {
  db.history.all().under(id).reversed().map(row => {
    event = row.value()
    Entry {
      number: row.key().1,
      at: event.at,
      by: account.name_of(db, event.by_id),
      what: describe(db, event.what),
      remark: if event.what is :reported(report) { copy report.remark } else { "" },
    }
  })
}

fn describe(db: State, what: Happening) -> Text {
  match what {
    :listed(sound) => "Listed for {scores(db, sound)}"
    :rescored(sound) => "Changed to {scores(db, sound)}"
    :confirmed(slot) => "Confirmed for {slot_name(slot)}"
    :taken_out(slot) => "Taken out of {slot_name(slot)}"
    :reported(report) if report.outcome is :finished => "Finished on {slot_name(report.slot)}"
    :reported(report) => "Needs another try after {slot_name(report.slot)}"
    :withdrawn => "Withdrawn"
  }
}

fn scores(db: State, sound: Sound) -> Text {
  "{db.room_name(sound.room)}, noise {sound.noise}, tolerance {sound.tolerance}"
}
