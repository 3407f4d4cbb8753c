// What has happened to a job, in words.
import time { Date }
import ../share/noise { Sound }
import ../share/slots { slot_name }
import ./account
import ./planner { JobId }
import ./state { Happening, State }

pub data Entry { key number: Int, at: Moment, by: Text, what: Text, remark: Text }

// Newest first.
pub fn entries(db: State, id: JobId, today: Date) -> List<Entry> {
  var story = List<Entry>(), was_attended = false
  for row in db.history.all().under(id) {
    event = row.value()
    story.push(Entry {
      number: row.key().1,
      at: event.at,
      by: account.name_of(db, event.by_id),
      what: describe(db, event.what, was_attended, today),
      remark: if event.what is :reported(report) { copy report.remark } else { "" },
    })

    if event.what is :listed(sound) | :rescored(sound) { was_attended = sound.is_attended }
  }

  story.reversed()
}

fn describe(db: State, what: Happening, was_attended: Bool, today: Date) -> Text {
  match what {
    :listed(sound) => "Listed for {scores(db, sound)}"
    :rescored(sound) if was_attended and not sound.is_attended =>
      "Changed to {scores(db, sound)}, unattended"
    :rescored(sound) => "Changed to {scores(db, sound)}"
    :confirmed(slot) => "Confirmed for {slot_name(slot, today)}"
    :taken_out(slot) => "Taken out of {slot_name(slot, today)}"
    :reported(report) if report.outcome is :finished =>
      "Finished on {slot_name(report.slot, today)}"
    :reported(report) => "Needs another try after {slot_name(report.slot, today)}"
    :withdrawn => "Withdrawn"
  }
}

fn scores(db: State, sound: Sound) -> Text {
  tick = if sound.is_attended { ", attended" } else { "" }
  "{db.room_name(sound.room)}, noise {sound.noise}, tolerance {sound.tolerance}{tick}"
}
