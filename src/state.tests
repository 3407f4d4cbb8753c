// These tests break each rule on purpose. The mutations never do, so nothing else would notice if a
// rule were weakened or removed.
import ../share/noise { one_wall, sound }

// The rules run at midnight before session 0, unless a test says otherwise.
const after_session_began = Moment.epoch() + 10h

// Ann's job 1 is waiting, and her job 2 is confirmed for the first session.
fn anns_lab() -> State {
  var db = State { losses: one_wall() }
  for id in 1..=3 { db.rooms.put(RoomId(id), Room { name: "Room {id}" }) }
  db.jobs.put(JobId(1), Job { owner_id: "ann", title: "Hum", sound: sound(1, 80, 100) })
  db.jobs.put(JobId(2), Job {
    owner_id: "ann",
    title: "Hiss",
    sound: sound(2, 0, 50),
    status: :confirmed(0),
  })

  db.record(saved_state.fake_tx("ann", Moment.epoch()), JobId(2), :confirmed(0))
  db
}

// Returns the name of the rule that this edit breaks, or "" if it's allowed. Mia is the manager.
fn broken_by(user_id: Str, now: Moment = Moment.epoch(), make_edit: fn(edit State)) -> Text {
  role: Role = if user_id == "mia" { :manager } else { :researcher }
  before = anns_lab()
  var after = copy before, tx = saved_state.fake_tx(user_id, now, role.rank())
  make_edit(edit after)
  saved_state.run_rules(before, after, edit tx)
  if tx.broken_rule is some(rule) { "{rule.text()}" } else { "" }
}

fn change(edit db: State, id: Int, make_edit: fn(edit Job)) {
  _ = db.jobs.update(JobId(id), make_edit)
}

test "only a manager can set someone else's name" {
  expect broken_by(each("ann", "mia"), db => db.names.put("ann", "Ann")) == ""
  expect broken_by("bo", db => db.names.put("ann", "Ann")).contains("someone else's name")
}

test "only a manager sets up the lab" {
  rule = "only a manager sets up the lab"
  expect broken_by("mia", db => db.rooms.put(RoomId(9), Room { name: "Den" })) == ""
  expect broken_by("ann", db => db.rooms.put(RoomId(9), Room { name: "Den" })) == rule
  expect broken_by("ann", db => db.losses.set(RoomId(1), RoomId(2), 99)) == rule
  expect broken_by("ann", db => { db.calendar.exceptions[5] = :open }) == rule
}

test "a job is listed and edited only by its researcher, who can't delete it or give it away" {
  rule = "a job is listed and edited only by its researcher"
  anns = Job { owner_id: "ann", title: "Thud", sound: sound(1, 0, 0) }
  expect broken_by("ann", db => db.jobs.put(JobId(each(1, 3)), anns)) == ""
  expect broken_by(each("bo", "mia"), db => db.jobs.put(JobId(each(1, 3)), anns)) == rule
  expect broken_by("ann", db => db.jobs.remove(JobId(1))) == rule
  expect broken_by("ann", db => change(edit db, 1, job => { job.owner_id = "bo" })) == rule
}

test "a confirmed job's scores don't change, though its title may" {
  rule = "a confirmed job's scores don't change"
  rescored = each(sound(3, 0, 50), sound(2, 1, 50), sound(2, 0, 51))
  expect broken_by("ann", db => change(edit db, 2, job => { job.sound = rescored })) == rule
  expect broken_by("ann", db => change(edit db, 2, job => { job.title = "Fizz" })) == ""
}

test "only a manager confirms a job, or moves someone else's" {
  rule = "only a manager confirms, or moves another's job"
  expect broken_by("mia", db => change(edit db, 1, job => { job.status = :confirmed(0) })) == ""
  expect broken_by("ann", db => change(edit db, 1, job => { job.status = :confirmed(0) })) == rule
  expect broken_by("ann", db => change(edit db, 2, job => { job.status = :waiting })) == ""
  expect broken_by("bo", db => change(edit db, 2, job => { job.status = :waiting })) == rule
}

fn broken_by_status(id: Int, status: Status, now: Moment) -> Text {
  broken_by("mia", now, db => change(edit db, id, job => { job.status = status }))
}

test "a job is confirmed before its session begins, and finished after" {
  rule = "a job is confirmed before its session, and finished after"
  expect broken_by_status(1, :confirmed(0), after_session_began) == rule
  expect broken_by_status(1, :finished, after_session_began) == rule
  expect broken_by_status(2, :finished, Moment.epoch()) == rule
  expect broken_by_status(2, :finished, after_session_began) == ""
}

test "only its researcher writes a job's notes" {
  (writer, owner) = (each("ann", "bo", "mia"), each("ann", "bo", "mia"))
  broken = broken_by(writer, db => db.notes.put(JobId(1), Private(owner, Notes { text: "Hm" })))
  expect (broken == "") == (writer == "ann" and owner == "ann")
}

test "the history is never rewritten" {
  expect broken_by("mia", db => db.history.remove((JobId(2), 0))).contains("never rewritten")
}

test "a loss can't be lowered so far that confirmed jobs clash" {
  loss = each(29, 30)
  broken = broken_by("mia", db => {
    change(edit db, 1, job => { job.status = :confirmed(0) })
    db.losses.set(RoomId(1), RoomId(2), loss)
  })

  expect broken == if loss == 29 { "confirmed jobs can share their session" } else { "" }
}

test "a session or a room can't be taken away from the jobs that need it" {
  expect broken_by("mia", db => { db.calendar.exceptions[0] = :closed("") }).contains("closed")
  retired = Room { name: "Old", is_retired: true }
  expect broken_by("mia", db => db.rooms.put(RoomId(each(1, 2)), retired)).contains("has a room")
  expect broken_by("mia", db => db.rooms.put(RoomId(3), retired)) == ""
  expect broken_by("ann", db => change(edit db, 1, job => { job.sound = sound(9, 0, 0) }))
    .contains("has a room")
}
