// These tests break each rule on purpose. The mutations never do, so nothing else would notice if a
// rule were weakened or removed.
import ../share/noise { Points }
import ../share/sounds { attended, one_wall, sound }

// The rules run at midnight before session 0, unless a test says otherwise.
const after_session_began = Moment.epoch() + 10h

// Ann's job 1 is waiting, and her job 2 is confirmed for the first session.
fn anns_lab() -> State {
  var db = State { losses: one_wall() }
  for id in 1..=3 { db.rooms.put(RoomId(id), Room { name: "Room {id}" }) }
  db.jobs.put(JobId(1), Job { owner_id: "ann", title: "Hum", sound: sound(1, 80, 100) })
  db.jobs.put(JobId(2), Job {
    owner_id: "ann",
    title: "Hiss",
    sound: sound(2, 0, 50),
    status: :confirmed(0),
  })

  db.record(saved_state.fake_tx("ann", Moment.epoch()), JobId(2), :confirmed(0))
  db
}

// Returns the name of the rule that this edit breaks, or "" if it's allowed. Mia is the manager.
fn broken_by(user_id: Str, now: Moment = Moment.epoch(), make_edit: fn(edit State)) -> Text {
  broken_in(anns_lab(), user_id, now, (db, _) => make_edit(edit db))
}

fn broken_in(
  before: State,
  user_id: Str,
  now: Moment,
  make_edit: fn(edit State, saved_state.Tx),
) -> Text {
  role: Role = if user_id == "mia" { :manager } else { :researcher }
  var after = copy before, tx = saved_state.fake_tx(user_id, now, role.rank())
  make_edit(edit after, tx)
  saved_state.run_rules(before, after, edit tx)
  if tx.broken_rule is some(rule) { "{rule.text()}" } else { "" }
}

fn change(edit db: State, id: Int, make_edit: fn(edit Job)) {
  _ = db.jobs.update(JobId(id), make_edit)
}

// The same, for a change that saves one job and adds these entries to its history.
fn broken_by_step(
  user_id: Str,
  id: Int,
  job: Job,
  entries: [Happening],
  now: Moment = Moment.epoch(),
) -> Text {
  broken_in(anns_lab(), user_id, now, (db, tx) => {
    db.jobs.put(JobId(id), job)
    for what in entries { db.record(tx, JobId(id), what) }
  })
}

fn with_status(id: Int, status: Status) -> Job { Job { ..anns_lab().job(JobId(id)), status } }

test "only a manager can set someone else's name" {
  expect broken_by(each("ann", "mia"), db => db.names.put("ann", "Ann")) == ""
  expect broken_by("bo", db => db.names.put("ann", "Ann")).contains("someone else's name")
}

test "nobody gets a name that someone else has, though two who have one may keep it" {
  var before = anns_lab()
  for (id, name) in [("ann", "Ann"), ("bo", "Bo"), ("other-bo", "Bo")] {
    before.names.put(id, name)
  }

  rule = "nobody gets a name that someone else has"
  expect broken_by_names(before, [(each("bo", "new"), each("Ann", " a\u{200b}NN"))]) == rule
  expect broken_by_names(before, [(each("ann", "new"), "Bo")]) == rule
  expect broken_by_names(before, [("ann", "Cy"), ("new", "cy")]) == rule
  expect broken_by_names(before, [("ann", "ANN"), ("bo", "BO"), ("new", "Cy")]) == ""
}

test "a new name has only ordinary characters, though a saved one may stay" {
  (rule, odd) = ("a new name has only ordinary characters", Text("Den\u{2800}"))
  expect broken_by("mia", db => db.names.put("bo", odd)) == rule
  expect broken_by("mia", db => db.rooms.put(RoomId(each(3, 4)), Room { name: odd })) == rule

  var before = anns_lab()
  before.rooms.put(RoomId(3), Room { name: odd })
  retired = Room { name: odd, is_retired: true }
  expect broken_in(before, "mia", Moment.epoch(), (db, _) => db.rooms.put(RoomId(3), retired)) == ""
}

fn broken_by_names(before: State, names: [(Str, Str)]) -> Text {
  broken_in(before, "mia", Moment.epoch(), (db, _) => {
    for (id, name) in names { db.names.put(id, name) }
  })
}

// A fake Tx has no accounts, so nobody here can invite people.
test "an invitation's sender can still invite people" {
  expect broken_by("mia", db => db.senders.put("sam", "eve"))
    == "an invitation's sender can still invite people"
}

test "only a manager sets up the lab" {
  rule = "only a manager sets up the lab"
  expect broken_by("mia", db => db.rooms.put(RoomId(9), Room { name: "Den" })) == ""
  expect broken_by("ann", db => db.rooms.put(RoomId(9), Room { name: "Den" })) == rule
  expect broken_by("ann", db => db.losses.set(RoomId(1), RoomId(2), 99)) == rule
  expect broken_by("ann", db => { db.calendar.exceptions[5] = :open }) == rule
}

test "a job is listed and edited only by its researcher, who can't delete it or give it away" {
  rule = "a job is listed and edited only by its researcher"
  anns = Job { owner_id: "ann", title: "Thud", sound: sound(1, 0, 0) }
  expect broken_by_step("ann", 1, anns, [:rescored(anns.sound)]) == ""
  expect broken_by_step("ann", 3, anns, [:listed(anns.sound)]) == ""
  expect broken_by(each("bo", "mia"), db => db.jobs.put(JobId(each(1, 3)), anns)) == rule
  expect broken_by("ann", db => db.jobs.remove(JobId(1))) == rule
  expect broken_by("ann", db => change(edit db, 1, job => { job.owner_id = "bo" })) == rule
}

test "a confirmed job's scores don't change, though its title may" {
  rule = "a confirmed job's scores don't change"
  rescored = each(sound(3, 0, 50), sound(2, 1, 50), sound(2, 0, 51), attended(sound(2, 0, 50)))
  expect broken_by("ann", db => change(edit db, 2, job => { job.sound = rescored })) == rule
  expect broken_by("ann", db => change(edit db, 2, job => { job.title = "Fizz" })) == ""
}

test "only a manager confirms a job, or moves someone else's" {
  rule = "only a manager confirms, or moves another's job"
  expect broken_by_step("mia", 1, with_status(1, :confirmed(0)), [:confirmed(0)]) == ""
  expect broken_by("ann", db => change(edit db, 1, job => { job.status = :confirmed(0) })) == rule
  expect broken_by_step("ann", 2, with_status(2, :waiting), [:taken_out(0)]) == ""
  expect broken_by("bo", db => change(edit db, 2, job => { job.status = :waiting })) == rule
}

fn broken_by_status(id: Int, status: Status, now: Moment) -> Text {
  broken_by("mia", now, db => change(edit db, id, job => { job.status = status }))
}

test "a job is confirmed before its session begins, and finished after" {
  rule = "a job is confirmed before its session, and finished after"
  expect broken_by_status(1, :confirmed(0), after_session_began) == rule
  expect broken_by_status(1, :finished, after_session_began) == rule
  expect broken_by_status(2, :finished, Moment.epoch()) == rule
  expect broken_by_step(
    "mia",
    2,
    with_status(2, :finished),
    [reported(:finished)],
    after_session_began,
  ) == ""
}

fn reported(outcome: Outcome, slot: Slot = 0, noise: Points = 0) -> Happening {
  :reported(Report { slot, sound: sound(2, noise, 50), outcome, remark: "" })
}

test "a job that's finished or withdrawn stays that way" {
  var before = anns_lab()
  (from, to) =
    (each(Status.finished, :withdrawn), each(Status.waiting, :confirmed(1), :finished, :withdrawn))
  change(edit before, 1, job => { job.status = from })
  broken = broken_in(before, "mia", Moment.epoch(), (db, _) => change(edit db, 1, job => {
    job.status = to
  }))

  expect broken
    == if from == to { "" } else { "a job is confirmed before its session, and finished after" }
}

test "a job is taken out before its session begins, and gets another try after" {
  rule = "a job is taken out before its session, and reported on after"
  (start, waiting) = (Moment.epoch() + 9h, with_status(2, :waiting))
  expect broken_by_step("ann", 2, waiting, [:taken_out(0)], start - 1ms) == ""
  expect broken_by_step("ann", 2, waiting, [:taken_out(0)], start) == rule
  expect broken_by_step("ann", 2, waiting, [reported(:another_try)], start - 1ms) == rule
  expect broken_by_step("ann", 2, waiting, [reported(:another_try)], start) == ""
}

test "nothing is confirmed in a session that has been reported on, even if the clock goes back" {
  var before = anns_lab()
  change(edit before, 2, job => { job.status = :finished })
  before.record(saved_state.fake_tx("ann", after_session_began), JobId(2), reported(:finished))
  slot = each(0, 1)
  broken = broken_in(before, "mia", Moment.epoch(), (db, tx) => {
    change(edit db, 1, job => { job.status = :confirmed(slot) })
    db.record(tx, JobId(1), :confirmed(slot))
  })

  expect broken
    == if slot == 0 { "a job is confirmed before its session, and finished after" } else { "" }
}

test "a confirmed session that has begun stays begun, though any other can be moved" {
  (hour, is_confirmed) = (each(10, 11), each(false, true))
  var before = anns_lab()
  if not is_confirmed {
    change(edit before, 2, job => { job.status = :waiting })
  }

  broken = broken_in(before, "mia", after_session_began, (db, _) => {
    was = db.calendar.hours
    db.calendar.hours = calendar.Hours { ..was, morning: time.TimeOfDay { ..was.morning, hour } }
  })

  expect broken
    == if is_confirmed and hour == 11 {
      "a confirmed session that has begun stays begun"
    } else {
      ""
    }
}

test "a new job can't jump the queue, or leave a gap for another to" {
  job = with_status(1, :waiting)
  expect broken_by_step("ann", each(-1, 0, 4), job, [:listed(job.sound)])
    == "a new job takes the next number"
}

test "nobody goes over 200 waiting and confirmed jobs, but they may keep and move more" {
  (count, owner_id) = (each(199, 200, 205), each(Text("ann"), "bo"))
  var before = anns_lab()
  job = with_status(1, :waiting)
  for id in 3..=count { before.jobs.put(JobId(id), job) }
  before.jobs.put(JobId(count + 1), with_status(1, each(Status.finished, :withdrawn)))
  listing = broken_in(before, owner_id, Moment.epoch(), (db, tx) => {
    db.jobs.put(JobId(count + 2), Job { ..job, owner_id })
    db.record(tx, JobId(count + 2), :listed(job.sound))
  })

  is_over = owner_id == "ann" and count >= 200
  expect listing == if is_over { "nobody goes over 200 waiting and confirmed jobs" } else { "" }

  taking_out = broken_in(before, "ann", Moment.epoch(), (db, tx) => {
    db.jobs.put(JobId(2), with_status(2, :waiting))
    db.record(tx, JobId(2), :taken_out(0))
  })

  expect taking_out == ""
}

test "no step and no new score is left out of the history" {
  rule = "a job's steps and scores go in its history"
  hum = with_status(1, :waiting)
  expect broken_by_step("ann", 3, hum, []) == rule
  expect broken_by_step("ann", 1, Job { ..hum, sound: sound(1, 79, 100) }, []) == rule
  expect broken_by_step("ann", 1, Job { ..hum, sound: attended(hum.sound) }, []) == rule
  expect broken_by_step("mia", 1, with_status(1, each(Status.withdrawn, :confirmed(0))), []) == rule
  expect broken_by_step("ann", 2, with_status(2, :waiting), []) == rule
  expect broken_by_step("ann", 2, with_status(2, :finished), [], after_session_began) == rule
}

test "an entry can't be put in someone else's name, or given another time" {
  (by_id, at) = (each(Text("ann"), "mia"), each(Moment.epoch(), Moment.epoch() + 1ms))
  broken = broken_by("mia", db => {
    change(edit db, 1, job => { job.status = :withdrawn })
    db.history.put((JobId(1), 0), Event { at, by_id, what: :withdrawn })
  })

  is_honest = by_id == "mia" and at == Moment.epoch()
  expect broken == if is_honest { "" } else { "an entry says who made the change, and when" }
}

// A change to one of Ann's jobs, and the only entry that describes it.
data Step { id: Int, job: Job, entry: Happening?, now: Moment = Moment.epoch() }

fn honest_steps() -> List<Step> {
  (hum, quieter) = (with_status(1, :waiting), sound(1, 79, 100))
  [
    Step { id: 3, job: hum, entry: :listed(hum.sound) },
    Step { id: 1, job: Job { ..hum, title: "Drone" }, entry: none },
    Step { id: 1, job: Job { ..hum, sound: quieter }, entry: :rescored(quieter) },
    Step { id: 1, job: with_status(1, :withdrawn), entry: :withdrawn },
    Step { id: 1, job: with_status(1, :confirmed(0)), entry: :confirmed(0) },
    Step { id: 2, job: with_status(2, :waiting), entry: :taken_out(0) },
    Step {
      id: 2,
      job: with_status(2, :finished),
      entry: reported(:finished),
      now: after_session_began,
    },
    Step {
      id: 2,
      job: with_status(2, :waiting),
      entry: reported(:another_try),
      now: after_session_began,
    },
  ]
}

test "a change takes the entry that describes it, once, and no other" {
  near_misses: List<Happening> = [
    :listed(sound(1, 0, 0)),
    :rescored(sound(1, 80, 100)),
    :confirmed(1),
    :taken_out(1),
    reported(:finished, slot: 1),
    reported(:finished, noise: 1),
  ]

  for step in honest_steps() {
    user_id = if step.job.status is :confirmed(_) { "mia" } else { "ann" }
    for entry in honest_steps().filter_map(it => copy it.entry) + near_misses {
      expect (broken_by_step(user_id, step.id, step.job, [entry], step.now) == "")
        == (entry == step.entry)
      expect broken_by_step(user_id, step.id, step.job, [entry, entry], step.now)
        == "a job's next entry describes its change"
    }
  }
}

test "an entry can't hide a second change, or be about no job" {
  rule = "a job's next entry describes its change"
  both = Job { ..with_status(1, :withdrawn), sound: sound(1, 0, 0) }
  expect broken_by_step("ann", 1, both, [each(Happening.withdrawn, :rescored(both.sound))]) == rule
  expect broken_in(
    anns_lab(),
    "ann",
    Moment.epoch(),
    (db, tx) => db.record(tx, JobId(3), :withdrawn),
  ) == rule
}

test "only its researcher writes a job's notes" {
  (writer, owner) = (each("ann", "bo", "mia"), each("ann", "bo", "mia"))
  broken = broken_by(writer, db => db.notes.put(JobId(1), Private(owner, Notes { text: "Hm" })))
  expect (broken == "") == (writer == "ann" and owner == "ann")
}

test "the history is never rewritten" {
  expect broken_by("mia", db => db.history.remove((JobId(2), 0))).contains("never rewritten")
}

test "a loss can't be lowered so far that confirmed jobs clash" {
  loss = each(29, 30)
  broken = broken_in(anns_lab(), "mia", Moment.epoch(), (db, tx) => {
    change(edit db, 1, job => { job.status = :confirmed(0) })
    db.record(tx, JobId(1), :confirmed(0))
    db.losses.set(RoomId(1), RoomId(2), loss)
  })

  expect broken == if loss == 29 { "confirmed jobs can share their session" } else { "" }
}

test "nobody has two attended jobs confirmed for one session" {
  var before = anns_lab()
  (is_attended, owner_id) = (each(false, true), each(Text("ann"), "bo"))
  change(edit before, 2, job => { job.sound.is_attended = true })
  change(edit before, 1, job => {
    (job.sound.is_attended, job.owner_id) = (is_attended, owner_id)
  })

  broken = broken_in(before, "mia", Moment.epoch(), (db, tx) => {
    change(edit db, 1, job => { job.status = :confirmed(0) })
    db.record(tx, JobId(1), :confirmed(0))
  })

  is_needed_twice = is_attended and owner_id == "ann"
  expect broken == if is_needed_twice { "confirmed jobs can share their session" } else { "" }
}

test "a session or a room can't be taken away from the jobs that need it" {
  expect broken_by("mia", db => { db.calendar.exceptions[0] = :closed("") }).contains("closed")
  retired = Room { name: "Old", is_retired: true }
  expect broken_by("mia", db => db.rooms.put(RoomId(each(1, 2)), retired)).contains("has a room")
  expect broken_by("mia", db => db.rooms.put(RoomId(3), retired)) == ""
  lost = Job { ..with_status(1, :waiting), sound: sound(9, 0, 0) }
  expect broken_by_step("ann", 1, lost, [:rescored(lost.sound)]).contains("has a room")
}

// ## Time away

fn away(person_id: Text, first: Slot, last: Slot) -> Absence {
  Absence { person_id, span: Span { first, last } }
}

// Ann is away for sessions 2 and 3, which are the next day's, and has given a reason.
fn broken_with_trip(
  user_id: Str,
  now: Moment = Moment.epoch(),
  make_edit: fn(edit State, saved_state.Tx),
) -> Text {
  var before = anns_lab()
  for (id, name) in [("ann", "Ann"), ("bo", "Bo")] { before.names.put(id, name) }
  before.absences.put("trip", away("ann", 2, 3))
  before.reasons.put("trip", Private("ann", AbsenceReason { text: "Hospital" }))
  broken_in(before, user_id, now, make_edit)
}

fn broken_by_absence(user_id: Str, absence: Absence, now: Moment = Moment.epoch()) -> Text {
  broken_with_trip(user_id, now, (db, _) => db.absences.put("new", absence))
}

test "only that person or a manager enters or cancels an absence" {
  user_id = each("ann", "bo", "mia")
  rule = if user_id == "bo" { "only a manager enters or cancels another's absence" } else { "" }
  expect broken_by_absence(user_id, away("ann", 4, 4)) == rule
  expect broken_with_trip(user_id, (db, _) => db.remove_absence("trip")) == rule
}

test "an absence is entered before it begins, and cancelled whole before its last session does" {
  rule = "an absence is entered in time, and cancelled whole and in time"
  (first_begins, last_begins) = (Moment.epoch() + 9h, Moment.epoch() + 37h)
  expect broken_by_absence("bo", away("bo", 0, 5), first_begins - 1ms) == ""
  expect broken_by_absence("bo", away("bo", 0, 5), first_begins) == rule
  expect broken_with_trip("ann", last_begins - 1ms, (db, _) => db.remove_absence("trip")) == ""
  expect broken_with_trip("ann", last_begins, (db, _) => db.remove_absence("trip")) == rule
  expect broken_with_trip("ann", (db, _) => db.absences.put("trip", away("ann", 2, 2))) == rule
}

test "a reason is its absence's person's, and isn't changed or left behind" {
  rule = "a reason comes and goes with its absence, and is that person's"
  owner = each("ann", "mia")
  reason = Private(owner, AbsenceReason { text: "Dentist" })
  entering = broken_with_trip("mia", (db, _) => {
    db.absences.put("new", away("ann", 4, 4))
    db.reasons.put("new", reason)
  })

  expect entering == if owner == "ann" { "" } else { rule }
  expect broken_with_trip("bo", (db, _) => db.reasons.put(each("trip", "none"), reason)) == rule
  expect broken_with_trip("bo", (db, _) => db.reasons.remove("trip")) == rule
  expect broken_with_trip("ann", (db, _) => db.absences.remove("trip")) == rule
}

test "no job is confirmed while its researcher is away, whichever comes first" {
  rule = "no job is confirmed while its researcher is away"
  expect broken_by_absence("mia", away("ann", 0, 1)) == rule
  expect broken_by_absence("mia", away("bo", 0, 1)) == ""
  slot = each(1, 2, 3, 8)
  confirming = broken_with_trip("mia", (db, tx) => {
    change(edit db, 1, job => { job.status = :confirmed(slot) })
    db.record(tx, JobId(1), :confirmed(slot))
  })

  expect confirming == if slot is 2 | 3 { rule } else { "" }
}

test "one person's absences may touch, but not overlap" {
  for (first, last) in [(1, 2), (3, 4), (2, 3), (3, 3), (1, 4)] {
    expect broken_by_absence("ann", away("ann", first, last))
      == "one person's absences don't overlap"
    expect broken_by_absence("bo", away("bo", first, last)) == ""
  }

  expect broken_by_absence("ann", each(away("ann", 1, 1), away("ann", 4, 9))) == ""
}

test "an absence is of someone in the lab" {
  rule = "an absence is of someone in the lab"
  expect broken_by_absence("mia", away("nobody", 4, 4)) == rule
  expect broken_with_trip("mia", (db, _) => db.names.remove("ann")) == rule
}
