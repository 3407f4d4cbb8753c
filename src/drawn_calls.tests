// Plays a drawn mix of calls on the real server while time passes. Each has to succeed just when
// the model in ledger.tests allows it, and leave the lab as that model does.
import calls { Edit, Seen }
import random { Rng }
import time { Date, TimeOfDay }
import server/scenarios { Reply, TestClient, move_clock }
import ../share/noise { Points, RoomId, Sound }
import ../share/slots { date_of, half_of }
import ./access { JobAction, Stage }
import ./away { Leave }
import ./calendar { Hours }
import ./confirming { Lineup }
import ./copying
import ./jobs { Details, Standing }
import ./lab { file_of, id_of, joined, notes_of, one_of, open_lab, period, restart, signed_in }
import ./ledger { Call, Ledger, Person, Timetable }
import ./main { play }
import ./model { Scores, Trip, indexes, reasons_in, sitting_in }
import ./notes
import ./opening
import ./planner { JobId, Place }
import ./rooms
import ./session_file
import ./waits
import ./state

test "drawn calls succeed just when the model allows them" (seed: u32) with scenarios {
  set_time_limit(5m)
  _ = play_drawn_calls(seed, 100)
}

test "a long run has each kind of call, both allowed and refused" with scenarios {
  set_time_limit(5m)
  expect play_drawn_calls(1, 600).size == 2 * Kind.all.size
}

test "a run in which an old screen sends Weekend, and a manager has since given that reason"
    with scenarios {
  set_time_limit(5m)
  _ = play_drawn_calls(51224, 100)
}

// Returns each kind of call that was made, and whether it was allowed.
fn play_drawn_calls(seed: Int, count: Int) -> Set<(Kind, Bool)> {
  var tried = Set<(Kind, Bool)>()
  play(() => {
    mia = open_lab()
    var clients: List<TestClient> = [joined("Ann"), joined("Bo"), mia]
    ids = Person.all.map(person => id_of(mia, person.shown))
    var rng = random.new(seed), ledger = Ledger(), old_screen = Ledger()
    var absence_ids = List<Text>()
    for _ in 0..count {
      if rng.chance(0.2) { old_screen = ledger }
      if rng.chance(0.15) {
        hours = one_of(edit rng, [1, 2, 4, 4, 20, 24])
        move_clock(1h * hours)
        ledger.pass(hours)

        // A sign-in lasts 30 days, so everyone signs in again each week.
        if ledger.hour % 168 < hours { clients = Person.all.map(it => signed_in(it.shown)) }
      }

      if rng.chance(0.01) { restart() }

      screen = if rng.chance(0.2) { copy old_screen } else { copy ledger }
      kind: Kind = if screen.pages.is_empty() { :list } else { draw_kind(edit rng) }
      if kind is :cancel and screen.entered.is_empty() { continue }
      call = draw_call(edit rng, kind, screen)
      who = draw_caller(edit rng, call, screen)
      is_allowed = ledger.allows(who, call, screen)

      // A 500 would mean that only the saved rules had stopped it.
      reply = send(clients[Int(who)], call, ledger, screen, ids, absence_ids)
      status = reply.status()
      if call is :cancel(absence) and ledger.entered[absence] is none {
        expect status == 404
      } else {
        expect if is_allowed { status == 200 } else { status is 400 | 403 | 409 | 422 }
      }

      if is_allowed and call is :go_away(_, _, _) { absence_ids.push(reply.text_at("")) }
      if is_allowed { ledger.apply(who, call) }
      tried.add((kind, is_allowed))

      reader = one_of(edit rng, Person.all)
      compare_queue(clients[Int(reader)], ledger)
      compare_absences(clients[Int(reader)], reader, ledger)
      compare_session(clients[Int(reader)], ledger, ledger.model.next + rng.between(-2, 2))
      if job_in(call) is some(job) { compare_job(clients[Int(reader)], reader, ledger, job) }
    }

    for job in 0..ledger.pages.size { compare_job(clients[2], :mia, ledger, job) }
    for slot in Ledger().model.next..ledger.model.next + 4 {
      compare_session(clients[0], ledger, slot)
    }
  })

  tried
}

table Kind     | weight: F64 {
  list         | 5.0
  repeat       | 2.5
  annotate     | 2.5
  update       | 4.0
  withdraw     | 1.0
  take_out     | 2.0
  report       | 6.0
  confirm      | 7.0
  reopen       | 1.5
  set_loss     | 4.0
  set_retired  | 1.0
  close        | 2.5
  open         | 1.5
  open_through | 2.0
  set_hours    | 2.5
  go_away      | 4.0
  cancel       | 2.5
}

fn draw_kind(edit rng: Rng) -> Kind {
  Kind.all[rng.weighted(Kind.all.map(kind => kind.weight)) else panic("they have weights")]
}

fn draw_call(edit rng: Rng, kind: Kind, screen: Ledger) -> Call {
  if kind is :list { return :list(draw_scores(edit rng, screen)) }

  // Most calls are about a job that's still to run, and often about its session.
  all = indexes(screen.pages.size)
  booked = all.filter(it => screen.session_of(it) is not none)
  job = one_of(edit rng, if booked.is_empty() or rng.chance(0.4) { all } else { booked })
  near = screen.model.next + one_of(edit rng, [-1, 0, 0, 0, 1, 1, 2, 4])
  slot = if rng.chance(0.5) { screen.model.plan()[job] else near } else { near }
  match kind {
    :list | :update => {
      (was, other) = (screen.model.jobs[job].scores, draw_scores(edit rng, screen))
      scores = one_of(edit rng, [
        was,
        other,
        Scores { ..was, room: other.room },
        Scores { ..was, noise: other.noise },
        Scores { ..was, tolerance: other.tolerance },
        Scores { ..was, is_attended: other.is_attended },
        Scores { ..was, day: other.day },
      ])

      :update(job, one_of(edit rng, [Text("Job"), "Task"]), scores)
    }
    :repeat => {
      original = one_of(edit rng, all)
      (was, other) = (screen.model.jobs[original].scores, draw_scores(edit rng, screen))
      :repeat(original, one_of(edit rng, [was, other]))
    }
    :annotate => :annotate(one_of(edit rng, all), "Mic at {rng.between(1, 99)} m")
    :withdraw => :withdraw(one_of(edit rng, all))
    :take_out => :take_out(job)
    :report => :report(job, rng.chance(0.6))
    :confirm => :confirm(if rng.chance(0.7) { near } else { slot })
    :reopen => :reopen(slot)
    :set_loss => :set_loss(
      rng.between(1, 3),
      rng.between(1, 3),
      one_of(edit rng, [none, some(0), 20, 40, 60, 100]),
    )
    :set_retired => :set_retired(rng.between(1, 3), rng.chance(0.5))
    :close => {
      // A manager may give the reason that an ordinary weekend shows.
      reason = one_of(edit rng, [Text("Drill"), "Drill", "Weekend"])
      :close(slot, reason, if rng.chance(0.5) { draw_last_day(edit rng, slot) } else { none })
    }
    :open => :open(slot)
    :open_through => {
      first = one_of(edit rng, screen.model.closed.keys().filter(it => it >= near - 1) + [slot])
      reason = screen.model.closed.get(first) else Text("Weekend")
      :open_through(first, reason, draw_last_day(edit rng, first))
    }
    :set_hours =>
      :set_hours(Timetable { offset: one_of(edit rng, [0, 0, -11, 14]), is_late: rng.chance(0.5) })
    :go_away => {
      first = slot - rng.between(0, 1)
      :go_away(
        screen.pages[job].owner,
        first,
        first + one_of(edit rng, [-1, 0, 0, 1, 2, 3, 6, 740]),
      )
    }
    :cancel => :cancel(max(0, screen.entered.size - rng.between(1, 3)))
  }
}

fn draw_last_day(edit rng: Rng, first: Int) -> Int {
  first / 2 + one_of(edit rng, [-1, 0, 0, 1, 2, 7, 370])
}

// Scores go in steps of 20, so that a noise is often exactly at a tolerance. There's no room 4.
fn draw_scores(edit rng: Rng, screen: Ledger) -> Scores {
  days = one_of(edit rng, [-1, 0, 1, 2, 367])
  Scores {
    room: if rng.chance(0.05) { 4 } else { rng.between(1, 3) },
    noise: 20 * rng.between(0, 5),
    tolerance: 20 * rng.between(0, 5),
    is_attended: rng.chance(0.6),
    day: if rng.chance(0.25) { screen.today() + days } else { none },
  }
}

fn job_in(call: Call) -> Int? {
  match call {
    :update(job, _, _) | :withdraw(job) | :take_out(job) | :report(job, _) => job
    :repeat(job, _) | :annotate(job, _) => job
    else => none
  }
}

fn draw_caller(edit rng: Rng, call: Call, screen: Ledger) -> Person {
  if call is :list(_) | :repeat(_, _) or rng.chance(0.3) { return one_of(edit rng, Person.all) }
  if call is :go_away(person, _, _) { return person }
  if job_in(call) is some(job) { screen.pages[job].owner } else { :mia }
}

// A decision carries what was on `screen`, which may be out of date. A form's never is.
// `ids` has each person's, and `absence_ids` has one for each absence that was ever saved.
fn send(
  client: TestClient,
  call: Call,
  ledger: Ledger,
  screen: Ledger,
  ids: [Text],
  absence_ids: [Text],
) -> Reply {
  match call {
    :list(scores) => client.post_call(Server.jobs.add(details_with("Job", scores)))
    :repeat(job, scores) =>
      client.post_call(Server.copying.add(JobId(job + 1), details_with("Job", scores)))
    :annotate(job, text) =>
      client.post_call(Server.notes.save(JobId(job + 1), Edit.of(ledger.pages[job].notes, text)))
    :update(job, title, scores) => {
      change = Edit.of(saved_details(ledger, job), details_with(title, scores))
      client.post_call(Server.jobs.update(JobId(job + 1), change))
    }
    :withdraw(job) => client.post_call(Server.jobs.withdraw(seen_standing(screen, job)))
    :take_out(job) => client.post_call(Server.jobs.take_out(seen_standing(screen, job)))
    :report(job, is_finished) => {
      outcome: state.Outcome = if is_finished { :finished } else { :another_try }
      client.post_call(Server.jobs.report(seen_standing(screen, job), outcome, ""))
    }
    :confirm(slot) => client.post_call(
      Server.confirming.confirm(seen_lineup(screen, slot, screen.proposed_for(slot), ids))
    )
    :reopen(slot) => client.post_call(
      Server.confirming.reopen(seen_lineup(screen, slot, screen.confirmed_in(slot), ids))
    )
    :set_loss(from, to, loss) => {
      change = Edit.of(points(ledger.model.walls.get((from, to))), points(loss))
      client.post_call(Server.rooms.set_loss(RoomId(from), RoomId(to), change))
    }
    :set_retired(room, is_retired) =>
      client.post_call(Server.rooms.set_retired(RoomId(room), is_retired))
    :close(slot, reason, last_day) => client.post_call(
      Server.opening.close(slot, reason, last_day.map(it => Date.from_day_number(it)))
    )
    :open_through(slot, reason, last_day) => client.post_call(
      Server.opening.open_through(slot, Seen.of(reason), Date.from_day_number(last_day))
    )
    :open(slot) => client.post_call(Server.opening.open(slot))
    :set_hours(timetable) => {
      change = Edit.of(hours_of(ledger.timetable), hours_of(timetable))
      client.post_call(Server.opening.set_hours(change))
    }
    :go_away(person, first, last) => {
      named = Seen.of(screen.booked_for(person, first, last).map(job => JobId(job + 1)))
      leave = Leave { period: period(ids[Int(person)], first, last), reason: "Trip" }
      client.post_call(Server.away.enter(named, leave))
    }
    :cancel(absence) => client.post_call(Server.away.cancel(absence_ids[absence]))
  }
}

fn points(loss: Int?) -> Points? { Points.of(try loss) }

fn details_with(title: Text, scores: Scores) -> Details {
  Scores { room, noise, tolerance, is_attended, day } = scores
  Details {
    title,
    room: RoomId(room),
    noise,
    tolerance,
    is_attended,
    not_before: day.map(it => Date.from_day_number(it)),
  }
}

fn saved_details(ledger: Ledger, job: Int) -> Details {
  details_with(ledger.pages[job].title, ledger.model.jobs[job].scores)
}

fn seen_standing(screen: Ledger, job: Int) -> Seen<Standing> {
  confirmed_for = if screen.session_of(job) is some(slot) { slots.Slot.of(slot) } else { none }
  Seen.of(Standing { id: JobId(job + 1), title: screen.pages[job].title, confirmed_for })
}

fn seen_lineup(screen: Ledger, slot: Int, jobs: [Int], ids: [Text]) -> Seen<Lineup> {
  places = jobs.map(job => {
    Scores { room, noise, tolerance, is_attended, .. } = screen.model.jobs[job].scores
    sound = Sound { room: RoomId(room), noise, tolerance, is_attended }
    Place { job: JobId(job + 1), owner_id: ids[Int(screen.pages[job].owner)], sound, slot }
  })

  Seen.of(Lineup { slot, places })
}

// Neither of these zones has summer time.
fn hours_of(timetable: Timetable) -> Hours {
  zone: Text = match timetable.offset {
    -11 => "Pacific/Pago_Pago"
    14 => "Pacific/Kiritimati"
    else => "UTC"
  }

  delay = if timetable.is_late { 2 } else { 0 }
  Hours { zone, morning: o_clock(9 + delay), afternoon: o_clock(13 + delay), closing: o_clock(17) }
}

fn o_clock(hour: Int) -> TimeOfDay { TimeOfDay { hour, minute: 0, second: 0, ms: 0 } }

fn compare_queue(client: TestClient, ledger: Ledger) {
  expected = indexes(ledger.pages.size)
    .filter_map(job => ledger.model.reasons(job, limit: 1).map(it => (job + 1, it)))
  expect client.send(Server.waits.queue()).map(row => (Int(row.card.id), reasons_in(row.wait)))
    == expected
}

fn compare_absences(client: TestClient, who: Person, ledger: Ledger) {
  rows = client.send(Server.away.list())
  shown = rows.map(row => Trip { person: row.person, first: row.span.first, last: row.span.last })
  expect shown == ledger.model.trips
    .filter(trip => not ledger.is_over(trip.last))
    .sorted_by(trip => (trip.first, trip.last))
  for row in rows {
    is_trusted = who is :mia or who.shown == row.person
    expect row.reason == if is_trusted { some(Text("Trip")) } else { none }
    expect row.may_cancel == (is_trusted and row.span.last >= ledger.model.next)
  }
}

fn compare_session(client: TestClient, ledger: Ledger, slot: Int) {
  file = client.send(Server.session_file.get(date_of(slot), half_of(slot)))
  expect sitting_in(file) == ledger.model.sitting(slot)
  expect (file.session.opening is :open) == ledger.model.is_open(slot)
  expect file.reason_closed == ledger.model.closed.get(slot)
  expect (file.session.phase is :ahead) == (slot >= ledger.model.next)
  expect file.session.attempts.map(attempt => Int(attempt.card.id) - 1)
    == ledger.reports.filter(report => report.0 == slot).map(report => report.1).sorted()

  // The harm, whatever the model says: a session never shows two jobs in one room.
  used = file.session.cards.map(card => copy card.room)
    + file.session.attempts.map(it => copy it.card.room)
  expect Set.of(used).size == used.size

  // Nor does it need one person in two, or someone who's away.
  needed = file.session.cards.filter(card => card.is_attended).map(card => copy card.researcher)
  expect Set.of(needed).size == needed.size
  expect file.session.cards.all(card => not file.session.away.has(card.researcher))
}

fn compare_job(client: TestClient, who: Person, ledger: Ledger, job: Int) {
  file = file_of(client, JobId(job + 1))
  stage: Stage = match ledger.model.jobs[job].fate {
    :waiting => :waiting
    :confirmed(slot) => if slot < ledger.model.next { :due } else { :confirmed }
    :finished => :finished
    :withdrawn => :withdrawn
  }

  expect (file.card.stage, file.card.researcher) == (stage, Text(ledger.pages[job].owner.shown))
  expect file.card.slot.map(slot => Int(slot)) == ledger.model.plan()[job]
  expect file.details == saved_details(ledger, job)
  expect file.wait.map(reasons_in) == ledger.model.reasons(job)
  expect file.history.reversed().map(entry => "{entry.by} {entry.what.cut(' ').0}")
    == ledger.pages[job].story
  expect notes_of(client, JobId(job + 1)) == ledger.notes_for(who, job)

  form = client.send(Server.copying.start(JobId(job + 1)))
  Details { title, noise, tolerance, is_attended, .. } = saved_details(ledger, job)
  expect (form.title, form.noise, form.tolerance, form.is_attended)
    == (title, noise, tolerance, is_attended)
  expect (form.room.map(it => Int(it)), form.not_before.map(it => Int(it.day_number())))
    == ledger.offered(job)
  expect form.gets_notes == (ledger.notes_for(who, job) is not none)

  // The page offers just what would be allowed.
  offers: [(JobAction, Call)] = [
    (:update, :update(job, "Job", ledger.model.jobs[job].scores)),
    (:withdraw, :withdraw(job)),
    (:take_out, :take_out(job)),
    (:report, :report(job, true)),
  ]

  for (action, call) in offers {
    expect file.allowed.has(action) == ledger.allows(who, call, ledger)
  }
}
