// People enter and cancel their time away. Everyone may see who's away, but not why.
import calls { Seen }
import fields
import time { Date }
import unicode
import server/backend { Now, Tx, User }
import server/private_rows { Private }
import ../share/slots { Half, Slot, Span, slot_at, slot_name, span_name }
import ./access
import ./account
import ./calendar { LabTime }
import ./moving { are_moved, move_jobs }
import ./planner { JobId }
import ./state { Absence, AbsenceReason, AbsenceReasonText, State }

// Who would be away, and when.
pub data Period {
  person_id: Text,
  first_day: Date,
  first_half: Half,
  last_day: Date,
  last_half: Half,
}

// What someone fills in.
pub data Leave { period: Period, reason: AbsenceReasonText }

// `reason` is none if there isn't one, or it isn't this user's to read.
pub data Row { key id: Text, person: Text, span: Span, reason: Text?, may_cancel: Bool }

pub Row is fields.Fields

pub data Person { key id: Text, name: Text }

// Those whose absences this user may enter: themselves, and then any others by name.
export query people(user: User, db: State) -> List<Person> {
  db.names.all()
    .map(row => Person { id: row.key(), name: row.value() })
    .filter(person => access.may_plan_for(user, person.id))
    .sorted_by(person => (person.id != user.id, unicode.lower(person.name)))
}

// Every absence that isn't over, soonest first.
export query list(user: User, db: State, now: Now) -> List<Row> {
  clock = db.clock(now)
  ids = db.absences.all_by(it => it.last).from(clock.current else clock.next).keys()
  ids.map(id => row_for(db, user, id, clock)).sorted_by(row => row.span.first)
}

fn row_for(db: State, user: User, id: Text, clock: LabTime) -> Row {
  absence = db.absence(id)
  Row {
    id,
    person: account.name_of(db, absence.person_id),
    span: absence.span,
    reason: reason_for(db, user, id),
    may_cancel: access.may_plan_for(user, absence.person_id) and absence.span.last >= clock.next,
  }
}

fn reason_for(db: State, user: User, id: Text) -> Text? {
  stored = try db.reasons.get(id)
  access.read_private(user, stored)?.text
}

pub data DisplacedJob { key id: JobId, title: Text, slot: Slot }

// The confirmed jobs that `enter` would take out. There are none if it would refuse this period, or
// the form doesn't have a whole one yet.
export query displaced(user: User, db: State, now: Now, typed: Period?) -> List<DisplacedJob> {
  period = typed else return []
  span = free_span(db, user, period, now) catch _ { return [] }
  confirmed_in(db, period.person_id, span).map(id => {
    slot = db.place_of(id)?.slot else panic("it's confirmed")
    DisplacedJob { id, title: db.job(id).title, slot }
  })
}

// Saves an absence, and takes out the confirmed jobs that it covers. `named` is only compared with
// them.
export mutation enter(
  user: User,
  edit db: State,
  edit tx: Tx,
  named: Seen<List<JobId>>,
  leave: Leave,
) -> Text {
  // It saves the absence that was typed, and touches no other.
  spec typed = leave.period
  spec first = 2 * typed.first_day.day_number() + Int(typed.first_half)
  spec last = 2 * typed.last_day.day_number() + Int(typed.last_half)
  claim if succeeds {
    db.absences.differs_only_at((old db).absences, result)
      and (old db).absences.row(result) is none
      and db.absences.row(result) is some(saved)
      and saved.person_id == typed.person_id
      and saved.span.first == first
      and saved.span.last == last
  }

  // It takes out the jobs that the form named, which are just that person's in those sessions.
  claim if succeeds {
    are_moved(named.value, :waiting, tx, old db, db) and every id: JobId {
      named.value.has(id)
        == ((old db).place_of(id) is some(place)
          and place.owner_id == typed.person_id
          and first <= place.slot <= last)
    }
  }

  person_id = leave.period.person_id
  span = free_span(db, user, leave.period, tx.now)
  ids = confirmed_in(db, person_id, span)
  named.check_unchanged(
    ids,
    "The confirmed jobs in those sessions have changed. Check them, and save again.",
  )

  move_jobs(edit db, tx, ids, :waiting)
  id = tx.new_id()
  db.absences.insert(id, Absence { person_id, span })
  if not leave.reason.is_blank() {
    db.reasons.insert(id, Private(person_id, AbsenceReason { text: leave.reason }))
  }

  id
}

// An absence is never edited, so its id says all that the user saw.
export mutation cancel(user: User, edit db: State, edit tx: Tx, id: Text) {
  // It moves no job, and touches no other absence.
  claim identical(db, State { ..old db, absences: db.absences, reasons: db.reasons })
  claim db.absences.differs_only_at((old db).absences, id)
  claim if succeeds { db.absences.row(id) is none }

  absence = db.absences.get(id) else fail calls.not_found("That absence has been cancelled.")
  access.check_may_plan_for(user, absence.person_id)
  if absence.span.last < db.clock(tx.now).next {
    fail calls.invalid("That absence's last session has begun, so it can't be cancelled.")
  }

  db.remove_absence(id)
}

// Returns the period's sessions, if this user may enter it now. Otherwise the form shows why not.
fn free_span(db: State, user: User, period: Period, now: Moment) -> Span {
  access.check_may_plan_for(user, period.person_id)
  name = db.names.get(period.person_id)
    else fail calls.invalid("Choose someone in the lab.", field: "period.person_id")
  clock = db.clock(now)
  first = slot_at(period.first_day, period.first_half)
    else fail calls.invalid("That date has already passed.", field: "period.first_day")
  if first < clock.next {
    fail calls.invalid(
      "{slot_name(first, clock.today)} has already begun.",
      field: "period.first_day",
    )
  }

  too_early = calls.invalid("The last session is before the first.", field: "period.last_day")
  last = slot_at(period.last_day, period.last_half) else fail too_early
  if last < first { fail too_early }
  clock.check_within_year(period.last_day, field: "period.last_day")
  if db.time_away(period.person_id).first_where(it => it.first <= last and first <= it.last)
      is some(other) {
    fail calls.invalid("{name} is already away {span_name(other, clock.today)}.")
  }

  Span { first, last }
}

// Oldest first.
fn confirmed_in(db: State, person_id: Text, span: Span) -> List<JobId> {
  claim result.all_distinct(id => id)
  claim every id: JobId {
    result.has(id)
      == (db.place_of(id) is some(place)
        and place.owner_id == person_id
        and span.covers(place.slot))
  }

  var found = List<JobId>()
  to_run = db.jobs.all_with_key(it => it.owner_to_run, person_id).keys()
  prove every id in to_run { db.jobs.row(id)?.owner_id == person_id }
  for id in to_run {
    if db.job(id).status is :confirmed(slot) and span.covers(slot) { found.push(id) }
  }

  found
}
