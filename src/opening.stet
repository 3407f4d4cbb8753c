// A manager sets the lab's hours, and opens or closes sessions.
import calls { Edit, Seen }
import text_search
import time { Date }
import tzdata
import server/backend { Staff, Tx }
import ../share/slots { Slot, date_of, slot_at, slot_name }
import ./calendar { Hours }
import ./state { State }

pub type ClosureReason = Text
  where not it.is_blank() and it.char_count() <= 60, "Give a reason, in up to 60 characters."

export query hours(_manager: Staff, db: State) -> Hours { db.calendar.hours }

export query zones(_manager: Staff, search: Text) -> List<Text> {
  wanted = search.replace("_", " ")
  var found = tzdata.names().filter(name => text_search.contains(name.replace("_", " "), wanted))

  // A short name is part of many others, which would crowd it out.
  found.sort_by(name => name.size > wanted.size)
  found.truncate(12)
  found
}

export mutation set_hours(
  _manager: Staff,
  edit db: State,
  edit tx: Tx,
  change: Edit<Hours>,
) -> Hours {
  hours = change.over(db.calendar.hours)
  if tzdata.load(hours.zone) is none {
    fail calls.invalid("Choose a time zone from the list.", field: "zone")
  }

  old_clock = db.clock(tx.now)
  db.calendar.hours = hours
  next = db.clock(tx.now).next
  if db.confirmed_places().last_where(it => next <= it.slot < old_clock.next) is some(place) {
    fail calls.invalid(
      "With those hours, {slot_name(place.slot, old_clock.today)} wouldn't have begun yet, and its jobs may be running. Report on them first, or try again after its new start."
    )
  }

  hours
}

export mutation open(_manager: Staff, edit db: State, edit tx: Tx, slot: Slot) {
  check_is_ahead(db, slot, tx.now)
  db.calendar.exceptions[slot] = :open
}

// Opens `first` and each later session, to the end of that day, that a manager closed for the same
// reason. `reason` is only compared with the one that's saved.
export mutation open_through(
  _manager: Staff,
  edit db: State,
  edit tx: Tx,
  first: Slot,
  reason: Seen<Text>,
  through: Date,
) {
  spec was = (old db).calendar
  spec clock = (old db).clock(old tx.now)
  claim succeeds
    == (was.exceptions.get(first) == :closed(reason.value)
      and clock.next <= first
      and first / 2 <= through.day_number() <= clock.today.day_number() + 366)
  claim every slot: Slot {
    is_asked_for = first <= slot and slot / 2 <= through.day_number()
    if succeeds and is_asked_for and was.exceptions.get(slot) == :closed(reason.value) {
      db.calendar.is_open(slot)
    } else {
      db.calendar.exceptions.get(slot) == was.exceptions.get(slot)
    }
  }

  // The harms: a job moves, or the lab is opened on a weekend that nobody chose to open.
  claim identical(db, State { ..old db, calendar: db.calendar }) and db.calendar.hours == was.hours
  claim every slot: Slot {
    if not was.exceptions.has(slot) { db.calendar.is_open(slot) == was.is_open(slot) }
  }

  last = last_session(db, first, through, tx.now)
  saved: Text = db.calendar.reason_closed(first)
    else fail calls.invalid("This session isn't one that a manager has closed.")
  reason.check_unchanged(saved, "This session's reason has changed. Check it, and try again.")
  for slot in first..=last {
    invariant every other: Slot {
      if first <= other < slot and was.exceptions.get(other) == :closed(saved) {
        db.calendar.exceptions.get(other) == :open
      } else {
        db.calendar.exceptions.get(other) == was.exceptions.get(other)
      }
    }

    if db.calendar.reason_closed(slot) == saved { db.calendar.exceptions[slot] = :open }
  }
}

// Closes one session, or with `through`, every open one from it to the end of that day.
export mutation close(
  _manager: Staff,
  edit db: State,
  edit tx: Tx,
  first: Slot,
  reason: ClosureReason,
  through: Date?,
) {
  last = last_session(db, first, through, tx.now)
  for slot in first..=last {
    if db.jobs.count_by(it => it.session, slot) > 0 {
      name = slot_name(slot, db.clock(tx.now).today)
      fail calls.invalid("{name} has confirmed jobs. Reopen it before you close it.")
    }

    if db.calendar.is_open(slot) { db.calendar.exceptions[slot] = :closed(reason) }
  }
}

// Returns the last session of a run, if a manager may close or open all of it now.
fn last_session(db: State, first: Slot, through: Date?, now: Moment) -> Slot {
  too_early = calls.invalid("That's before this session.", field: "through")
  last = if through is some(date) { slot_at(date, :afternoon) else fail too_early } else { first }
  if last < first { fail too_early }
  check_is_ahead(db, first, now)
  check_is_ahead(db, last, now)
  last
}

fn check_is_ahead(db: State, slot: Slot, now: Moment) {
  clock = db.clock(now)
  if slot < clock.next {
    fail calls.invalid("{slot_name(slot, clock.today)} has already begun.")
  }

  clock.check_within_year(date_of(slot))
}
