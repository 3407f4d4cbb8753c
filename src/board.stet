// The plan, laid out by session.
import calls
import time { Date }
import unicode
import server/backend { Now, User }
import ../share/noise { Sound }
import ../share/slots { Slot, date_of, slot_at }
import ./account
import ./calendar { Hours, LabTime, Opening }
import ./cards { Card, card }
import ./confirming { Lineup, lineup }
import ./schedule { Schedule }
import ./state { Outcome, State }

pub type Phase = ahead | under_way | over

// A job that has been reported on, with the room and the scores that it had in that session.
pub data Attempt { card: Card, outcome: Outcome }

// `cards` has the confirmed jobs, and then the proposed ones. A report moves one to `attempts`.
// `away` has people's names, if the session is open.
pub data Session {
  key slot: Slot,
  phase: Phase,
  opening: Opening,
  away: List<Text>,
  cards: List<Card>,
  attempts: List<Attempt>,
  confirmed: Lineup,
  proposed: Lineup,
}

pub data Day { key date: Date, morning: Session, afternoon: Session }
pub data Week { today: Date, hours: Hours, days: List<Day> }

// The date by the lab's clock, which a page needs in order to name a session.
export query today(_user: User, db: State, now: Now) -> Date { db.clock(now).today }

// Seven days, which begin today unless `from` says otherwise.
export query week(user: User, db: State, now: Now, from: Date?) -> Week {
  schedule = Schedule(db, now)
  first = from else schedule.clock.today
  start = slot_at(first, :morning) else fail off_the_calendar()
  if first.plus_days(6) is none { fail off_the_calendar() }
  days = List.filled_by(7, offset => {
    morning = start + 2 * offset
    Day {
      date: date_of(morning),
      morning: session_at(db, user, schedule, morning),
      afternoon: session_at(db, user, schedule, morning + 1),
    }
  })

  Week { today: schedule.clock.today, hours: db.calendar.hours, days }
}

pub fn off_the_calendar() -> calls.CallError {
  calls.not_found("The calendar doesn't reach that date.")
}

pub fn session_at(db: State, user: User, schedule: Schedule, slot: Slot) -> Session {
  Session {
    slot,
    phase: phase_of(slot, schedule.clock),
    opening: db.calendar.opening(slot),
    away: if db.calendar.is_open(slot) { away_in(db, slot) } else { [] },
    cards: lineup(schedule.places, slot).places.map(place => card(db, user, schedule, place.job)),
    attempts: attempts_in(db, user, schedule, slot),
    confirmed: lineup(schedule.confirmed(), slot),
    proposed: lineup(schedule.proposed(), slot),
  }
}

fn away_in(db: State, slot: Slot) -> List<Text> {
  db.absences
    .all_by(it => it.last)
    .from(slot)
    .values()
    .filter(absence => absence.span.covers(slot))
    .map(absence => account.name_of(db, absence.person_id))
    .sorted_by(name => unicode.lower(name))
}

fn attempts_in(db: State, user: User, schedule: Schedule, slot: Slot) -> List<Attempt> {
  db.history.all_with_key(it => it.session, slot).map(row => {
    :reported(report) = row.value().what else panic("the index has only reports")
    Sound { room, noise, tolerance, is_attended } = report.sound
    latest = card(db, user, schedule, row.key().0)
    Attempt {
      card: Card { ..latest, room: db.room_name(room), noise, tolerance, is_attended },
      outcome: report.outcome,
    }
  })
}

fn phase_of(slot: Slot, clock: LabTime) -> Phase {
  if slot >= clock.next { :ahead } else if clock.current == slot { :under_way } else { :over }
}
