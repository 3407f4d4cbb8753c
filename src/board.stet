// The plan, laid out by session.
import calls
import time { Date }
import server/backend { Now, User }
import ../share/slots { Slot, slot_at }
import ./calendar { LabTime, Opening }
import ./cards { Card, card }
import ./confirming { Lineup, lineup }
import ./schedule { Schedule }
import ./state { State }

pub type Phase = ahead | under_way | over

// `cards` has the confirmed jobs, and then the proposed ones.
pub data Session {
  key slot: Slot,
  phase: Phase,
  opening: Opening,
  cards: List<Card>,
  confirmed: Lineup,
  proposed: Lineup,
}

pub data Day { key date: Date, morning: Session, afternoon: Session }
pub data Week { today: Date, days: List<Day> }

// Seven days, which begin today unless `from` says otherwise.
export query week(user: User, db: State, now: Now, from: Date?) -> Week {
  schedule = Schedule(db, now)
  first = from else schedule.clock.today
  days = List.filled_by(7, offset => {
    date = first.plus_days(offset) else fail off_the_calendar()
    morning = slot_at(date, :morning) else fail off_the_calendar()
    Day {
      date,
      morning: session_at(db, user, schedule, morning),
      afternoon: session_at(db, user, schedule, morning + 1),
    }
  })

  Week { today: schedule.clock.today, days }
}

fn off_the_calendar() -> calls.CallError {
  calls.not_found("The calendar doesn't reach that date.")
}

fn session_at(db: State, user: User, schedule: Schedule, slot: Slot) -> Session {
  Session {
    slot,
    phase: phase_of(slot, schedule.clock),
    opening: db.calendar.opening(slot),
    cards: lineup(schedule.places, slot).places.map(place => card(db, user, schedule, place.job)),
    confirmed: lineup(schedule.confirmed(), slot),
    proposed: lineup(schedule.proposed(), slot),
  }
}

fn phase_of(slot: Slot, clock: LabTime) -> Phase {
  if slot >= clock.next { :ahead } else if clock.current == slot { :under_way } else { :over }
}
