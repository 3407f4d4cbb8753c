// When the lab is open, and which session its clock has reached.
import calls
import time { Date, TimeOfDay }
import tzdata
import zone { LocalTime, Zone }
import ../share/slots { Slot, date_of, slot_at }

// The times are on the lab's clock. The morning lasts until the afternoon begins.
pub data Hours { zone: Text, morning: TimeOfDay, afternoon: TimeOfDay, closing: TimeOfDay }
  where @morning < @afternoon < @closing, "Each time has to be later than the one before it."

const usual_hours = Hours {
  zone: "UTC",
  morning: on_the_hour(9),
  afternoon: on_the_hour(13),
  closing: on_the_hour(17),
}

fn on_the_hour(hour: time.Hour) -> TimeOfDay { TimeOfDay { hour, minute: 0, second: 0, ms: 0 } }

pub type Opening = open | closed(reason: Text)

// `exceptions` has the sessions that a manager has opened or closed.
pub data Calendar { hours: Hours = usual_hours, exceptions: Map<Slot, Opening> = Map() }

pub fn Calendar.opening(self, slot: Slot) -> Opening {
  @exceptions.get(slot) else if date_of(slot).weekday() <= 5 { :open } else { :closed("Weekend") }
}

// This is none for an ordinary weekend, which no manager closed.
pub fn Calendar.reason_closed(self, slot: Slot) -> Str? {
  :closed(reason) = (try @exceptions.get(slot)) else return none
  reason
}

pub fn Calendar.is_open(self, slot: Slot) -> Bool {
  // The planner's claims see the calendar through this, so only these would notice a mistake in it.
  claim if @exceptions.get(slot) is some(chosen) { result == (chosen is :open) }

  // Day 0 was a Thursday, so days 2 and 3 of each week from then are the weekend.
  claim if not @exceptions.has(slot) { result == (slot / 2 % 7 is not 2 | 3) }

  @opening(slot) is :open
}

// Where the lab's clock stands. `next` is the first session that hasn't begun, whether or not it's
// open, and `current` is the one that's under way.
pub data LabTime { today: Date, next: Slot, current: Slot? }

// Nothing is arranged more than a year ahead, where a mistyped year would go unnoticed.
pub fn LabTime.is_too_far(self, date: Date) -> Bool { time.days_between(@today, date) > 366 }

// The refusal is shown at `field`, or else at the form's end.
pub fn LabTime.check_within_year(self, date: Date, field: Str? = none) {
  if @is_too_far(date) {
    fail calls.invalid("Choose a date within the next year.", field: field)
  }
}

pub fn Calendar.time_at(self, now: Moment) -> LabTime {
  lab_zone = tzdata.load(@hours.zone) else panic("a zone is checked before it's saved")
  @hours.lab_time(latest_time_shown(lab_zone, now))
}

// When the clocks go back, this stands still until they catch up, so that no session begins twice.
fn latest_time_shown(lab_zone: Zone, now: Moment) -> LocalTime {
  wall = lab_zone.to_local(now)
  change = lab_zone.previous_change(now + 1ms) else return wall
  before = lab_zone.to_local(change - 1ms)
  if (wall.date, wall.time) < (before.date, before.time) { before } else { wall }
}

fn Hours.lab_time(self, wall: LocalTime) -> LabTime {
  // A session has begun from the moment that the clock on the wall shows its start.
  claim every slot: Slot {
    (day, start) = (slot / 2, if slot % 2 == 0 { @morning } else { @afternoon })
    today = wall.date.day_number()
    (slot < result.next) == (day < today or (day == today and start <= wall.time))
  }

  morning = slot_at(wall.date, :morning) else panic("the clock is set before 1970")
  begun = [@morning, @afternoon].count(start => start <= wall.time)
  LabTime {
    today: wall.date,
    next: morning + begun,
    current: if begun > 0 and wall.time < @closing { morning + begun - 1 } else { none },
  }
}
