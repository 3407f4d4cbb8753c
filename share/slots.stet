// Half-days. The planner counts them, and people know them by a date and a half.
import time { Date }

// Half-days since the start of 1970, up to the end of the year 9999.
pub type Slot = Int where 0 <= it <= 5_865_793

pub type Half = morning | afternoon

// Every session from the first through the last, whether or not it's open.
pub data Span { key first: Slot, last: Slot } where first <= last

pub fn Span.covers(self, slot: Int) -> Bool { @first <= slot <= @last }

pub fn slot_at(date: Date, half: Half) -> Slot? { Slot.of(date.day_number() * 2 + Int(half)) }
pub fn date_of(slot: Slot) -> Date { Date.from_day_number(slot / 2) }

pub fn half_of(slot: Slot) -> Half {
  if slot % 2 == 0 { :morning } else { :afternoon }
}

// These are the lab's own dates, so they read the same on the server and in every browser.
const weekdays: [Str] = ["Mon", "Tue", "Wed", "Thu", "Fri", "Sat", "Sun"]

// This is private, so that no date is named without saying what day it is in the lab.
fn day_and_month(date: Date) -> Text {
  "{weekdays[date.weekday() - 1]} {date.day} {time.month_names[date.month - 1][..3]}"
}

// As in "Tue 2 Mar", or "Thu 2 Mar 2028" if that isn't this year. `today` is by the lab's clock.
pub fn day_name(date: Date, today: Date) -> Text {
  if date.year == today.year { day_and_month(date) } else { "{day_and_month(date)} {date.year}" }
}

// As in "Mon 1 Mar to Sun 7 Mar 2027".
pub fn week_name(first: Date, last: Date) -> Text {
  "{day_and_month(first)} to {day_and_month(last)} {last.year}"
}

// As in "Tue 2 Mar, morning".
pub fn slot_name(slot: Slot, today: Date) -> Text {
  "{day_name(date_of(slot), today)}, {half_of(slot).name}"
}

// As in "from Mon 1 Mar, afternoon through Wed 3 Mar, morning".
pub fn span_name(span: Span, today: Date) -> Text {
  (first, last) = (slot_name(span.first, today), slot_name(span.last, today))
  if span.first == span.last { "on {first}" } else { "from {first} through {last}" }
}
