import ../share/slots { slot_name }

// The names of the next session and the current one, at a time in UTC.
fn sessions_at(moment: Str, zone: Str = "UTC") -> (Text, Text?) {
  calendar = Calendar { hours: Hours { ..usual_hours, zone } }
  clock = calendar.time_at(time.parse(moment) else panic("not a time"))
  (slot_name(clock.next), clock.current.map(slot => slot_name(slot)))
}

test "a session can be planned until the moment that it begins" {
  expect sessions_at("2027-03-01T08:59:59Z") == ("Mon 1 Mar, morning", none)
  expect sessions_at("2027-03-01T09:00:00Z") == ("Mon 1 Mar, afternoon", "Mon 1 Mar, morning")
  expect sessions_at("2027-03-01T13:00:00Z") == ("Tue 2 Mar, morning", "Mon 1 Mar, afternoon")
  expect sessions_at("2027-03-01T17:00:00Z") == ("Tue 2 Mar, morning", none)
  expect sessions_at("2027-12-31T23:59:59Z") == ("Sat 1 Jan, morning", none)
}

test "sessions follow the lab's clock, through a change to summer time" {
  expect sessions_at("2027-03-01T21:00:00Z", "Pacific/Auckland").1 == "Tue 2 Mar, morning"
  expect sessions_at("2027-03-26T07:30:00Z", "Europe/Berlin").0 == "Fri 26 Mar, morning"
  expect sessions_at("2027-03-29T07:30:00Z", "Europe/Berlin").0 == "Mon 29 Mar, afternoon"
}

test "the lab is open on weekdays, unless a manager says otherwise" {
  friday = slot_at(Date { year: 2027, month: 3, day: 5 }, :afternoon) else panic("in range")
  var calendar = Calendar {}
  expect List.filled_by(6, i => calendar.is_open(friday + i))
    == [true, false, false, false, false, true]

  calendar.exceptions[friday] = :closed("Fire drill")
  calendar.exceptions[friday + 1] = :open
  expect List.filled_by(3, i => calendar.is_open(friday + i)) == [false, true, false]
}

test "a night session stays begun through the hour that's repeated when summer time ends" {
  morning = TimeOfDay { hour: 1, minute: 30, second: 0, ms: 0 }
  calendar = Calendar { hours: Hours { ..usual_hours, zone: "Europe/London", morning } }

  // The clocks show 01:30 at 00:30 UTC, and go back from 02:00 to 01:00 half an hour later.
  for (utc, next) in [("00:29", "morning"), ("00:30", "afternoon"), ("01:00", "afternoon")] {
    clock = calendar.time_at(time.parse("2027-10-31T{utc}:00Z") else panic("not a time"))
    expect slot_name(clock.next) == "Sun 31 Oct, {next}"
  }
}
