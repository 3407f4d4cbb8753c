import ../share/slots { slot_name }

// The names of the next session and the current one, at a time in UTC.
fn sessions_at(moment: Str, zone: Str = "UTC") -> (Text, Text?) {
  calendar = Calendar { hours: Hours { ..usual_hours, zone } }
  clock = calendar.time_at(time.parse(moment) else panic("not a time"))
  (slot_name(clock.next, clock.today), clock.current.map(slot => slot_name(slot, clock.today)))
}

test "a session can be planned until the moment that it begins" {
  expect sessions_at("2027-03-01T08:59:59Z") == ("Mon 1 Mar, morning", none)
  expect sessions_at("2027-03-01T09:00:00Z") == ("Mon 1 Mar, afternoon", "Mon 1 Mar, morning")
  expect sessions_at("2027-03-01T13:00:00Z") == ("Tue 2 Mar, morning", "Mon 1 Mar, afternoon")
  expect sessions_at("2027-03-01T17:00:00Z") == ("Tue 2 Mar, morning", none)
  expect sessions_at("2027-12-31T23:59:59Z") == ("Sat 1 Jan 2028, morning", none)
}

test "sessions follow the lab's clock, through a change to summer time" {
  expect sessions_at("2027-03-01T21:00:00Z", "Pacific/Auckland").1 == "Tue 2 Mar, morning"
  expect sessions_at("2027-03-26T07:30:00Z", "Europe/Berlin").0 == "Fri 26 Mar, morning"
  expect sessions_at("2027-03-29T07:30:00Z", "Europe/Berlin").0 == "Mon 29 Mar, afternoon"
}

test "the lab is open on weekdays, unless a manager says otherwise" {
  friday = slot_at(Date { year: 2027, month: 3, day: 5 }, :afternoon) else panic("in range")
  var calendar = Calendar {}
  expect List.filled_by(6, i => calendar.is_open(friday + i))
    == [true, false, false, false, false, true]

  calendar.exceptions[friday] = :closed("Fire drill")
  calendar.exceptions[friday + 1] = :open
  expect List.filled_by(3, i => calendar.is_open(friday + i)) == [false, true, false]
}

test "a night session stays begun through the hour that's repeated when summer time ends" {
  morning = TimeOfDay { hour: 1, minute: 30, second: 0, ms: 0 }
  calendar = Calendar { hours: Hours { ..usual_hours, zone: "Europe/London", morning } }

  // The clocks show 01:30 at 00:30 UTC, and go back from 02:00 to 01:00 half an hour later.
  for (utc, next) in [("00:29", "morning"), ("00:30", "afternoon"), ("01:00", "afternoon")] {
    clock = calendar.time_at(time.parse("2027-10-31T{utc}:00Z") else panic("not a time"))
    expect slot_name(clock.next, clock.today) == "Sun 31 Oct, {next}"
  }
}

fn quarter_past(hour: time.Hour) -> TimeOfDay { TimeOfDay { ..on_the_hour(hour), minute: 15 } }

test "in every zone, a session has begun from when the wall first shows its start, and not before" {
  set_time_limit(2m)
  new_year = time.parse("2027-01-01T00:00:00Z") else panic("not a time")
  morning = quarter_past(each(23, 0, 1, 2, 3))
  (afternoon, closing) = (TimeOfDay { ..morning, minute: 45 }, TimeOfDay { ..morning, minute: 50 })
  for name in tzdata.names() {
    lab_zone = tzdata.load(name) else panic("it's listed")
    calendar = Calendar { hours: Hours { zone: name, morning, afternoon, closing } }
    first = lab_zone.next_change(new_year) else continue

    // Someone looks at the wall every quarter of an hour, around that year's two changes.
    for change in [first, lab_zone.next_change(first) else first] {
      var shown = 0
      for quarter in -10..=10 {
        now = change + 15m * quarter
        wall = lab_zone.to_local(now)
        begun = [morning, afternoon].count(start => start <= wall.time)
        shown = max(shown, 2 * wall.date.day_number() + begun)
        expect (name, now, Int(calendar.time_at(now).next)) == (name, now, shown)
      }
    }
  }
}
