// A session's name has its year, unless that's the present one by the lab's clock.
import calls { Edit, Seen }
import test_tabs { BrowserTab, css }
import server/scenarios { TestClient, becomes_true, day, move_clock, wait }
import ../share/slots { date_of }
import ./away { Leave }
import ./calendar { Hours }
import ./confirming
import ./jobs { Details }
import ./lab {
  anechoic, booth, confirm_session, details, file_of, first_session, go_away, id_of, joined,
  list_job, monday_afternoon, open_lab, own_period, report_on, reverb, seen_job, session,
  sign_in_by_form, signed_in, slot_on,
}
import ./main { play }
import ./opening
import ./people
import ./planner { JobId }
import ./rooms
import ./state { Outcome }

test "next year's sessions have their year, and so do this year's once it's over"
    with scenarios, test_tabs {
  set_time_limit(2m)
  play(() => {
    (mia, ann, bo) = (open_lab(), joined("Ann"), joined("Bo"))
    _ = list_job(ann, "Fan", reverb, 0, 100)
    _ = go_away(ann, own_period(ann, monday_afternoon, slot_on("03-01", :afternoon, 2028)))
    tab = ann.open_tab("/queue")
    expect tab.texts(css(".when")) == ["Thu 2 Mar 2028, morning"]
    expect tab.texts(css(".reason"))
      == ["Ann is away from Mon 1 Mar, afternoon through Wed 1 Mar 2028, afternoon."]
    tab.visit("/away")
    expect tab.texts(css("tbody td"))[1..3] == [first_session, "Wed 1 Mar 2028, afternoon"]
    tab.close()

    _ = list_job(bo, "Drill", booth, 0, 100)
    confirm_session(mia, monday_afternoon)
    move_clock(day * 308)  // to Mon 3 Jan 2028
    wait(2s)               // since pages share the date, which may be a second old
    later = signed_in("bo").open_tab("/jobs/2")
    expect later.texts(css(".stats .session-link")) == ["Mon 1 Mar 2027, afternoon"]
    expect later.texts(css(".history p"))[0] == "Confirmed for Mon 1 Mar 2027, afternoon"
    later.visit("/queue")
    expect later.texts(css(".when")) == ["Thu 2 Mar, morning"]
  })
}

// ## Every screen and refusal

const monday = slot_on("01-03", :morning, 2028)

// Returns the manager of a lab in Kiritimati, where it's 23:00 on 31 Dec 2027, and 09:00 in UTC.
// Fan and Horn are confirmed for Monday morning. Mic waits for them, a closure and an absence.
fn new_years_eve() -> TestClient {
  move_clock(day * 305)
  mia = open_lab()
  hours = mia.send(Server.opening.hours())
  _ = mia.send(Server.opening.set_hours(Edit.of(hours, Hours {
    ..hours,
    zone: "Pacific/Kiritimati",
  })))

  for (title, room) in [("Fan", reverb), ("Horn", anechoic), ("Mic", reverb)] {
    job = Details { ..details(title, room, 50, 10), not_before: date_of(monday) }
    _ = mia.send(Server.jobs.add(job))
  }

  confirm_session(mia, monday)
  mia.send(Server.opening.close(monday + 1, "Rewiring", date_of(monday + 2)))
  _ = go_away(mia, own_period(mia, monday + 4, monday + 5))
  mia
}

// The text has to name a day in January, and each that it names has to have just this year.
fn expect_year(text: Str, year: Int?) {
  words = text.replace(",", " ").replace(".", " ").words().list()
  named = List.filled_by(words.size, i => i).filter(i => words[i].starts_with("Jan"))
  years = named.map(i => words.get(i + 1)?.to_int())
  expect (text, Set.of(years)) == (text, Set.of([year]))
}

// The heading of a week always ends with its year.
fn expect_on_screen(tab: BrowserTab, year: Int?) {
  expect_year("{tab.title()} {tab.screen().replace("Mon 3 Jan to Sun 9 Jan 2028", "")}", year)
}

test "every screen and dialog gives the year until it begins in the lab" with scenarios, test_tabs {
  set_time_limit(2m)
  year = each(some(2028), none)
  play(() => {
    mia = new_years_eve()
    if year is none { move_clock(1h) }
    tab = mia.open_tab("/")
    screens: [(Str, Str?)] = [
      ("/queue", none),
      ("/jobs", none),
      ("/jobs/1", none),
      ("/jobs/1/edit", none),
      ("/jobs/3", none),
      ("/jobs/3/edit", none),
      ("/jobs/3/copy", none),
      ("/away", "Cancel"),
      ("/sessions/2028-01-03/morning", "Reopen"),
      ("/sessions/2028-01-03/afternoon", "Open through…"),
      ("/sessions/2028-01-07/morning", "Close this session"),
      ("/?from=2028-01-03", "Confirm 1 job"),
    ]

    for (address, button) in screens {
      tab.visit(address)
      expect_on_screen(tab, year)
      label = button else continue
      tab.click(css("button", text: label))
      expect_on_screen(tab, year)
    }

    tab.visit("/away")
    tab.click("Enter time away")
    for field in ["First day", "Last day"] { tab.type(field, "2028-01-03") }
    expect_year(tab.texts(css(".displaced li")).join(" "), year)
  })
}

test "a screen that's left open follows the lab into the new year" with scenarios, test_tabs {
  play(() => {
    tab = new_years_eve().open_tab("/jobs/1")
    expect tab.is_visible("Mon 3 Jan 2028, morning")
    move_clock(1h)
    expect becomes_true(10s, () => tab.is_visible("Mon 3 Jan, morning"))
    expect_on_screen(tab, none)
  })
}

// `lab_dates` would add the year if it ever had to do without the lab's date.
test "this year's sessions get no year while the server is away, or after signing in again"
    with scenarios, test_tabs {
  play(() => {
    (mia, ann) = (open_lab(), joined("Ann"))
    _ = list_job(ann, "Fan", booth, 0, 0)
    tab = ann.open_tab("/jobs?show=everyone")
    tab.set_network(:offline)
    wait(1m)
    tab.click("My open jobs")
    expect tab.texts(css(".when")) == [first_session]
    tab.set_network(:ok)
    wait(1m)

    for is_disabled in [true, false] {
      mia.send(Server.people.set_disabled(id_of(mia, "Ann"), is_disabled))
    }

    expect becomes_true(10s, () => tab.is_visible("Your session has ended."))
    sign_in_by_form(tab, "ann", "a-password")
    expect tab.texts(css(".when")) == [first_session]
  })
}

test "every refusal gives the year of a session that's ahead, until that year begins in the lab"
    with scenarios {
  year = each(some(2028), none)
  play(() => {
    mia = new_years_eve()
    if year is none { move_clock(1h) }
    fan = file_of(mia, JobId(1)).details
    overlapping = Leave { period: own_period(mia, monday + 4, monday + 4), reason: "" }
    for reply in [
      mia.post_call(Server.jobs.update(JobId(1), Edit.of(fan, Details { ..fan, noise: 0 }))),
      mia.post_call(Server.rooms.set_loss(anechoic, reverb, Edit.of(40, 0))),
      mia.post_call(Server.opening.close(monday, "Drill", none)),
      mia.post_call(Server.confirming.confirm(Seen.of(session(mia, monday).proposed))),
      mia.post_call(Server.away.enter(Seen.of(List<JobId>()), overlapping)),
    ] {
      expect_year(reply.body, year)
    }
  })
}

test "the history and every refusal give the year of a session that has begun, once it's last year"
    with scenarios {
  year = each(none, some(2028))
  play(() => {
    before = new_years_eve()
    before.send(Server.jobs.take_out(seen_job(before, JobId(1))))
    confirm_session(before, monday)
    move_clock(day * 366)  // to 23:00 on 31 Dec 2028
    if year is not none { move_clock(1h) }

    mia = signed_in("mia")
    (held, late) = (session(mia, monday), own_period(mia, monday, monday))
    for reply in [
      mia.post_call(Server.opening.open(monday)),
      mia.post_call(Server.confirming.confirm(Seen.of(held.proposed))),
      mia.post_call(Server.confirming.reopen(Seen.of(held.confirmed))),
      mia.post_call(Server.away.enter(Seen.of(List<JobId>()), Leave { period: late, reason: "" })),
    ] {
      expect_year(reply.body, year)
    }

    for (id, outcome) in [(JobId(1), Outcome.finished), (JobId(2), Outcome.another_try)] {
      report_on(mia, id, outcome)
      story = file_of(mia, id).history
      for entry in story[..story.size - 1] { expect_year(entry.what, year) }
    }
  })
}

test "hours that would bring back last year's session name it by the clock that the lab keeps"
    with scenarios {
  play(() => {
    move_clock(day * 305)
    mia = open_lab()
    _ = list_job(mia, "Fan", booth, 0, 0)
    confirm_session(mia, slot_on("12-31", :afternoon))
    move_clock(13h)
    utc = mia.send(Server.opening.hours())
    east = Hours { ..utc, zone: "Asia/Tokyo" }
    _ = mia.send(Server.opening.set_hours(Edit.of(utc, east)))
    west = Hours { ..utc, zone: "Pacific/Pago_Pago" }
    expect mia.send(Server.opening.set_hours(Edit.of(east, west))) fails e
      and e.message.starts_with("With those hours, Fri 31 Dec 2027, afternoon wouldn't")
  })
}
