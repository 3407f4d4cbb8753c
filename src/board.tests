import calls { Edit }
import test_tabs { css }
import server/scenarios { becomes_true, day, move_clock, wait }
import ./jobs
import ./lab {
  anechoic, booth, confirm_session, details, first_session, joined, list_job, monday_afternoon,
  open_lab, reverb, shown_in, signed_in,
}
import ./main { play }

test "the plan shows each job in its session, and a manager confirms one"
    with scenarios, test_tabs {
  play(() => {
    (mia, ann) = (open_lab(), joined("Ann"))
    _ = list_job(ann, "Horn", reverb, 95, 100)
    _ = list_job(ann, "Mic", anechoic, 0, 10)
    _ = list_job(ann, "Fan", anechoic, 60, 55)
    (office, bench) = (mia.open_tab("/"), ann.open_tab("/"))
    expect bench.is_visible("Mon 1 Mar to Sun 7 Mar 2027")
    expect shown_in(bench, "Mon 1 Mar, morning") == ["Not used"]
    expect shown_in(bench, first_session) == ["Proposed", "#1 Horn", "#3 Fan"]
    expect shown_in(bench, "Tue 2 Mar, morning") == ["Proposed", "#2 Mic"]
    expect shown_in(bench, "Tue 2 Mar, afternoon") == ["Free"]
    expect shown_in(bench, "Sat 6 Mar, morning") == ["Closed: Weekend"]
    expect bench.texts(css(".score b")) == ["95", "100", "60", "55", "0", "10"]
    expect bench.count(css(".noise .bar > [style*=' 95%']")) == 1
    expect bench.count(css(".tolerance .bar > [style*=' 55%']")) == 1
    expect bench.count(css(".session button")) == 0
    expect office.texts(css(".session button")) == ["Confirm 2 jobs", "Confirm 1 job"]

    office.click("Confirm {first_session}")
    expect office.is_visible("Mon 1 Mar, afternoon is confirmed.")
    expect becomes_true(3s, () => shown_in(bench, first_session)[0] == "Confirmed")
    _ = list_job(ann, "Drill", booth, 0, 100)
    expect becomes_true(3s, () => office.is_visible("Confirm 1 more"))
    expect office.texts(css(".session li .badge")) == ["Proposed"]
  })
}

test "an open plan keeps up with the clock, and can show other weeks" with scenarios, test_tabs {
  play(() => {
    (mia, ann) = (open_lab(), joined("Ann"))
    _ = list_job(ann, "Horn", reverb, 95, 100)
    confirm_session(mia, monday_afternoon)
    tab = ann.open_tab("/")
    move_clock(4h)
    expect becomes_true(5s, () => shown_in(tab, first_session) == ["Under way", "#1 Horn"])
    move_clock(day * 7)
    expect becomes_true(5s, () => tab.is_visible("Mon 8 Mar to Sun 14 Mar 2027"))
    wait(1s)
    tab.click("Earlier")
    expect shown_in(tab, first_session) == ["Over", "#1 Horn"] and tab.is_visible("Needs a report")
    tab.visit("/?from={each("1969-12-31", "9999-12-31")}")
    expect tab.is_visible("The calendar doesn't reach that date.")
  })
}

test "Confirm is refused once if a score changed under the manager's eyes"
    with scenarios, test_tabs {
  play(() => {
    (mia, ann) = (open_lab(), joined("Ann"))
    id = list_job(ann, "Fan", reverb, 50, 100)
    tab = mia.open_tab("/")
    tab.hide()
    change = Edit.of(details("Fan", reverb, 50, 100), details("Fan", reverb, 99, 100))
    _ = ann.send(Server.jobs.update(id, change))
    tab.show()
    tab.click("Confirm {first_session}")
    expect tab.has_text(css("body"), "changed") and shown_in(tab, first_session)[0] == "Proposed"
    tab.click("Confirm {first_session}")
    expect shown_in(tab, first_session)[0] == "Confirmed"
  })
}

test "an open form is locked when its job is confirmed, until the job is taken out"
    with scenarios, test_tabs {
  play(() => {
    (mia, ann) = (open_lab(), joined("Ann"))
    _ = list_job(ann, "Fan", reverb, 50, 100)
    tab = ann.open_tab("/jobs/1/edit")
    tab.type("Title", "Big fan")
    confirm_session(mia, monday_afternoon)
    expect becomes_true(3s, () => tab.is_disabled("Noise"))
    expect tab.value("Noise") == "50" and tab.is_disabled("Room") and tab.is_disabled("Tolerance")
    wait(1s)
    tab.click("Save")
    expect tab.texts(css("h1")) == ["Big fan Confirmed"] and not tab.is_visible("Withdraw")

    tab.click("Take Big fan out of its session")
    tab.click("Take it out")
    tab.click("Edit")
    expect not tab.is_disabled("Noise")
  })
}

test "a new lab tells its manager where to begin, and a researcher why they can't"
    with scenarios, test_tabs {
  play(() => {
    tab = signed_in("admin").open_tab("/")
    tab.click("Add the rooms")
    expect tab.is_visible("There are no rooms yet. A manager adds them here.")
    expect joined("Ann")
      .open_tab("/new")
      .is_visible("A manager has to add a room before anyone can list a job.")
  })
}

test "a week can reach either end of the calendar, and no further" {
  (ann, db, now) = (backend.fake_user("ann"), State {}, Moment.epoch())
  expect week(ann, db, now, Date.parse("1970-01-01")).days[0].morning.slot == 0
  expect week(ann, db, now, Date.parse("9999-12-25")).days[6].date == Date.parse("9999-12-31")
  expect week(ann, db, now, Date.parse(each("1969-12-31", "9999-12-26"))) fails _
}
