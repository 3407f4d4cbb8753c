import calls { Seen }
import test_tabs { css }
import server/scenarios { move_clock, wait }
import ./lab {
  anechoic, booth, confirm_session, joined, list_job, monday_afternoon, open_lab, proposed,
  report_on, seen_job, session, slot_on, tuesday_morning,
}
import ./main { play }
import ./confirming
import ./jobs

test "closing the lab moves jobs on and tells them why, and a weekend can be opened"
    with scenarios, test_tabs {
  play(() => {
    (mia, ann) = (open_lab(), joined("Ann"))
    _ = (list_job(ann, "Fan", booth, 0, 0), list_job(ann, "Mic", booth, 0, 0))
    tab = mia.open_tab("/sessions/2027-03-02/morning")
    tab.click("Close this session")
    tab.type("Reason", "Rewiring")
    tab.type("Stay closed through this day, if longer", "2027-03-05")
    tab.click("Close it")
    expect tab.is_visible("Closed: Rewiring")
    expect proposed(ann) == ["Fan: Mon 1 Mar, afternoon", "Mic: Mon 8 Mar, morning"]
    expect ann.open_tab("/jobs/2").texts(css(".reason")) == [
      "The lab is closed from Tue 2 Mar, morning to Fri 5 Mar, afternoon: Rewiring",
      "Same room #1 Fan is using Booth.",
    ]

    tab.visit("/sessions/2027-03-06/afternoon")
    tab.click("Open this session")
    expect proposed(ann)[1] == "Mic: Sat 6 Mar, afternoon"
  })
}

test "a job's wait names each closure by its own reason" with scenarios, test_tabs {
  play(() => {
    mia = open_lab()
    _ = list_job(mia, "Fan", booth, 0, 0)
    first = monday_afternoon
    mia.send(Server.opening.close(first, "Drill", none))
    mia.send(Server.opening.close(first + 1, "Visit", none))
    expect mia.open_tab("/jobs/1").texts(css(".reason")) == [
      "The lab is closed on Mon 1 Mar, afternoon: Drill",
      "The lab is closed on Tue 2 Mar, morning: Visit",
    ]
  })
}

test "a session isn't closed by a researcher, or once it's confirmed or begun" with scenarios {
  play(() => {
    (mia, ann) = (open_lab(), joined("Ann"))
    _ = (list_job(ann, "Fan", booth, 0, 0), list_job(ann, "Mic", booth, 0, 0))
    confirm_session(mia, tuesday_morning)
    first = monday_afternoon
    refusals: [(Slot, Str, Str)] = [
      (first - 1, "", "Mon 1 Mar, morning has already begun."),
      (
        first,
        "2027-03-03",
        "Tue 2 Mar, morning has confirmed jobs. Reopen it before you close it.",
      ),
      (first, "2027-02-28", "That's before this session."),
      (first, "9999-12-31", "Choose a date within the next year."),
    ]

    for (slot, through, message) in refusals {
      closing = Server.opening.close(slot, "Drill", Date.parse(through))
      expect mia.send(closing) fails e and e.message == message
    }

    expect ann.send(Server.opening.close(first, "Nap", none)) fails e and e.kind is :forbidden
    expect proposed(ann) == ["Fan: Mon 1 Mar, afternoon"]
  })
}

test "a session can be closed or opened up to a year ahead, and no further"
    with scenarios, test_tabs {
  play(() => {
    (mia, first) = (open_lab(), slot_on("03-01", :morning, 2028))
    too_far = "Choose a date within the next year."
    expect mia.send(Server.opening.close(first, "Floors", Date.parse("2028-03-02"))) fails e
      and e.message == too_far
    mia.send(Server.opening.close(first, "Floors", Date.parse("2028-03-01")))

    tab = mia.open_tab("/sessions/2028-03-01/afternoon")
    expect tab.texts(css("hgroup > *")) == ["Wed 1 Mar 2028, afternoon", "Closed: Floors"]
    expect tab.texts(css("main button")) == ["Open this session", "Open through…"]
    expect mia.send(Server.opening.open(slot_on("03-04", :morning, 2028))) fails e
      and e.message == too_far
  })
}

test "the plan follows the hours and the time zone that a manager sets" with scenarios, test_tabs {
  play(() => {
    mia = open_lab()
    _ = list_job(mia, "Fan", booth, 0, 0)
    tab = mia.open_tab("/hours")
    tab.type("Mornings begin", "14:00")
    tab.click("Save")
    expect tab.is_visible("Each time has to be later than the one before it.")
    tab.type("Mornings begin", "10:00")
    tab.click("Save")
    expect proposed(mia) == ["Fan: Mon 1 Mar, morning"]

    tab.type("Time zone", "Atlantis")
    tab.click("Save")
    expect tab.is_visible("Choose a time zone from the list.")
    tab.type("Time zone", "tokyo")
    wait(1s)
    tab.click("Asia/Tokyo")
    tab.click("Save")
    expect proposed(mia) == ["Fan: Tue 2 Mar, morning"]
    tab.visit("/")
    expect tab.has_text(css(".hours"), "10:00") and tab.has_text(css(".hours"), "Asia/Tokyo time")
  })
}

test "new hours don't bring back a session that has been reported on" with scenarios {
  (outcome, is_new_zone) = (each(state.Outcome.finished, :another_try), each(false, true))
  play(() => {
    (mia, ann) = (open_lab(), joined("Ann"))
    (fan, bell) = (list_job(ann, "Fan", booth, 0, 0), list_job(ann, "Bell", anechoic, 0, 0))
    confirm_session(mia, monday_afternoon)
    move_clock(4h)
    report_on(ann, fan, outcome)

    // Either of these puts that afternoon's start ahead of the clock again.
    was = mia.send(Server.opening.hours())
    hours = if is_new_zone {
      Hours { ..was, zone: "America/Los_Angeles" }
    } else {
      Hours { ..was, afternoon: time.TimeOfDay { ..was.afternoon, hour: 15 } }
    }

    _ = mia.send(Server.opening.set_hours(Edit.of(was, hours)))
    _ = list_job(ann, "Mic", booth, 0, 0)
    expect proposed(ann).all(line => not line.contains("Mon 1 Mar"))
    expect confirm_session(mia, monday_afternoon) fails e and e.message.contains("has begun")

    // The rest of that session has begun too.
    held = session(mia, monday_afternoon)
    expect mia.send(Server.confirming.reopen(Seen.of(held.confirmed))) fails e
      and e.message.contains("has begun")
    expect ann.send(Server.jobs.take_out(seen_job(ann, bell))) fails e
      and e.message.contains("has begun")
    report_on(ann, bell, :finished)
    expect mia.send(Server.opening.close(held.slot, "Drill", none)) fails e
      and e.message.contains("has already begun")
  })
}

test "new hours that would bring back a running session are refused, until it has begun by them too"
    with scenarios {
  is_new_zone = each(false, true)
  play(() => {
    (mia, ann) = (open_lab(), joined("Ann"))
    fan = list_job(ann, "Fan", booth, 0, 0)
    confirm_session(mia, monday_afternoon)
    move_clock(5h)

    // It's 14:00, and with either of these the afternoon begins an hour from now.
    was = mia.send(Server.opening.hours())
    hours = if is_new_zone {
      Hours { ..was, zone: "America/Noronha" }
    } else {
      Hours { ..was, afternoon: time.TimeOfDay { ..was.afternoon, hour: 15 } }
    }

    saving = Server.opening.set_hours(Edit.of(was, hours))
    expect mia.send(saving) fails e
      and e.message.starts_with("With those hours, Mon 1 Mar, afternoon wouldn't have begun")
    expect ann.send(Server.jobs.take_out(seen_job(ann, fan))) fails e
      and e.message.contains("has begun")

    move_clock(1h)
    expect mia.send(saving) == hours
    report_on(ann, fan, :finished)
  })
}

test "the plan shows the right session as under way after its start is moved past a report"
    with scenarios {
  play(() => {
    mia = open_lab()
    (fan, _) = (list_job(mia, "Fan", booth, 0, 0), list_job(mia, "Bell", anechoic, 0, 0))
    confirm_session(mia, monday_afternoon)
    move_clock(5h)
    report_on(mia, fan, :finished)
    was = mia.send(Server.opening.hours())
    hours = Hours { ..was, afternoon: time.TimeOfDay { ..was.afternoon, hour: 15 } }
    _ = mia.send(Server.opening.set_hours(Edit.of(was, hours)))
    expect session(mia, slot_on("03-01", :morning)).phase is :over
    expect session(mia, monday_afternoon).phase is :under_way
  })
}

test "a zone is offered when its name is typed as the list shows it" with scenarios {
  play(() => {
    expect open_lab().send(Server.opening.zones("New_York")) == ["America/New_York"]
  })
}

test "every zone is offered for its own name, typed with underscores or with spaces"
    with scenarios {
  set_time_limit(2m)
  play(() => {
    mia = open_lab()
    for name in tzdata.names() {
      for typed in Set.of([copy name, name.replace("_", " ")]) {
        expect (typed, mia.send(Server.opening.zones(typed)).has(name)) == (typed, true)
      }
    }
  })
}
