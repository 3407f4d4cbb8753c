import test_tabs { css }
import server/scenarios { move_clock }
import ./lab {
  anechoic, booth, confirm_session, first_session, joined, list_job, monday_afternoon, open_lab,
  report_on, reverb,
}
import ./main { play }

test "a session shows the loudest thing that each job hears, and who was kept out"
    with scenarios, test_tabs {
  play(() => {
    (_, ann) = (open_lab(), joined("Ann"))
    _ = list_job(ann, "Horn", reverb, 70, 100)
    _ = list_job(ann, "Fan", anechoic, 10, 42)
    _ = list_job(ann, "Mic", booth, 0, 5)
    _ = list_job(ann, "Drill", booth, 60, 75)
    _ = list_job(ann, "Bell", reverb, 0, 100)
    tab = ann.open_tab("/sessions/2027-03-01/afternoon")

    // Horn is louder than Drill, but Fan has a thicker wall on that side.
    expect tab.texts(css(".inside .reason")) == [
      "Hears 60 from #4 Drill, with 40 to spare.",
      "Hears 40 from #4 Drill, with 2 to spare.",
      "Hears 70 from #1 Horn, with 5 to spare.",
    ]

    expect tab.attribute(css(".inside li:nth-child(2) .band"), "style")?.contains("42%") == true
    expect tab.attribute(css(".inside li:nth-child(2) .heard"), "style")?.contains("40%") == true
    expect tab.texts(css(".outside .job-heading a")) == ["#3 Mic", "#5 Bell"]
    expect tab.texts(css(".outside .reason")) == [
      "Needs quiet #1 Horn would send all 70 (no loss entered) to this job, which tolerates only 5.",
      "Same room #1 Horn is using Reverb.",
    ]

    expect tab.count(css("main button")) == 0
    tab.visit("/sessions/2027-03-02/morning")
    expect tab.texts(css(".reason")) == List.filled(2, Text("Hears nothing from the other rooms."))
    tab.visit("/sessions/2027-03-02/afternoon")
    expect tab.is_visible("This session has no jobs.")
  })
}

test "a manager confirms a session from its screen, and reopens it" with scenarios, test_tabs {
  play(() => {
    mia = open_lab()
    _ = list_job(mia, "Horn", reverb, 70, 100)
    tab = mia.open_tab("/queue")
    tab.click(first_session)
    tab.click("Confirm {first_session}")
    expect tab.texts(css("main .badge")) == ["Confirmed", "Confirmed"]
    tab.click("Reopen")
    tab.click("Reopen it")
    expect tab.texts(css("main .badge")) == ["Proposed", "Proposed"]
  })
}

test "nobody is kept out of a session that's closed or past, and a long list is cut short"
    with scenarios, test_tabs {
  play(() => {
    mia = open_lab()
    for _ in 0..24 { _ = list_job(mia, "Horn", reverb, 70, 100) }
    tab = mia.open_tab("/sessions/2027-03-01/afternoon")
    expect tab.count(css(".outside li")) == 20 and tab.is_visible("And 3 more in the queue")
    for date in ["2027-03-01", "2027-03-06"] {
      tab.visit("/sessions/{date}/morning")
      expect tab.is_visible("This session has no jobs.") and tab.count(css(".outside")) == 0
    }
  })
}

test "a session that's under way lists its reports last, and no longer says what each job hears"
    with scenarios, test_tabs {
  play(() => {
    (mia, ann, bo) = (open_lab(), joined("Ann"), joined("Bo"))
    fan = list_job(ann, "Fan", reverb, 70, 60)
    _ = (list_job(bo, "Mic", anechoic, 0, 30), list_job(bo, "Horn", reverb, 0, 100))
    confirm_session(mia, monday_afternoon)
    move_clock(5h)
    report_on(ann, fan, :another_try)

    tab = ann.open_tab("/sessions/2027-03-01/afternoon")
    expect tab.texts(css("hgroup > *")) == [first_session, "Under way"]
    expect tab.texts(css(".inside :is(.job-link, .when)"))
      == ["#2 Mic", "Needs a report", "#1 Fan", "Needed another try"]
    expect not tab.screen().contains("Hears") and not tab.screen().contains("Kept out")
    tab.visit("/queue")
    expect tab.texts(css(".job-heading a, .when"))
      == ["#1 Fan", "Tue 2 Mar, morning", "#3 Horn", "Tue 2 Mar, afternoon"]
  })
}
