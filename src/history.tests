// Reports on jobs, and the history that they leave.
import calls { Edit }
import test_tabs { css }
import server/scenarios { day, move_clock }
import ./jobs
import ./lab {
  confirm_session, details, joined, list_job, monday_afternoon, open_lab, proposed, report_on,
  reverb, seen_job, tuesday_morning,
}
import ./main { play }

test "a job is reported on once, by its researcher or a manager, after its session begins"
    with scenarios {
  play(() => {
    (mia, ann, bo) = (open_lab(), joined("Ann"), joined("Bo"))
    id = list_job(ann, "Fan", reverb, 50, 100)
    expect report_on(ann, id, :finished) fails e
      and e.message == "That job is waiting, and isn't in a confirmed session."
    confirm_session(mia, monday_afternoon)
    expect report_on(ann, id, :finished) fails e
      and e.message == "That job's session hasn't begun yet."

    move_clock(day * 10)
    expect report_on(bo, id, :finished) fails e and e.message == "That isn't your job."
    change = Edit.of(details("Fan", reverb, 50, 100), details("Fan", reverb, 5, 100))
    expect ann.send(Server.jobs.update(id, change)) fails e and e.message.contains("locked")
    report_on(mia, id, :finished)
    expect report_on(ann, id, :another_try) fails e
      and e.message == "That job has already been marked finished."
    expect proposed(ann).is_empty()
  })
}

test "another try goes ahead of newer jobs, and an old screen can't report on it" with scenarios {
  play(() => {
    (mia, ann) = (open_lab(), joined("Ann"))
    (id, _) = (list_job(ann, "Fan", reverb, 50, 100), list_job(ann, "Horn", reverb, 50, 100))
    confirm_session(mia, monday_afternoon)
    move_clock(4h)
    first_try = seen_job(ann, id)
    report_on(ann, id, :another_try)
    expect proposed(ann) == ["Fan: Tue 2 Mar, morning", "Horn: Tue 2 Mar, afternoon"]

    confirm_session(mia, tuesday_morning)
    move_clock(day)
    expect ann.send(Server.jobs.report(first_try, :finished, "")) fails e
      and e.message.contains("changed since")
  })
}

test "the history tells a job's story, and the plan keeps the scores that it ran with"
    with scenarios, test_tabs {
  play(() => {
    (mia, ann) = (open_lab(), joined("Ann"))
    _ = list_job(ann, "Fan", reverb, 50, 100)
    confirm_session(mia, monday_afternoon)
    move_clock(4h)
    tab = ann.open_tab("/jobs/1")
    tab.click("Ask for another try at Fan")
    tab.type("A remark for the lab, if any", "A door slammed.")
    tab.click("Return to the queue")
    tab.click("Edit")
    tab.type("Tolerance", "20")
    tab.click("Save")
    confirm_session(mia, tuesday_morning)
    move_clock(21h)
    tab.reload()
    tab.click("Mark Fan finished")
    tab.click("Mark finished")
    expect tab.texts(css(".history p")) == [
      "Finished on Tue 2 Mar, morning",
      "Confirmed for Tue 2 Mar, morning",
      "Changed to Reverb, noise 50, tolerance 20",
      "Needs another try after Mon 1 Mar, afternoon",
      "A door slammed.",
      "Confirmed for Mon 1 Mar, afternoon",
      "Listed for Reverb, noise 50, tolerance 100",
    ]

    authors = tab.texts(css(".history small")).map(line => Text(line.cut(',').0))
    expect authors == ["Ann", "Mia", "Ann", "Ann", "Mia", "Ann"]
    tab.visit("/?from=2027-03-01")
    expect tab.texts(css(".session li .badge")) == ["Needed another try", "Finished"]
    expect tab.texts(css(".tolerance b")) == ["100", "20"]
  })
}
