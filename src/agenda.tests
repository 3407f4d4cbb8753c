import test_tabs { css }
import server/scenarios { becomes_true, move_clock }
import ./lab {
  anechoic, booth, confirm_session, first_session, joined, list_job, monday_afternoon, open_lab,
  tuesday_morning,
}
import ./main { play }

test "each person sees their own open jobs, and the reports that they could make"
    with scenarios, test_tabs {
  play(() => {
    (mia, ann, bo) = (open_lab(), joined("Ann"), joined("Bo"))
    _ = list_job(ann, "Fan", booth, 0, 100)
    _ = list_job(bo, "Mic", anechoic, 0, 100)
    _ = list_job(ann, "Horn", booth, 0, 100)
    _ = list_job(bo, "Drill", booth, 0, 100)
    _ = list_job(ann, "Bell", booth, 0, 100)
    for slot in [monday_afternoon, tuesday_morning] { confirm_session(mia, slot) }
    move_clock(4h)

    (bench, office) = (ann.open_tab("/"), mia.open_tab("/"))
    office.click("How did it go? 2 jobs need a report.")
    expect bench.texts(css(".reports-due .job-link")) == ["#1 Fan"]
    expect office.texts(css(".reports-due .job-link")) == ["#1 Fan", "#2 Mic"]
    expect mia.open_tab("/jobs").is_visible("You have no jobs waiting or confirmed.")

    tab = ann.open_tab("/jobs")
    expect tab.texts(css(".job-heading a")) == ["#1 Fan", "#3 Horn", "#5 Bell"]
    expect tab.texts(css(".when")) == [first_session, "Tue 2 Mar, morning", "Wed 3 Mar, morning"]
    expect tab.texts(css(".detail button")) == ["Finished", "Needs another try"]
    tab.click("Mark Fan finished")
    tab.click("Mark finished")
    expect tab.is_visible("Fan is finished.")
    expect tab.texts(css(".job-heading a")) == ["#3 Horn", "#5 Bell"]
  })
}

test "a manager can finish a report while a colleague's job comes due" with scenarios, test_tabs {
  play(() => {
    (mia, ann) = (open_lab(), joined("Ann"))
    _ = (list_job(mia, "Fan", booth, 0, 0), list_job(ann, "Mic", booth, 0, 0))
    for slot in [monday_afternoon, tuesday_morning] { confirm_session(mia, slot) }
    move_clock(23h)
    tab = mia.open_tab("/")
    tab.click("Mark Fan finished")
    move_clock(1h)
    expect becomes_true(5s, () => tab.has_text(css("summary"), "2 jobs need a report"))
    expect tab.is_visible("Mark finished")
    tab.click("Mark finished")
    expect tab.is_visible("Fan is finished.")
  })
}
