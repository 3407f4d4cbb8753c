// One person has at most 200 jobs that are waiting or confirmed.
import tasks
import test_tabs { css }
import server/scenarios { day, move_clock, stored_rows, wait }
import ./jobs
import ./lab {
  booth, confirm_session, details, expect_no_more, joined, keep_jobs_to_run, list_jobs,
  monday_afternoon, open_lab, proposed, report_on, seen_job, signed_in, too_many_jobs,
  tuesday_morning,
}
import ./main { play }
import ./planner { JobId }

test "nobody lists more than 200 jobs, whatever their role, and others' don't count"
    with scenarios {
  play(() => {
    for person in [open_lab(), joined("Ann"), signed_in("admin")] {
      list_jobs(person, 200)
      expect_no_more(person)
    }
  })
}

test "when two jobs are listed at once for the last place, just one gets it" with scenarios {
  set_time_limit(2m)
  play(() => {
    (_, ann, bo) = (open_lab(), joined("Ann"), joined("Bo"))
    list_jobs(ann, 199)
    simulate(only: [], () => {
      listing = Server.jobs.add(details("Last", booth, 0, 100))
      replies = tasks.map_index(2, _ => ann.post_call(listing))
      expect replies.count(reply => reply.status() == 200) == 1
      expect replies.count(reply => reply.contains(too_many_jobs)) == 1
    })

    expect (stored_rows("jobs").size, stored_rows("history").size) == (200, 200)
    list_jobs(bo, 1)
    ann.send(Server.jobs.withdraw(seen_job(ann, JobId(1))))
    list_jobs(ann, 1)
    expect_no_more(ann)
  })
}

test "a job that needs another try keeps its place, and a finished one frees it" with scenarios {
  play(() => {
    (mia, ann) = (open_lab(), joined("Ann"))
    list_jobs(ann, 200)
    for slot in [monday_afternoon, tuesday_morning] { confirm_session(mia, slot) }
    move_clock(day)
    expect proposed(ann).size == 198
    expect_no_more(ann)

    report_on(ann, JobId(1), :another_try)
    expect_no_more(ann)
    report_on(ann, JobId(2), :finished)
    list_jobs(ann, 1)
    expect_no_more(ann)
  })
}

test "the limit refuses nothing but a new job" with scenarios {
  play(() => {
    (mia, ann) = (open_lab(), joined("Ann"))
    list_jobs(ann, 200)
    keep_jobs_to_run(mia, ann)
    expect proposed(ann).size == 200
    expect_no_more(ann)
  })
}

// ## Through the page

test "the form keeps a job that's one too many, and can send it once there's a place"
    with scenarios, test_tabs {
  play(() => {
    (_, ann) = (open_lab(), joined("Ann"))
    list_jobs(ann, 200)
    tab = ann.open_tab("/new")
    typing = [("Title", "Mic"), ("Room", "Reverb"), ("Noise", "5"), ("Tolerance", "9")]
    for (field, text) in typing { tab.type(field, text) }
    tab.click("Add to the queue")
    expect tab.texts(css(".form-error")) == [too_many_jobs]
    expect typing.map(((field, _)) => tab.value(field)) == ["Mic", "2", "5", "9"]

    // The job takes the last place, so its repeat mustn't be refused as one too many.
    ann.send(Server.jobs.withdraw(seen_job(ann, JobId(1))))
    tab.set_network(:lost_reply(1))
    tab.click("Add to the queue")
    wait(20s)
    expect tab.texts(css("h1")) == ["Mic Proposed"] and proposed(ann).size == 200
  })
}
