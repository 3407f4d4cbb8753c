// What happens between people: calls at the same time, lost replies, restarts and strangers.
import calls { Edit, Seen }
import tasks
import test_tabs { css }
import server/scenarios { anonymous, kill, move_clock, power_loss, start, wait }
import ./board
import ./confirming
import ./jobs
import ./lab {
  anechoic, confirm_session, details, file_of, joined, list_job, monday_afternoon, open_lab,
  proposed, reverb, seen_job, session, signed_in,
}
import ./main { play }
import ./rooms

test "when a score is changed as its session is confirmed, just one of the two happens"
    with scenarios {
  simulate(only: [], () => play(() => {
    (mia, ann) = (open_lab(), joined("Ann"))
    id = list_job(ann, "Fan", reverb, 50, 100)
    seen = Seen.of(session(mia, monday_afternoon).proposed)
    change = Edit.of(details("Fan", reverb, 50, 100), details("Fan", reverb, 99, 100))
    (confirmation, rescoring) = tasks.all(
      () => mia.post_call(Server.confirming.confirm(seen)),
      () => ann.post_call(Server.jobs.update(id, change)),
    )

    card = file_of(ann, id).card
    is_confirmed = confirmation.status() == 200
    expect is_confirmed != (rescoring.status() == 200)
    expect (card.stage, card.noise) == if is_confirmed { (:confirmed, 50) } else { (:waiting, 99) }
  }))
}

test "when two managers confirm as a loss is lowered, the jobs are confirmed once or kept apart"
    with scenarios {
  simulate(only: [], () => play(() => {
    (mia, admin) = (open_lab(), signed_in("admin"))
    (id, _) = (list_job(mia, "Horn", reverb, 95, 100), list_job(mia, "Fan", anechoic, 0, 60))
    seen = Seen.of(session(mia, monday_afternoon).proposed)
    (first, second, lowering) = tasks.all(
      () => mia.post_call(Server.confirming.confirm(seen)),
      () => admin.post_call(Server.confirming.confirm(seen)),
      () => admin.post_call(Server.rooms.set_loss(anechoic, reverb, Edit.of(40, 10))),
    )

    statuses = [first.status(), second.status(), lowering.status()]
    expect statuses.count(status => status == 200) == 1 and statuses.all(status => status < 500)
    (events, waiting) = (file_of(mia, id).history.size, proposed(mia).size)
    expect (events, waiting) == if lowering.status() == 200 { (1, 2) } else { (2, 0) }
  }))
}

test "jobs that are listed at once each get their own number and session" with scenarios {
  play(() => {
    people = [open_lab(), joined("Ann"), joined("Bo")]
    ids = tasks.map_index(3, i => Int(list_job(people[i], "Fan", reverb, 0, 100)))
    expect ids.sorted() == [1, 2, 3] and Set.of(proposed(people[0])).size == 3
  })
}

test "a job whose reply is lost is listed once" with scenarios, test_tabs {
  play(() => {
    (_, ann) = (open_lab(), joined("Ann"))
    tab = ann.open_tab("/new")
    for (field, text) in [
      ("Title", "Fan"), ("Room", "Reverb"), ("Noise", "5"), ("Tolerance", "9"),
    ] {
      tab.type(field, text)
    }

    tab.set_network(:lost_reply(1))
    tab.click("Add to the queue")
    wait(20s)
    expect tab.texts(css("h1")) == ["Fan Proposed"] and proposed(ann).size == 1
  })
}

test "a report from a screen that's out of date is refused in plain words"
    with scenarios, test_tabs {
  play(() => {
    (mia, ann) = (open_lab(), joined("Ann"))
    id = list_job(ann, "Fan", reverb, 50, 100)
    confirm_session(mia, monday_afternoon)
    move_clock(4h)
    tab = ann.open_tab("/jobs/1")
    tab.click("Mark Fan finished")
    tab.set_network(:late_request(5s))
    tab.click("Mark finished")
    mia.send(Server.jobs.report(seen_job(mia, id), :another_try, ""))
    wait(7s)
    expect tab.has_text(css("body"), "That job is waiting, and isn't in a confirmed session.")
    expect proposed(ann) == ["Fan: Tue 2 Mar, morning"]
  })
}

test "the plan is the same after a crash or a power cut" with scenarios {
  is_power_cut = each(false, true)
  play(() => {
    (mia, ann) = (open_lab(), joined("Ann"))
    _ = (list_job(ann, "Horn", reverb, 95, 100), list_job(ann, "Fan", anechoic, 0, 60))
    _ = list_job(ann, "Mic", anechoic, 0, 10)
    confirm_session(mia, monday_afternoon)
    before = ann.send(Server.board.week(none))
    if is_power_cut { power_loss() } else { kill() }
    start([])
    expect ann.send(Server.board.week(none)) == before
    expect Int(list_job(ann, "Bell", reverb, 0, 0)) == 4
  })
}

test "a visitor is shown the sign-in form, and every call of theirs is refused"
    with scenarios, test_tabs {
  play(() => {
    _ = list_job(open_lab(), "Fan", reverb, 50, 100)
    tab = anonymous().open_tab("/jobs/1")
    expect tab.is_visible("Sign in") and not tab.screen().contains("Fan")
    for call in ["board/week", "waits/queue", "waits/forecast", "catalog/page", "jobs/add"] {
      expect anonymous().post("/_calls/{call}", "\{}").status() == 401
    }
  })
}
