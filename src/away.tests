import tasks
import server/scenarios { TestClient, anonymous, day, move_clock, stored_rows }
import server/two_worlds
import ../share/slots { date_of }
import ./jobs { Details }
import ./lab {
  booked_lab, confirm_session, details, fan, file_of, go_away, id_of, invite, joined, list_attended,
  list_job, mic, monday_afternoon, open_lab, opening_day, own_period, period, proposed, restart,
  reverb, session, slot_on, try_wide_queries, tuesday_afternoon, tuesday_morning, wait_of,
  wednesday_morning,
}
import ./main { play }
import ./opening
import ./people
import ./session_file
import ./confirming

fn listed(client: TestClient) -> List<Text> {
  client.send(Server.away.list()).map(row => "{row.person} {span_name(row.span, opening_day)}")
}

fn absences_named(client: TestClient, id: JobId) -> List<Text> {
  wait_of(client, id).absences.map(span => span_name(span, opening_day))
}

fn last_entry(client: TestClient, id: JobId) -> Text {
  entry = copy file_of(client, id).history[0]
  "{entry.by}: {entry.what}"
}

test "an absence leaves its sessions to newer jobs, and cancelling it moves no confirmed one"
    with scenarios {
  play(() => {
    (mia, ann, bo) = (open_lab(), joined("Ann"), joined("Bo"))
    _ = (list_job(ann, "Fan", reverb, 0, 100), list_attended(bo, "Drill", reverb))
    id = go_away(ann, period(id_of(mia, "Ann"), monday_afternoon, wednesday_morning), "Hospital")
    expect proposed(bo) == ["Fan: Wed 3 Mar, afternoon", "Drill: Mon 1 Mar, afternoon"]
    file = bo.send(Server.session_file.get(date_of(monday_afternoon), :afternoon))
    expect file.kept_out_count == 0 and file.session.away == ["Ann"]
    expect absences_named(bo, fan) == ["from Mon 1 Mar, afternoon through Wed 3 Mar, morning"]
    expect wait_of(bo, fan).conflict_count == 0
    expect [ann, mia, bo].map(it => copy it.send(Server.away.list())[0].reason)
      == [some(Text("Hospital")), "Hospital", none]

    confirm_session(mia, monday_afternoon)
    ann.send(Server.away.cancel(id))
    expect session(bo, monday_afternoon).cards.map(card => (copy card.title, card.stage))
      == [("Drill", :confirmed)]
    expect proposed(bo) == ["Fan: Tue 2 Mar, morning"]
    expect listed(bo).is_empty() and stored_rows("reasons").is_empty()
    expect ann.send(Server.away.cancel(id)) fails e and e.kind is :not_found
  })
}

test "saving takes out just that person's jobs in those sessions, and cancelling confirms none"
    with scenarios {
  play(() => {
    (mia, ann) = booked_lab()
    trip = period(id_of(mia, "Ann"), monday_afternoon, tuesday_morning)
    expect mia.send(Server.away.displaced(trip)).map(job => copy job.title) == ["Fan", "Mic"]
    id = go_away(mia, trip)
    expect [1, 2, 3, 4].map(number => last_entry(ann, JobId(number))) == [
      "Mia: Taken out of Mon 1 Mar, afternoon",
      "Mia: Taken out of Tue 2 Mar, morning",
      "Mia: Confirmed for Tue 2 Mar, afternoon",
      "Mia: Confirmed for Mon 1 Mar, afternoon",
    ]

    expect proposed(ann) == ["Fan: Wed 3 Mar, morning", "Mic: Wed 3 Mar, afternoon"]
    expect [fan, mic].map(job => wait_of(ann, job).conflict_count) == [1, 2]
    expect absences_named(ann, each(fan, mic))
      == ["from Mon 1 Mar, afternoon through Tue 2 Mar, morning"]
    ann.send(Server.away.cancel(id))
    expect proposed(ann) == ["Fan: Mon 1 Mar, afternoon", "Mic: Tue 2 Mar, morning"]
  })
}

test "nothing is saved unless the form named just the jobs that would be taken out" with scenarios {
  play(() => {
    (mia, ann) = booked_lab()
    leave = Leave {
      period: period(id_of(mia, "Ann"), monday_afternoon, tuesday_morning),
      reason: "",
    }

    wrong: List<List<Int>> = [[], [1], [1, 3], [1, 2, 3], [1, 2, 4]]
    for numbers in wrong {
      expect ann.send(Server.away.enter(Seen.of(numbers.map(it => JobId(it))), leave)) fails e
        and e.message.contains("The confirmed jobs in those sessions have changed.")
    }

    expect listed(ann).is_empty() and proposed(ann).is_empty()
  })
}

test "when a job is confirmed as its researcher goes away, just one of the two happens"
    with scenarios {
  simulate(only: [], () => play(() => {
    (mia, ann) = (open_lab(), joined("Ann"))
    _ = list_attended(ann, "Fan", reverb)
    seen = Seen.of(session(mia, monday_afternoon).proposed)
    leave = Leave {
      period: period(id_of(mia, "Ann"), monday_afternoon, monday_afternoon),
      reason: "",
    }

    (confirmation, leaving) = tasks.all(
      () => mia.post_call(Server.confirming.confirm(seen)),
      () => ann.post_call(Server.away.enter(Seen.of(List<JobId>()), leave)),
    )

    statuses = [confirmation.status(), leaving.status()]
    expect statuses.count(status => status == 200) == 1 and statuses.all(status => status < 500)
    card = file_of(ann, fan).card
    expect (card.stage, card.slot, listed(ann).size)
      == if confirmation.status() == 200 {
        (:confirmed, monday_afternoon, 0)
      } else {
        (:waiting, tuesday_morning, 1)
      }
  }))
}

test "an absence covers a session that's opened later, and a bad one is refused" with scenarios {
  restarts = each(false, true)
  play(() => {
    (mia, ann, bo) = (open_lab(), joined("Ann"), joined("Bo"))
    ann_id = id_of(mia, "Ann")
    id = go_away(ann, period(ann_id, slot_on("03-05", :afternoon), slot_on("03-08", :morning)))
    mia.send(Server.opening.open(slot_on("03-06", :morning)))
    _ = ann.send(Server.jobs.add(Details {
      ..details("Fan", reverb, 0, 100),
      is_attended: true,
      not_before: Date.parse("2027-03-06"),
    }))

    if restarts { restart() }
    expect proposed(ann) == ["Fan: Mon 8 Mar, afternoon"]
    weekend = "from Fri 5 Mar, afternoon through Mon 8 Mar, morning"
    for (first, last, why) in [
      (
        slot_on("03-01", :morning),
        slot_on("03-01", :morning),
        Text("Mon 1 Mar, morning has already begun."),
      ),
      (slot_on("03-03", :afternoon), wednesday_morning, "The last session is before the first."),
      (
        slot_on("03-15", :morning),
        slot_on("03-06", :morning, 2028),
        "Choose a date within the next year.",
      ),
      (slot_on("03-08", :morning), slot_on("03-08", :afternoon), "Ann is already away {weekend}."),
    ] {
      expect go_away(ann, period(ann_id, first, last)) fails e and e.message == why
    }

    _ = go_away(ann, period(ann_id, slot_on("03-08", :afternoon), slot_on("03-08", :afternoon)))
    if restarts { restart() }
    expect go_away(bo, period(ann_id, tuesday_morning, tuesday_morning)) fails e
      and e.kind is :forbidden
    expect bo.send(Server.away.cancel(id)) fails e and e.kind is :forbidden
    expect proposed(ann) == ["Fan: Tue 9 Mar, morning"]
    expect absences_named(ann, fan) == [weekend, "on Mon 8 Mar, afternoon"]
  })
}

test "an absence reaches as far as a closure may, and has to be someone's" with scenarios {
  play(() => {
    mia = open_lab()
    year = period(id_of(mia, "Mia"), monday_afternoon, slot_on("03-01", :afternoon, 2028))
    for date in ["0001-01-01", "1969-12-31", "2028-03-02", "9999-12-31"] {
      odd_day = Date.parse(date) else panic("it's a date")
      expect go_away(mia, Period { ..year, first_day: odd_day }) fails e and e.kind is :invalid
      expect go_away(mia, Period { ..year, last_day: odd_day }) fails e and e.kind is :invalid
    }

    expect go_away(mia, Period { ..year, person_id: "nobody" }) fails e and e.kind is :invalid
    _ = (go_away(mia, year, "é".repeat(60)), list_attended(mia, "Fan", reverb))
    expect proposed(mia) == ["Fan: Thu 2 Mar 2028, morning"]
      and AbsenceReasonText.of("é".repeat(61)) is none
  })
}

test "an absence can be cancelled until its last session begins, and is listed until that ends"
    with scenarios {
  play(() => {
    (mia, ann) = (open_lab(), joined("Ann"))
    _ = go_away(mia, period(id_of(mia, "Mia"), tuesday_morning, tuesday_morning))
    id = go_away(ann, period(id_of(mia, "Ann"), monday_afternoon, tuesday_afternoon))
    move_clock(day)
    expect ann.send(Server.away.list()).map(row => (copy row.person, row.may_cancel))
      == [("Ann", true), ("Mia", false)]
    move_clock(4h)
    expect ann.send(Server.away.list()).map(row => (copy row.person, row.may_cancel))
      == [("Ann", false)]
    expect mia.send(Server.away.cancel(id)) fails e and e.message.contains("has begun")
    move_clock(4h)
    expect listed(ann).is_empty() and session(ann, tuesday_morning).away == ["Ann", "Mia"]
  })
}

test "deleting an invitation deletes that person's absences, even one that's over" with scenarios {
  play(() => {
    mia = open_lab()
    _ = invite(mia, "Cy")
    for (name, slot) in [
      ("Cy", monday_afternoon),
      ("Cy", wednesday_morning),
      ("Mia", wednesday_morning),
    ] {
      _ = go_away(mia, period(id_of(mia, name), slot, slot), "Moving")
    }

    move_clock(day)
    mia.send(Server.people.withdraw(id_of(mia, "Cy")))
    expect listed(mia) == ["Mia on Wed 3 Mar, morning"]
    expect (stored_rows("absences").size, stored_rows("reasons").size) == (1, 1)
  })
}

test "a colleague can't tell why someone is away, or whether they gave a reason" with scenarios {
  set_time_limit(5m)
  two_worlds.run(play, worlds => {
    (_, ann, bo) = (open_lab(), joined("Ann"), joined("Bo"))
    _ = list_job(ann, "Fan", reverb, 0, 100)
    (trip, no_jobs) = (own_period(ann, monday_afternoon, wednesday_morning), Seen.of(List<JobId>()))
    _ = worlds.secretly_either(
      owner: ann,
      outsiders: [copy bo, anonymous()],
      () => ann.post_call(Server.away.enter(no_jobs, Leave { period: trip, reason: "Hospital" })),
      () => ann.post_call(Server.away.enter(no_jobs, Leave { period: trip, reason: "" })),
    )

    _ = bo.post_call(Server.away.enter(no_jobs, Leave { period: trip, reason: "Hospital" }))
    try_wide_queries(bo)
  })
}
