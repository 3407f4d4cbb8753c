import calls { Edit }
import time
import server/scenarios { TestClient, move_clock }
import ./jobs { Details }
import ./lab {
  anechoic, booth, confirm_session, details, joined, list_job, monday_afternoon, open_lab, proposed,
  reverb, seen_job, session, tuesday_morning,
}
import ./main { play }
import ./rooms

fn stages(person: TestClient) -> List<Text> {
  session(person, monday_afternoon).cards.map(card => "{card.title} {card.stage.name}")
}

test "only a manager confirms a session, and a later job that fits is proposed for it"
    with scenarios {
  play(() => {
    (mia, ann) = (open_lab(), joined("Ann"))
    _ = (list_job(ann, "Horn", reverb, 95, 100), list_job(ann, "Mic", anechoic, 0, 10))
    expect confirm_session(ann, monday_afternoon) fails e and e.kind is :forbidden
    confirm_session(mia, monday_afternoon)
    expect proposed(ann) == ["Mic: Tue 2 Mar, morning"]
    expect confirm_session(mia, monday_afternoon) fails e
      and e.message.contains("No jobs are waiting")

    _ = list_job(ann, "Fan", anechoic, 60, 55)
    expect stages(ann) == ["Horn confirmed", "Fan waiting"]
    confirm_session(mia, monday_afternoon)
    expect stages(ann) == ["Horn confirmed", "Fan confirmed"]
  })
}

test "a confirmed job's room, scores and date are locked until it's taken out" with scenarios {
  play(() => {
    (mia, ann) = (open_lab(), joined("Ann"))
    (id, was) = (list_job(ann, "Horn", reverb, 95, 100), details("Horn", reverb, 95, 100))
    confirm_session(mia, monday_afternoon)
    changes = [
      Details { ..was, room: booth },
      Details { ..was, noise: 94 },
      Details { ..was, tolerance: 99 },
      Details { ..was, not_before: time.Date.parse("2027-03-05") },
    ]

    for changed in changes {
      expect ann.send(Server.jobs.update(id, Edit.of(was, changed))) fails e
        and e.message.contains("is confirmed for Mon 1 Mar, afternoon, so its room, scores")
    }

    expect ann.send(Server.jobs.withdraw(seen_job(ann, id))) fails e and e.kind is :forbidden
    renamed = ann.send(Server.jobs.update(id, Edit.of(was, Details { ..was, title: "Siren" })))
    expect joined("Bo").send(Server.jobs.take_out(seen_job(ann, id))) fails e
      and e.kind is :forbidden
    ann.send(Server.jobs.take_out(seen_job(ann, id)))
    _ = ann.send(Server.jobs.update(id, Edit.of(renamed, Details { ..renamed, noise: 50 })))
    expect stages(ann) == ["Siren waiting"]
  })
}

test "a manager confirms only the jobs and scores that they saw" with scenarios {
  play(() => {
    (mia, ann) = (open_lab(), joined("Ann"))
    (id, was) = (list_job(ann, "Fan", reverb, 50, 100), details("Fan", reverb, 50, 100))
    for step in ["rescore", "add"] {
      seen = Seen.of(session(mia, monday_afternoon).proposed)
      if step == "add" {
        _ = list_job(ann, "Mic", anechoic, 0, 100)
      } else {
        _ = ann.send(Server.jobs.update(id, Edit.of(was, Details { ..was, noise: 100 })))
      }

      expect mia.send(Server.confirming.confirm(seen)) fails e
        and e.message.contains("have changed")
    }

    expect stages(ann) == ["Fan waiting", "Mic waiting"]
  })
}

test "a made-up lineup confirms nothing" with scenarios {
  play(() => {
    (mia, ann) = (open_lab(), joined("Ann"))
    _ = (list_job(ann, "Horn", reverb, 95, 100), list_job(ann, "Mic", anechoic, 0, 10))
    var forged = copy session(mia, monday_afternoon).proposed
    mic = session(mia, tuesday_morning).proposed.places[0]
    forged.places.push(Place { ..mic, slot: forged.slot })
    expect mia.send(Server.confirming.confirm(Seen.of(forged))) fails _
    expect stages(ann) == ["Horn waiting"]
  })
}

test "a session that has begun can't be confirmed, reopened or left" with scenarios {
  play(() => {
    (mia, ann) = (open_lab(), joined("Ann"))
    id = list_job(ann, "Fan", reverb, 50, 100)
    confirm_session(mia, monday_afternoon)
    _ = list_job(ann, "Mic", anechoic, 0, 100)
    seen = session(mia, monday_afternoon)
    move_clock(4h)
    expect mia.send(Server.confirming.confirm(Seen.of(seen.proposed))) fails e
      and e.message == "Mon 1 Mar, afternoon has begun, so its jobs have moved to later sessions."
    expect mia.send(Server.confirming.reopen(Seen.of(seen.confirmed))) fails e
      and e.message.contains("has begun")
    expect ann.send(Server.jobs.take_out(seen_job(ann, id))) fails e
      and e.message == "That job's session has begun, so report on it instead."
    expect stages(ann) == ["Fan due"]
  })
}

test "a loss that confirmed jobs rely on can't be lowered until the session is reopened"
    with scenarios {
  play(() => {
    (mia, ann) = (open_lab(), joined("Ann"))
    _ = (list_job(ann, "Horn", reverb, 95, 100), list_job(ann, "Fan", anechoic, 0, 60))
    confirm_session(mia, monday_afternoon)
    _ = mia.send(Server.rooms.set_loss(anechoic, reverb, Edit.of(40, 35)))
    for too_low in [some(34), none] {
      expect mia.send(Server.rooms.set_loss(anechoic, reverb, Edit.of(35, too_low))) fails e
        and e.message.contains("#1 and #2 would clash, and both are confirmed for Mon 1 Mar")
    }

    reopening = Server.confirming.reopen(Seen.of(session(mia, monday_afternoon).confirmed))
    expect ann.send(reopening) fails e and e.kind is :forbidden
    mia.send(reopening)
    _ = mia.send(Server.rooms.set_loss(anechoic, reverb, Edit.of(35, 34)))
    expect proposed(ann) == ["Horn: Mon 1 Mar, afternoon", "Fan: Tue 2 Mar, morning"]
  })
}

test "Reopen is refused if another job has been confirmed since the manager looked" with scenarios {
  play(() => {
    mia = open_lab()
    _ = list_job(mia, "Horn", reverb, 0, 100)
    confirm_session(mia, monday_afternoon)
    seen = Seen.of(session(mia, monday_afternoon).confirmed)
    _ = list_job(mia, "Fan", anechoic, 0, 100)
    confirm_session(mia, monday_afternoon)
    expect mia.send(Server.confirming.reopen(seen)) fails e and e.message.contains("have changed")
    expect stages(mia) == ["Horn confirmed", "Fan confirmed"]
  })
}
