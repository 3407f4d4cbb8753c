import calls { Edit }
import test_tabs { css }
import server/scenarios { TestClient, becomes_true, move_clock }
import ../share/slots { slot_name }
import ./jobs { Details }
import ./lab {
  anechoic, booth, details, go_away, joined, list_job, open_lab, opening_day, own_period, proposed,
  reverb, slot_on, wait_of,
}
import ./opening
import ./main { play }
import ./rooms

fn conflicts(person: TestClient, id: JobId) -> List<Text> {
  wait_of(person, id).conflicts.map(it => "{slot_name(it.slot, opening_day)}: {it.title} {it.why}")
}

test "each session that a job passes over names its conflict, with the sums" with scenarios {
  play(() => {
    (_, ann) = (open_lab(), joined("Ann"))
    _ = list_job(ann, "Horn", reverb, 95, 100)
    _ = list_job(ann, "Watch", reverb, 0, 5)
    _ = list_job(ann, "Shaker", reverb, 80, 8)
    _ = list_job(ann, "Mic", anechoic, 0, 10)
    late = list_job(ann, "Motor", anechoic, 50, 30)
    expect conflicts(ann, late) == [
      "Mon 1 Mar, afternoon: Horn would send 55 (95 less 40) to this job, which tolerates only 30.",
      "Tue 2 Mar, morning: Watch would hear 10 (50 less 40) from this job, and tolerates only 5.",
      "Tue 2 Mar, morning: Mic is using Anechoic.",
      "Tue 2 Mar, afternoon: Shaker would hear 10 (50 less 40) from this job, and tolerates only 8. It also would send 40 (80 less 40) to this job, which tolerates only 30.",
    ]

    expect proposed(ann) == [
      "Horn: Mon 1 Mar, afternoon",
      "Watch: Tue 2 Mar, morning",
      "Shaker: Tue 2 Mar, afternoon",
      "Mic: Tue 2 Mar, morning",
      "Motor: Wed 3 Mar, morning",
    ]
  })
}

test "a missing loss is named as the cause, and entering it ends the wait" with scenarios {
  play(() => {
    (mia, ann) = (open_lab(), joined("Ann"))
    _ = list_job(ann, "Horn", reverb, 60, 100)
    id = list_job(ann, "Voice", booth, 0, 30)
    expect conflicts(ann, id)[0].contains("Horn would send all 60 (no loss entered) to this job")
    _ = mia.send(Server.rooms.set_loss(reverb, booth, Edit.of(none, 30)))
    expect conflicts(ann, id).is_empty() and proposed(ann)[1] == "Voice: Mon 1 Mar, afternoon"
  })
}

test "a job waits for its date, and jobs move on when a session begins unconfirmed" with scenarios {
  play(() => {
    (_, ann) = (open_lab(), joined("Ann"))
    tuesday = Date.parse("2027-03-02")
    _ = ann.send(Server.jobs.add(Details { ..details("Held", booth, 0, 0), not_before: tuesday }))
    _ = list_job(ann, "Ready", booth, 0, 0)
    expect proposed(ann) == ["Held: Tue 2 Mar, morning", "Ready: Mon 1 Mar, afternoon"]
    expect ann.send(Server.waits.queue()).map(it => it.wait.held_until) == [tuesday, none]

    move_clock(4h)
    expect proposed(ann) == ["Held: Tue 2 Mar, morning", "Ready: Tue 2 Mar, afternoon"]
  })
}

test "the tenth job is older than the eleventh, and younger than the second" with scenarios {
  play(() => {
    (_, ann) = (open_lab(), joined("Ann"))
    ids = List.filled_by(11, _ => list_job(ann, "Fan", booth, 0, 0))
    queue = ann.send(Server.waits.queue())
    expect queue.map(it => it.card.id) == ids
    expect queue.map(it => it.wait.conflict_count) == [0, 1, 2, 3, 4, 5, 6, 7, 8, 9, 10]
  })
}

test "the queue follows other people's jobs, and a job's screen has all its conflicts"
    with scenarios, test_tabs {
  play(() => {
    (_, ann, bo) = (open_lab(), joined("Ann"), joined("Bo"))
    tab = ann.open_tab("/queue")
    expect tab.is_visible("No jobs are waiting.")
    _ = list_job(bo, "Horn", reverb, 95, 100)
    _ = list_job(bo, "Watch", reverb, 0, 5)
    _ = list_job(ann, "Motor", anechoic, 50, 30)
    expect becomes_true(3s, () => tab.count(css(".job-row")) == 3)

    expect tab.texts(css(".job-heading small")) == ["Reverb · Bo", "Reverb · Bo", "Anechoic · You"]
    expect tab.texts(css(".noise b")) == ["95", "0", "50"]
    expect tab.texts(css(".tolerance b")) == ["100", "5", "30"]
    expect tab.texts(css(".when"))
      == ["Mon 1 Mar, afternoon", "Tue 2 Mar, morning", "Tue 2 Mar, afternoon"]
    horn = "Needs quiet #1 Horn would send 55 (95 less 40) to this job, which tolerates only 30."
    expect tab.texts(css(".reason")) == [
      "Nothing is in its way. This is the next open session.",
      "Same room #1 Horn is using Reverb.",
      horn,
      "And 1 more conflict.",
    ]

    expect tab.texts(css(".passed")) == List.filled(2, Text("Not Mon 1 Mar, afternoon:"))

    tab.visit("/jobs/3")
    expect tab.texts(css(".stats dd")) == ["Anechoic", "50", "30", "Tue 2 Mar, afternoon"]
    expect tab.texts(css(".wait h3"))
      == ["Mon 1 Mar, afternoon", "Tue 2 Mar, morning", "Tue 2 Mar, afternoon"]
    expect tab.texts(css(".wait .reason"))
      == [horn, "Too loud #2 Watch would hear 10 (50 less 40) from this job, and tolerates only 5."]
    tab.visit("/jobs/4")
    expect tab.is_visible("There's no such job.")
  })
}

test "a wait gives its date, each run of a closure and its absence, in that order"
    with scenarios, test_tabs {
  play(() => {
    (mia, ann) = (open_lab(), joined("Ann"))
    mia.send(Server.opening.close(slot_on("03-04", :morning), "Floors", Date.parse("2027-03-09")))
    thursday = Date.parse("2027-03-04")
    _ = ann.send(Server.jobs.add(Details {
      ..details("Fan", reverb, 0, 100),
      not_before: thursday,
    }))

    _ = go_away(ann, own_period(ann, slot_on("03-10", :morning), slot_on("03-10", :afternoon)))
    for address in ["/queue", "/jobs/1"] {
      tab = ann.open_tab(address)
      expect tab.texts(css(".when, .stats .session-link")) == ["Thu 11 Mar, morning"]
      expect tab.texts(css(".reason")) == [
        "It can't run before Thu 4 Mar.",
        "The lab is closed from Thu 4 Mar, morning to Fri 5 Mar, afternoon: Floors",
        "The lab is closed from Mon 8 Mar, morning to Tue 9 Mar, afternoon: Floors",
        "Ann is away from Wed 10 Mar, morning through Wed 10 Mar, afternoon.",
      ]
    }
  })
}
