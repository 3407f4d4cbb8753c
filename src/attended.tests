// A job is attended if its researcher has to be in the room.
import calls { Edit, Seen }
import test_tabs { css }
import server/scenarios { becomes_true }
import ./confirming
import ./jobs
import ./lab {
  anechoic, busy_lab, confirm_session, fan, first_session, joined, list_attended, mic,
  monday_afternoon, open_lab, proposed, reverb, seen_job, session, set_attended, shown_in, tick,
  wait_of,
}
import ./main { play }
import ./planner { JobId }
import ./rooms

const panel = JobId(3)

test "one person's attended jobs take turns, and each wait says where they're needed"
    with scenarios, test_tabs {
  play(() => {
    (_, ann, bo) = busy_lab()
    expect proposed(ann) == [
      "Fan: Mon 1 Mar, afternoon",
      "Mic: Tue 2 Mar, morning",
      "Panel: Tue 2 Mar, afternoon",
      "Hum: Mon 1 Mar, afternoon",
    ]

    expect [mic, panel].map(id => wait_of(ann, id).conflict_count) == [1, 2]
    needed = "Same person #1 Fan needs Ann in Reverb."
    tab = bo.open_tab("/jobs/2")
    expect tab.is_visible("Attended: Ann has to be in the room.")
    expect tab.texts(css(".wait .reason")) == [needed]
    tab.visit("/jobs/3")
    expect tab.texts(css(".wait .reason")) == [needed, "Same person #2 Mic needs Ann in Anechoic."]
    tab.visit("/sessions/2027-03-01/afternoon")
    expect tab.texts(css(".inside .job-heading small"))
      == ["Reverb · Ann · Attended", "Anechoic · You · Attended"]
    expect tab.texts(css(".outside .job-heading a")) == ["#2 Mic", "#3 Panel"]
    expect tab.texts(css(".outside .reason")) == [needed, needed]
  })
}

test "a new job starts ticked, and its forecast follows the tick" with scenarios, test_tabs {
  play(() => {
    (_, ann, _) = busy_lab()
    tab = ann.open_tab("/new")
    for (field, text) in [
      ("Title", "Bell"), ("Room", "Reverb"), ("Noise", "0"), ("Tolerance", "100"),
    ] {
      tab.type(field, text)
    }

    expect tab.is_checked(tick) and tab.texts(css(".forecast")) == ["Wed 3 Mar, morning"]
    expect tab.texts(css(".clash")) == ["Same room", "Same person", "Same person"]
    tab.click(tick)
    expect tab.texts(css(".forecast")) == ["Tue 2 Mar, morning"]
    expect tab.texts(css(".reason")) == ["Same room #1 Fan is using Reverb."]
    tab.click("Add to the queue")
    expect proposed(ann)[4] == "Bell: Tue 2 Mar, morning" and not tab.screen().contains("Attended")
    tab.visit("/new")
    expect tab.is_checked(tick)
  })
}

test "the tick goes in the history, and is locked while its job is confirmed"
    with scenarios, test_tabs {
  play(() => {
    (mia, ann, _) = busy_lab()
    tab = ann.open_tab("/jobs/2/edit")
    tab.click(tick)
    tab.click("Save")
    expect tab.texts(css(".history p")) == [
      "Changed to Anechoic, noise 0, tolerance 100, unattended",
      "Listed for Anechoic, noise 0, tolerance 100, attended",
    ]

    expect proposed(ann) == [
      "Fan: Mon 1 Mar, afternoon",
      "Mic: Mon 1 Mar, afternoon",
      "Panel: Tue 2 Mar, morning",
      "Hum: Tue 2 Mar, morning",
    ]

    // A tick that can no longer be saved stays in the form.
    tab.click("Edit")
    tab.click(tick)
    confirm_session(mia, monday_afternoon)
    expect becomes_true(3s, () => tab.is_disabled(tick)) and tab.is_checked(tick)
    expect set_attended(ann, mic, true) fails e and e.message.contains("locked")
    expect set_attended(ann, fan, false) fails e and e.message.contains("locked")

    set_attended(ann, panel, false)
    office = mia.open_tab("/")
    expect shown_in(office, first_session) == ["Confirmed", "#1 Fan", "#2 Mic", "#3 Panel"]
    expect office.is_visible("Confirm 1 more")
  })
}

test "a clash over noise hides one over a person, and the manager confirms the tick"
    with scenarios {
  play(() => {
    (mia, ann) = (open_lab(), joined("Ann"))
    drill = list_attended(ann, "Drill", reverb, noise: 90)
    quiet = list_attended(ann, "Mic", anechoic, tolerance: 30)
    expect proposed(ann)[1] == "Mic: Tue 2 Mar, morning"
    expect wait_of(ann, quiet).conflicts.map(it => it.clash) == [:is_disturbed]
    _ = mia.send(Server.rooms.set_loss(anechoic, reverb, Edit.of(40, 60)))
    expect proposed(ann)[1] == "Mic: Tue 2 Mar, morning"
    expect wait_of(ann, quiet).conflicts.map(it => it.clash) == [:same_person]

    ann.send(Server.jobs.withdraw(seen_job(ann, quiet)))
    seen = Seen.of(session(mia, monday_afternoon).proposed)
    set_attended(ann, drill, false)
    expect mia.send(Server.confirming.confirm(seen)) fails e and e.message.contains("have changed")
  })
}
