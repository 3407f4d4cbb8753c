// Copying a job, through the page.
import calls { Edit }
import test_tabs { BrowserTab, css }
import time { Date }
import server/scenarios { TestClient, day, move_clock, stored_rows, wait }
import ./jobs { Details }
import ./lab {
  booth, confirm_session, details, file_of, joined, lab_with_notes, list_attended, list_jobs,
  monday_afternoon, notes_of, open_lab, proposed, report_on, restart, reverb, seen_job, tick,
  write_notes,
}
import ./main { play }
import ./planner { JobId }
import ./rooms

const save = "Add to the queue"
const fields: [Str] = ["Title", "Room", "Noise", "Tolerance", "Not before"]

fn press_copy(person: TestClient, number: Int) -> BrowserTab {
  tab = person.open_tab("/jobs/{number}")
  tab.click("Copy")
  tab
}

// A room goes by its number: 1 for Anechoic, 2 for Reverb and 3 for Booth.
fn filled_in(tab: BrowserTab) -> List<Text> { fields.map(field => tab.value(field)) }

test "a copy starts as the original, and with its notes as they are when it's saved"
    with scenarios, test_tabs {
  play(() => {
    (_, ann, bo) = lab_with_notes()
    _ = list_attended(bo, "Drill", reverb)
    before = file_of(ann, JobId(1))
    tab = press_copy(ann, 1)
    expect filled_in(tab) == ["Fan", "2", "70", "60", ""] and not tab.is_checked(tick)
    expect tab.has_text(css("hgroup"), "It starts with the original's private notes.")
    expect tab.texts(css(".forecast")) == ["Tue 2 Mar, afternoon"]
    expect tab.texts(css(".reason"))
      == ["Same room #1 Fan is using Reverb.", "Same room #2 Drill is using Reverb."]
    tab.click(save)
    expect tab.texts(css("hgroup > *")) == ["Fan Proposed", "Job #3, listed by Ann"]
    expect tab.texts(css(".stats dd")) == ["Reverb", "70", "60", "Tue 2 Mar, afternoon"]
    expect tab.value("Private notes") == "Mic at 1 m"
    expect tab.texts(css(".history p")) == ["Listed for Reverb, noise 70, tolerance 60"]
    expect file_of(ann, JobId(1)) == before and before.history.size == 1
    expect proposed(ann)[0] == "Fan: Mon 1 Mar, afternoon"

    tab.click("Copy")
    other_tab = ann.open_tab("/jobs/3")
    other_tab.type("Private notes", "Mic at 2 m")
    other_tab.click("Save notes")
    for i, text in ["Fan, far", "Anechoic", "0", "30"] { tab.type(fields[i], text) }
    expect tab.texts(css(".forecast")) == ["Mon 1 Mar, afternoon"]
    tab.click(save)
    expect tab.texts(css("hgroup > *")) == ["Fan, far Proposed", "Job #4, listed by Ann"]
    expect tab.texts(css(".stats dd")) == ["Anechoic", "0", "30", "Mon 1 Mar, afternoon"]
    expect tab.value("Private notes") == "Mic at 2 m"
    tab.type("Private notes", "Mic at 4 m")
    tab.click("Save notes")

    restart()
    expect [1, 3, 4].map(number => notes_of(ann, JobId(number)))
      == ["Mic at 1 m", "Mic at 2 m", "Mic at 4 m"]
    expect file_of(ann, JobId(3)).details == details("Fan", reverb, 70, 60)
  })
}

test "a confirmed job and a finished one can be copied, and stay as they are"
    with scenarios, test_tabs {
  play(() => {
    (mia, ann) = (open_lab(), joined("Ann"))
    id = list_attended(ann, "Fan", reverb)
    confirm_session(mia, monday_afternoon)
    confirmed = file_of(ann, JobId(1))
    tab = press_copy(ann, 1)
    expect tab.count(css("form :disabled")) == 0 and tab.is_checked(tick)
    tab.type("Room", "Booth")
    tab.click(save)
    expect tab.texts(css("h1")) == ["Fan Proposed"] and tab.address() == "/jobs/2"
    expect tab.texts(css(".stats dd")) == ["Booth", "0", "100", "Tue 2 Mar, morning"]
    expect tab.texts(css(".clash")) == ["Same person"]
    expect file_of(ann, JobId(1)) == confirmed

    move_clock(5h)
    report_on(ann, id, :finished)
    finished = file_of(ann, JobId(1))
    tab.visit("/jobs/1")
    tab.click("Copy")
    tab.click(save)
    expect tab.texts(css("h1")) == ["Fan Proposed"] and tab.address() == "/jobs/3"
    expect tab.texts(css(".stats dd")) == ["Reverb", "0", "100", "Tue 2 Mar, afternoon"]
    expect file_of(ann, JobId(1)) == finished and finished.card.stage is :finished
  })
}

test "a colleague's copy is their own job, and has none of the notes" with scenarios, test_tabs {
  play(() => {
    (_, ann, bo) = (open_lab(), joined("Ann"), joined("Bo"))
    _ = list_attended(ann, "Fan", reverb)
    write_notes(ann, JobId(1), "For Acme.")
    tab = press_copy(bo, 1)
    expect tab.has_text(css("hgroup"), "It starts with no notes")
    tab.type("Room", "Anechoic")
    tab.click(save)
    expect tab.is_visible("Job #2, listed by Bo") and tab.value("Private notes") == ""
    expect file_of(bo, JobId(2)).history.map(entry => "{entry.by}: {entry.what}")
      == ["Bo: Listed for Anechoic, noise 0, tolerance 100, attended"]
    expect proposed(bo) == List.filled(2, Text("Fan: Mon 1 Mar, afternoon"))

    expect not ann.open_tab("/jobs/2").is_visible("Edit")
    was = file_of(ann, JobId(2)).details
    expect ann.send(Server.jobs.update(JobId(2), Edit.of(was, Details { ..was, noise: 9 }))) fails e
      and e.kind is :forbidden
  })
}

test "an unsaved copy lists nothing, and a retired room and a past date are left blank"
    with scenarios, test_tabs {
  play(() => {
    (mia, ann) = (open_lab(), joined("Ann"))
    id = ann.send(Server.jobs.add(Details {
      ..details("Panel", booth, 0, 100),
      is_attended: true,
      not_before: Date.parse("2027-03-03"),
    }))

    tab = press_copy(ann, 1)
    expect filled_in(tab) == ["Panel", "3", "0", "100", "2027-03-03"]
    tab.click("Queue")
    expect tab.count(css(".job-row")) == 1
    tab.click("List a job")
    expect filled_in(tab) == ["", "", "", "", ""] and tab.is_checked(tick)

    ann.send(Server.jobs.withdraw(seen_job(ann, id)))
    mia.send(Server.rooms.set_retired(booth, true))
    move_clock(day * 3)
    tab.visit("/jobs/1")
    tab.click("Copy")
    expect filled_in(tab) == ["Panel", "", "0", "100", ""] and tab.is_checked(tick)
    tab.click(save)
    expect tab.count(css(".field-error")) == 1 and stored_rows("jobs").size == 1
    tab.type("Room", "Reverb")
    tab.click(save)
    expect tab.address() == "/jobs/2" and proposed(ann) == ["Panel: Thu 4 Mar, afternoon"]
    expect file_of(ann, JobId(1)).card.stage is :withdrawn
  })
}

test "a copy whose reply is lost is listed once, with its notes" with scenarios, test_tabs {
  play(() => {
    (_, ann, _) = lab_with_notes()
    tab = press_copy(ann, 1)
    tab.set_network(:lost_reply(1))
    tab.click(save)
    wait(20s)
    expect tab.address() == "/jobs/2" and stored_rows("jobs").size == 2
    expect (notes_of(ann, JobId(1)), notes_of(ann, JobId(2))) == ("Mic at 1 m", "Mic at 1 m")
  })
}

test "the form keeps what it shows through an edit to the original, a reload and a refusal"
    with scenarios, test_tabs {
  play(() => {
    (_, ann, bo) = lab_with_notes()
    list_jobs(bo, 200)
    tab = press_copy(bo, 1)
    tab.type("Noise", "5")
    tab.reload()
    expect filled_in(tab) == ["Fan", "2", "5", "60", ""]

    untouched = press_copy(bo, 1)
    change = Edit.of(details("Fan", reverb, 70, 60), details("Horn", booth, 95, 10))
    _ = ann.send(Server.jobs.update(JobId(1), change))
    wait(5s)
    expect filled_in(untouched) == ["Fan", "2", "70", "60", ""]

    tab.click(save)
    expect tab.has_text(css(".form-error"), "You can have at most 200 jobs")
    expect filled_in(tab) == ["Fan", "2", "5", "60", ""]
  })
}
