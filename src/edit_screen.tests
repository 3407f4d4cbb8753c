// A job's form, when the job is confirmed while someone is typing in it.
import test_tabs { BrowserTab, css }
import server/scenarios { TestClient, becomes_true, wait }
import ./account { joined }
import ./job_file
import ./jobs { Details }
import ./lab {
  confirm_session, details, first_session, list_attended, list_job, open_lab, reverb, seen_job,
}
import ./main { play }
import ./planner { JobId }

const locked =
  "This job is confirmed for Mon 1 Mar, afternoon, so its room, scores and date are locked."

const tick = "I have to be in the room"

fn saved(person: TestClient) -> Details { person.send(Server.job_file.get(JobId(1))).details }

fn confirm_under(tab: BrowserTab, manager: TestClient) {
  confirm_session(manager, first_session)
  expect becomes_true(3s, () => tab.is_disabled("Noise"))
  wait(1s)
}

test "a score that was typed before its job was confirmed is kept, and refused until it's taken out"
    with scenarios, test_tabs {
  play(() => {
    (mia, ann) = (open_lab(), joined("Ann"))
    _ = list_job(ann, "Fan", reverb, 70, 60)
    tab = ann.open_tab("/jobs/1")
    tab.resize(390, 700)
    tab.click("Edit")
    tab.type("Title", "Big fan")
    tab.type("Noise", "95")
    confirm_under(tab, mia)
    expect tab.value("Noise") == "95" and tab.has_text(css(".alert"), locked)
    notice = tab.bounding_box(css(".alert"))
    expect 0.0 <= notice.y and notice.y + notice.height <= tab.bounding_box("Title").y

    tab.click("Save")
    expect tab.texts(css(".form-error")) == [locked] and tab.value("Noise") == "95"
    expect saved(ann) == details("Fan", reverb, 70, 60)

    other_tab = ann.open_tab("/jobs/1")
    other_tab.click("Take Fan out of its session")
    other_tab.click("Take it out")
    expect becomes_true(3s, () => not tab.is_disabled("Noise"))
    wait(1s)
    tab.click("Save")
    expect tab.texts(css("h1")) == ["Big fan Proposed"]
    expect saved(ann) == details("Big fan", reverb, 95, 60)
  })
}

test "Cancel discards a tick that can't be saved, and a new title alone still saves"
    with scenarios, test_tabs {
  play(() => {
    (mia, ann) = (open_lab(), joined("Ann"))
    _ = list_attended(ann, "Fan", reverb)
    was = saved(ann)
    tab = ann.open_tab("/jobs/1")
    tab.click("Edit")
    tab.click(tick)
    confirm_under(tab, mia)
    expect not tab.is_checked(tick)
    tab.click("Save")
    expect tab.texts(css(".form-error")) == [locked] and saved(ann) == was

    tab.click("Cancel")
    tab.click("Edit")
    expect tab.is_checked(tick) and tab.is_disabled(tick)
    tab.type("Title", "Old fan")
    tab.click("Save")
    expect tab.texts(css("h1")) == ["Old fan Confirmed"]
    expect saved(ann) == Details { ..was, title: "Old fan" }
  })
}
