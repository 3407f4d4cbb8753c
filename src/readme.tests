// The example in README.md, step by step.
import test_tabs { css, open_tab }
import server/scenarios
import ./lab { first_session, sign_in_by_form }
import ./main { play }

test "planning a first session goes as README.md says" with scenarios, test_tabs {
  play(() => {
    tab = open_tab("/")
    sign_in_by_form(tab, "admin", "a-password")
    tab.click("Rooms")
    for name in ["Anechoic", "Reverb"] {
      tab.type("New room", name)
      tab.click("Add room")
    }

    tab.click("Anechoic to Reverb: Not set")
    tab.type("Points lost between them", "40")
    tab.click("Save")

    for typing in [["Fan", "Reverb", "90", "100"], ["Mic", "Anechoic", "0", "30"]] {
      tab.click("Plan")
      tab.click("List a job")
      for i, field in ["Title", "Room", "Noise", "Tolerance"] { tab.type(field, typing[i]) }
      tab.click("Add to the queue")
    }

    tab.click("Queue")
    expect tab.texts(css(".when")) == [first_session, "Tue 2 Mar, morning"]
    expect tab.texts(css(".reason"))[1]
      == "Needs quiet #1 Fan would send 50 (90 less 40) to this job, which tolerates only 30."

    tab.click(first_session)
    tab.click(css("button", text: "Confirm 1 job"))
    expect tab.texts(css("hgroup > *")) == [first_session, "Confirmed"]
    tab.visit("/jobs/1/edit")
    expect tab.is_disabled("Room") and tab.is_disabled("Noise") and tab.is_disabled("Tolerance")

    scenarios.move_clock(4h)
    tab.visit("/jobs/1")
    expect tab.texts(css("main > header button")) == ["Finished", "Needs another try"]
  })
}
