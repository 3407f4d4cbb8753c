// Opening a long closure from one screen.
import test_tabs { css }
import time { Date }
import server/scenarios { TestClient }
import ../share/slots { Slot, date_of, half_of }
import ./account { joined }
import ./away { at, monday_afternoon }
import ./calendar { Opening }
import ./lab { booth, list_job, open_lab, proposed }
import ./main { play }
import ./opening
import ./session_file

const last_day = "Last day to open"

fn opening_of(person: TestClient, slot: Slot) -> Opening {
  person.send(Server.session_file.get(date_of(slot), half_of(slot))).session.opening
}

test "a closure that was mistyped is opened through a day, and other closures stay"
    with scenarios, test_tabs {
  play(() => {
    (mia, ann) = (open_lab(), joined("Ann"))
    mia.send(Server.opening.close(at("04-02", :morning), "Floors", Date.parse("2027-04-02")))
    mia.send(Server.opening.open(at("03-13", :morning)))
    mia.send(Server.opening.close(monday_afternoon, "Rewiring", Date.parse("2027-12-03")))
    _ = list_job(ann, "Fan", booth, 0, 0)
    expect proposed(ann) == ["Fan: Mon 6 Dec, morning"]
    expect not ann.open_tab("/sessions/2027-03-04/morning").is_visible("Open through…")

    tab = mia.open_tab("/sessions/2027-03-04/morning")
    tab.click("Open through…")
    for (day, refusal) in [
      ("2027-03-03", "That's before this session."),
      ("2028-12-03", "Choose a date within the next year."),
    ] {
      tab.type(last_day, day)
      tab.click("Open them")
      expect tab.is_visible(refusal) and proposed(ann) == ["Fan: Mon 6 Dec, morning"]
    }

    tab.type(last_day, "2027-12-02")
    tab.click("Open them")
    expect proposed(ann) == ["Fan: Thu 4 Mar, morning"] and tab.count(css("dialog")) == 0
    afterwards: [(Slot, Opening)] = [
      (at("03-03", :afternoon), :closed("Rewiring")),
      (at("03-06", :morning), :closed("Weekend")),
      (at("03-13", :morning), :open),
      (at("03-13", :afternoon), :closed("Weekend")),
      (at("04-02", :morning), :closed("Floors")),
      (at("04-02", :afternoon), :closed("Floors")),
      (at("12-02", :afternoon), :open),
      (at("12-03", :morning), :closed("Rewiring")),
      (at("12-03", :afternoon), :closed("Rewiring")),
    ]

    for (slot, opening) in afterwards { expect (slot, opening_of(ann, slot)) == (slot, opening) }
  })
}
