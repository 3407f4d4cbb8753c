// Opening a long closure from one screen.
import calls { Seen }
import test_tabs { css }
import time { Date }
import server/scenarios { TestClient, move_clock, wait }
import ../share/slots { Slot }
import ./calendar { Opening }
import ./lab {
  booth, confirm_session, joined, list_job, monday_afternoon, open_lab, proposed, session,
  signed_in, slot_on, tuesday_morning,
}
import ./main { play }
import ./opening

const last_day = "Last day to open"

fn open_through(person: TestClient, first: Slot, reason: Text, day: Str) {
  through = Date.parse(day) else panic("not a date")
  person.send(Server.opening.open_through(first, Seen.of(reason), through))
}

test "a closure that was mistyped is opened through a day, and other closures stay"
    with scenarios, test_tabs {
  play(() => {
    (mia, ann) = (open_lab(), joined("Ann"))
    mia.send(Server.opening.close(slot_on("04-02", :morning), "Floors", Date.parse("2027-04-02")))
    mia.send(Server.opening.open(slot_on("03-13", :morning)))
    mia.send(Server.opening.close(monday_afternoon, "Rewiring", Date.parse("2027-12-03")))
    _ = list_job(ann, "Fan", booth, 0, 0)
    expect proposed(ann) == ["Fan: Mon 6 Dec, morning"]
    expect not ann.open_tab("/sessions/2027-03-04/morning").is_visible("Open through…")
    expect open_through(ann, slot_on("03-04", :morning), "Rewiring", "2027-03-04") fails e
      and e.kind is :forbidden

    tab = mia.open_tab("/sessions/2027-03-04/morning")
    tab.click("Open through…")
    for (day, refusal) in [
      ("2027-03-03", "That's before this session."),
      ("2028-12-03", "Choose a date within the next year."),
    ] {
      tab.type(last_day, day)
      tab.click("Open them")
      expect tab.is_visible(refusal) and proposed(ann) == ["Fan: Mon 6 Dec, morning"]
    }

    tab.type(last_day, "2027-12-02")
    tab.click("Open them")
    expect proposed(ann) == ["Fan: Thu 4 Mar, morning"] and tab.count(css("dialog")) == 0
    afterwards: [(Slot, Opening)] = [
      (slot_on("03-03", :afternoon), :closed("Rewiring")),
      (slot_on("03-06", :morning), :closed("Weekend")),
      (slot_on("03-13", :morning), :open),
      (slot_on("03-13", :afternoon), :closed("Weekend")),
      (slot_on("04-02", :morning), :closed("Floors")),
      (slot_on("04-02", :afternoon), :closed("Floors")),
      (slot_on("12-02", :afternoon), :open),
      (slot_on("12-03", :morning), :closed("Rewiring")),
      (slot_on("12-03", :afternoon), :closed("Rewiring")),
    ]

    for (slot, opening) in afterwards {
      expect (slot, session(ann, slot).opening) == (slot, opening)
    }
  })
}

test "an ordinary weekend isn't opened with a closure, even one whose reason is Weekend"
    with scenarios, test_tabs {
  play(() => {
    (mia, saturday) = (open_lab(), slot_on("03-06", :morning))
    mia.send(Server.opening.close(slot_on("03-05", :morning), "Weekend", Date.parse("2027-03-08")))
    tab = mia.open_tab("/sessions/2027-03-06/morning")
    expect tab.is_visible("Open this session") and not tab.is_visible("Open through…")
    expect open_through(mia, saturday, "Weekend", "2027-03-08") fails e
      and e.message == "This session isn't one that a manager has closed."

    open_through(mia, slot_on("03-05", :morning), "Weekend", "2027-03-08")
    expect session(mia, saturday).opening == :closed("Weekend")
    expect session(mia, slot_on("03-08", :afternoon)).opening == :open
  })
}

test "opening a closure moves no confirmed job, and is refused from a session that has begun"
    with scenarios {
  play(() => {
    mia = open_lab()
    mia.send(Server.opening.close(monday_afternoon, "Rewiring", Date.parse("2027-03-03")))
    _ = (list_job(mia, "Fan", booth, 0, 0), list_job(mia, "Mic", booth, 0, 0))
    confirm_session(mia, slot_on("03-04", :morning))
    move_clock(4h)
    expect open_through(mia, monday_afternoon, "Rewiring", "2027-03-05") fails e
      and e.message == "Mon 1 Mar, afternoon has already begun."

    open_through(mia, tuesday_morning, "Rewiring", "2027-03-05")
    expect proposed(mia) == ["Mic: Tue 2 Mar, morning"]
    expect session(mia, slot_on("03-04", :morning)).cards.map(card => card.stage) == [:confirmed]
  })
}

test "a screen that's out of date doesn't open a closure that has another reason"
    with scenarios, test_tabs {
  play(() => {
    (mia, admin, tuesday) = (open_lab(), signed_in("admin"), tuesday_morning)
    mia.send(Server.opening.close(tuesday, "Rewiring", none))
    tab = mia.open_tab("/sessions/2027-03-02/morning")
    tab.click("Open through…")
    tab.type(last_day, "2027-03-05")
    tab.hide()
    admin.send(Server.opening.open(tuesday))
    admin.send(Server.opening.close(tuesday, "Floors", none))
    expect open_through(mia, tuesday, "Rewiring", "2027-03-05") fails e
      and e.message == "This session's reason has changed. Check it, and try again."

    tab.show()
    wait(1s)
    tab.click("Open them")
    expect tab.has_text(css("dialog"), "changed")
      and session(mia, tuesday).opening == :closed("Floors")
  })
}
