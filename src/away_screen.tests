// Time away, through the page.
import test_tabs { BrowserTab, css }
import server/scenarios { TestClient, becomes_true, wait }
import ./lab {
  booked_lab, confirm_session, go_away, id_of, invite, joined, list_attended, list_job,
  monday_afternoon, open_lab, own_period, proposed, reverb, tuesday_morning, wednesday_morning,
}
import ./main { play }
import ./opening
import ./people

fn open_form(client: TestClient) -> BrowserTab {
  tab = client.open_tab("/away")
  tab.click("Enter time away")
  tab
}

const date_fields: [Str] = ["First day", "First session", "Last day", "Last session"]

fn type_dates(tab: BrowserTab, texts: [Str]) {
  for i, field in date_fields { tab.type(field, texts[i]) }
}

fn rows(tab: BrowserTab) -> List<Text> { tab.texts(css("tbody td")) }

test "everyone sees who's away and how it holds up their jobs, but not why"
    with scenarios, test_tabs {
  play(() => {
    (mia, ann, bo) = (open_lab(), joined("Ann"), joined("Bo"))
    _ = (list_job(ann, "Fan", reverb, 0, 100), list_attended(bo, "Drill", reverb))
    tab = open_form(ann)
    expect tab.count(css("dialog select")) == 2
    type_dates(tab, ["2027-03-01", "afternoon", "2027-03-03", "morning"])
    tab.type("Reason, if any", "Hospital")
    tab.click("Save")
    row: List<Text> = ["Ann", "Mon 1 Mar, afternoon", "Wed 3 Mar, morning"]
    for own in [tab, mia.open_tab("/away")] {
      expect rows(own) == row + [Text("Hospital"), "Cancel"]
    }

    bench = bo.open_tab("/away")
    expect rows(bench) == row + [Text(""), ""]
    bench.visit("/")
    expect bench.texts(css(".away")) == List.filled(4, Text("Away: Ann"))
    expect bench.count(css("[aria-label='Wed 3 Mar, morning'] .away")) == 1
    bench.visit("/sessions/2027-03-01/afternoon")
    expect bench.is_visible("Away: Ann") and bench.count(css(".outside")) == 0
    why = "Ann is away from Mon 1 Mar, afternoon through Wed 3 Mar, morning."
    bench.visit("/jobs/1")
    expect bench.texts(css(".reason")) == [why]
    bench.visit("/queue")
    expect bench.texts(css(".reason"))
      == [why, "Nothing is in its way. This is the next open session."]

    form = ann.open_tab("/new")
    for (field, text) in [("Room", "Booth"), ("Noise", "0"), ("Tolerance", "100")] {
      form.type(field, text)
    }

    expect form.texts(css(".forecast")) == ["Wed 3 Mar, afternoon"]
      and form.texts(css(".reason")) == [why]

    tab.click("Cancel Ann's absence from Mon 1 Mar, afternoon through Wed 3 Mar, morning")
    tab.click("Cancel the absence")
    expect tab.is_visible("Nobody has any time away ahead.")
    expect proposed(ann) == ["Fan: Mon 1 Mar, afternoon", "Drill: Tue 2 Mar, morning"]
  })
}

test "the form names the jobs that a manager would take out, as the dates change"
    with scenarios, test_tabs {
  play(() => {
    (mia, ann) = booked_lab()
    tab = open_form(mia)
    type_dates(tab, ["2027-03-01", "afternoon", "2027-03-02", "afternoon"])
    expect tab.count(css(".displaced")) == 0
    tab.type("Who", "Ann")
    expect tab.count(css(".displaced li")) == 3
    tab.type("Last session", "morning")
    expect tab.texts(css(".displaced li"))
      == ["#1 Fan, on Mon 1 Mar, afternoon", "#2 Mic, on Tue 2 Mar, morning"]
    tab.click("Save")
    expect proposed(ann) == ["Fan: Wed 3 Mar, morning", "Mic: Wed 3 Mar, afternoon"]
    expect rows(tab)[0] == "Ann"
  })
}

test "a job that's confirmed while the form is open stops the first Save"
    with scenarios, test_tabs {
  is_heard_of = each(false, true)
  play(() => {
    (mia, ann) = (open_lab(), joined("Ann"))
    _ = list_attended(ann, "Fan", reverb)
    tab = open_form(ann)
    type_dates(tab, ["2027-03-01", "afternoon", "2027-03-01", "afternoon"])
    if is_heard_of {
      confirm_session(mia, monday_afternoon)
      expect becomes_true(3s, () => tab.count(css(".displaced li")) == 1)
      tab.click("Save")
    } else {
      tab.set_network(:late_request(5s))
      tab.click("Save")
      confirm_session(mia, monday_afternoon)
      tab.set_network(:ok)
    }

    wait(7s)
    expect tab.has_text(css(".form-error"), "changed") and proposed(ann).is_empty()
    expect tab.texts(css(".displaced li")) == ["#1 Fan, on Mon 1 Mar, afternoon"]
    tab.click("Save")
    expect proposed(ann) == ["Fan: Tue 2 Mar, morning"]
  })
}

test "the form says why an absence is refused, and keeps its typing" with scenarios, test_tabs {
  play(() => {
    (_, ann) = (open_lab(), joined("Ann"))
    _ = go_away(ann, own_period(ann, monday_afternoon, wednesday_morning))
    tab = open_form(ann)
    tab.type("Reason, if any", "Dentist")
    for (typing, why) in [
      (["2027-03-01", "morning", "2027-03-01", "morning"], "Mon 1 Mar, morning has already begun."),
      (
        ["2027-03-04", "afternoon", "2027-03-04", "morning"],
        "The last session is before the first.",
      ),
      (["2027-03-15", "morning", "2028-03-06", "morning"], "Choose a date within the next year."),
      (
        ["2027-03-03", "morning", "2027-03-03", "afternoon"],
        "Ann is already away from Mon 1 Mar, afternoon through Wed 3 Mar, morning.",
      ),
    ] {
      type_dates(tab, typing)
      tab.click("Save")
      expect tab.texts(css("dialog :is(.field-error, .form-error)")) == [why]
      expect date_fields.map(field => tab.value(field)) == typing.map(text => Text(text))
      expect tab.value("Reason, if any") == "Dentist"
    }

    tab.type("First session", "afternoon")
    tab.type("Reason, if any", "x".repeat(61))
    tab.click("Save")
    expect tab.is_visible("Keep the reason to 60 characters.")

    // The absence would overlap itself if it were saved twice.
    tab.type("Reason, if any", "")
    tab.set_network(:lost_reply(1))
    tab.click("Save")
    wait(20s)
    expect tab.count(css("dialog")) == 0 and tab.count(css("tbody tr")) == 2
  })
}

test "a wait gives its absence before the heading of a session that has a conflict"
    with scenarios, test_tabs {
  play(() => {
    (_, ann) = (open_lab(), joined("Ann"))
    _ = go_away(ann, own_period(ann, monday_afternoon, monday_afternoon))
    _ = (list_attended(ann, "Fan", reverb), list_attended(ann, "Mic", reverb))
    tab = ann.open_tab("/queue")
    expect tab.texts(css(".when")) == ["Tue 2 Mar, morning", "Tue 2 Mar, afternoon"]
    away = "Ann is away on Mon 1 Mar, afternoon."
    expect tab.texts(css(".detail"))[0] == away
    expect tab.texts(css(".detail > *"))[1..]
      == [away, "Not Tue 2 Mar, morning:", "Same room #1 Fan is using Reverb."]
  })
}

test "the forecast gives the date, the closures and the absences before the conflicts"
    with scenarios, test_tabs {
  play(() => {
    (mia, ann) = (open_lab(), joined("Ann"))
    for title in ["Fan", "Mic", "Bell"] { _ = list_attended(mia, title, reverb) }
    mia.send(Server.opening.close(tuesday_morning, "Drill", none))
    _ = go_away(ann, own_period(ann, wednesday_morning, wednesday_morning))
    tab = ann.open_tab("/new")
    for (field, text) in [
      ("Room", "Reverb"), ("Noise", "0"), ("Tolerance", "100"), ("Not before", "2027-03-02"),
    ] {
      tab.type(field, text)
    }

    expect tab.texts(css(".reasons > *")) == [
      "It can't run before Tue 2 Mar.",
      "The lab is closed on Tue 2 Mar, morning: Drill",
      "Ann is away on Wed 3 Mar, morning.",
      "Not Tue 2 Mar, afternoon:",
      "Same room #2 Mic is using Reverb.",
    ]
  })
}

test "a manager is offered herself first, and then everyone by name, even if invited or disabled"
    with scenarios, test_tabs {
  play(() => {
    (mia, _, _) = (open_lab(), joined("Ann"), joined("Bo"))
    _ = invite(mia, "cy")
    mia.send(Server.people.set_disabled(id_of(mia, "Bo"), true))
    expect open_form(mia).texts(css("dialog form > div:first-of-type option"))
      == ["Mia", "Admin", "Ann", "Bo", "cy"]
  })
}
