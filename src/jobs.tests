import test_tabs { css }
import server/scenarios { anonymous, day, move_clock }
import ./job_file
import ./lab {
  anechoic, booth, details, file_of, joined, list_job, open_lab, proposed, reverb, seen_job,
}
import ./main { play }
import ./rooms

test "a researcher lists a job, edits it and withdraws it" with scenarios {
  play(() => {
    (_, ann) = (open_lab(), joined("Ann"))
    id = list_job(ann, "Fan", reverb, 70, 60)
    (was, wanted) = (details("Fan", reverb, 70, 60), details("Big fan", booth, 80, 50))
    _ = ann.send(Server.jobs.update(id, Edit.of(was, wanted)))
    file = file_of(ann, id)
    expect (file.details, file.card.room, file.card.researcher) == (wanted, "Booth", "Ann")

    ann.send(Server.jobs.withdraw(seen_job(ann, id)))
    expect ann.send(Server.jobs.update(id, Edit.of(wanted, was))) fails e
      and e.message == "That job has been withdrawn."
    expect anonymous().send(Server.job_file.get(id)) fails e and e.kind is :signed_out
  })
}

test "a colleague can only read a job, and a manager can withdraw it but not edit it"
    with scenarios {
  play(() => {
    (mia, ann, bo) = (open_lab(), joined("Ann"), joined("Bo"))
    id = list_job(ann, "Fan", reverb, 70, 60)
    offered = [ann, mia, bo].map(person => file_of(person, id).allowed)
    expect offered == [[:update, :annotate, :withdraw], [:withdraw], []]

    change = Edit.of(details("Fan", reverb, 70, 60), details("Fan", reverb, 0, 100))
    expect bo.send(Server.jobs.update(id, change)) fails e and e.message == "That isn't your job."
    expect bo.send(Server.jobs.withdraw(seen_job(bo, id))) fails e and e.kind is :forbidden
    expect mia.send(Server.jobs.update(id, change)) fails e
      and e.message == "Only its researcher can edit a job."
    mia.send(Server.jobs.withdraw(seen_job(mia, id)))
  })
}

test "a job needs a room that's in use, and a room with jobs can't be retired" with scenarios {
  play(() => {
    (mia, ann) = (open_lab(), joined("Ann"))
    id = list_job(ann, "Fan", booth, 70, 60)
    expect mia.send(Server.rooms.set_retired(booth, true)) fails e
      and e.message == "Booth still has 1 job to run."
    ann.send(Server.jobs.withdraw(seen_job(ann, id)))
    mia.send(Server.rooms.set_retired(booth, true))
    expect list_job(ann, "Fan", booth, 70, 60) fails e
      and e.message == "Booth has been retired. Choose another room."
    expect list_job(ann, "Fan", RoomId(9), 70, 60) fails e and e.field == "room"
  })
}

fn not_before(text: Str) -> Details {
  Details { ..details("Fan", anechoic, 70, 60), not_before: Date.parse(text) }
}

test "a date is from today to a year ahead, and may be kept once it has passed" with scenarios {
  play(() => {
    (_, ann) = (open_lab(), joined("Ann"))
    expect ann.send(Server.jobs.add(not_before("2027-02-28"))) fails e
      and e.message == "That date has already passed."
    for too_late in ["2028-03-02", "9999-12-31"] {
      expect ann.send(Server.jobs.add(not_before(too_late))) fails e
        and e.message == "Choose a date within the next year."
    }

    _ = ann.send(Server.jobs.add(not_before("2028-03-01")))
    today = not_before("2027-03-01")
    id = ann.send(Server.jobs.add(today))
    move_clock(day * 2)
    expect ann.send(Server.jobs.update(id, Edit.of(today, Details { ..today, noise: 5 }))).noise
      == 5
  })
}

// ## Through the page

test "the form says where a job would go, and refuses a score over 100" with scenarios, test_tabs {
  play(() => {
    (_, ann) = (open_lab(), joined("Ann"))
    _ = list_job(ann, "Horn", reverb, 95, 100)
    tab = ann.open_tab("/")
    tab.click("List a job")
    tab.type("Title", "Mic")
    tab.type("Room", "Anechoic")
    tab.type("Noise", "0")
    tab.type("Tolerance", "55")
    expect tab.texts(css(".forecast")) == ["Mon 1 Mar, afternoon"]
    tab.type("Tolerance", "54")
    expect tab.texts(css(".forecast")) == ["Tue 2 Mar, morning"]
    expect tab.has_text(css(".reason"), "#1 Horn would send 55")
    tab.type("Not before", "2027-03-04")
    expect tab.texts(css(".forecast")) == ["Thu 4 Mar, morning"]

    tab.type("Noise", "101")
    tab.click("Add to the queue")
    expect tab.is_visible("Enter a whole number from 0 to 100.")
    tab.type("Noise", "7")
    tab.click("Add to the queue")
    expect tab.texts(css(".stats dd")) == ["Anechoic", "7", "54", "Thu 4 Mar, morning"]
    expect tab.has_text(css(".reason"), "It can't run before Thu 4 Mar.")
  })
}

test "an edited job keeps its place, and a withdrawn one gives it up" with scenarios, test_tabs {
  play(() => {
    (_, ann, bo) = (open_lab(), joined("Ann"), joined("Bo"))
    _ = (list_job(ann, "Fan", reverb, 0, 100), list_job(bo, "Voice", booth, 0, 100))
    expect not bo.open_tab("/jobs/1").is_visible("Edit")
    tab = ann.open_tab("/jobs/1")
    tab.click("Edit")
    tab.type("Room", "Booth")
    expect tab.texts(css(".forecast")) == ["Mon 1 Mar, afternoon"]
    tab.click("Save")
    expect proposed(ann) == ["Fan: Mon 1 Mar, afternoon", "Voice: Tue 2 Mar, morning"]
    tab.click("Withdraw")
    tab.click("Withdraw it")
    expect tab.is_visible("Withdrawn") and proposed(ann) == ["Voice: Mon 1 Mar, afternoon"]
  })
}
