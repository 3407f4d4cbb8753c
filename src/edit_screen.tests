// A job's form, when the job is confirmed while someone is typing in it.
import random
import test_tabs { BrowserTab, css }
import time { Date }
import server/scenarios { TestClient, becomes_true, wait }
import ../share/noise { RoomId }
import ./jobs { Details }
import ./lab {
  confirm_session, details, fan, file_of, joined, list_attended, list_job, monday_afternoon, one_of,
  open_lab, reverb, seen_job, tick, wait_of,
}
import ./main { play }

const locked =
  "This job is confirmed for Mon 1 Mar, afternoon, so its room, scores and date are locked."

fn confirm_under(tab: BrowserTab, manager: TestClient) {
  confirm_session(manager, monday_afternoon)
  expect becomes_true(3s, () => tab.is_disabled("Noise"))
  wait(1s)
}

test "a score that was typed before its job was confirmed is kept, and refused until it's taken out"
    with scenarios, test_tabs {
  play(() => {
    (mia, ann) = (open_lab(), joined("Ann"))
    _ = list_job(ann, "Fan", reverb, 70, 60)
    tab = ann.open_tab("/jobs/1")
    tab.resize(390, 700)
    tab.click("Edit")
    tab.type("Title", "Big fan")
    tab.type("Noise", "95")
    confirm_under(tab, mia)
    expect tab.value("Noise") == "95" and tab.has_text(css(".alert"), locked)
    notice = tab.bounding_box(css(".alert"))
    expect 0.0 <= notice.y and notice.y + notice.height <= tab.bounding_box("Title").y

    tab.click("Save")
    expect tab.texts(css(".form-error")) == [locked] and tab.value("Noise") == "95"
    refusal = tab.bounding_box(css(".form-error"))
    expect refusal.y + refusal.height <= tab.bounding_box(css("header nav")).y
    expect file_of(ann, fan).details == details("Fan", reverb, 70, 60)

    other_tab = ann.open_tab("/jobs/1")
    other_tab.click("Take Fan out of its session")
    other_tab.click("Take it out")
    expect becomes_true(3s, () => not tab.is_disabled("Noise"))
    wait(1s)
    tab.click("Save")
    expect tab.texts(css("h1")) == ["Big fan Proposed"]
    expect file_of(ann, fan).details == details("Big fan", reverb, 95, 60)
  })
}

test "Cancel discards a tick that can't be saved, and a new title alone still saves"
    with scenarios, test_tabs {
  play(() => {
    (mia, ann) = (open_lab(), joined("Ann"))
    _ = list_attended(ann, "Fan", reverb)
    was = file_of(ann, fan).details
    tab = ann.open_tab("/jobs/1")
    tab.click("Edit")
    tab.click(tick)
    confirm_under(tab, mia)
    expect not tab.is_checked(tick)
    tab.click("Save")
    expect tab.texts(css(".form-error")) == [locked] and file_of(ann, fan).details == was

    tab.click("Cancel")
    tab.click("Edit")
    expect tab.is_checked(tick) and tab.is_disabled(tick)
    tab.type("Title", "Old fan")
    tab.click("Save")
    expect tab.texts(css("h1")) == ["Old fan Confirmed"]
    expect file_of(ann, fan).details == Details { ..was, title: "Old fan" }
  })
}

test "a score or a date that's half typed when its job is confirmed is refused in the same words"
    with scenarios, test_tabs {
  set_time_limit(2m)
  field = each("Room", "Noise", "Tolerance", "Not before")
  play(() => {
    (mia, ann) = (open_lab(), joined("Ann"))
    _ = list_job(ann, "Fan", reverb, 70, 60)
    tab = ann.open_tab("/jobs/1/edit")
    tab.type("Title", "Big fan")
    match field {
      "Room" => tab.type(field, "Choose a room")
      "Not before" => tab.press_in(field, "3")
      else => tab.type(field, "")
    }

    confirm_under(tab, mia)
    tab.click("Save")
    expect tab.texts(css(".form-error")) == [locked]
    expect file_of(ann, fan).details == details("Fan", reverb, 70, 60)
  })
}

test "a reload keeps a new title, and only quotes a score that can't be saved"
    with scenarios, test_tabs {
  play(() => {
    (mia, ann) = (open_lab(), joined("Ann"))
    _ = list_job(ann, "Fan", reverb, 70, 60)
    tab = ann.open_tab("/jobs/1")
    tab.click("Edit")
    tab.type("Title", "Big fan")
    tab.type("Noise", "95")
    confirm_under(tab, mia)
    tab.click("Save")
    expect tab.texts(css(".form-error")) == [locked]

    tab.reload()
    expect (tab.value("Title"), tab.value("Noise")) == ("Big fan", "70")
      and tab.is_disabled("Noise")
    expect tab.has_text(css("#notices"), "95")
    tab.click("Save")
    expect tab.texts(css("h1")) == ["Big fan Confirmed"]
    expect file_of(ann, fan).details == details("Big fan", reverb, 70, 60)
    expect tab.texts(css(".history p"))
      == ["Confirmed for Mon 1 Mar, afternoon", "Listed for Reverb, noise 70, tolerance 60"]
  })
}

type Step = enter | confirm_or_take_out | save

test "Save either saves all that was typed, or is refused and keeps it in the form" (seed: u32)
    with scenarios, test_tabs {
  set_time_limit(2m)
  play(() => {
    (mia, ann) = (open_lab(), joined("Ann"))
    id = list_job(ann, "Fan", reverb, 70, 60)
    tab = ann.open_tab("/jobs/1/edit")
    var rng = random.new(seed)
    var was = file_of(ann, fan).details
    var typed = file_of(ann, fan).details
    var is_confirmed = false
    for _ in 0..40 {
      match one_of(edit rng, [Step.enter, :enter, :confirm_or_take_out, :save]) {
        :enter => {
          field = if is_confirmed { Field.title } else { one_of(edit rng, Field.all) }
          enter(tab, edit typed, field, rng.between(1, 3))
        }
        :confirm_or_take_out => {
          if is_confirmed {
            mia.send(Server.jobs.take_out(seen_job(mia, id)))
          } else {
            confirm_session(mia, wait_of(mia, id).slot)
          }

          is_confirmed = not is_confirmed
          wait(3s)
        }
        :save => {
          tab.click("Save")
          if is_confirmed and Details { ..typed, title: was.title } != was {
            expect tab.has_text(css(".form-error"), "so its room, scores and date are locked.")
          } else {
            was = typed
            tab.click("Edit")
          }

          wait(1s)
        }
      }

      expect file_of(ann, fan).details == was and in_form(tab) == typed
    }
  })
}

type Field = title | room | noise | tolerance | tick | date

fn enter(tab: BrowserTab, edit typed: Details, field: Field, choice: Int) {
  match field {
    :title => {
      typed.title = "Fan {choice}"
      tab.type("Title", typed.title)
    }
    :room => {
      typed.room = RoomId(choice)
      tab.type("Room", ["Anechoic", "Reverb", "Booth"][choice - 1])
    }
    :noise => {
      typed.noise = 60 + 10 * choice
      tab.type("Noise", "{typed.noise}")
    }
    :tolerance => {
      typed.tolerance = 50 + 10 * choice
      tab.type("Tolerance", "{typed.tolerance}")
    }
    :tick => {
      typed.is_attended = not typed.is_attended
      tab.click(tick)
    }
    :date => {
      text = ["", "2027-03-03", "2027-03-04"][choice - 1]
      typed.not_before = Date.parse(text)
      tab.type("Not before", text)
    }
  }
}

fn in_form(tab: BrowserTab) -> Details {
  Details {
    title: tab.value("Title"),
    room: RoomId(number_in(tab, "Room")),
    noise: number_in(tab, "Noise"),
    tolerance: number_in(tab, "Tolerance"),
    is_attended: tab.is_checked(tick),
    not_before: Date.parse(tab.value("Not before")),
  }
}

fn number_in(tab: BrowserTab, field: Str) -> Int {
  tab.value(field).to_int() else panic("it holds a number")
}
