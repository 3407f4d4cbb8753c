// The screens follow the lab as it changes. That mustn't take away what someone is typing.
import calls { Edit }
import test_tabs
import server/scenarios { TestClient, move_clock, wait }
import ./lab {
  anechoic, booth, confirm_session, go_away, joined, list_job, monday_afternoon, open_lab,
  own_period, report_on, reverb, signed_in, slot_on, tuesday_afternoon, tuesday_morning,
  wednesday_morning,
}
import ./main { play }
import ./opening
import ./planner { JobId }
import ./rooms

const remark = "A remark for the lab, if any"

// The forms for jobs, rooms, sessions and absences, with the button that opens each and one of its
// fields.
table Form         | address: Str                   | opener: Str?             | field: Str                 | button: Str {
  report_from_plan | "/"                            | "Mark Fan finished"      | remark                     | "Mark finished"
  report_from_list | "/jobs"                        | "Mark Fan finished"      | remark                     | "Mark finished"
  report_from_job  | "/jobs/1"                      | "Mark Fan finished"      | remark                     | "Mark finished"
  notes            | "/jobs/1"                      | none                     | "Private notes"            | "Save notes"
  edit_job         | "/jobs/4/edit"                 | none                     | "Title"                    | "Save"
  new_job          | "/new"                         | none                     | "Title"                    | "Add to the queue"
  copy_job         | "/jobs/2"                      | "Copy"                   | "Title"                    | "Add to the queue"
  closing          | "/sessions/2027-03-05/morning" | "Close this session"     | "Reason"                   | "Close it"
  open_through     | "/sessions/2027-03-08/morning" | "Open through…"          | "Last day to open"         | "Open them"
  new_room         | "/rooms"                       | none                     | "New room"                 | "Add room"
  room             | "/rooms"                       | "Edit Booth"             | "Name"                     | "Save"
  loss             | "/rooms"                       | "Anechoic to Reverb: 40" | "Points lost between them" | "Save"
  absence          | "/away"                        | "Enter time away"        | "Reason, if any"           | "Save"
}

test "each form keeps its typing and its button while the lab changes around it"
    with scenarios, test_tabs {
  set_time_limit(2m)
  form = Form.all[each(0..Form.all.size)]
  play(() => {
    (mia, ann, admin) = (open_lab(), joined("Ann"), signed_in("admin"))
    _ = (list_job(mia, "Fan", booth, 0, 0), list_job(mia, "Bell", anechoic, 0, 0))
    _ = (list_job(ann, "Mic", booth, 0, 0), list_job(mia, "Horn", booth, 0, 0))
    for slot in [monday_afternoon, tuesday_morning] { confirm_session(mia, slot) }
    mia.send(Server.opening.close(slot_on("03-08", :morning), "Rewiring", none))
    move_clock(4h)

    tab = mia.open_tab(form.address)
    if form.opener is some(opener) { tab.click(opener) }
    typed = if form is :open_through { "2027-03-09" } else { "55" }
    tab.type(form.field, typed)
    for change in Change.all {
      make(change, ann, admin)
      wait(5s)
      expect (change, tab.is_visible(form.button)) == (change, true)
      expect tab.value(form.field) == typed and not tab.is_disabled(form.button)
    }
  })
}

type Change =
  | new_job
  | new_room
  | new_loss
  | midnight
  | session_begins
  | report
  | confirmation
  | absence

fn make(change: Change, researcher: TestClient, manager: TestClient) {
  match change {
    :new_job => _ = list_job(researcher, "Drill", reverb, 0, 0)
    :new_room => _ = manager.send(Server.rooms.add("Den"))
    :new_loss => _ = manager.send(Server.rooms.set_loss(reverb, booth, Edit.of(none, 10)))
    :midnight => move_clock(12h)
    :session_begins => move_clock(8h)
    :report => report_on(manager, JobId(2), :another_try)
    :confirmation => confirm_session(manager, tuesday_afternoon)
    :absence =>
      _ = go_away(researcher, own_period(researcher, wednesday_morning, wednesday_morning))
  }
}
