import test_tabs { css }
import unicode
import server/scenarios
import ./jobs
import ./lab {
  anechoic, booth, confirm_session, joined, list_job, monday_afternoon, open_lab, reverb, seen_job,
  signed_in,
}
import ./main { play }

test "a manager adds rooms, but not two with one name" with scenarios, test_tabs {
  play(() => {
    tab = signed_in("admin").open_tab("/rooms")
    for name in ["Anechoic", "Reverb", "anechoic "] {
      tab.type("New room", name)
      tab.click("Add room")
    }

    expect tab.is_visible("There's already a room called Anechoic.")
    expect tab.texts(css("td.room-name")) == ["Anechoic", "Reverb"]
  })
}

test "a loss shows in both directions, and can be changed or cleared" with scenarios, test_tabs {
  play(() => {
    tab = open_lab().open_tab("/rooms")
    expect tab.texts(css(".loss")) == ["40", "20", "40", "Not set", "20", "Not set"]
    expect tab.has_text(css(".alert"), "for 1 pair of rooms")

    tab.click("Booth to Reverb: Not set")
    tab.type("Points lost between them", "101")
    tab.click("Save")
    expect tab.is_visible("Enter a whole number from 0 to 100.")
    tab.type("Points lost between them", "0")
    tab.click("Save")
    expect tab.texts(css(".loss")) == ["40", "20", "40", "0", "20", "0"]
    expect tab.count(css(".alert")) == 0

    tab.click("Anechoic to Reverb: 40")
    tab.type("Points lost between them", "")
    tab.click("Save")
    expect tab.texts(css(".loss")) == ["Not set", "20", "Not set", "0", "20", "0"]
  })
}

test "a room is renamed, retired and brought back with its losses" with scenarios, test_tabs {
  play(() => {
    tab = open_lab().open_tab("/rooms")
    tab.click("Edit Booth")
    tab.type("Name", "REVERB")
    tab.click("Save")
    expect tab.is_visible("There's already a room called Reverb.")
    tab.type("Name", "Studio")
    tab.click("Save")
    tab.click("Edit Studio")
    tab.click("Retire room")
    expect tab.texts(css(".loss")) == ["40", "40"]
    tab.click("Bring back Studio")
    expect tab.texts(css("td.room-name")) == ["Anechoic", "Reverb", "Studio"]
    expect tab.texts(css(".loss")) == ["40", "20", "40", "Not set", "20", "Not set"]
  })
}

test "a room is retired once its jobs have gone, and keeps its name" with scenarios, test_tabs {
  play(() => {
    (mia, ann) = (open_lab(), joined("Ann"))
    (fan, mic) = (list_job(ann, "Fan", booth, 0, 100), list_job(ann, "Mic", booth, 0, 100))
    confirm_session(mia, monday_afternoon)
    expect mia.send(Server.rooms.set_retired(booth, true)) fails e
      and e.message == "Booth still has 2 jobs to run."

    ann.send(Server.jobs.take_out(seen_job(ann, fan)))
    for id in [fan, mic] { ann.send(Server.jobs.withdraw(seen_job(ann, id))) }
    mia.send(Server.rooms.set_retired(booth, true))
    expect ann.open_tab("/jobs/1").texts(css(".stats dd")) == ["Booth", "0", "100"]
    expect mia.send(Server.rooms.add("booth")) fails e
      and e.message == "There's already a room called Booth."
    expect mia.send(Server.rooms.add("Lab ²")) fails e
      and e.message == "Use ordinary letters, digits and punctuation."
  })
}

test "a loss needs two real rooms, and doesn't undo another manager's" with scenarios {
  play(() => {
    mia = open_lab()
    expect mia.send(Server.rooms.set_loss(booth, booth, Edit.of(none, 5))) fails e
      and e.message == "A loss is between two different rooms."
    expect mia.send(Server.rooms.set_loss(booth, RoomId(9), Edit.of(none, 5))) fails e
      and e.kind is :not_found
    expect mia.send(Server.rooms.set_loss(reverb, anechoic, Edit.of(35, 5))) fails _
    expect mia.send(Server.rooms.list()).losses.between(anechoic, reverb) == 40
  })
}

test "a researcher reads the losses, but can't change the lab" with scenarios, test_tabs {
  play(() => {
    (_, ann) = (open_lab(), joined("Ann"))
    tab = ann.open_tab("/rooms")
    expect tab.is_disabled("Anechoic to Reverb: 40") and not tab.is_visible("Add room")
    expect ann.send(Server.rooms.add("Den")) fails e and e.kind is :forbidden
    expect ann.send(Server.rooms.set_retired(booth, true)) fails e and e.kind is :forbidden
    expect ann.send(Server.rooms.set_loss(anechoic, reverb, Edit.of(40, 99))) fails e
      and e.kind is :forbidden
  })
}

test "a room isn't added twice because of a doubled space" with scenarios {
  play(() => {
    mia = open_lab()
    _ = mia.send(Server.rooms.add("Big hall"))
    expect mia.send(Server.rooms.add("Big  hall")) fails e
      and e.message == "There's already a room called Big hall."
  })
}

// None of these changes what a screen shows, apart from the case.
type Disguise = capitals | padded | doubled_space | tab | no_break_space | zero_width | soft_hyphen

fn disguised(name: Str, disguise: Disguise) -> Text {
  match disguise {
    :capitals => unicode.upper(name)
    :padded => " {name} "
    :doubled_space => name.replace(" ", "  ")
    :tab => name.replace(" ", "\t")
    :no_break_space => name.replace(" ", "\u{a0}")
    :zero_width => "\u{200b}{name}"
    :soft_hyphen => name.replace("l", "l\u{ad}")
  }
}

type FewDisguises = List<Disguise> where it.size <= 4

test "a name is taken just if it looks like another room's" (
  one: FewDisguises,
  other: FewDisguises,
) {
  wanted = each("Big hall", "Bighall", "Big hall 2", "Bíg hall")
  var saved = Text("Big hall"), typed = Text(wanted)
  for disguise in one { saved = disguised(saved, disguise) }
  for disguise in other { typed = disguised(typed, disguise) }

  var db = State {}
  db.rooms.put(RoomId(1), state.Room { name: saved })
  if wanted == "Big hall" {
    expect check_name_is_free(db, RoomId(2), typed) fails _
  } else {
    check_name_is_free(db, RoomId(2), typed)
  }

  check_name_is_free(db, RoomId(1), typed)
}
