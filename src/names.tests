// Each person has a name of their own.
import calls { Edit }
import tasks
import test_tabs { css }
import server/scenarios { checkpoint, consistently, start }
import ./account
import ./lab {
  accept, booth, everyone, file_of, id_of, invite, joined, list_job, open_lab, own_name, rename,
  reverb, signed_in, unordinary,
}
import ./main { play }
import ./people
import ./rooms

test "a researcher can't pass as the manager, but can respell their own name" with scenarios {
  play(() => {
    (_, ann, bo) = (open_lab(), joined("Ann"), joined("Bo"))
    id = list_job(ann, "Fan", reverb, 50, 100)
    for name in ["Mia", "mia", " MIA ", "M\u{200c}ia"] {
      expect rename(ann, name) fails e and e.message == "Someone here is already called Mia."
    }

    file = file_of(bo, id)
    expect file.card.researcher == "Ann" and file.history.map(entry => copy entry.by) == ["Ann"]
    rename(ann, "ANN")
    expect own_name(ann) == "ANN"
  })
}

test "a second Bo can't be invited, but an invitation can be sent again" with scenarios {
  play(() => {
    (mia, _, _) = (open_lab(), joined("Ann"), joined("Bo"))
    since = checkpoint()
    expect invite(mia, "lund", name: "bo") fails e
      and e.message == "Someone here is already called Bo."
    expect consistently(20s, () => since.outgoing_calls("MAIL").is_empty())
    expect everyone(mia) == ["Admin", "Ann", "Bo", "Mia"]

    for _ in 0..2 { _ = invite(mia, "lund", name: "Bo Lund") }
    expect everyone(mia) == ["Admin", "Ann", "Bo", "Bo Lund", "Mia"]
  })
}

test "an invitation that's refused over a name leaves the earlier link working" with scenarios {
  play(() => {
    mia = open_lab()
    code = invite(mia, "Cy")
    expect invite(mia, "cy", name: "Mia") fails e and e.field == "name"
    expect accept(code) and own_name(signed_in("cy")) == "Cy"
  })
}

test "invited and disabled accounts hold their names, until they're given up" with scenarios {
  play(() => {
    (mia, ann, _) = (open_lab(), joined("Ann"), joined("Bo"))
    _ = invite(mia, "Cy")
    mia.send(Server.people.set_disabled(id_of(mia, "bo"), true))
    expect rename(ann, "Cy") fails e and e.message == "Someone here is already called Cy."
    expect rename(ann, "Bo") fails e and e.message == "Someone here is already called Bo."

    mia.send(Server.people.withdraw(id_of(mia, "cy")))
    rename(ann, "Cy")
    _ = invite(mia, "lee", name: "Ann")
    expect everyone(mia) == ["Admin", "Ann", "Bo", "Cy", "Mia"]
  })
}

test "when two people ask for one name at once, just one of them gets it" with scenarios {
  simulate(only: [], () => play(() => {
    (ann, bo) = (joined("Ann"), joined("Bo"))
    (anns, bos) = tasks.all(
      () => ann.post_call(Server.account.rename(Edit.of("Ann", "Dee"))),
      () => bo.post_call(Server.account.rename(Edit.of("Bo", "Dee"))),
    )

    is_anns = anns.status() == 200
    (won, lost) = if is_anns { (anns, bos) } else { (bos, anns) }
    expect won.status() == 200 and lost.contains("Someone here is already called Dee.")
    expect "{own_name(ann)} and {own_name(bo)}"
      == if is_anns { "Dee and Bo" } else { "Ann and Dee" }
  }))
}

test "an admin from ADMIN_EMAIL gets the first name that's free" with scenarios {
  play(() => {
    ann = joined("Ann")
    rename(ann, "admin 2")
    start(["ADMIN_EMAIL=third@example.com"])
    expect own_name(signed_in("third")) == "Admin 3"

    rename(ann, "Ann")
    start(["ADMIN_EMAIL=second@example.com"])
    expect own_name(signed_in("second")) == "Admin 2"
  })
}

// ## Hidden characters

const disguises: List<Text> = [
  "Mia\u{fffc}",
  "Mia\u{fff9}",
  "Mia\u{2800}",
  "Mia\u{0}",
  "Mia\u{7f}",
  "\u{202e}aiM\u{202c}",
  "\u{2800}",
  "\u{3164}",
  "M\u{200b}ia",
]

test "hidden characters are refused in a person's name, an invitation's and a room's"
    with scenarios {
  play(() => {
    (mia, bo) = (open_lab(), joined("Bo"))
    since = checkpoint()
    for name in disguises {
      expect rename(bo, name) fails e and e.message == unordinary and e.field == "name"
      expect invite(mia, "lee", name: name) fails e
        and e.message == unordinary
        and e.field == "name"
    }

    expect rename(bo, "M\u{200d}ia") fails e and e.message == "Someone here is already called Mia."
    expect consistently(20s, () => since.outgoing_calls("MAIL").is_empty())
    expect everyone(mia) == ["Admin", "Bo", "Mia"]

    expect mia.send(Server.rooms.add("Reverb\u{2800}")) fails e and e.message == unordinary
    expect mia.send(Server.rooms.rename(booth, Edit.of("Booth", "Reverb\u{2800}"))) fails e
      and e.message == unordinary
  })
}

test "a name may be in any alphabet" with scenarios {
  play(() => {
    (mia, bo) = (open_lab(), joined("Bo"))
    for name in ["Zoë O’Neil-Ray", "李明", "प्रिया", "علی\u{200c}رضا"] {
      rename(bo, name)
      expect own_name(bo) == name
    }

    _ = mia.send(Server.rooms.add("Lab 2 (A+B)"))
  })
}

// ## Through the page

test "a taken name is refused at the field of one's own name" with scenarios, test_tabs {
  play(() => {
    (_, ann, field) = (open_lab(), joined("Ann"), "Your name, as the lab sees it")
    tab = ann.open_tab("/account")
    tab.type(field, "mia")
    tab.click("Save name")
    expect tab.texts(css("fieldset[name=name] .field-error"))
      == ["Someone here is already called Mia."]
    expect tab.value(field) == "mia" and own_name(ann) == "Ann"

    tab.type(field, "Mia Lee")
    tab.click("Save name")
    expect tab.count(css(".field-error")) == 0 and own_name(ann) == "Mia Lee"
  })
}

test "a taken name is refused at the field of an invitation" with scenarios, test_tabs {
  play(() => {
    tab = open_lab().open_tab("/people")
    tab.type("Their name", "mia")
    tab.type("Their email", "lee@example.com")
    tab.click("Invite")
    expect tab.texts(css(".field-error")) == ["Someone here is already called Mia."]
    expect tab.attribute("Their name", "aria-invalid") == "true"
    expect tab.value("Their email") == "lee@example.com" and tab.count(css("ul.list li")) == 2
  })
}
