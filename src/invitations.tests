// An invitation only lasts while whoever sent it keeps their place.
import tasks
import test_tabs { css }
import server/scenarios { TestClient, anonymous, checkpoint, kill, start }
import ./account { joined, mailed_code, signed_in }
import ./away { go_away, monday_afternoon, period, tuesday_morning }
import ./lab { id_of, open_lab }
import ./main { play }
import ./names { everyone, rename }
import ./people { invited }
import ./reset
import ./roles { Role }

// Returns the code in the link that's mailed.
pub fn send_invitation(sender: TestClient, name: Str, role: Role = :researcher) -> Text {
  since = checkpoint()
  sender.send(Server.people.invite(name, "{name.lower_ascii()}@example.com", role))
  mailed_code(name, since)
}

// Returns whether the link worked.
pub fn accept(code: Text) -> Bool {
  status = anonymous().post_call(Server.reset.set_password(code, "a-password")).status()
  expect status < 500
  status == 200
}

test "disabling an admin deletes the invitations of hers that haven't been accepted"
    with scenarios {
  play(() => {
    (mia, ann, admin) = (open_lab(), joined("Ann"), signed_in("admin"))
    (eve, eve_id) = invited("Eve", :admin)
    (sam, cy) = (send_invitation(eve, "Sam", :admin), send_invitation(eve, "Cy"))
    expect accept(send_invitation(eve, "Dee"))
    flo = send_invitation(mia, "Flo")

    admin.send(Server.people.set_disabled(eve_id, true))
    expect not accept(sam) and not accept(cy)
    expect everyone(admin) == ["Admin", "Ann", "Dee", "Eve", "Flo", "Mia"]
    rename(ann, "Sam")
    expect signed_in("dee").send(Server.account.my_name()) == "Dee"
    expect accept(flo)

    admin.send(Server.people.set_disabled(eve_id, false))
    expect not accept(sam)
  })
}

test "People says who last sent each invitation, and a demotion deletes just that person's"
    with scenarios, test_tabs {
  play(() => {
    (mia, admin) = (open_lab(), signed_in("admin"))
    (cy, first_link) = (send_invitation(mia, "Cy"), send_invitation(mia, "Dee"))
    _ = go_away(mia, period(id_of(mia, "Cy"), monday_afternoon, tuesday_morning), "Exam")
    newest_link = send_invitation(admin, "Dee")
    kill()
    start([])

    tab = admin.open_tab("/people")
    tab.click("Make mia@example.com admin")
    expect tab.texts(css("ul.list li > div"))[2..] == [
      "Cy (cy@example.com) researcher, invited by Mia",
      "Dee (dee@example.com) researcher, invited by Admin",
    ]

    expect admin.send(Server.away.list()).size == 1

    tab.click("Make mia@example.com manager")
    expect everyone(admin) == ["Admin", "Dee", "Mia"] and admin.send(Server.away.list()).is_empty()
    expect not accept(cy) and not accept(first_link) and accept(newest_link)
    tab.reload()
    expect not tab.screen().contains("invited")
  })
}

test "an invitation that's sent or accepted as its sender is disabled doesn't stay open"
    with scenarios {
  simulate(only: [], () => play(() => {
    (admin, (eve, eve_id)) = (signed_in("admin"), invited("Eve", :admin))
    sam = send_invitation(eve, "Sam", :admin)
    (is_accepted, inviting, disabling) = tasks.all(
      () => accept(sam),
      () => eve.post_call(Server.people.invite("Cy", "cy@example.com", :admin)),
      () => admin.post_call(Server.people.set_disabled(eve_id, true)),
    )

    expect disabling.status() == 200 and inviting.status() is 200 | 401
    expect admin.send(Server.people.list()).all(person => not person.is_invited)
    expect everyone(admin).filter(name => name != "Sam") == ["Admin", "Eve"]
    expect everyone(admin).has("Sam") == is_accepted
  }))
}
