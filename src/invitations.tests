// An invitation only lasts while whoever sent it keeps their place.
import tasks
import test_tabs { css }
import server/scenarios
import ./away
import ./lab {
  accept, everyone, go_away, id_of, invite, joined, monday_afternoon, open_lab, own_name, period,
  rename, restart, signed_in, tuesday_morning,
}
import ./main { play }
import ./people

test "disabling an admin deletes the invitations of hers that haven't been accepted"
    with scenarios {
  play(() => {
    (mia, ann, admin) = (open_lab(), joined("Ann"), signed_in("admin"))
    (eve, eve_id) = (joined("Eve", :admin), id_of(admin, "Eve"))
    (sam, cy) = (invite(eve, "Sam", :admin), invite(eve, "Cy"))
    expect accept(invite(eve, "Dee"))
    flo = invite(mia, "Flo")

    admin.send(Server.people.set_disabled(eve_id, true))
    expect not accept(sam) and not accept(cy)
    expect everyone(admin) == ["Admin", "Ann", "Dee", "Eve", "Flo", "Mia"]
    rename(ann, "Sam")
    expect own_name(signed_in("dee")) == "Dee"
    expect accept(flo)

    admin.send(Server.people.set_disabled(eve_id, false))
    expect not accept(sam)
  })
}

test "People says who last sent each invitation, and a demotion deletes just that person's"
    with scenarios, test_tabs {
  play(() => {
    (mia, admin) = (open_lab(), signed_in("admin"))
    (cy, first_link) = (invite(mia, "Cy"), invite(mia, "Dee"))
    _ = go_away(mia, period(id_of(mia, "Cy"), monday_afternoon, tuesday_morning), "Exam")
    newest_link = invite(admin, "Dee")
    restart()

    tab = admin.open_tab("/people")
    tab.click("Make mia@example.com admin")
    expect tab.texts(css("ul.list li > div"))[2..] == [
      "Cy (cy@example.com) researcher, invited by Mia",
      "Dee (dee@example.com) researcher, invited by Admin",
    ]

    expect admin.send(Server.away.list()).size == 1

    tab.click("Make mia@example.com manager")
    expect everyone(admin) == ["Admin", "Dee", "Mia"] and admin.send(Server.away.list()).is_empty()
    expect not accept(cy) and not accept(first_link) and accept(newest_link)
    tab.reload()
    expect not tab.screen().contains("invited")
  })
}

test "an invitation that's sent or accepted as its sender is disabled doesn't stay open"
    with scenarios {
  simulate(only: [], () => play(() => {
    (admin, eve) = (signed_in("admin"), joined("Eve", :admin))
    (eve_id, sam) = (id_of(admin, "Eve"), invite(eve, "Sam", :admin))
    (is_accepted, inviting, disabling) = tasks.all(
      () => accept(sam),
      () => eve.post_call(Server.people.invite("Cy", "cy@example.com", :admin)),
      () => admin.post_call(Server.people.set_disabled(eve_id, true)),
    )

    expect disabling.status() == 200 and inviting.status() is 200 | 401
    expect admin.send(Server.people.list()).all(person => not person.is_invited)
    expect everyone(admin).filter(name => name != "Sam") == ["Admin", "Eve"]
    expect everyone(admin).has("Sam") == is_accepted
  }))
}
