// An invitation only lasts while whoever sent it keeps their place.
import server/scenarios { TestClient, anonymous, checkpoint }
import ./account { joined, mailed_code, signed_in }
import ./lab { open_lab }
import ./main { play }
import ./names { everyone, rename }
import ./people { invited }
import ./reset
import ./roles { Role }

// Returns the code in the link that's mailed.
pub fn send_invitation(sender: TestClient, name: Str, role: Role = :researcher) -> Text {
  since = checkpoint()
  sender.send(Server.people.invite(name, "{name.lower_ascii()}@example.com", role))
  mailed_code(name, since)
}

// Returns whether the link worked.
pub fn accept(code: Text) -> Bool {
  status = anonymous().post_call(Server.reset.set_password(code, "a-password")).status()
  expect status < 500
  status == 200
}

test "disabling an admin deletes the invitations of hers that haven't been accepted"
    with scenarios {
  play(() => {
    (mia, ann, admin) = (open_lab(), joined("Ann"), signed_in("admin"))
    (eve, eve_id) = invited("Eve", :admin)
    (sam, cy) = (send_invitation(eve, "Sam", :admin), send_invitation(eve, "Cy"))
    expect accept(send_invitation(eve, "Dee"))
    flo = send_invitation(mia, "Flo")

    admin.send(Server.people.set_disabled(eve_id, true))
    expect not accept(sam) and not accept(cy)
    expect everyone(admin) == ["Admin", "Ann", "Dee", "Eve", "Flo", "Mia"]
    rename(ann, "Sam")
    expect signed_in("dee").send(Server.account.my_name()) == "Dee"
    expect accept(flo)

    admin.send(Server.people.set_disabled(eve_id, false))
    expect not accept(sam)
  })
}
