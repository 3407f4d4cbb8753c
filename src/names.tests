// Each person has a name of their own.
import calls { Edit }
import test_tabs { css }
import server/scenarios { TestClient, checkpoint, consistently }
import ./account { joined, mailed_code }
import ./job_file
import ./lab { list_job, open_lab, reverb }
import ./main { play }
import ./people

fn name_of(person: TestClient) -> Text { person.send(Server.account.my_name()) }

fn rename(person: TestClient, name: Text) {
  _ = person.send(Server.account.rename(Edit.of(name_of(person), name)))
}

fn invite(manager: TestClient, name: Text, email: Text) {
  manager.send(Server.people.invite(name, email, :researcher))
}

fn everyone(manager: TestClient) -> List<Text> {
  manager.send(Server.people.list()).map(person => copy person.name).sorted()
}

test "a researcher can't pass as the manager, but can respell their own name" with scenarios {
  play(() => {
    (_, ann, bo) = (open_lab(), joined("Ann"), joined("Bo"))
    id = list_job(ann, "Fan", reverb, 50, 100)
    for name in ["Mia", "mia", " MIA ", "M\u{200b}ia"] {
      expect rename(ann, name) fails e and e.message == "Someone here is already called Mia."
    }

    file = bo.send(Server.job_file.get(id))
    expect file.card.researcher == "Ann" and file.history.map(entry => copy entry.by) == ["Ann"]
    rename(ann, "ANN")
    expect name_of(ann) == "ANN"
  })
}

test "a second Bo can't be invited, but an invitation can be sent again" with scenarios {
  play(() => {
    (mia, _, _) = (open_lab(), joined("Ann"), joined("Bo"))
    since = checkpoint()
    expect invite(mia, "bo", "lund@example.com") fails e
      and e.message == "Someone here is already called Bo."
    expect consistently(20s, () => since.outgoing_calls("MAIL").is_empty())
    expect everyone(mia) == ["Admin", "Ann", "Bo", "Mia"]

    for _ in 0..2 {
      sent = checkpoint()
      invite(mia, "Bo Lund", "lund@example.com")
      _ = mailed_code("lund", sent)
    }

    expect everyone(mia) == ["Admin", "Ann", "Bo", "Bo Lund", "Mia"]
  })
}
