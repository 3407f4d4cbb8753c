// Data from a release that let people share a name, hide characters in one and list any number of
// jobs, and that knew nothing of who has to be in a room, or who sent an invitation.
import calls { Edit }
import time { Date }
import server/members
import server/password_reset
import server/private_rows { Private }
import server/rules
import server/saved_state
import server/scenarios { TestClient, main_host, start }
import server/store
import ../share/noise { Losses, Points, RoomId }
import ./calendar { Calendar }
import ./jobs
import ./lab {
  anechoic, booth, everyone, expect_no_more, file_of, id_of, invite, joined, keep_jobs_to_run,
  list_job, list_jobs, monday_afternoon, proposed, rename, reverb, seen_job, session, set_attended,
  signed_in, unordinary,
}
import ./main { play }
import ./people
import ./planner { JobId }
import ./roles { Role }
import ./rooms
import ./state { Notes, Room, Status, UserName }

data OlderSound { room: RoomId, noise: Points, tolerance: Points }

data OlderJob {
  owner_id: Text,
  title: Text,
  sound: OlderSound,
  not_before: Date? = none,
  status: Status,
}

type OlderHappening = listed(OlderSound)
data OlderEvent { at: Moment, by_id: Text, what: OlderHappening }

// The tables that State had then, with no rules.
type OlderState {
  names: store.Table<Text, UserName> = store.Table(),
  rooms: store.Table<RoomId, Room> = store.Table(),
  losses: Losses = Losses {},
  calendar: Calendar = Calendar {},
  jobs: store.Table<JobId, OlderJob> = store.Table(),
  notes: store.Table<JobId, Private<Notes>> = store.Table(),
  history: store.Table<(JobId, Int), OlderEvent> = store.Table(),
}

OlderState is store.Tables

OlderState is saved_state.Stored {
  keeps_members = true
  keeps_jobs = true

  fn rules(_before: OlderState, _after: OlderState, edit _tx: saved_state.Tx) {}
}

const older_database = saved_state.Database<OlderState>.new()

// Starts the server on a lab where Ann has these jobs, and two people are called Bo. A second Ann
// has been invited.
fn start_on_older_data(anns_jobs: [(RoomId, Status)]) {
  start_on_older_lab(
    [("ann", "Ann", :researcher), ("bo", "Bo", :researcher), ("lund", "Bo", :researcher)],
    guests_name: "Ann",
    anns_jobs: anns_jobs,
  )
}

// Each account has the start of its email address, and a name. The guest is lee@example.com.
fn start_on_older_lab(
  accounts: [(Str, Str, Role)],
  guests_name: Str,
  anns_jobs: [(RoomId, Status)] = [],
  reverbs_name: Str = "Reverb",
) {
  main_host().run_function(() => {
    with saved_state.Store = older_database.open_in("older", state.store_options) {
      password = members.hash_password("a-password", older_database)
      older_database.change(rules.no_caller(), (db, tx) => {
        for (id, name) in [(anechoic, "Anechoic"), (reverb, reverbs_name), (booth, "Booth")] {
          db.rooms.put(id, Room { name })
        }

        for (who, name, role) in accounts {
          member = members.add_account(edit tx, "{who}@example.com", password, older_database)
          members.confirm_address(
            edit tx,
            member.id,
            member.name,
            members.allowed_by_app(),
            older_database,
          )
          members.set_role(
            edit tx,
            member.id,
            role.rank(),
            members.allowed_by_app(),
            older_database,
          )
          db.names.put(member.id, name)
          if who == "ann" { add_jobs(edit db, member.id, anns_jobs, tx.now) }
        }

        guest = password_reset.invite(
          edit tx,
          "lee@example.com",
          members.allowed_by_app(),
          older_database,
        )
        db.names.put(guest.id, guests_name)
      })

      older_database.close()
    }
  })

  start(["DATA=older"])
}

fn add_jobs(edit db: OlderState, owner_id: Str, listed: [(RoomId, Status)], now: Moment) {
  for i, (room, status) in listed {
    (id, sound) = (JobId(i + 1), OlderSound { room, noise: 0, tolerance: 100 })
    db.jobs.insert(id, OlderJob { owner_id, title: "Fan", sound, status })
    db.history.insert((id, 0), OlderEvent { at: now, by_id: owner_id, what: :listed(sound) })
  }
}

test "someone who was saved with 205 jobs keeps them, and lists again once they have 199"
    with scenarios {
  play(() => {
    start_on_older_data(List.filled(205, (booth, Status.waiting)))
    (mia, ann) = (joined("Mia", :manager), signed_in("ann"))
    expect proposed(ann).size == 205
    keep_jobs_to_run(mia, ann)
    for id in 1..=6 {
      expect_no_more(ann)
      ann.send(Server.jobs.withdraw(seen_job(ann, JobId(id))))
    }

    list_jobs(ann, 1)
    expect_no_more(ann)
  })
}

test "two people who were saved with one name keep it, until one of them changes it"
    with scenarios {
  play(() => {
    start_on_older_data(List.filled(205, (booth, Status.waiting)))
    (admin, bo, lund) = (signed_in("admin"), signed_in("bo"), signed_in("lund"))
    for person in [bo, lund] { list_jobs(person, 1) }
    for spelling in ["Bo", "BO"] { rename(lund, spelling) }
    _ = invite(admin, "lee", name: "Ann")
    expect everyone(admin) == ["Admin", "Ann", "Ann", "BO", "Bo"]
    expect rename(admin, "bo") fails e and e.field == "name"

    rename(lund, "Bo Lund")
    expect rename(lund, "BO") fails e and e.message == "Someone here is already called Bo."
  })
}

test "older jobs are unattended, so their plan stays as it was until they're ticked"
    with scenarios {
  play(() => {
    start_on_older_data([
      (reverb, :confirmed(monday_afternoon)),
      (anechoic, :confirmed(monday_afternoon)),
      (reverb, :waiting),
      (anechoic, :waiting),
    ])

    ann = signed_in("ann")
    for id in 1..=4 {
      file = file_of(ann, JobId(id))
      expect not file.card.is_attended and not file.details.is_attended
    }

    expect session(ann, monday_afternoon).cards.map(card => card.stage) == [:confirmed, :confirmed]
    together = List.filled(2, Text("Fan: Tue 2 Mar, morning"))
    expect proposed(ann) == together
    set_attended(ann, JobId(3), true)
    expect proposed(ann) == together
    set_attended(ann, JobId(4), true)
    expect proposed(ann) == ["Fan: Tue 2 Mar, morning", "Fan: Tue 2 Mar, afternoon"]
  })
}

test "older names with hidden characters stay, and can be used and changed" with scenarios {
  play(() => {
    (disguise, odd_room) = (Text("Mia\u{2800}"), Text("Reverb\u{1}"))
    start_on_older_lab(
      [("mia", "Mia", :manager), ("bo", disguise, :researcher)],
      guests_name: "Sam\u{fffc}",
      reverbs_name: odd_room,
    )

    (mia, bo) = (signed_in("mia"), signed_in("bo"))
    card = file_of(bo, list_job(bo, "Fan", reverb, 0, 0)).card
    expect (card.researcher, card.room) == (disguise, odd_room)

    // Saving a name as it is doesn't make it a new one.
    rename(bo, disguise)
    _ = invite(mia, "lee", name: "Sam\u{fffc}")
    _ = mia.send(Server.rooms.rename(reverb, Edit.of(odd_room, odd_room)))

    rename(bo, "Bo")
    expect rename(bo, disguise) fails e and e.message == unordinary
    expect mia.send(Server.rooms.rename(reverb, Edit.of(odd_room, "Reverb"))) == "Reverb"
  })
}

test "an older invitation has no sender, so disabling whoever sent it doesn't delete it"
    with scenarios {
  play(() => {
    start_on_older_lab([("eve", "Eve", :admin)], guests_name: "Sam")
    admin = signed_in("admin")
    admin.send(Server.people.set_disabled(id_of(admin, "eve"), true))
    expect invitations(admin) == [("Sam", none)]
    _ = invite(admin, "lee", name: "Sam")
    expect invitations(admin) == [("Sam", "Admin")]
  })
}

fn invitations(manager: TestClient) -> List<(Text, Text?)> {
  everybody = manager.send(Server.people.list())
  everybody.filter(it => it.is_invited).map(it => (copy it.name, copy it.invited_by))
}
