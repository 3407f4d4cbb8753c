// Data from a release that let people share a name, and list any number of jobs.
import server/members
import server/password_reset
import server/private_rows { Private }
import server/rules
import server/saved_state
import server/scenarios { main_host, start }
import server/store
import ../share/noise { Losses, RoomId, Sound }
import ./account { signed_in }
import ./calendar { Calendar }
import ./job_limit { expect_no_more, keep_jobs_open, list_jobs }
import ./jobs
import ./lab { booth, proposed, seen_job }
import ./main { play }
import ./names { everyone, invite, rename }
import ./people { invited }
import ./planner { JobId }
import ./state { Event, Job, Notes, Room, UserName }

// The same tables as State, with no rules.
type OlderState {
  names: store.Table<Text, UserName> = store.Table(),
  rooms: store.Table<RoomId, Room> = store.Table(),
  losses: Losses = Losses {},
  calendar: Calendar = Calendar {},
  jobs: store.Table<JobId, Job> = store.Table(),
  notes: store.Table<JobId, Private<Notes>> = store.Table(),
  history: store.Table<(JobId, Int), Event> = store.Table(),
}

OlderState is store.Tables

OlderState is saved_state.Stored {
  keeps_members = true
  keeps_jobs = true

  fn rules(_before: OlderState, _after: OlderState, edit _tx: saved_state.Tx) {}
}

const older_database = saved_state.Database<OlderState>.new()

// Starts the server on a lab where Ann has 205 waiting jobs, and two people are called Bo. A
// second Ann has been invited.
fn start_on_older_data() {
  main_host().run_function(() => {
    with saved_state.Store = older_database.open_in("older", state.store_options) {
      password = members.hash_password("a-password", older_database)
      older_database.change(rules.no_caller(), (db, tx) => {
        for (who, name) in [("ann", "Ann"), ("bo", "Bo"), ("lund", "Bo")] {
          member = members.add_account(edit tx, "{who}@example.com", password, older_database)
          members.confirm_address(
            edit tx,
            member.id,
            member.name,
            members.allowed_by_app(),
            older_database,
          )
          db.names.put(member.id, name)
          if who == "ann" { add_jobs(edit db, member.id, tx.now) }
        }

        guest = password_reset.invite(
          edit tx,
          "lee@example.com",
          members.allowed_by_app(),
          older_database,
        )
        db.names.put(guest.id, "Ann")
      })

      older_database.close()
    }
  })

  start(["DATA=older"])
}

fn add_jobs(edit db: OlderState, owner_id: Str, now: Moment) {
  db.rooms.put(booth, Room { name: "Booth" })
  sound = Sound { room: booth, noise: 0, tolerance: 100 }
  for id in 1..=205 {
    db.jobs.insert(JobId(id), Job { owner_id, title: "Fan", sound })
    db.history.insert((JobId(id), 0), Event { at: now, by_id: owner_id, what: :listed(sound) })
  }
}

test "someone who was saved with 205 jobs keeps them, and lists again once they have 199"
    with scenarios {
  play(() => {
    start_on_older_data()
    ((mia, _), ann) = (invited("Mia", :manager), signed_in("ann"))
    expect proposed(ann).size == 205
    keep_jobs_open(mia, ann)
    for id in 1..=6 {
      expect_no_more(ann)
      ann.send(Server.jobs.withdraw(seen_job(ann, JobId(id))))
    }

    list_jobs(ann, 1)
    expect_no_more(ann)
  })
}

test "two people who were saved with one name keep it, until one of them changes it"
    with scenarios {
  play(() => {
    start_on_older_data()
    (admin, bo, lund) = (signed_in("admin"), signed_in("bo"), signed_in("lund"))
    for person in [bo, lund] { list_jobs(person, 1) }
    for spelling in ["Bo", "BO"] { rename(lund, spelling) }
    invite(admin, "Ann", "lee@example.com")
    expect everyone(admin) == ["Admin", "Ann", "Ann", "BO", "Bo"]
    expect rename(admin, "bo") fails e and e.field == "name"

    rename(lund, "Bo Lund")
    expect rename(lund, "BO") fails e and e.message == "Someone here is already called Bo."
  })
}
