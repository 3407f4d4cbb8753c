import calls { Edit }
import tasks
import time
import server/scenarios { TestClient, move_clock, stored_rows }
import ../share/noise { RoomId }
import ./board
import ./calendar { Hours }
import ./lab {
  anechoic, booth, details, fan, file_of, id_of, joined, lab_with_notes, list_job, list_jobs,
  notes_of, open_lab, reverb, signed_in, write_notes,
}
import ./main { play }
import ./opening
import ./people

fn copy_job(person: TestClient, id: JobId, room: RoomId = anechoic) -> JobId {
  person.send(Server.copying.add(id, details("Copy", room, 0, 100)))
}

test "a copy has the notes if it's the researcher's or a manager's, and not if it's a colleague's"
    with scenarios {
  play(() => {
    (mia, ann, bo) = lab_with_notes()
    before = file_of(ann, fan)
    expect [ann, mia, bo].map(person => Int(copy_job(person, fan))) == [2, 3, 4]
    expect (notes_of(ann, JobId(2)), notes_of(mia, JobId(3))) == ("Mic at 1 m", "Mic at 1 m")
    expect (notes_of(bo, JobId(4)), notes_of(mia, JobId(4))) == ("", "")

    // Each copy's notes are its new owner's, and a copy of a copy is no way to them.
    expect (notes_of(ann, JobId(3)), notes_of(bo, JobId(2)), notes_of(bo, JobId(3)))
      == (none, none, none)
    expect notes_of(bo, copy_job(bo, JobId(3))) == ""
    write_notes(mia, JobId(3), "Mic at 3 m")
    expect notes_of(ann, fan) == "Mic at 1 m" and file_of(ann, fan) == before
  })
}

test "a copy is refused as a new job is, and then saves nothing" with scenarios {
  play(() => {
    (_, ann, _) = lab_with_notes()

    // This is the number that the copy itself would get.
    expect copy_job(ann, JobId(2)) fails e and e.message == "There's no such job."
    expect copy_job(ann, fan, RoomId(9)) fails e and e.field == "room"
    late = Details { ..details("Copy", booth, 0, 100), not_before: time.Date.parse("2027-02-28") }
    expect ann.send(Server.copying.add(fan, late)) fails e and e.field == "not_before"
    list_jobs(ann, 199)
    expect copy_job(ann, fan) fails e and e.message.starts_with("You can have at most 200 jobs")
    expect ["jobs", "history", "notes"].map(name => stored_rows(name).size) == [200, 200, 1]
  })
}

test "the form keeps a date until that day is over in the lab's zone" with scenarios {
  play(() => {
    (mia, ann) = (open_lab(), joined("Ann"))
    monday = time.Date.parse("2027-03-01")
    id = ann.send(Server.jobs.add(Details { ..details("Fan", booth, 0, 100), not_before: monday }))
    hours = mia.send(Server.board.week(none)).hours
    _ = mia.send(Server.opening.set_hours(Edit.of(hours, Hours { ..hours, zone: "Asia/Tokyo" })))

    // It's now just after 18:00 there, and Monday has 15 hours to go in UTC.
    move_clock(5h)
    expect ann.send(Server.copying.start(id)).not_before == monday
    move_clock(1h)
    expect ann.send(Server.copying.start(id)).not_before is none
  })
}

test "copies that are saved as the notes change each get a number, and the old notes or the new"
    with scenarios {
  play(() => {
    (mia, ann, bo) = lab_with_notes()
    simulate(only: [], () => {
      (own, managers, colleagues, _) = tasks.all(
        () => copy_job(ann, fan),
        () => copy_job(mia, fan),
        () => copy_job(bo, fan),
        () => write_notes(ann, fan, "Mic at 2 m"),
      )

      expect [own, managers, colleagues].map(id => Int(id)).sorted() == [2, 3, 4]
      for id in [own, managers] {
        expect notes_of(mia, id) is some("Mic at 1 m" | "Mic at 2 m")
      }

      expect (notes_of(bo, colleagues), notes_of(ann, fan)) == ("", "Mic at 2 m")
    })
  })
}

test "a manager who is demoted keeps the notes on her copy, and her next copy has none"
    with scenarios {
  play(() => {
    (mia, ann, admin) = (open_lab(), joined("Ann"), signed_in("admin"))
    _ = list_job(ann, "Fan", reverb, 0, 100)
    write_notes(ann, fan, "For Acme")
    expect copy_job(mia, fan) == JobId(2)
    admin.send(Server.people.set_role(id_of(admin, "Mia"), :researcher))
    expect copy_job(mia, fan) == JobId(3)
    expect (notes_of(mia, fan), notes_of(mia, JobId(2)), notes_of(mia, JobId(3)))
      == (none, "For Acme", "")
    expect notes_of(ann, JobId(2)) is none
  })
}
