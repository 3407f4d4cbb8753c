import test_tabs { css }
import server/scenarios { anonymous }
import server/two_worlds
import ./copying
import ./lab { details, joined, list_job, notes_of, open_lab, reverb, try_wide_queries }
import ./main { play }

test "a researcher writes notes, a manager reads them, and a colleague can do neither"
    with scenarios, test_tabs {
  play(() => {
    (mia, ann, bo) = (open_lab(), joined("Ann"), joined("Bo"))
    id = list_job(ann, "Fan", reverb, 50, 100)
    tab = ann.open_tab("/jobs/1")
    tab.type("Private notes", "For Acme.")
    tab.click("Save notes")
    expect mia.open_tab("/jobs/1").texts(css(".notes")) == ["For Acme."]
    expect not bo.open_tab("/jobs/1").is_visible("Private notes")
    expect notes_of(bo, id) is none
    for other in [mia, bo] {
      expect other.send(Server.notes.save(id, Edit.of("For Acme.", ""))) fails e
        and e.kind is :forbidden
    }
  })
}

test "a colleague can't tell that a job has notes" with scenarios {
  set_time_limit(5m)
  two_worlds.run(play, worlds => {
    (_, ann, bo) = (open_lab(), joined("Ann"), joined("Bo"))
    id = list_job(ann, "Fan", reverb, 50, 100)
    _ = worlds.secretly(
      owner: ann,
      outsiders: [copy bo, anonymous()],
      () => ann.post_call(Server.notes.save(id, Edit.of("", "For Acme."))),
    )

    // A right guess mustn't get a different refusal from a wrong one.
    _ = bo.post_call(Server.notes.save(id, Edit.of("For Acme.", "")))
    try_wide_queries(bo)

    // His copy is his own job, so he can read whatever notes it starts with.
    own = bo.send(Server.copying.add(id, details("Fan", reverb, 50, 100)))
    _ = notes_of(bo, own)
  })
}
