import calls { Edit, Seen }
import time
import server/access_test { Customer }
import server/scenarios { TestClient, anonymous, day, move_clock }
import server/two_worlds
import ../share/slots { date_of }
import ./agenda
import ./away
import ./board
import ./copying
import ./jobs { Details }
import ./lab {
  confirm_session, details, go_away, id_of, joined, list_job, monday_afternoon, own_period,
  report_on, seen_job, signed_in, slot_on, try_wide_queries, wait_of,
}
import ./main { play }
import ./opening
import ./people
import ./rooms

// This fails if a user can see or change what's another's, or use what's only for managers. It
// finds each export by itself. What the whole lab is meant to see is listed as shared.
test "each route keeps users apart" with scenarios {
  set_time_limit(5m)
  access_test.run(play_with_confirmed_jobs, set_up_users, [
    :shared("/_calls/account/join"),
    :shared("/_calls/reset/*"),
    :shared("/_calls/rooms/list"),
    :shared("/_calls/job_file/get"),
    :shared("/_calls/waits/*"),
    :shared("/_calls/board/*"),
    :shared("/_calls/away/list"),
    :shared("/_calls/session_file/get"),
    :shared("/_calls/catalog/page"),
    // A manager confirms a whole session, so one user's job can be confirmed along with another's.
    :shared_reply("/_calls/agenda/*"),
    :shared_input("/_calls/jobs/*", "room"),
    // Anyone may copy any job. notes.tests checks that its notes stay private.
    :shared("/_calls/copying/start"),
    :shared_input("/_calls/copying/add", "original"),
    :shared_input("/_calls/copying/add", "room"),
    :shared_input("/_calls/away/enter", "reason"),
  ])
}

// The test above lets a `:shared` route send anything. This one plays a scene twice, changing only
// a secret, and fails if any route then sends an outsider something different.
test "only managers can tell what a researcher's email address is" with scenarios {
  set_time_limit(5m)
  two_worlds.run(play, worlds => {
    (admin, bo) = (signed_in("admin"), joined("bo"))
    _ = worlds.secretly_either(
      owner: admin,
      outsiders: [copy bo, anonymous()],
      () => admin.post_call(Server.people.invite("Ann", "ann@example.com", :researcher)),
      () => admin.post_call(Server.people.invite("Ann", "amy@example.com", :researcher)),
    )

    try_wide_queries(bo)
    _ = bo.post_call(Server.people.withdraw(id_of(admin, "bo")))
    _ = bo.post_call(Server.opening.open(0))
    _ = bo.post_call(Server.opening.close(0, "Drill", none))
    _ = bo.post_call(Server.opening.open_through(0, Seen.of(Text("Drill")), date_of(0)))
  })
}

// List what a lower role may use after `except`, so that a route that's added later is refused too.
const only_for_admins = """
  /_calls/people/* except /_calls/people/list /_calls/people/invite /_calls/people/withdraw
  /_calls/people/set_disabled
  """

// The test won't try Confirm as a user whose id is in a later call of the set-up's, and Confirm has
// the id of each job's researcher. So the set-up can only confirm once, and the jobs that are to be
// reported on are confirmed here, before it.
fn play_with_confirmed_jobs(scene: fn()) {
  play(() => {
    admin = signed_in("admin")
    for name in access_test.names {
      user = joined(name)
      for number in 3..=4 {
        _ = list_job(user, name, admin.send(Server.rooms.add("{name} {number}")), 0, 100)
      }
    }

    confirm_session(admin, monday_afternoon)
    scene()
  })
}

// This is called for each of two users, on one server. If the test can't make an export work, it
// prints a line to add here, and a release waits for that.
fn set_up_users(name: Str) -> Customer {
  (user, signed_out, admin) = (signed_in(name), joined("old-{name}"), signed_in("admin"))
  expect signed_out.post("/_calls/sign_out", "").status() == 204
  (clerk, leaver) = (joined("clerk-{name}", :manager), joined("left-{name}", :manager))
  leaver_id = id_of(admin, "left-{name}")
  work_through_a_job(name, user, admin)
  Customer {
    people: [user],
    staff: [copy admin, copy clerk],  // They may see every user's data.
    staff_only: [
      "/_calls/confirming/*",
      "/_calls/opening/*",
      "/_calls/people/*",
      "/_calls/rooms/* except /_calls/rooms/list",
    ],
    refused: [(signed_out, "/_calls/account/my_name"), (clerk, only_for_admins)],
    leavers: [(leaver, admin.new_call(Server.people.set_disabled(leaver_id, true)))],
  }
}

// Sends the calls that the test can't make up by itself, and leaves a job at each stage.
fn work_through_a_job(name: Str, user: TestClient, admin: TestClient) {
  move_clock(day)  // so that each user has a session of their own
  (room, next_door) = (admin.send(Server.rooms.add(name)), admin.send(Server.rooms.add("{name} 2")))
  _ = admin.send(Server.rooms.set_loss(room, next_door, Edit.of(none, 30)))
  (job, other) = (list_job(user, name, room, 0, 100), list_job(user, name, next_door, 0, 100))
  slot = wait_of(admin, job).slot
  _ = user.send(Server.away.displaced(own_period(user, slot, slot)))
  _ = go_away(
    user,
    own_period(user, slot_on("05-03", :morning), slot_on("05-03", :afternoon)),
    name,
  )
  trip =
    go_away(user, own_period(user, slot_on("05-04", :afternoon), slot_on("05-05", :morning)), name)
  user.send(Server.away.cancel(trip))
  report_on(user, user.send(Server.agenda.to_report())[0].card.id, :another_try)

  // The test repeats this call, and so finds a session that's still ahead to try Reopen on.
  _ = admin.send(Server.board.week(none))

  // No call after this may have the user's id in it, as those about absences do.
  confirm_session(admin, slot)
  user.send(Server.jobs.take_out(seen_job(user, other)))
  user.send(Server.jobs.withdraw(seen_job(user, other)))

  // These wait until June, so that they aren't confirmed along with the next user's.
  later = Details { ..details(name, room, 0, 100), not_before: time.Date.parse("2027-06-01") }
  _ = user.send(Server.jobs.add(later))
  _ = user.send(Server.copying.add(job, later))
}
