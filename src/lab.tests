// The lab that most scenes are played in.
import calls { Edit, Seen }
import time { Date }
import server/scenarios { TestClient }
import ../share/noise { Points, RoomId }
import ../share/slots { slot_name }
import ./board { Session }
import ./confirming
import ./job_file
import ./jobs { Details, Standing }
import ./planner { JobId }
import ./people { invited }
import ./rooms
import ./state { Outcome, Remark }
import ./waits { Wait }

// Each scene begins on this day.
pub const opening_day = Date { year: 2027, month: 3, day: 1 }

pub const anechoic = RoomId(1)
pub const reverb = RoomId(2)
pub const booth = RoomId(3)

// Returns the manager of a lab with three rooms. Anechoic and Reverb lose 40 points between them,
// Anechoic and Booth lose 20, and nobody has measured Reverb and Booth.
pub fn open_lab() -> TestClient {
  (manager, _) = invited("Mia", :manager)
  for name in ["Anechoic", "Reverb", "Booth"] { _ = manager.send(Server.rooms.add(name)) }
  _ = manager.send(Server.rooms.set_loss(anechoic, reverb, Edit.of(none, 40)))
  _ = manager.send(Server.rooms.set_loss(booth, anechoic, Edit.of(none, 20)))
  manager
}

pub fn id_of(manager: TestClient, name: Str) -> Text {
  manager.send(Server.people.list()).first_where(it => it.name == name)?.id
    else panic("no such person")
}

// These jobs are unattended, so one person's can share a session.
pub fn details(title: jobs.Title, room: RoomId, noise: Points, tolerance: Points) -> Details {
  Details { title, room, noise, tolerance, not_before: none }
}

pub fn list_job(
  researcher: TestClient,
  title: jobs.Title,
  room: RoomId,
  noise: Points,
  tolerance: Points,
) -> JobId {
  researcher.send(Server.jobs.add(details(title, room, noise, tolerance)))
}

pub fn list_attended(
  researcher: TestClient,
  title: jobs.Title,
  room: RoomId,
  noise: Points = 0,
  tolerance: Points = 100,
) -> JobId {
  researcher.send(Server.jobs.add(Details {
    ..details(title, room, noise, tolerance),
    is_attended: true,
  }))
}

pub fn set_attended(researcher: TestClient, id: JobId, is_attended: Bool) {
  was = researcher.send(Server.job_file.get(id)).details
  _ = researcher.send(Server.jobs.update(id, Edit.of(was, Details { ..was, is_attended })))
}

pub fn wait_of(person: TestClient, id: JobId) -> Wait {
  person.send(Server.job_file.get(id)).wait else panic("it isn't waiting")
}

// The job as this person's screen would show it now.
pub fn seen_job(person: TestClient, id: JobId) -> Seen<Standing> {
  Seen.of(person.send(Server.job_file.get(id)).standing)
}

// Each waiting job and its session, oldest first, as in "Fan: Mon 1 Mar, afternoon".
pub fn proposed(person: TestClient) -> List<Text> {
  person.send(Server.waits.queue())
    .map(it => "{it.card.title}: {slot_name(it.wait.slot, opening_day)}")
}

// One of the next seven days' sessions, by a name such as "Mon 1 Mar, afternoon".
pub fn session(person: TestClient, name: Str) -> Session {
  days = person.send(Server.board.week(none)).days
  sessions = days.map(day => copy day.morning) + days.map(day => copy day.afternoon)
  copy (sessions.first_where(it => slot_name(it.slot, opening_day) == name)
    else panic("not in this week"))
}

pub fn confirm_session(manager: TestClient, name: Str) {
  manager.send(Server.confirming.confirm(Seen.of(session(manager, name).proposed)))
}

pub const first_session = "Mon 1 Mar, afternoon"

pub fn report_on(person: TestClient, id: JobId, outcome: Outcome, remark: Remark = "") {
  person.send(Server.jobs.report(seen_job(person, id), outcome, remark))
}
