// Every helper that scenes share. A scene is `play(() => …)`, from main.tests, and begins just
// after 09:00 UTC on Monday 1 March 2027.
//
// `Server.FILE.NAME(…)` makes the call that the page would. A client's `send` sends it and returns
// the result, or fails as it would on the page. `post_call` returns the whole reply.
import calls { Edit, Seen }
import random { Rng }
import test_tabs { BrowserTab, css }
import time { Date }
import server/scenarios {
  Checkpoint, TestClient, anonymous, as_user, becomes_true, checkpoint, kill, last_as_reply,
  move_clock, start,
}
import ../share/noise { Points, RoomId }
import ../share/slots { Half, Slot, date_of, half_of, slot_at, slot_name }
import ../share/sounds { sound }
import ./account
import ./away { Leave, Period }
import ./board { Session }
import ./confirming
import ./job_file { JobFile }
import ./jobs { Details, Standing }
import ./notes
import ./people
import ./planner { JobId }
import ./reset
import ./roles { Role }
import ./rooms
import ./session_file
import ./state { AbsenceReasonText, NotesText, Outcome, Remark, Title }
import ./waits { Wait }

// ## Labs to begin with

// Each scene begins on this day.
pub const opening_day = Date { year: 2027, month: 3, day: 1 }

pub const anechoic = RoomId(1)
pub const reverb = RoomId(2)
pub const booth = RoomId(3)

// Returns the manager of a lab with three rooms. Anechoic and Reverb lose 40 points between them,
// Anechoic and Booth lose 20, and nobody has measured Reverb and Booth.
pub fn open_lab() -> TestClient {
  manager = joined("Mia", :manager)
  for name in ["Anechoic", "Reverb", "Booth"] { _ = manager.send(Server.rooms.add(name)) }
  _ = manager.send(Server.rooms.set_loss(anechoic, reverb, Edit.of(none, 40)))
  _ = manager.send(Server.rooms.set_loss(booth, anechoic, Edit.of(none, 20)))
  manager
}

// Returns Mia, Ann and Bo, once Ann has a job in each room and Bo has listed one after those.
pub fn busy_lab() -> (TestClient, TestClient, TestClient) {
  (mia, ann, bo) = (open_lab(), joined("Ann"), joined("Bo"))
  for (title, room) in [("Fan", reverb), ("Mic", anechoic), ("Panel", booth)] {
    _ = list_attended(ann, title, room)
  }

  _ = list_attended(bo, "Hum", anechoic)
  (mia, ann, bo)
}

// The first two jobs in `busy_lab`. Most other scenes also begin with a Fan.
pub const fan = JobId(1)
pub const mic = JobId(2)

// Returns Mia and Ann, once all four jobs in `busy_lab` are confirmed.
pub fn booked_lab() -> (TestClient, TestClient) {
  (mia, ann, _) = busy_lab()
  for slot in [monday_afternoon, tuesday_morning, tuesday_afternoon] { confirm_session(mia, slot) }
  (mia, ann)
}

// Returns Mia, Ann and Bo. Job 1 is Ann's Fan, and has notes.
pub fn lab_with_notes() -> (TestClient, TestClient, TestClient) {
  (mia, ann, bo) = (open_lab(), joined("Ann"), joined("Bo"))
  _ = list_job(ann, "Fan", reverb, 70, 60)
  write_notes(ann, fan, "Mic at 1 m")
  (mia, ann, bo)
}

pub fn restart() {
  kill()
  start([])
}

// ## People
//
// `who` is the start of someone's email address, in either case, so "Ann" is ann@example.com.
// That's also their name, unless a test gives them another.

// The settings in `play` add an admin, who is `signed_in("admin")`.
pub fn signed_in(who: Str) -> TestClient {
  signing_in = Server.account.sign_in("{who}@example.com", "a-password")
  as_user(who).with_login(anonymous().post_call(signing_in))
}

pub fn sign_in_by_form(tab: BrowserTab, who: Str, password: Str) {
  tab.type("Email", "{who}@example.com")
  tab.type("Password", password)
  tab.click("Sign in")
}

// Returns someone new, who has accepted the admin's invitation and signed in.
pub fn joined(who: Str, role: Role = :researcher) -> TestClient {
  expect accept(invite(signed_in("admin"), who, role))
  signed_in(who)
}

// Returns the code in the link that's mailed.
pub fn invite(sender: TestClient, who: Str, role: Role = :researcher, name: Str? = none) -> Text {
  since = checkpoint()
  sender.send(Server.people.invite(name else who, email_of(who), role))
  mailed_code(who, since)
}

// Returns whether the link worked.
pub fn accept(code: Text) -> Bool {
  status = anonymous().post_call(Server.reset.set_password(code, "a-password")).status()
  expect status < 500
  status == 200
}

// Returns the code at the end of the link that begins the newest mail to them.
pub fn mailed_code(who: Str, since: Checkpoint) -> Text {
  to_them: Text = "MAIL {email_of(who)}"
  expect becomes_true(20s, () => not since.outgoing_calls(to_them).is_empty())
  link = copy last_as_reply(since.outgoing_calls(to_them)).body.lines()[0]
  Text(link.cut('#').1 else panic("the link has no code"))
}

fn email_of(who: Str) -> Text { "{who.lower_ascii()}@example.com" }

pub fn id_of(manager: TestClient, who: Str) -> Text {
  manager.send(Server.people.list()).first_where(it => it.email == email_of(who))?.id
    else panic("no such person")
}

pub fn own_name(person: TestClient) -> Text { person.send(Server.account.my_name()) }

pub fn rename(person: TestClient, name: Text) {
  _ = person.send(Server.account.rename(Edit.of(own_name(person), name)))
}

// The names on People, sorted.
pub fn everyone(manager: TestClient) -> List<Text> {
  manager.send(Server.people.list()).map(person => copy person.name).sorted()
}

pub const unordinary = "Use ordinary letters, digits and punctuation."

// ## Jobs

// These jobs are unattended, so one person's can share a session.
pub fn details(title: Title, room: RoomId, noise: Points, tolerance: Points) -> Details {
  Details { title, room, noise, tolerance, not_before: none }
}

pub fn list_job(
  researcher: TestClient,
  title: Title,
  room: RoomId,
  noise: Points,
  tolerance: Points,
) -> JobId {
  researcher.send(Server.jobs.add(details(title, room, noise, tolerance)))
}

pub fn list_attended(
  researcher: TestClient,
  title: Title,
  room: RoomId,
  noise: Points = 0,
  tolerance: Points = 100,
) -> JobId {
  researcher.send(Server.jobs.add(Details {
    ..details(title, room, noise, tolerance),
    is_attended: true,
  }))
}

// The label of the box that makes a job attended.
pub const tick = "I have to be in the room"

pub fn set_attended(researcher: TestClient, id: JobId, is_attended: Bool) {
  was = file_of(researcher, id).details
  _ = researcher.send(Server.jobs.update(id, Edit.of(was, Details { ..was, is_attended })))
}

// All that the job's screen has.
pub fn file_of(person: TestClient, id: JobId) -> JobFile { person.send(Server.job_file.get(id)) }

pub fn wait_of(person: TestClient, id: JobId) -> Wait {
  file_of(person, id).wait else panic("it isn't waiting")
}

// The job as this person's screen would show it now.
pub fn seen_job(person: TestClient, id: JobId) -> Seen<Standing> {
  Seen.of(file_of(person, id).standing)
}

// Each waiting job and its session, oldest first, as in "Fan: Mon 1 Mar, afternoon".
pub fn proposed(person: TestClient) -> List<Text> {
  person.send(Server.waits.queue())
    .map(it => "{it.card.title}: {slot_name(it.wait.slot, opening_day)}")
}

pub fn report_on(person: TestClient, id: JobId, outcome: Outcome, remark: Remark = "") {
  person.send(Server.jobs.report(seen_job(person, id), outcome, remark))
}

pub fn notes_of(person: TestClient, id: JobId) -> NotesText? { person.send(Server.notes.get(id)) }

pub fn write_notes(researcher: TestClient, id: JobId, text: NotesText) {
  was = notes_of(researcher, id) else panic("it isn't theirs")
  _ = researcher.send(Server.notes.save(id, Edit.of(was, text)))
}

// ## The limit of 200 jobs

pub const too_many_jobs =
  "You can have at most 200 jobs waiting or confirmed. Finish or withdraw one first."

pub fn list_jobs(person: TestClient, count: Int) {
  for _ in 0..count { _ = list_job(person, "Fan", booth, 0, 100) }
}

pub fn expect_no_more(person: TestClient) {
  expect list_job(person, "Extra", booth, 0, 100) fails e and e.message == too_many_jobs
}

// Takes each step that leaves a job waiting or confirmed. Job 1 has to be this researcher's.
pub fn keep_jobs_to_run(manager: TestClient, researcher: TestClient) {
  (id, change) = (JobId(1), Edit.of(details("Fan", booth, 0, 100), details("Hum", booth, 5, 90)))
  _ = researcher.send(Server.jobs.update(id, change))
  confirm_session(manager, monday_afternoon)
  researcher.send(Server.jobs.take_out(seen_job(researcher, id)))
  confirm_session(manager, monday_afternoon)
  manager.send(Server.confirming.reopen(Seen.of(session(manager, monday_afternoon).confirmed)))
  confirm_session(manager, monday_afternoon)
  move_clock(4h)
  report_on(researcher, id, :another_try)
}

// ## Sessions

// Takes a day in 2027, as in `slot_on("03-01", :afternoon)`.
pub fn slot_on(date: Str, half: Half, year: Int = 2027) -> Slot {
  slot_at(Date.parse("{year}-{date}") else panic("not a date"), half) else panic("in range")
}

pub const monday_afternoon = slot_on("03-01", :afternoon)
pub const tuesday_morning = slot_on("03-02", :morning)
pub const tuesday_afternoon = slot_on("03-02", :afternoon)
pub const wednesday_morning = slot_on("03-03", :morning)

// The first session that a scene can plan, as the screens name it.
pub const first_session = "Mon 1 Mar, afternoon"

// The session as the plan has it, which has to be what its own screen has.
pub fn session(person: TestClient, slot: Slot) -> Session {
  (date, half) = (date_of(slot), half_of(slot))
  day = copy person.send(Server.board.week(date)).days[0]
  in_plan = if half is :morning { day.morning } else { day.afternoon }
  expect person.send(Server.session_file.get(date, half)).session == in_plan
  in_plan
}

pub fn confirm_session(manager: TestClient, slot: Slot) {
  manager.send(Server.confirming.confirm(Seen.of(session(manager, slot).proposed)))
}

// What the plan's screen shows for the session with this name: its state, and then its jobs.
pub fn shown_in(tab: BrowserTab, name: Str) -> List<Text> {
  tab.texts(css("[aria-label='{name}'] :is(.state, .job-link)"))
}

// ## Time away

pub fn period(person_id: Text, first: Slot, last: Slot) -> Period {
  Period {
    person_id,
    first_day: date_of(first),
    first_half: half_of(first),
    last_day: date_of(last),
    last_half: half_of(last),
  }
}

pub fn own_period(client: TestClient, first: Slot, last: Slot) -> Period {
  period(client.send(Server.away.people())[0].id, first, last)
}

// Saves it from a form that's up to date.
pub fn go_away(client: TestClient, period: Period, reason: AbsenceReasonText = "") -> Text {
  named = client.send(Server.away.displaced(period)).map(job => job.id)
  client.send(Server.away.enter(Seen.of(named), Leave { period, reason }))
}

// ## For tests that try many things

pub fn one_of<T: Copy>(edit rng: Rng, items: [T]) -> T {
  rng.choice(items) else panic("none to choose")
}

// These take too many arguments for `two_worlds` to try every combination.
pub fn try_wide_queries(outsider: TestClient) {
  _ = outsider.post_call(Server.session_file.get(opening_day, :afternoon))
  _ = outsider.post_call(Server.waits.forecast(sound(2, 100, 0), none, none))
  _ = go_away(outsider, own_period(outsider, monday_afternoon, tuesday_morning))
  lineup = session(outsider, monday_afternoon).proposed
  _ = outsider.post_call(Server.confirming.confirm(Seen.of(lineup)))
}
