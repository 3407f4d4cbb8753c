// What the server saves. Rows are held in memory, and each change is synced to a log on disk before
// the reply is sent. rules.stet has the rules that every change has to follow.
part rules
part rules/absences
part rules/history
part rules/invitations
part rules/jobs
part rules/lab
part rules/names
part rules/notes

import time { Date }
import server/members
import server/private_rows { Private }
import server/saved_state
import server/store
import ../share/noise { Losses, RoomId, Sound }
import ../share/slots { Slot, Span }
import ./calendar { Calendar, LabTime }
import ./looks { is_ordinary, look_of }
import ./planner { Diary, JobId, Place, are_at_peace }
import ./roles { Role }

// A form shows the message that follows each `where`.
pub type UserName = Text
  where not it.is_blank() and it.char_count() <= 100, "Enter a name of up to 100 characters."

pub type RoomName = Text
  where not it.is_blank() and it.char_count() <= 40, "Enter a name of up to 40 characters."

pub type Title = Text
  where not it.is_blank() and it.char_count() <= 80, "Enter a title of up to 80 characters."

pub type Remark = Text where it.char_count() <= 300, "Keep this to 300 characters."

pub type NotesText = Text where it.char_count() <= 4_000, "Keep the notes to 4,000 characters."

pub type AbsenceReasonText = Text where it.char_count() <= 60, "Keep the reason to 60 characters."

// This isn't unique, since an earlier release may have saved two people with one name.
pub data NameIndexes { look: store.Index<Text> }

pub NameIndexes is store.Indexes<Text, UserName> {
  fn add_keys(edit self, _user_id: Text, name: UserName) { @look.add(look_of(name)) }
}

// A room is never removed, since old jobs name it. A retired one takes no new jobs.
pub data Room { name: RoomName, is_retired: Bool = false }

// A job that the planner has only proposed for a session is still waiting.
pub type Status = waiting | confirmed(slot: Slot) | finished | withdrawn

pub data Job {
  owner_id: Text,
  title: Title,
  sound: Sound,
  not_before: Date? = none,
  status: Status = :waiting,
}

fn Job.is_still_to_run(self) -> Bool { @status is :waiting | :confirmed(_) }

// `owner_to_run` has the owner of each job that's still to run.
pub data JobIndexes {
  owner: store.Index<Text>,
  owner_to_run: store.Index<Text>,
  is_waiting: store.Index<Bool>,
  session: store.Index<Slot>,
}

pub JobIndexes is store.Indexes<JobId, Job> {
  fn add_keys(edit self, _id: JobId, job: Job) {
    @owner.add(job.owner_id)
    if job.is_still_to_run() { @owner_to_run.add(job.owner_id) }
    if job.status is :waiting { @is_waiting.add(true) }
    if job.status is :confirmed(slot) { @session.add(slot) }
  }
}

pub data Notes { text: NotesText }

pub type Outcome = finished | another_try

// How a job went in one session. It keeps the scores, which may be changed for the next try.
pub data Report { slot: Slot, sound: Sound, outcome: Outcome, remark: Remark }

pub type Happening =
  | listed(Sound)
  | rescored(Sound)
  | confirmed(Slot)
  | taken_out(Slot)
  | reported(Report)
  | withdrawn

pub data Event { at: Moment, by_id: Text, what: Happening }

pub data EventIndexes { session: store.Index<Slot> }

pub EventIndexes is store.Indexes<(JobId, Int), Event> {
  fn add_keys(edit self, _key: (JobId, Int), event: Event) {
    if event.what is :reported(report) { @session.add(report.slot) }
  }
}

// An absence is never edited, and it's removed if it's cancelled.
pub data Absence { person_id: Text, span: Span }

pub data AbsenceIndexes { person: store.Index<Text>, last: store.Index<Slot> }

pub AbsenceIndexes is store.Indexes<Text, Absence> {
  fn add_keys(edit self, _id: Text, absence: Absence) {
    @person.add(absence.person_id)
    @last.add(absence.span.last)
  }
}

pub data AbsenceReason { text: AbsenceReasonText }

pub type State {
  // By user id. Show these to others, and not email addresses.
  pub names: store.Table<Text, UserName, store.InMemory, NameIndexes> = store.Table(),
  pub rooms: store.Table<RoomId, Room> = store.Table(),
  pub losses: Losses = Losses {},
  pub calendar: Calendar = Calendar {},
  pub jobs: store.Table<JobId, Job, store.InMemory, JobIndexes> = store.Table(),
  pub notes: store.Table<JobId, Private<Notes>> = store.Table(),

  // Each job's events are numbered from 0.
  pub history: store.Table<(JobId, Int), Event, store.InMemory, EventIndexes> = store.Table(),
  pub absences: store.Table<Text, Absence, store.InMemory, AbsenceIndexes> = store.Table(),

  // By the absence's id, if it has a reason.
  pub reasons: store.Table<Text, Private<AbsenceReason>> = store.Table(),

  // By user id, the id of whoever last sent that person's invitation. A row means nothing once
  // they've accepted, and an earlier release's invitations have none.
  pub senders: store.Table<Text, Text> = store.Table(),
}

pub State is store.Tables

pub const database = saved_state.Database<State>.new()

// Users sign in with an email address that they've shown is theirs. Their session is in a cookie.
pub const store_options: saved_state.Options = saved_state.Options {
  members: members.Options {
    token_transport: :cookie,
    names: :confirmed_emails,
    // So that an admin who leaves can be removed by another.
    top_role: Role.admin.rank(),
  },
}

// For an id that came from the saved data. One from a caller goes through access.stet.
pub fn State.job(self, id: JobId) -> Job { @jobs.get(id) else panic("a job is never removed") }

pub fn State.absence(self, id: Str) -> Absence {
  @absences.get(id) else panic("the index has only saved absences")
}

pub fn State.remove_absence(edit self, id: Str) {
  @absences.remove(id)
  @reasons.remove(id)
}

pub fn State.room_name(self, id: RoomId) -> Text {
  @rooms.get(id)?.name else panic("a job's room is never removed")
}

pub fn State.record(edit self, tx: saved_state.Tx, id: JobId, take what: Happening) {
  spec key = (id, old @entry_count(id))
  claim identical(self, State { ..old self, history: @history })
  claim @history.differs_only_at(old @history, key) and (old @history).row(key) is none
  claim @history.row(key) == Event { at: tx.now, by_id: tx.user_id, what }
  claim every job: JobId {
    @entry_count(job) == (old self).entry_count(job) + if job == id { 1 } else { 0 }
  }

  @history.insert((id, @history.count_under(id)), Event { at: tx.now, by_id: tx.user_id, what })
}

pub spec fn State.entry_count(self, id: JobId) -> Int { @history.count_in(:under(id)) }

// Where the lab's clock stands. New hours or a new zone can turn it back, but never into a session
// that has been reported on. The planner no longer sees the jobs that ran there, and would give
// their rooms to others.
pub fn State.clock(self, now: Moment) -> LabTime {
  spec wall = @calendar.time_at(now)
  claim every slot: Slot {
    if @has_report(slot) { slot < result.next }
  }

  claim result.next == wall.next or (result.next > wall.next and @has_report(result.next - 1))
  claim result.today == wall.today

  // Only the last session to begin is under way, and it is until the wall clock has passed its end.
  claim if result.current is some(slot) { slot == result.next - 1 }
  claim (result.current is none) == (wall.current is none and result.next == wall.next)

  clock = @calendar.time_at(now)
  keys = @history.all_by(it => it.session).from(clock.next).keys()
  prove every key: (JobId, Int) {
    if @history.row(key)?.what is some(:reported(report)) and report.slot >= clock.next {
      keys.has(key)
    }
  }

  prove every key in keys {
    @session_reported_at(key) is some(slot) and slot >= clock.next
  }

  last = keys.filter_map(key => @session_reported_at(key)).max() else return clock
  LabTime { ..clock, next: last + 1, current: last }
}

fn State.session_reported_at(self, key: (JobId, Int)) -> Slot? {
  :reported(report) = (try @history.get(key)).what else return none
  report.slot
}

pub spec fn State.has_report(self, slot: Int) -> Bool {
  any key: (JobId, Int) {
    @history.row(key)?.what is some(:reported(report)) and report.slot == slot
  }
}

pub spec fn State.is_away(self, person_id: Text, slot: Int) -> Bool {
  any id: Text {
    @absences.row(id) is some(absence)
      and absence.person_id == person_id
      and absence.span.first <= slot <= absence.span.last
  }
}

pub fn State.time_away(self, person_id: Text) -> List<Span> {
  claim every span: Span {
    result.has(span) == any id: Text { @absences.row(id) == Absence { person_id, span } }
  }

  @absences.all_with_key(it => it.person, person_id).keys().map(id => @absence(id).span)
}

pub fn State.diary_of(self, person_id: Text) -> Diary {
  claim @is_diary_of(person_id, result)

  var diary = Map<Int, Span>()
  spans = @time_away(person_id)
  for done, span in spans {
    invariant is_filled_from(diary, spans, done)

    for slot in span.first..=span.last {
      invariant is_filled_from(diary, spans, done)
      invariant every earlier in span.first..slot { diary.has(earlier) }

      diary[slot] = span
    }
  }

  Frozen.of(diary)
}

// Each entry is one of these spans and covers its session, and the first few have all of theirs.
spec fn is_filled_from(diary: Map<Int, Span>, spans: [Span], done: Int) -> Bool {
  (every slot, span in diary { span.covers(slot) and spans.has(span) }) and every i in 0..done {
    every slot in spans[i].first..=spans[i].last { diary.has(slot) }
  }
}

// It has just the sessions that this person is away for, each with an absence of theirs.
pub spec fn State.is_diary_of(self, person_id: Text, diary: Diary) -> Bool {
  every slot: Int {
    if diary.get(slot) is some(span) {
      span.first <= slot <= span.last
        and any id: Text { @absences.row(id) == Absence { person_id, span } }
    } else {
      not @is_away(person_id, slot)
    }
  }
}

// Every job that's in a confirmed session, and hasn't been reported on.
pub fn State.confirmed_places(self) -> List<Place> {
  claim every place in result { @place_of(place.job) == place }
  claim every id: JobId {
    if @place_of(id) is some(place) { result.has(place) }
  }

  @jobs.all_by(it => it.session).keys().filter_map(id => @place_of(id))
}

// How many jobs are waiting for this room, or confirmed in it.
pub fn State.count_jobs_to_run(self, room: RoomId) -> Int {
  @jobs.all_with_key(it => it.is_waiting, true).values().count(job => job.sound.room == room)
    + @confirmed_places().count(place => place.sound.room == room)
}

pub fn State.place_of(self, id: JobId) -> Place? {
  // `is_peaceful` sees jobs through this, so only these claims would notice a mistake in it.
  claim (result is not none) == (@jobs.row(id)?.status is some(:confirmed(_)))
  claim if result is some(place) and @jobs.row(id) is some(saved) {
    place.job == id
      and place.owner_id == saved.owner_id
      and place.sound == saved.sound
      and saved.status == :confirmed(place.slot)
  }

  job = try @jobs.get(id)
  :confirmed(slot) = job.status else return none
  Place { job: id, owner_id: job.owner_id, sound: job.sound, slot }
}

// The brief's main rule, for the jobs that are saved as confirmed.
pub spec fn State.is_peaceful(self) -> Bool {
  every a: JobId {
    every b: JobId {
      if @place_of(a) is some(one) and @place_of(b) is some(other) {
        are_at_peace(one, other, @losses)
      }
    }
  }
}

// Returns two jobs that are confirmed for one session and can't share it, if there are any.
pub fn State.find_clash(self) -> (Place, Place)? {
  claim (result is none) == @is_peaceful()

  planner.find_clash(@confirmed_places(), @losses)
}
