// Proves that a job's notes or an absence's reason, and whether there are any, make no difference
// to what the rest of the lab is told. Nothing calls this code.
import calls { Edit }
import time { Date }
import extra/data_table { Query }
import server/backend { Now, Tx, User }
import server/private_rows { Private }
import ../share/noise { Sound }
import ../share/slots { Half }
import ./account
import ./agenda
import ./away { Period }
import ./board
import ./catalog
import ./copying
import ./job_file
import ./jobs { Details }
import ./notes
import ./planner { JobId }
import ./roles { Role }
import ./rooms
import ./session_file
import ./state { AbsenceReason, AbsenceReasonText, Notes, NotesText, State }
import ./waits

// Someone who wants to know whether a secret is `one` or `other`.
pub data Spy { user: User, now: Now, db: State, one: Guess, other: Guess, about: Secret }

pub type Secret = notes(JobId) | reason(absence_id: Text)

// With none, the job has no notes, or the absence has no reason.
pub data Guess { notes: NotesText?, reason: AbsenceReasonText? }

// There's one of these for each query that reads the lab, and that a researcher can call. They take
// too long to prove as one function.
pub fn hidden_from_my_name(spy: Spy) -> ProofOnly<Bool> fails nothing {
  claim result

  spy.learns_nothing(db => account.my_name(spy.user, db))
}

pub fn hidden_from_agenda(spy: Spy) -> ProofOnly<Bool> fails nothing {
  claim result

  spy.learns_nothing(db => agenda.mine(spy.user, db, spy.now))
}

pub fn hidden_from_to_report(spy: Spy) -> ProofOnly<Bool> fails nothing {
  claim result

  spy.learns_nothing(db => agenda.to_report(spy.user, db, spy.now))
}

pub fn hidden_from_absences(spy: Spy) -> ProofOnly<Bool> fails nothing {
  claim result

  spy.learns_nothing(db => away.list(spy.user, db, spy.now))
}

pub fn hidden_from_people(spy: Spy) -> ProofOnly<Bool> fails nothing {
  claim result

  spy.learns_nothing(db => away.people(spy.user, db))
}

pub fn hidden_from_displaced(spy: Spy, period: Period?) -> ProofOnly<Bool> fails nothing {
  claim result

  spy.learns_nothing(db => away.displaced(spy.user, db, spy.now, period))
}

pub fn hidden_from_today(spy: Spy) -> ProofOnly<Bool> fails nothing {
  claim result

  spy.learns_nothing(db => board.today(spy.user, db, spy.now))
}

pub fn hidden_from_week(spy: Spy, from: Date?) -> ProofOnly<Bool> fails nothing {
  claim result

  spy.learns_nothing(db => board.week(spy.user, db, spy.now, from))
}

pub fn hidden_from_catalog(spy: Spy, query: Query) -> ProofOnly<Bool> fails nothing {
  claim result

  spy.learns_nothing(db => catalog.page(db, spy.now, query))
}

pub fn hidden_from_copy_form(spy: Spy, id: JobId) -> ProofOnly<Bool> fails nothing {
  claim result

  spy.learns_nothing(db => copying.start(spy.user, db, spy.now, id))
}

pub fn hidden_from_job_file(spy: Spy, id: JobId) -> ProofOnly<Bool> fails nothing {
  claim result

  spy.learns_nothing(db => job_file.get(spy.user, db, spy.now, id))
}

pub fn hidden_from_notes(spy: Spy, id: JobId) -> ProofOnly<Bool> fails nothing {
  claim result

  spy.learns_nothing(db => notes.get(spy.user, db, id))
}

pub fn hidden_from_rooms(spy: Spy) -> ProofOnly<Bool> fails nothing {
  claim result

  spy.learns_nothing(db => rooms.list(spy.user, db))
}

pub fn hidden_from_session_file(spy: Spy, date: Date, half: Half) -> ProofOnly<Bool> fails nothing {
  claim result

  spy.learns_nothing(db => session_file.get(spy.user, db, spy.now, date, half))
}

pub fn hidden_from_queue(spy: Spy) -> ProofOnly<Bool> fails nothing {
  claim result

  spy.learns_nothing(db => waits.queue(spy.user, db, spy.now))
}

pub fn hidden_from_forecast(
  spy: Spy,
  sound: Sound,
  not_before: Date?,
  id: JobId?,
) -> ProofOnly<Bool> fails nothing {
  claim result

  spy.learns_nothing(db => waits.forecast(spy.user, db, spy.now, sound, not_before, id))
}

// An Edit is compared with what's saved, so this is where a colleague could test a guess.
pub fn hidden_from_a_guess(spy: Spy, tx: Tx, id: JobId, guess: Edit<NotesText>) -> ProofOnly<Bool>
    fails nothing {
  claim result

  spy.learns_nothing(db => {
    var draft = copy db, draft_tx = copy tx

    // allow(lost-edit): only the reply is compared.
    notes.save(spy.user, edit draft, edit draft_tx, id, guess)
  })
}

// A copy is the spy's own job, so they can read whatever notes it starts with.
pub fn hidden_from_a_copy(spy: Spy, tx: Tx, id: JobId, details: Details) -> ProofOnly<Bool>
    fails nothing {
  claim result

  spy.learns_nothing(db => {
    var draft = copy db, draft_tx = copy tx

    // allow(lost-edit): only the replies are compared.
    own = copying.add(spy.user, edit draft, edit draft_tx, id, details)
    (own, notes.get(spy.user, draft, own))
  })
}

fn Spy.learns_nothing<T, E>(self, call: fn(State) -> T fails E) -> ProofOnly<Bool> {
  owner_id = @owner_id() else return proof_only(true)

  // This doesn't ask access.stet, or a mistake there would change the rule along with the code.
  if @user.id == owner_id or @user.role >= Role.manager.rank() { return proof_only(true) }
  one = reply(@lab_with(owner_id, @one), call)
  other = reply(@lab_with(owner_id, @other), call)
  proof_only(identical(one, other))
}

fn Spy.owner_id(self) -> Text? {
  match @about {
    :notes(id) => @db.jobs.get(id)?.owner_id
    :reason(id) => @db.absences.get(id)?.person_id
  }
}

fn Spy.lab_with(self, owner_id: Str, guess: Guess) -> State {
  var lab = copy @db
  match @about {
    :notes(id) if guess.notes is some(text) => lab.notes.put(id, Private(owner_id, Notes { text }))
    :notes(id) => lab.notes.remove(id)
    :reason(id) if guess.reason is some(text) =>
      lab.reasons.put(id, Private(owner_id, AbsenceReason { text }))
    :reason(id) => lab.reasons.remove(id)
  }

  lab
}

// A refusal can give a secret away too, so those are compared as well.
type Reply<T, E> = sent(T) | refused(E)

fn reply<T, E>(db: State, call: fn(State) -> T fails E) -> Reply<T, E> {
  :sent(call(db) catch refusal { return :refused(refusal) })
}
