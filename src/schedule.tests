// Compares the plan for saved jobs, and all that's said about it, with the model in model.tests.
import server/backend { fake_user }
import ../share/noise { Points, RoomId, Sound }
import ../share/slots { Span, date_of, half_of }
import ./agenda
import ./board
import ./job_file
import ./model { Fate, Listing, Model, Scores, Trip, indexes, reasons_in, sitting_in }
import ./session_file
import ./state { Absence, Job, Room, Status }
import ./waits

type FewRooms = Int where 1 <= it <= 4
type FewDays = Int where -2 <= it <= 8
type FewSlots = Int where 14 <= it <= 26

// A job's date is some days from today, and may have passed.
data Wish { room: FewRooms, noise: Points, tolerance: Points, is_attended: Bool, days: FewDays? }
data Drawn { wish: Wish, fate: DrawnFate }

// Two cases wait, so that queues are long enough to matter.
type DrawnFate = waits | waits_too | confirmed(FewDays) | finished | withdrawn
type FewJobs = List<Drawn> where it.size <= 12
type Choice = open | drill | visit

type FewMore = Int where 0 <= it <= 5

// An absence may have begun, and may have just closed sessions.
data DrawnTrip { is_anns: Bool, first: FewSlots, more: FewMore }

// `walls` has the loss for each pair of rooms, and `choices` the sessions that a manager has set.
data Lab {
  jobs: FewJobs,
  walls: [Points?; 6],
  choices: List<(FewSlots, Choice)>,
  trips: List<DrawnTrip>,
}

const pairs = [(1, 2), (3, 1), (1, 4), (2, 3), (4, 2), (3, 4)]
const room_names: [Str] = ["Anechoic", "Reverb", "Booth", "Den"]

// Ten in the morning on Thursday 8 January 1970, whose sessions are 14 and 15.
const now = Moment.epoch() + 178h

fn Wish.sound(self) -> Sound {
  Sound { room: RoomId(@room), noise: @noise, tolerance: @tolerance, is_attended: @is_attended }
}

fn Wish.not_before(self) -> Date? { @days.map(days => Date.from_day_number(7 + days)) }

fn Wish.scores(self) -> Scores {
  Scores {
    room: @room,
    noise: @noise,
    tolerance: @tolerance,
    is_attended: @is_attended,
    day: @days.map(days => 7 + days),
  }
}

fn set_up(lab: Lab) -> (State, Model) {
  var db = State {}, model = Model { next: 15 }
  for i, name in room_names { db.rooms.put(RoomId(i + 1), Room { name }) }
  for i, (a, b) in pairs {
    db.losses.set(RoomId(a), RoomId(b), lab.walls[i])
    model.set_wall(a, b, lab.walls[i].map(loss => Int(loss)))
  }

  for (slot, choice) in lab.choices {
    if db.calendar.exceptions.has(slot) { continue }
    db.calendar.exceptions[slot] = if choice is :open { :open } else { :closed(choice.name) }
    if choice is :open { model.opened.add(slot) } else { model.closed[slot] = choice.name }
  }

  for name in ["ann", "bo"] { db.names.put(name, name) }
  for i, drawn in lab.trips {
    (person, first, last) =
      (if drawn.is_anns { "ann" } else { "bo" }, drawn.first, drawn.first + drawn.more)
    if model.trips.any(it => it.person == person and it.first <= last and first <= it.last) {
      continue
    }

    db.absences.put("{i}", Absence { person_id: person, span: Span { first, last } })
    model.trips.push(Trip { person, first, last })
  }

  for i, drawn in lab.jobs {
    (status, fate): (Status, Fate) = match drawn.fate {
      :waits | :waits_too => (:waiting, :waiting)
      :confirmed(offset) => (:confirmed(15 + offset), :confirmed(15 + offset))
      :finished => (:finished, :finished)
      :withdrawn => (:withdrawn, :withdrawn)
    }

    (sound, not_before) = (drawn.wish.sound(), drawn.wish.not_before())
    owner_id: Text = if i % 2 == 0 { "ann" } else { "bo" }
    db.jobs.put(JobId(i + 1), Job { owner_id, title: "Job", sound, not_before, status })
    model.jobs.push(Listing { owner: owner_id, scores: drawn.wish.scores(), fate })
  }

  (db, model)
}

test "the plan matches a model that fills each session in turn" (lab: Lab) {
  (db, model) = set_up(lab)
  schedule = Schedule(db, now)
  planned: List<Int?> =
    List.filled_by(lab.jobs.size, i => schedule.slot_of(JobId(i + 1)).map(it => Int(it)))
  expect planned == model.plan()
}

test "the queue, a job's screen and one's own list give the model's reasons" (lab: Lab) {
  ((db, model), ann) = (set_up(lab), fake_user("ann"))
  in_brief =
    indexes(lab.jobs.size).filter_map(i => model.reasons(i, limit: 1).map(it => (i + 1, it)))
  expect waits.queue(ann, db, now).map(row => (Int(row.card.id), reasons_in(row.wait))) == in_brief
  expect agenda.mine(ann, db, now).waiting.map(row => (Int(row.card.id), reasons_in(row.wait)))
    == in_brief.filter(((number, _)) => number % 2 == 1)
  for i in 0..lab.jobs.size {
    expect job_file.get(ann, db, now, JobId(i + 1)).wait.map(reasons_in) == model.reasons(i)
  }
}

test "a session's screen has the model's jobs, levels and list of who was kept out" (lab: Lab) {
  (db, model) = set_up(lab)
  for slot in 13..30 {
    file = session_file.get(fake_user("ann"), db, now, date_of(slot), half_of(slot))
    expect sitting_in(file) == model.sitting(slot) and file.kept_out_count == file.kept_out.size
  }
}

// Confirm and Reopen are proved of the lineups, but it's the cards that a manager reads.
test "a session's cards show just the jobs and scores that Confirm and Reopen send" (lab: Lab) {
  (db, _) = set_up(lab)
  for day in board.week(fake_user("ann"), db, now, none).days {
    for session in [day.morning, day.afternoon] {
      sent = session.confirmed.places + session.proposed.places
      expect session.cards.map(
        card => (card.id, copy card.room, card.noise, card.tolerance, card.is_attended)
      )
        == sent.map(place => {
          Sound { room, noise, tolerance, is_attended } = place.sound
          (place.job, Text(room_names[Int(room) - 1]), noise, tolerance, is_attended)
        })

      expect sent.all(place => place.slot == session.slot)
    }
  }
}

test "a forecast is what the job would get if it were saved" (lab: Lab, wish: Wish) {
  (db, model) = set_up(lab)

  // 0 stands for a new job. One that isn't waiting is forecast as a new one of Ann's too.
  for number in 0..=lab.jobs.size {
    var saved = copy model
    is_waiting = number > 0 and model.jobs[number - 1].fate is :waiting
    owner: Text = if is_waiting { model.jobs[number - 1].owner } else { "ann" }
    listing = Listing { owner, scores: wish.scores(), fate: :waiting }
    if is_waiting { saved.jobs[number - 1] = listing } else { saved.jobs.push(listing) }
    id: JobId? = if number > 0 { JobId(number) } else { none }
    expect waits.forecast(fake_user("ann"), db, now, wish.sound(), wish.not_before(), id)
        .map(reasons_in)
      == saved.reasons(if is_waiting { number - 1 } else { lab.jobs.size }, limit: 3)
  }
}
