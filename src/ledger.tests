// A model of the whole lab: who may do what and when, and what each call then changes. Like
// model.tests, it's written from the brief and NOTES.md, and calls none of the server's code.
import ./model { Listing, Model, Scores, Trip, indexes }

// Mia is the manager.
pub table Person | shown: Str {
  ann            | "Ann"
  bo             | "Bo"
  mia            | "Mia"
}

// `offset` is the zone's, in hours. If `is_late`, sessions begin at 11 and 15, and not at 9 and 13.
pub data Timetable { offset: Int, is_late: Bool }

// Jobs go by their indexes, and absences by theirs in `entered`.
pub type Call =
  | list(Scores)
  | repeat(job: Int, scores: Scores)
  | annotate(job: Int, notes: Text)
  | update(job: Int, title: Text, scores: Scores)
  | withdraw(job: Int)
  | take_out(job: Int)
  | report(job: Int, is_finished: Bool)
  | confirm(slot: Int)
  | reopen(slot: Int)
  | set_loss(from: Int, to: Int, loss: Int?)
  | set_retired(room: Int, is_retired: Bool)
  | close(slot: Int, reason: Text, last_day: Int?)
  | open(slot: Int)
  | open_through(slot: Int, reason: Text, last_day: Int)
  | set_hours(Timetable)
  | go_away(person: Person, first: Int, last: Int)
  | cancel(absence: Int)

// `story` has who made each entry in the job's history, and its first word.
pub data Page { owner: Person, title: Text, story: List<Text>, notes: Text = "" }

// `hour` counts from 1970 in UTC, and `reports` has each one's session and job. `entered` has
// every absence that was ever saved, or none once it's cancelled.
pub data Ledger {
  model: Model,
  hour: Int,
  timetable: Timetable = Timetable { offset: 0, is_late: false },
  pages: List<Page> = [],
  retired: Set<Int> = Set(),
  reports: List<(Int, Int)> = [],
  entered: List<Trip?> = [],
}

// The lab that `open_lab` makes, at nine on the morning of Monday 1 March 2027.
pub fn Ledger.new() -> Ledger {
  var ledger = Ledger { model: Model { next: 0 }, hour: 20_878 * 24 }
  ledger.model.set_wall(1, 2, 40)
  ledger.model.set_wall(1, 3, 20)
  ledger.pass(9)
  ledger
}

pub fn Ledger.today(self) -> Int { (@hour + @timetable.offset) / 24 }

fn Ledger.hour_of_day(self) -> Int { (@hour + @timetable.offset) % 24 }

fn Ledger.starts(self) -> List<Int> {
  if @timetable.is_late { [11, 15] } else { [9, 13] }
}

pub fn Ledger.pass(edit self, hours: Int) {
  @hour += hours
  @model.next = 2 * @today() + @starts().count(start => start <= @hour_of_day())
  for (slot, _) in @reports { @model.next = max(@model.next, slot + 1) }
}

// A session ends when a later one begins, and an afternoon at five.
pub fn Ledger.is_over(self, slot: Int) -> Bool {
  slot < @model.next - 1 or (slot / 2, 17) <= (@today(), @hour_of_day())
}

pub fn Ledger.session_of(self, job: Int) -> Int? {
  if @model.jobs[job].fate is :confirmed(slot) { slot } else { none }
}

pub fn Ledger.confirmed_in(self, slot: Int) -> List<Int> {
  indexes(@pages.size).filter(job => @session_of(job) == slot)
}

pub fn Ledger.booked_for(self, person: Person, first: Int, last: Int) -> List<Int> {
  indexes(@pages.size).filter(job => {
    @pages[job].owner == person and @session_of(job) is some(slot) and first <= slot <= last
  })
}

pub fn Ledger.proposed_for(self, slot: Int) -> List<Int> {
  @model.sitting(slot).proposed.map(number => number - 1)
}

pub fn Ledger.notes_for(self, who: Person, job: Int) -> Text? {
  if who is :mia or who == @pages[job].owner { @pages[job].notes } else { none }
}

// The room and the day that a copy's form starts with.
pub fn Ledger.offered(self, job: Int) -> (Int?, Int?) {
  Scores { room, day, .. } = @model.jobs[job].scores
  has_passed = day is some(date) and date < @today()
  (if @retired.has(room) { none } else { room }, if has_passed { none } else { day })
}

fn Ledger.scored(self, jobs: [Int]) -> List<(Int, Int, Int, Int, Bool)> {
  jobs.map(job => {
    Scores { room, noise, tolerance, is_attended, .. } = @model.jobs[job].scores
    (job, room, noise, tolerance, is_attended)
  })
}

// `screen` is the lab as the caller last saw it.
pub fn Ledger.allows(self, who: Person, call: Call, screen: Ledger) -> Bool {
  next = @model.next
  match call {
    :list(scores) | :repeat(_, scores) =>
      @is_in_use(scores.room) and @is_fair_date(scores.day) and @still_to_run(who) < 200
    :annotate(job, _) => who == @pages[job].owner
    :update(job, _, scores) => who == @pages[job].owner and @may_become(job, scores)
    :withdraw(job) => @may_move(who, job, screen) and @model.jobs[job].fate is :waiting
    :take_out(job) =>
      @may_move(who, job, screen) and @session_of(job) is some(slot) and slot >= next
    :report(job, _) =>
      @may_move(who, job, screen) and @session_of(job) is some(slot) and slot < next
    :go_away(person, first, last) => (who is :mia or who == person)
      and next <= first <= last
      and @is_within_year(last)
      and indexes(last - first + 1).all(i => not @model.is_away(person.shown, first + i))
      and @booked_for(person, first, last) == screen.booked_for(person, first, last)
    :cancel(absence) => @entered[absence] is some(trip)
      and (who is :mia or who.shown == trip.person)
      and trip.last >= next
    else => who is :mia and @allows_manager(call, screen)
  }
}

fn Ledger.allows_manager(self, call: Call, screen: Ledger) -> Bool {
  next = @model.next
  match call {
    :confirm(slot) => not @proposed_for(slot).is_empty()
      and @scored(@proposed_for(slot)) == screen.scored(screen.proposed_for(slot))
    :reopen(slot) =>
      slot >= next and @scored(@confirmed_in(slot)) == screen.scored(screen.confirmed_in(slot))
    :set_loss(from, to, loss) => from != to and @stays_peaceful(from, to, loss)
    :set_retired(room, is_retired) => not is_retired
      or not @model.jobs.any(
        job => job.scores.room == room and job.fate is :waiting | :confirmed(_)
      )
    :close(slot, _, last_day) =>
      @is_fair_run(slot, last_day) and run(slot, last_day).all(it => @confirmed_in(it).is_empty())
    :open(slot) => slot >= next and @is_within_year(slot)
    :open_through(slot, reason, last_day) =>
      @is_fair_run(slot, last_day) and @model.closed.get(slot) == reason
    :set_hours(timetable) => @stays_begun(timetable)
    else => true
  }
}

fn Ledger.is_in_use(self, room: Int) -> Bool { 1 <= room <= 3 and not @retired.has(room) }
fn Ledger.is_within_year(self, slot: Int) -> Bool { slot / 2 - @today() <= 366 }
fn Ledger.is_fair_date(self, day: Int?) -> Bool { 0 <= (day else @today()) - @today() <= 366 }

fn Ledger.is_fair_run(self, first: Int, last_day: Int?) -> Bool {
  day = last_day else first / 2
  first >= @model.next and first / 2 <= day and @is_within_year(2 * day)
}

// One session, or each from it to the end of that day.
fn run(first: Int, last_day: Int?) -> List<Int> {
  day = last_day else return [first]
  indexes(2 * day + 2 - first).map(i => first + i)
}

fn Ledger.still_to_run(self, who: Person) -> Int {
  indexes(@pages.size)
    .count(job => @pages[job].owner == who and @model.jobs[job].fate is not :finished | :withdrawn)
}

fn Ledger.may_become(self, job: Int, scores: Scores) -> Bool {
  was = @model.jobs[job].scores
  match @model.jobs[job].fate {
    :waiting => @is_in_use(scores.room) and (scores.day == was.day or @is_fair_date(scores.day))
    :confirmed(_) => scores == was
    :finished | :withdrawn => false
  }
}

fn Ledger.may_move(self, who: Person, job: Int, screen: Ledger) -> Bool {
  (who is :mia or who == @pages[job].owner)
    and @session_of(job) == screen.session_of(job)
    and @pages[job].title == screen.pages[job].title
}

fn Ledger.stays_peaceful(self, from: Int, to: Int, loss: Int?) -> Bool {
  var changed = copy @model
  changed.set_wall(from, to, loss)
  indexes(@pages.size).all(job => {
    slot = @session_of(job) else return true
    @confirmed_in(slot).all(other => {
      other == job or changed.get_along(changed.jobs[job], changed.jobs[other])
    })
  })
}

fn Ledger.stays_begun(self, timetable: Timetable) -> Bool {
  var changed = Ledger { ..self, timetable }
  changed.pass(0)
  indexes(@pages.size).all(job => {
    slot = @session_of(job) else return true
    slot >= @model.next or slot < changed.model.next
  })
}

// For a call that's allowed.
pub fn Ledger.apply(edit self, who: Person, call: Call) {
  match call {
    :list(scores) => {
      @model.jobs.push(Listing { owner: who.shown, scores, fate: :waiting })
      @pages.push(Page { owner: who, title: "Job", story: ["{who.shown} Listed"] })
    }
    :repeat(job, scores) => {
      @apply(who, :list(scores))
      @pages[@pages.size - 1].notes = @notes_for(who, job) else ""
    }
    :annotate(job, notes) => @pages[job].notes = notes
    :update(job, title, scores) => {
      is_rescored = Scores { ..@model.jobs[job].scores, day: scores.day } != scores
      if is_rescored { @pages[job].story.push("{who.shown} Changed") }
      @model.jobs[job].scores = scores
      @pages[job].title = title
    }
    :withdraw(job) => @move(who, [job], :withdrawn, "Withdrawn")
    :take_out(job) => @move(who, [job], :waiting, "Taken")
    :report(job, is_finished) => {
      @reports.push((@session_of(job) else panic("it's confirmed"), job))
      if is_finished {
        @move(who, [job], :finished, "Finished")
      } else {
        @move(who, [job], :waiting, "Needs")
      }
    }
    :confirm(slot) => @move(who, @proposed_for(slot), :confirmed(slot), "Confirmed")
    :reopen(slot) => @move(who, @confirmed_in(slot), :waiting, "Taken")
    :set_loss(from, to, loss) => @model.set_wall(from, to, loss)
    :set_retired(room, is_retired) => if is_retired {
      @retired.add(room)
    } else {
      _ = @retired.swap_remove(room)
    }
    :close(first, reason, last_day) => for slot in run(first, last_day) {
      if @model.is_open(slot) { @model.closed[slot] = reason }
    }
    :open_through(first, _, last_day) => {
      alike = run(first, last_day).filter(it => @model.closed.get(it) == @model.closed.get(first))
      for slot in alike { @apply(who, :open(slot)) }
    }
    :open(slot) => {
      _ = @model.closed.swap_remove(slot)
      @model.opened.add(slot)
    }
    :set_hours(timetable) => {
      @timetable = timetable
      @pass(0)
    }
    :go_away(person, first, last) => {
      @move(who, @booked_for(person, first, last), :waiting, "Taken")
      @entered.push(Trip { person: person.shown, first, last })
    }
    :cancel(absence) => @entered[absence] = none
  }

  @model.trips = @entered.filter_map(trip => copy trip)
}

fn Ledger.move(edit self, who: Person, jobs: [Int], fate: model.Fate, word: Str) {
  for job in jobs {
    @model.jobs[job].fate = fate
    @pages[job].story.push("{who.shown} {word}")
  }
}
