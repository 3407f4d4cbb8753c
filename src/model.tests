// A slow, plain model of the plan, written from the brief and NOTES.md. It calls none of the code
// that it checks, and fills one session at a time where the planner takes one job at a time.
import ../share/noise { Clash }
import ./session_file { SessionFile }
import ./waits { Conflict, Wait }

// Sessions count half-days from Thursday 1 January 1970, and `day` is a "not before" date's number.
pub data Scores { room: Int, noise: Int, tolerance: Int, is_attended: Bool, day: Int? }
pub type Fate = waiting | confirmed(Int) | finished | withdrawn
pub data Listing { owner: Text, scores: Scores, fate: Fate }

pub data Trip { person: Text, first: Int, last: Int }

// A job's number is one more than its index. `walls` has each pair of rooms both ways round,
// `closed` has a manager's reasons, and `next` is the first session that hasn't begun.
pub data Model {
  next: Int,
  jobs: List<Listing> = [],
  walls: Map<(Int, Int), Int> = Map(),
  closed: Map<Int, Text> = Map(),
  opened: Set<Int> = Set(),
  trips: List<Trip> = [],
}

pub fn Model.set_wall(edit self, a: Int, b: Int, loss: Int?) {
  for pair in [(a, b), (b, a)] {
    if loss is some(points) { @walls[pair] = points } else { _ = @walls.swap_remove(pair) }
  }
}

pub fn Model.is_open(self, slot: Int) -> Bool {
  is_weekend = slot / 2 % 7 is 2 | 3
  not @closed.has(slot) and (@opened.has(slot) or not is_weekend)
}

fn Model.heard(self, source: Scores, listener: Scores) -> Int {
  max(0, source.noise - (@walls.get((source.room, listener.room)) else 0))
}

pub fn Model.get_along(self, one: Listing, other: Listing) -> Bool {
  (a, b) = (one.scores, other.scores)
  if a.is_attended and b.is_attended and one.owner == other.owner { return false }
  a.room != b.room and @heard(a, b) <= b.tolerance and @heard(b, a) <= a.tolerance
}

fn Model.is_ready(self, job: Listing, slot: Int) -> Bool {
  job.fate is :waiting and slot >= @next and slot / 2 >= (job.scores.day else 0)
}

pub fn Model.is_away(self, person: Str, slot: Int) -> Bool {
  @trips.any(trip => trip.person == person and trip.first <= slot and slot <= trip.last)
}

// Each job's session, which is none if it's finished or withdrawn.
pub fn Model.plan(self) -> List<Int?> {
  var slots = @jobs.map(job => if job.fate is :confirmed(slot) { some(slot) } else { none })
  var slot = @next
  while indexes(@jobs.size).any(i => @jobs[i].fate is :waiting and slots[i] is none) {
    for i, job in @jobs {
      if slots[i] is not none or not @is_ready(job, slot) or not @is_open(slot) { continue }
      if @is_away(job.owner, slot) { continue }
      neighbors = indexes(@jobs.size).filter(j => slots[j] == slot)
      if neighbors.all(j => @get_along(job, @jobs[j])) { slots[i] = slot }
    }

    slot += 1
  }

  slots
}

pub fn indexes(count: Int) -> List<Int> { List.filled_by(count, i => i) }

// A conflict, with just the numbers from its sentence.
pub data Blame { job: Int, slot: Int, clash: Clash, sums: List<Int> }

// `closed` has each session on the way that a manager has closed, with the reason.
pub data Reasons {
  slot: Int,
  held_until: Int?,
  closed: List<(Int, Text)>,
  trips: List<Trip>,
  blames: List<Blame>,
  count: Int,
}

// Why the job at this index waits, or none if it doesn't.
pub fn Model.reasons(self, index: Int, limit: Int = 999) -> Reasons? {
  (job, plan) = (@jobs[index], @plan())
  if job.fate is not :waiting { return none }
  slot = plan[index] else panic("a waiting job has a session")
  passed = indexes(slot - @next).map(i => @next + i).filter(it => @is_ready(job, it))
  blames = passed.filter(it => not @is_away(job.owner, it)).flat_map(it => @blames(index, it, plan))
  trips = @trips.filter(trip => {
    trip.person == job.owner and passed.any(it => @is_open(it) and trip.first <= it <= trip.last)
  })

  Reasons {
    slot,
    held_until: if @is_ready(job, @next) { none } else { job.scores.day },
    closed: passed.filter_map(it => @closed.get(it).map(reason => (it, Text(reason)))),
    trips: trips.sorted_by(trip => trip.first),
    blames: copy blames[..min(limit, blames.size)],
    count: blames.size,
  }
}

// Confirmed jobs come first, and then the older of those that are proposed.
fn Model.blames(self, index: Int, slot: Int, plan: [Int?]) -> List<Blame> {
  there = indexes(@jobs.size).filter(j => plan[j] == slot)
  ahead = there.filter(j => @jobs[j].fate is not :waiting)
    + there.filter(j => @jobs[j].fate is :waiting and j < index)
  mine = @jobs[index].scores
  ahead.filter(j => not @get_along(@jobs[index], @jobs[j])).map(j => {
    theirs = @jobs[j].scores
    (outward, inward) = (@excess(mine, theirs), @excess(theirs, mine))
    if mine.room == theirs.room {
      return Blame { job: j + 1, slot, clash: :same_room, sums: [] }
    }

    clash: Clash = if inward.is_empty() and outward.is_empty() {
      :same_person
    } else if inward.is_empty() {
      :disturbs
    } else if outward.is_empty() {
      :is_disturbed
    } else {
      :both_ways
    }

    Blame { job: j + 1, slot, clash, sums: outward + inward }
  })
}

// What's heard, its working and the tolerance, if it's too much.
fn Model.excess(self, source: Scores, listener: Scores) -> List<Int> {
  heard = @heard(source, listener)
  if heard <= listener.tolerance { return [] }
  loss = @walls.get((source.room, listener.room)) else return [heard, listener.tolerance]
  [heard, source.noise, loss, listener.tolerance]
}

// A session's screen. Jobs go by their numbers, and `levels` has the loudest that each one hears.
// `kept_out` has the oldest 20.
pub data Sitting {
  confirmed: List<Int>,
  proposed: List<Int>,
  levels: List<(Int, Int)>,
  kept_out: List<(Int, List<Blame>)>,
  kept_out_count: Int,
  away: List<Text>,
}

pub fn Model.sitting(self, slot: Int) -> Sitting {
  plan = @plan()
  there = indexes(@jobs.size).filter(i => plan[i] == slot)
  levels = there.map(i => {
    others = there.filter(j => j != i)
    (i + 1, others.map(j => @heard(@jobs[j].scores, @jobs[i].scores)).max() else 0)
  })

  kept_out = indexes(@jobs.size)
    .filter(i => @is_open(slot) and @is_ready(@jobs[i], slot) and (plan[i] else 0) > slot)
    .filter(i => not @is_away(@jobs[i].owner, slot))
  away = @trips.filter(trip => @is_open(slot) and trip.first <= slot <= trip.last)
  Sitting {
    confirmed: there.filter(i => @jobs[i].fate is not :waiting).map(i => i + 1),
    proposed: there.filter(i => @jobs[i].fate is :waiting).map(i => i + 1),
    levels: levels.filter(((_, heard)) => heard > 0),
    kept_out: kept_out[..min(20, kept_out.size)].map(i => (i + 1, @blames(i, slot, plan))),
    kept_out_count: kept_out.size,
    away: away.map(trip => copy trip.person).sorted(),
  }
}

// The rest puts the server's replies in the model's terms.
pub fn reasons_in(wait: Wait) -> Reasons {
  Reasons {
    slot: wait.slot,
    held_until: wait.held_until.map(date => Int(date.day_number())),
    closed: wait.closures.flat_map(run => {
      indexes(run.last - run.first + 1).map(i => (run.first + i, copy run.reason))
    }),
    trips: wait.absences.map(it => Trip {
      person: wait.researcher,
      first: it.first,
      last: it.last,
    }),
    blames: wait.conflicts.map(blame_in),
    count: wait.conflict_count,
  }
}

fn blame_in(conflict: Conflict) -> Blame {
  words = conflict.why.replace("(", "").replace(")", "").replace(".", "").split(' ').list()
  sums = words.filter_map(word => word.to_int())
  Blame { job: Int(conflict.job), slot: conflict.slot, clash: conflict.clash, sums }
}

pub fn sitting_in(file: SessionFile) -> Sitting {
  Sitting {
    confirmed: file.session.confirmed.places.map(place => Int(place.job)),
    proposed: file.session.proposed.places.map(place => Int(place.job)),
    levels: file.levels.map(level => (Int(level.listener), Int(level.heard))).sorted(),
    kept_out: file.kept_out.map(job => (Int(job.card.id), job.conflicts.map(blame_in))),
    kept_out_count: file.kept_out_count,
    away: file.session.away,
  }
}
