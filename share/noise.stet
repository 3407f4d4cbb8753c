// The lab's one law: when two jobs can share a session.
import json { Json }

// Rooms are numbered from 1, in the order that they were added.
pub type RoomId = distinct Int

pub type Points = Int where 0 <= it <= 100, "Enter a whole number from 0 to 100."

// What decides which other jobs a job can run beside. The app calls these its scores. A job is
// attended if its researcher has to be in the room.
pub data Sound { room: RoomId, noise: Points, tolerance: Points, is_attended: Bool = false }

// The points of noise that are lost between rooms. Each pair is kept once, lower id first.
pub data Losses { by_pair: Map<(RoomId, RoomId), Points> = Map() }

pub Losses is Json

fn pair(a: RoomId, b: RoomId) -> (RoomId, RoomId) {
  if Int(a) < Int(b) { (a, b) } else { (b, a) }
}

// Returns none if the manager hasn't entered this pair's loss.
pub fn Losses.between(self, a: RoomId, b: RoomId) -> Points? { @by_pair.get(pair(a, b)) }

pub fn Losses.set(edit self, a: RoomId, b: RoomId, loss: Points?) {
  claim @between(a, b) == loss and @between(b, a) == loss
  claim every c: RoomId {
    every d: RoomId {
      (c, d) == (a, b) or (c, d) == (b, a) or @between(c, d) == (old self).between(c, d)
    }
  }

  if loss is some(points) {
    @by_pair[pair(a, b)] = points
  } else {
    _ = @by_pair.swap_remove(pair(a, b))
  }
}

// How much of a job's noise arrives in another room. With no loss entered, all of it does.
pub fn Losses.heard(self, source: Sound, room: RoomId) -> Points {
  max(0, source.noise - (@between(source.room, room) else 0))
}

// Why a job can't run beside another, from the first one's side.
pub type Clash = same_room | disturbs | is_disturbed | both_ways | same_person

// The rule as the brief words it. Only claims use this, so that a slip in the code can't change it.
pub spec fn can_share(a: Sound, b: Sound, have_one_owner: Bool, losses: Losses) -> Bool {
  loss = losses.between(a.room, b.room) else 0
  a.room != b.room
    and a.noise - loss <= b.tolerance
    and b.noise - loss <= a.tolerance
    and not (have_one_owner and a.is_attended and b.is_attended)
}

// Returns none if the two jobs can share a session.
pub fn clash(job: Sound, other: Sound, have_one_owner: Bool, losses: Losses) -> Clash? {
  claim (result is none) == can_share(job, other, have_one_owner, losses)
  claim (result is none) == can_share(other, job, have_one_owner, losses)

  // An unmeasured wall is never trusted to stop anything.
  claim if result is none and losses.between(job.room, other.room) is none {
    job.noise <= other.tolerance and other.noise <= job.tolerance
  }

  // The blame goes to the right job.
  spec loss = losses.between(job.room, other.room) else 0
  claim (result == :same_room) == (job.room == other.room)
  claim if job.room != other.room {
    (result is some(:disturbs | :both_ways)) == (job.noise - loss > other.tolerance)
      and (result is some(:is_disturbed | :both_ways)) == (other.noise - loss > job.tolerance)
  }

  // A person is only blamed if two people could have run these jobs together.
  claim (result == :same_person)
    == (can_share(job, other, false, losses) and not can_share(job, other, have_one_owner, losses))

  if job.room == other.room { return :same_room }
  clash_between_rooms(
    disturbs: losses.heard(job, other.room) > other.tolerance,
    is_disturbed: losses.heard(other, job.room) > job.tolerance,
    need_one_person: have_one_owner and job.is_attended and other.is_attended,
  )
}

table clash_between_rooms(disturbs: Bool, is_disturbed: Bool, need_one_person: Bool) -> Clash? {
  true  | true  | _     => :both_ways
  true  | false | _     => :disturbs
  false | true  | _     => :is_disturbed
  false | false | true  => :same_person
  false | false | false => none
}
