// Places waiting jobs in sessions. The plan is never saved. It's worked out afresh from the jobs,
// so it can't fall out of step with them.
import ../share/noise { Clash, Losses, Sound, can_share, clash }
import ../share/slots { Slot, Span }
import ./calendar { Calendar }

// Jobs are numbered from 1 as they're listed, so a lower number is an older job.
pub type JobId = distinct Int

// Each session in which one person is away, with the absence that covers it. All of their requests
// share one.
pub type Diary = Frozen<Map<Int, Span>>

// A waiting job, the first session that it could be ready for, and its researcher's time away.
pub data Request { job: JobId, owner_id: Text, sound: Sound, from: Slot, diary: Diary }

pub fn Request.is_away(self, slot: Int) -> Bool { @diary.has(slot) }

pub data Place { job: JobId, owner_id: Text, sound: Sound, slot: Slot }

pub spec fn Request.can_join(self, other: Place, losses: Losses) -> Bool {
  can_share(@sound, other.sound, @owner_id == other.owner_id, losses)
}

pub fn Request.clash_with(self, other: Place, losses: Losses) -> Clash? {
  clash(@sound, other.sound, @owner_id == other.owner_id, losses)
}

// Returns the confirmed places, followed by one for each request. The queue is oldest first.
pub fn plan(
  confirmed: [Place],
  queue: [Request],
  calendar: Calendar,
  losses: Losses,
) -> List<Place> {
  // Nobody is left out, and no confirmed job moves.
  claim result.size == confirmed.size + queue.size
  claim every i in 0..confirmed.size { result[i] == confirmed[i] }

  // Each job gets the earliest session that those ahead of it have left.
  claim every i in confirmed.size..result.size {
    is_first_fit(result[i], queue[i - confirmed.size], result[..i], calendar, losses)
  }

  // The harm: a proposed job never spoils a job in its session, or is spoiled by one.
  claim every i in confirmed.size..result.size {
    every j in 0..result.size {
      j == i
        or result[j].slot != result[i].slot
        or can_share(
          result[i].sound,
          result[j].sound,
          result[i].owner_id == result[j].owner_id,
          losses,
        )
    }
  }

  var places: List<Place> = copy confirmed
  for request in queue { places.push(first_fit(request, places, calendar, losses)) }
  places
}

spec fn fits(request: Request, slot: Int, ahead: [Place], losses: Losses) -> Bool {
  every other in ahead { other.slot != slot or request.can_join(other, losses) }
}

pub spec fn is_first_fit(
  place: Place,
  request: Request,
  ahead: [Place],
  calendar: Calendar,
  losses: Losses,
) -> Bool {
  place.job == request.job
    and place.owner_id == request.owner_id
    and place.sound == request.sound
    and place.slot >= request.from
    and calendar.is_open(place.slot)
    and not request.is_away(place.slot)
    and fits(request, place.slot, ahead, losses)
    and every slot in request.from..place.slot {
      not calendar.is_open(slot) or request.is_away(slot) or not fits(request, slot, ahead, losses)
    }
}

// The search ends, since only so many sessions are taken, closed or spent away.
pub fn first_fit(request: Request, ahead: [Place], calendar: Calendar, losses: Losses) -> Place {
  claim is_first_fit(result, request, ahead, calendar, losses)

  blocked = blocked_slots(request, ahead, losses)
  var slot = request.from
  while blocked.has(slot) or request.is_away(slot) or not calendar.is_open(slot) { slot += 1 }
  Place { job: request.job, owner_id: request.owner_id, sound: request.sound, slot }
}

fn blocked_slots(request: Request, ahead: [Place], losses: Losses) -> Set<Int> {
  claim every slot: Int { result.has(slot) == not fits(request, slot, ahead, losses) }

  var blocked = Set<Int>()
  for other in ahead {
    if request.clash_with(other, losses) is not none { blocked.add(other.slot) }
  }

  blocked
}

// The places that kept a request out of the sessions before `slot`. Nobody kept it out of one
// that its researcher is away for.
pub fn obstacles(request: Request, slot: Slot, ahead: [Place], losses: Losses) -> List<Place> {
  claim result == ahead.filter(other => request.is_held_up_by(other, slot, losses))

  // Nobody is blamed for a wait that they didn't cause.
  claim every other in result {
    ahead.has(other)
      and request.from <= other.slot < slot
      and not request.is_away(other.slot)
      and not request.can_join(other, losses)
  }

  // Every session that it didn't fit has an absence or someone to name.
  claim every passed in request.from..slot {
    fits(request, passed, ahead, losses)
      or request.is_away(passed)
      or any other in result { other.slot == passed }
  }

  ahead.filter(other => {
    request.from <= other.slot < slot
      and request.clash_with(other, losses) is not none
      and not request.is_away(other.slot)
  })
}

pub spec fn Request.is_held_up_by(self, other: Place, until: Int, losses: Losses) -> Bool {
  @from <= other.slot < until and not @is_away(other.slot) and not @can_join(other, losses)
}

pub spec fn are_at_peace(one: Place, other: Place, losses: Losses) -> Bool {
  one.job == other.job
    or one.slot != other.slot
    or can_share(one.sound, other.sound, one.owner_id == other.owner_id, losses)
}

// Returns two jobs that have the same session and can't share it, if there are any.
pub fn find_clash(places: [Place], losses: Losses) -> (Place, Place)? {
  claim if result is some((one, other)) {
    places.has(one) and places.has(other) and not are_at_peace(one, other, losses)
  } else {
    every one in places {
      every other in places { are_at_peace(one, other, losses) }
    }
  }

  for one in places {
    for other in places {
      if one.slot != other.slot or one.job == other.job { continue }
      have_one_owner = one.owner_id == other.owner_id
      if clash(one.sound, other.sound, have_one_owner, losses) is not none { return (one, other) }
    }
  }

  none
}
