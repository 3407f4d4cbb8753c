import time { Date }
import ../share/noise { Points }
import ../share/slots { slot_at }
import ../share/sounds { attended, one_wall, sound }

const monday = slot_at(Date { year: 2027, month: 3, day: 1 }, :morning) else panic("in range")

// Away for each of these, which count half-days after Monday morning.
fn away_for(days: [FewSlots]) -> Diary {
  Frozen.of(Map.of(days, it => (Int(monday + it), Span { first: monday + it, last: monday + it })))
}

fn requests(sounds: [Sound]) -> List<Request> {
  List.filled_by(sounds.size, i => Request {
    job: JobId(i + 1),
    owner_id: "ann",
    sound: sounds[i],
    from: monday,
    diary: away_for([]),
  })
}

// How many half-days after Monday morning each job is placed.
fn delays(sounds: [Sound], confirmed: [Place] = []) -> List<Int> {
  places = plan(confirmed, requests(sounds), Calendar {}, one_wall())
  places[confirmed.size..].map(place => place.slot - monday)
}

test "the older of two jobs that clash goes first, whichever is louder" {
  (loud, quiet) = (sound(1, 90, 100), sound(2, 0, 10))
  expect delays([loud, quiet]) == [0, 1]
  expect delays([quiet, loud]) == [0, 1]
  expect delays([]).is_empty()
}

test "a newer job fills a gap ahead of an older one that has to wait" {
  expect delays([sound(1, 90, 100), sound(2, 0, 10), sound(2, 20, 60)]) == [0, 1, 0]
}

test "a queue for one room skips the weekend" {
  expect delays(List.filled(12, sound(1, 0, 100))) == [0, 1, 2, 3, 4, 5, 6, 7, 8, 9, 14, 15]
}

test "a confirmed job keeps its session from an older one, and takes a neighbor that fits" {
  confirmed = [Place { job: JobId(9), owner_id: "bo", sound: sound(1, 90, 100), slot: monday }]
  expect delays([sound(2, 0, 59), sound(2, 0, 60)], confirmed) == [1, 0]
}

test "one person's attended jobs take turns, and an unattended one runs beside them" {
  (fan, mic) = (attended(sound(1, 0, 100)), attended(sound(2, 0, 100)))
  expect delays([fan, mic, sound(3, 0, 100)]) == [0, 1, 0]
  owner_id = each(Text("ann"), "bo")
  confirmed = [Place { job: JobId(9), owner_id, sound: fan, slot: monday }]
  expect delays([mic], confirmed) == [if owner_id == "ann" { 1 } else { 0 }]
}

type FewRooms = Int where 1 <= it <= 4
type FewSlots = Int where 0 <= it <= 12

data Drawn {
  room: FewRooms,
  noise: Points,
  tolerance: Points,
  is_anns: Bool,
  is_attended: Bool,
  delay: FewSlots,
}

test "confirming any session leaves every job where it was" (
  drawn: List<Drawn>,
  chosen: FewSlots,
  away: List<FewSlots>,
) {
  queue = List.filled_by(drawn.size, i => Request {
    job: JobId(i + 1),
    owner_id: if drawn[i].is_anns { "ann" } else { "bo" },
    sound: Sound {
      ..sound(drawn[i].room, drawn[i].noise, drawn[i].tolerance),
      is_attended: drawn[i].is_attended,
    },
    from: monday + drawn[i].delay,
    diary: away_for(if drawn[i].is_anns { away } else { [] }),
  })

  before = plan([], queue, Calendar {}, one_wall())
  confirmed = before.filter(place => place.slot == monday + chosen)
  still_waiting = queue.filter(request => not confirmed.any(place => place.job == request.job))
  after = plan(confirmed, still_waiting, Calendar {}, one_wall())
  expect after.sorted_by(place => Int(place.job)) == before
}
