import ./sounds { attended, one_wall, sound }

test "even silent jobs can't share a room" {
  expect clash(sound(1, 0, 100), sound(1, 0, 100), false, one_wall()) == :same_room
}

test "noise that's exactly at the tolerance is within it, and one point more isn't" {
  expect clash(sound(1, 80, 100), sound(2, 0, 50), false, one_wall()) is none
  expect clash(sound(1, 81, 100), sound(2, 0, 50), false, one_wall()) == :disturbs
  expect clash(sound(2, 0, 50), sound(1, 81, 100), false, one_wall()) == :is_disturbed
  expect clash(sound(1, 81, 10), sound(2, 41, 50), false, one_wall()) == :both_ways
}

test "nothing is lost between rooms that haven't been measured" {
  expect clash(sound(1, 51, 100), sound(3, 0, 50), false, one_wall()) == :disturbs
  expect clash(sound(1, 50, 100), sound(3, 0, 50), false, one_wall()) is none
}

test "a wall that stops more than a job makes leaves silence" {
  expect one_wall().heard(sound(1, 10, 0), RoomId(2)) == 0
}

test "two jobs only need one person if they have one owner, and both are attended" {
  (have_one_owner, one, other) = (each(false, true), each(false, true), each(false, true))
  fan = Sound { ..sound(1, 0, 100), is_attended: one }
  mic = Sound { ..sound(2, 0, 100), is_attended: other }
  expect clash(fan, mic, have_one_owner, one_wall())
    == if have_one_owner and one and other { some(Clash.same_person) } else { none }
}

test "a clash over room or noise comes before one over a person" {
  drill = attended(sound(1, 81, 100))
  expect clash(drill, attended(sound(1, 0, 100)), true, one_wall()) == :same_room
  expect clash(drill, attended(sound(2, 0, 50)), true, one_wall()) == :disturbs
  expect clash(attended(sound(2, 0, 50)), drill, true, one_wall()) == :is_disturbed
}
