pub fn sound(room: Int, noise: Points, tolerance: Points) -> Sound {
  Sound { room: RoomId(room), noise, tolerance }
}

// 30 points are lost between rooms 1 and 2, and the other pairs haven't been measured.
pub fn one_wall() -> Losses {
  var losses = Losses {}
  losses.set(RoomId(2), RoomId(1), 30)
  losses
}

test "even silent jobs can't share a room" {
  expect clash(sound(1, 0, 100), sound(1, 0, 100), one_wall()) == :same_room
}

test "noise that's exactly at the tolerance is within it, and one point more isn't" {
  expect clash(sound(1, 80, 100), sound(2, 0, 50), one_wall()) is none
  expect clash(sound(1, 81, 100), sound(2, 0, 50), one_wall()) == :disturbs
  expect clash(sound(2, 0, 50), sound(1, 81, 100), one_wall()) == :is_disturbed
  expect clash(sound(1, 81, 10), sound(2, 41, 50), one_wall()) == :both_ways
}

test "nothing is lost between rooms that haven't been measured" {
  expect clash(sound(1, 51, 100), sound(3, 0, 50), one_wall()) == :disturbs
  expect clash(sound(1, 50, 100), sound(3, 0, 50), one_wall()) is none
}

test "a wall that stops more than a job makes leaves silence" {
  expect one_wall().heard(sound(1, 10, 0), RoomId(2)) == 0
}
