// Scores and losses for the tests that need no server. src/lab.tests has the helpers for scenes.
import ./noise { Losses, Points, RoomId, Sound }

pub fn sound(room: Int, noise: Points, tolerance: Points) -> Sound {
  Sound { room: RoomId(room), noise, tolerance }
}

pub fn attended(scores: Sound) -> Sound { Sound { ..scores, is_attended: true } }

// 30 points are lost between rooms 1 and 2, and the other pairs haven't been measured.
pub fn one_wall() -> Losses {
  var losses = Losses {}
  losses.set(RoomId(2), RoomId(1), 30)
  losses
}
