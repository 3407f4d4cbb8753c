// Rooms are numbered from 1, in the order that they were added.
pub type RoomId = distinct Int
