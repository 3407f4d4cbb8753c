// A lab is a closed group, so nobody creates their own account. A manager invites each person.
pub const anyone_may_join = false
