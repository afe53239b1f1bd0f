// Whether people can create their own accounts. Every account can read stories before their time,
// so this has to stay false, and an editor invites each person.
pub const anyone_may_join = false
