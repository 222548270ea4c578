// Whether people can create their own accounts. If not, an admin has to invite each of them.
// Those who join would name themselves, which `State.rules` forbids.
pub const anyone_may_join = false
