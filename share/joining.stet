// Whether people can create their own accounts. They would be viewers, and see the whole yard, so a
// manager has to invite each of them instead.
pub const anyone_may_join = false
