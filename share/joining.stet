// Whether people can create their own accounts. If not, an organizer has to add each one.
pub const anyone_may_join = true
