// Each account has one role, which is saved as its rank (`user.role`). Whoever creates an account
// is waiting until an organizer lets them in.

pub type Role = waiting | greeter | organizer

// The gap is for roles that are added later, since a saved rank can't change its meaning.
pub table Role.rank(self) -> Int {
  :waiting   => 0
  :greeter   => 1
  :organizer => 5
}

// The rules share these ranks with the code, so they'd all hold if a greeter had an organizer's.
claim 0 == Role.waiting.rank() and 0 < Role.greeter.rank() < Role.organizer.rank()

pub fn with_rank(rank: Int) -> Role {
  Role.all.filter(role => role.rank() <= rank).max_by(role => role.rank()) else :waiting
}
