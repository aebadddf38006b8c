// Each account has one role, which is saved as its rank (`user.role`). An export that takes `Staff`
// in place of `User` refuses anyone whose rank is below an organizer's.
import calls

// Someone who makes their own account is `waiting` until an organizer lets them in.
pub type Role = waiting | member | organizer | admin

// The gap is for later roles, since a saved rank can't change its meaning.
pub table Role.rank(self) -> Int {
  :waiting   => 0
  :member    => 1
  :organizer => 2
  :admin     => 5
}

// The claims about who may do what rest on this. A new account's rank is 0.
claim Role.waiting.rank() == 0
claim Role.waiting.rank() < Role.member.rank() < Role.organizer.rank() < Role.admin.rank()

pub fn with_rank(rank: Int) -> Role {
  Role.all.filter(role => role.rank() <= rank).max_by(role => role.rank()) else :waiting
}

pub fn check_is_admin(rank: Int) {
  if rank < Role.admin.rank() { fail calls.forbidden("Only an admin can give out roles.") }
}
