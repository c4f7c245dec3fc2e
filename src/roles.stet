// Each account has one role, which is saved as its rank (`user.role`). An export that takes `Staff`
// in place of `User` refuses anyone whose rank is below an operator's.
import calls

pub type Role = researcher | operator | admin

// The gap is for roles that are added later, since a saved rank can't change its meaning.
pub table Role.rank(self) -> Int {
  :researcher => 0
  :operator   => 1
  :admin      => 5
}

pub fn with_rank(rank: Int) -> Role {
  Role.all.filter(role => role.rank() <= rank).max_by(role => role.rank()) else :researcher
}

// The rules and the mutations both call these, so only their claims would notice a mistake in one.
pub fn is_operator(rank: Int) -> Bool {
  claim result == (rank >= 1)

  rank >= Role.operator.rank()
}

pub fn is_admin(rank: Int) -> Bool {
  claim result == (rank >= 5)

  rank >= Role.admin.rank()
}

pub fn check_at_least(rank: Int, least: Role) {
  if rank < least.rank() { fail calls.forbidden("You aren't allowed to do that.") }
}
