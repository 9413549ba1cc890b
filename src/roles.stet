// Each account has one role, which is saved as its rank (`user.role`). An export that takes `Staff`
// in place of `User` is only for a crew boss.

// Everyone who joins by themselves waits for a boss to give them a role.
pub type Role = waiting | farmer | shearer | boss

// The gap is for roles that are added later, since a saved rank can't change its meaning.
pub table Role.rank(self) -> Int {
  :waiting => 0
  :farmer  => 1
  :shearer => 2
  :boss    => 5
}

pub fn with_rank(rank: Int) -> Role {
  claim (result is :boss) == (rank >= Role.boss.rank())
  claim (result is :waiting) == (rank <= Role.waiting.rank())

  Role.all.filter(role => role.rank() <= rank).max_by(role => role.rank()) else :waiting
}
