// Each account has one role, which is saved as its rank (`user.role`). An export that takes `Staff`
// in place of `User` refuses anyone whose rank is below a treasurer's.
import calls
import server/members

// Anyone can join, and then waits for a treasurer to admit them to the congregation.
pub type Role = waiting | member | treasurer | admin

// A saved rank can't change its meaning, so the gaps are for roles that are added later.
pub table Role.rank(self) -> Int {
  :waiting   => 0
  :member    => 1
  :treasurer => 3
  :admin     => 5
}

// The rules compare ranks, so they rely on this. A new account and a job both have the rank 0.
claim 0 == Role.waiting.rank()
claim Role.waiting.rank() < Role.member.rank() < Role.treasurer.rank() < Role.admin.rank()

pub fn with_rank(rank: Int) -> Role {
  Role.all.filter(role => role.rank() <= rank).max_by(role => role.rank()) else :waiting
}

pub fn check_at_least(rank: Int, least: Role) {
  if rank < least.rank() { fail calls.forbidden("You aren't allowed to do that.") }
}

// Whether someone has a vote. One who is invited does, since they can accept in time to use it.
pub fn is_on_roll(person: members.Member) -> Bool {
  person.role >= Role.member.rank() and not person.disabled
}
