// Each account has one role, which is saved as its rank (`user.role`). An export that takes `Staff`
// in place of `User` refuses anyone whose rank is below an organizer's.
import calls

pub type Role = member | organizer | admin

// The gap is for roles that you add later, since a saved rank can't change its meaning.
pub table Role.rank(self) -> Int {
  :member    => 0
  :organizer => 1
  :admin     => 5
}

// The rules compare ranks, so they'd all still hold if a member had an organizer's.
pub proof fn ranks_rise() {
  claim 0 == Role.member.rank() < Role.organizer.rank() < Role.admin.rank()
}

pub fn with_rank(rank: Int) -> Role {
  Role.all.filter(role => role.rank() <= rank).max_by(role => role.rank()) else :member
}

pub fn check_at_least(rank: Int, least: Role) {
  if rank < least.rank() { fail calls.forbidden("You aren't allowed to do that.") }
}
