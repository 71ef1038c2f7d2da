// Each account has one role, which is saved as its rank (`user.role`). Each role may do all that
// the ones below it may. An export that takes `Staff` in place of `User` is for leads and admins.

pub type Role = observer | pilot | lead | admin

// The gaps are for roles that are added later, since a saved rank can't change its meaning.
pub table Role.rank(self) -> Int {
  :observer => 0
  :pilot    => 2
  :lead     => 4
  :admin    => 6
}

// The rules and the checks in access.stet both go by these ranks, so a slip here would fool both.
claim Role.observer.rank() < Role.pilot.rank() < Role.lead.rank() < Role.admin.rank()

pub fn with_rank(rank: Int) -> Role {
  Role.all.filter(role => role.rank() <= rank).max_by(role => role.rank()) else :observer
}
