// Each account has one role, which is saved as its rank (`user.role`).

pub type Role = customer | agent | senior | admin

// A saved rank can't change its meaning, so the gaps leave room for later roles.
pub table Role.rank(self) -> Int {
  :customer => 0
  :agent    => 1
  :senior   => 3
  :admin    => 5
}

// The claims about who may do what go by these ranks too, so only this would notice a slip in them.
// Whoever joins has rank 0.
claim 0 == Role.customer.rank()
  and Role.customer.rank() < Role.agent.rank() < Role.senior.rank() < Role.admin.rank()

pub fn with_rank(rank: Int) -> Role {
  Role.all.filter(role => role.rank() <= rank).max_by(role => role.rank()) else :customer
}
