// Each account has one role, which is saved as its rank (`user.role`). A role may do all that the
// ones below it may. An export that takes `Staff` in place of `User` is only for admins.

pub type Role = salesperson | account_manager | admin

// The gap is for roles that are added later, since a saved rank can't change its meaning.
pub table Role.rank(self) -> Int {
  :salesperson     => 0
  :account_manager => 1
  :admin           => 5
}

pub fn with_rank(rank: Int) -> Role {
  Role.all.filter(role => role.rank() <= rank).max_by(role => role.rank()) else :salesperson
}

pub fn may_have_customers(rank: Int) -> Bool { rank >= Role.account_manager.rank() }
pub fn is_admin(rank: Int) -> Bool { rank >= Role.admin.rank() }

// The rules and access.stet both call those two, so a slip in one would get past their proofs.
claim every role: Role {
  is_admin(role.rank()) == (role is :admin)
    and may_have_customers(role.rank()) == (role is not :salesperson)
}
