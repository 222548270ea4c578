// Each account has one role, which is saved as its rank (`user.role`). An admin can do all that a
// manager can, but neither can do what a performer does.

pub type Role = performer | manager | admin

// The gap is for roles that are added later, since a saved rank can't change its meaning.
pub table Role.rank(self) -> Int {
  :performer => 0
  :manager   => 1
  :admin     => 5
}

pub fn is_performer(rank: Int) -> Bool { rank == Role.performer.rank() }
pub fn is_manager(rank: Int) -> Bool { rank >= Role.manager.rank() }
pub fn is_admin(rank: Int) -> Bool { rank >= Role.admin.rank() }

// The rules and the mutations both go by those, so only this would notice a mistake in one.
pub proof fn roles_are_told_apart(role: Role) {
  claim is_performer(role.rank()) == (role == :performer)
  claim is_manager(role.rank()) == (role != :performer)
  claim is_admin(role.rank()) == (role == :admin)
}

pub fn with_rank(rank: Int) -> Role {
  if is_admin(rank) { :admin } else if is_manager(rank) { :manager } else { :performer }
}
