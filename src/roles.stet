// Each account has one role, which is saved as its rank (`user.role`). A role includes those below
// it.
pub type Role = employee | publisher | admin

// The gaps are for roles that are added later, since a saved rank can't change its meaning.
pub table Role.rank(self) -> Int {
  :employee  => 0
  :publisher => 2
  :admin     => 5
}

pub fn with_rank(rank: Int) -> Role {
  Role.all.filter(role => role.rank() <= rank).max_by(role => role.rank()) else :employee
}
