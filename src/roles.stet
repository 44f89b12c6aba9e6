// Each account has one role, which is saved as its rank (`user.role`). A higher rank doesn't
// include a lower one: access.stet says what each role may do.

pub type Role = driver | mechanic | manager

// The gap is for roles that are added later, since a saved rank can't change its meaning.
pub table Role.rank(self) -> Int {
  :driver   => 0
  :mechanic => 1
  :manager  => 5
}

// A rank that no role has gets the fewest rights.
pub table with_rank(rank: Int) -> Role {
  1    => :mechanic
  5    => :manager
  else => :driver
}

claim every role: Role { with_rank(role.rank()) == role }
