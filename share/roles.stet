// Each account has one role, which is saved as its rank (`user.role`). An export that takes `Staff`
// in place of `User` is for managers alone.

pub table Role | label: Str {
  printer      | "Printer"
  darkroom     | "Darkroom"
  manager      | "Manager"
}

// The gap is for roles that are added later, since a saved rank can't change its meaning.
pub table Role.rank(self) -> Int {
  :printer  => 0
  :darkroom => 1
  :manager  => 5
}

pub fn with_rank(rank: Int) -> Role {
  if rank >= Role.manager.rank() { return :manager }
  if rank >= Role.darkroom.rank() { :darkroom } else { :printer }
}

claim every role: Role { with_rank(role.rank()) == role }
