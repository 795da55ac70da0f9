// Each account has one role, which is saved as its rank (`user.role`). An export that takes `Staff`
// in place of `User` refuses everyone but coordinators.

pub type Role = parent | coordinator

// The gap is for roles that are added later, since a saved rank can't change its meaning.
pub table Role.rank(self) -> Int {
  :parent      => 0
  :coordinator => 5
}

pub fn is_coordinator(rank: Int) -> Bool {
  // The rules and the privacy proofs let off whoever this says yes to.
  claim if rank == Role.parent.rank() { not result }
  claim if rank == Role.coordinator.rank() { result }

  rank >= Role.coordinator.rank()
}

pub fn with_rank(rank: Int) -> Role {
  if is_coordinator(rank) { :coordinator } else { :parent }
}
