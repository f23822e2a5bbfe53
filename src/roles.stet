// Each account has one role, which is saved as its rank.
pub type Role = researcher | lead

// The gap is for roles that are added later, since a saved rank can't change its meaning.
pub table Role.rank(self) -> Int {
  :researcher => 0
  :lead       => 5
}

pub fn with_rank(rank: Int) -> Role {
  if rank >= Role.lead.rank() { :lead } else { :researcher }
}
