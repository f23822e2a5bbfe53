// Proofs that secrets are kept. Each changes a secret, and shows that an answer stays the same.
// Nothing calls them.
import server/backend { User }
import server/private_rows { Private }
import ./overlap { Overlap, Side }
import ./overlaps
import ./plan { Plan }
import ./plans
import ./state { Sighting, State, UserName }

// Whatever someone else's plan says, and whatever they're called, a researcher who opens a plan or
// an overlap gets the same answer.
pub fn hides_plans(
  edit db: State,
  user: User,
  asked_id: Text,
  plan_id: Text,
  other: Private<Plan>,
  name: UserName,
) -> ProofOnly<Bool> fails nothing {
  claim result

  if db.plans.get(plan_id)?.owner == user.id or other.owner == user.id { return proof_only(true) }

  before =
    (reply(() => overlaps.one(user, db, asked_id)), reply(() => plans.one(user, db, asked_id)))
  db.plans.put(plan_id, other)
  db.names.put(other.owner, name)
  after =
    (reply(() => overlaps.one(user, db, asked_id)), reply(() => plans.one(user, db, asked_id)))
  proof_only(identical(before, after))
}

// Until an introduction, an author sees the same whoever is on the other side, and whichever of
// them comes first in the row.
pub proof fn hides_authors(a: Overlap, b: Overlap, own: Side, one: Side, another: Side) {
  require has_sides(a, own, one) and has_sides(b, own, another)
  require one.answer == another.answer and a.shared == b.shared
  require own.answer is not :yes or one.answer is not :yes
  claim Sighting(a, own.author_id) == Sighting(b, own.author_id)
}

spec fn has_sides(row: Overlap, own: Side, other: Side) -> Bool {
  (row.first == own and row.second == other) or (row.first == other and row.second == own)
}

// A refusal could give a secret away too.
type Reply<T, E> = answered(T) | refused(E)

fn reply<T, E>(ask: fn() -> T fails E) -> Reply<T, E> {
  :answered(ask() catch refusal { return :refused(refusal) })
}
