// Asking to meet about an overlap, and answering.
import calls { Seen }
import server/backend { Tx, User }
import ./named_scope { NamedScope }
import ./overlap { Answer }
import ./state { State }

// What an author was looking at when they answered. The other's answer isn't part of it, so two
// who ask at the same moment are introduced.
pub data Question { shared: NamedScope?, own_answer: Answer }

// A yes asks to meet or accepts, a no declines, and `:unanswered` takes either back.
// allow(mass-assignment): The shared part is only compared.
export mutation answer(
  user: User,
  edit db: State,
  edit tx: Tx,
  id: Text,
  seen: Seen<Question>,
  choice: Answer,
) {
  now = db.sighting(user, id)
  shared = now.shared.map(scope => NamedScope(db.terms, scope))
  seen.check_unchanged(Question { shared, own_answer: now.own_answer })
  db.answer_overlap(edit tx, id, choice)
}
