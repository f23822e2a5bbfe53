// Asking to meet about an overlap, and answering.
import calls { Seen }
import server/backend { Tx, User }
import ./named_scope { NamedScope }
import ./overlap { Answer }
import ./state { Sighting, State, Terms }

// What an author was looking at when they answered. The other's answer isn't part of it, so two
// who ask at the same moment are introduced.
pub data Question { shared: NamedScope?, own_answer: Answer }

// A yes asks to meet or accepts, a no declines, and `:unanswered` takes either back.
// allow(mass-assignment): The shared part is only compared.
export mutation answer(
  user: User,
  edit db: State,
  edit tx: Tx,
  id: Text,
  seen: Seen<Question>,
  choice: Answer,
) {
  seen.check_unchanged(question_in(db.terms, db.sighting(user, id)))
  db.answer_overlap(edit tx, id, choice)
}

pub fn question_in(terms: Terms, sighting: Sighting) -> Question {
  // With a claim here, the proof in privacy.stet treats this as one call, and doesn't open it.
  claim result.own_answer == sighting.own_answer

  shared = sighting.shared.map(scope => NamedScope(terms, scope))
  Question { shared, own_answer: sighting.own_answer }
}
