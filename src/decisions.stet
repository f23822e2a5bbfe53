// Two authors who have met record their decision together: one proposes, and the other confirms.
// Each call passes the proposal that its author has `seen`, so nobody acts on one unread.
import calls { Seen }
import server/backend { Tx, User }
import ./overlap { Note, Outcome, Verdict }
import ./state { Sighting, State }

pub data ShownProposal { outcome: Outcome, note: Text, is_own: Bool }
pub data ShownDecision { outcome: Outcome, note: Text, at: Moment }

export mutation propose(
  user: User,
  edit db: State,
  edit tx: Tx,
  id: Text,
  seen: Seen<ShownProposal?>,
  outcome: Outcome,
  note: Note,
) {
  seen.check_unchanged(proposal_in(db.sighting(user, id)))
  db.propose(edit tx, id, Verdict { outcome, note })
}

export mutation confirm(
  user: User,
  edit db: State,
  edit tx: Tx,
  id: Text,
  seen: Seen<ShownProposal?>,
) {
  seen.check_unchanged(proposal_in(db.sighting(user, id)))
  db.confirm_proposal(edit tx, id)
}

export mutation take_back(
  user: User,
  edit db: State,
  edit tx: Tx,
  id: Text,
  seen: Seen<ShownProposal?>,
) {
  seen.check_unchanged(proposal_in(db.sighting(user, id)))
  db.take_back_proposal(tx, id)
}

pub fn proposal_in(sighting: Sighting) -> ShownProposal? {
  Verdict { outcome, note } = try sighting.proposed
  ShownProposal { outcome, note, is_own: sighting.is_own_proposal }
}

pub fn decision_in(sighting: Sighting) -> ShownDecision? {
  decided = try sighting.decision
  ShownDecision { outcome: decided.verdict.outcome, note: decided.verdict.note, at: decided.at }
}
