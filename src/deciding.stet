// Saves proposals, and the decisions that come of them.
part of state

// This replaces any earlier proposal, but leaves the decision as it is.
pub fn State.propose(edit self, edit tx: saved_state.Tx, id: Str, verdict: Verdict) {
  saved = @own_overlap(tx.user_id, id)
  if saved.introduction is none {
    fail calls.invalid("You can only decide once you have both agreed to meet.")
  }

  @overlaps.put(id, Overlap { ..saved, proposal: Proposal { author_id: tx.user_id, verdict } })
  other = saved.other_side(tx.user_id)
  notices.send(edit tx, other.author_id, id, :proposed)
}

pub fn State.confirm_proposal(edit self, edit tx: saved_state.Tx, id: Str) {
  saved = @own_overlap(tx.user_id, id)
  proposal = saved.proposal else fail calls.invalid("There's no proposal to confirm.")
  if proposal.author_id == tx.user_id {
    fail calls.forbidden("The other author has to confirm your proposal.")
  }

  decision = Decision { verdict: proposal.verdict, at: tx.now }
  @overlaps.put(id, Overlap { ..saved, proposal: none, decision })
  notices.send(edit tx, proposal.author_id, id, :decided)
}

pub fn State.take_back_proposal(edit self, tx: saved_state.Tx, id: Str) {
  saved = @own_overlap(tx.user_id, id)
  if saved.proposal?.author_id != tx.user_id {
    fail calls.forbidden("You have no proposal to take back.")
  }

  @overlaps.put(id, Overlap { ..saved, proposal: none })
}
