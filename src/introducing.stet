// Saves an author's answer, and introduces the two once both have said yes.
part of state

pub fn State.answer_overlap(edit self, edit tx: saved_state.Tx, id: Str, answer: Answer) {
  // Only the other author is mailed, and never while their answer is no.
  claim before notices.send(_, recipient_id, overlap_id, _) {
    overlap_id == id
      and (old @overlaps).row(id) is some(row)
      and recipient_id == own_then_other(row, (old tx).user_id).1.author_id
      and own_then_other(row, (old tx).user_id).1.answer is not :no
  }

  saved = @own_overlap(tx.user_id, id)
  saved.check_answer(tx.user_id, answer)

  var first = copy saved.first, second = copy saved.second
  if first.author_id == tx.user_id { first.answer = answer } else { second.answer = answer }
  introduction = @introduce_if_agreed(tx, first, second)
  @overlaps.put(id, Overlap { ..saved, first, second, introduction })

  other = saved.other_side(tx.user_id)
  if answer is not :yes or saved.own_side(tx.user_id).answer is :yes { return }
  match other.answer {
    :yes => notices.send(edit tx, other.author_id, id, :introduced)
    :unanswered => notices.send(edit tx, other.author_id, id, :asked)
    :no => {}
  }
}

// This is the only way that a whole plan gets to anyone but its author. A claim in main.stet
// keeps it for `answer_overlap`.
pub fn State.introduce_if_agreed(
  self,
  tx: saved_state.Tx,
  first: Side,
  second: Side,
) -> Introduction? {
  claim (result is not none) == (first.answer is :yes and second.answer is :yes)

  if first.answer is not :yes or second.answer is not :yes { return none }
  Introduction { at: tx.now, first: @card_of(tx, first), second: @card_of(tx, second) }
}

fn State.card_of(self, tx: saved_state.Tx, side: Side) -> Card {
  stored = @plans.get(side.plan_id) else panic("until an introduction, an overlap has both plans")
  Card {
    name: @names.get(side.author_id) else panic("every account is given a name"),
    email: tx.members.get(side.author_id)?.name else panic("an author's account is never removed"),
    plan: stored.read(private_rows.read_as(side.author_id)) else panic("a plan keeps its author"),
  }
}
