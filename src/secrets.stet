// What's secret from a researcher, and what an introduction tells them. Only proofs use this. It
// calls nothing that the queries do, so a mistake in one of them can't change it too.
part of state

// Whether the two states have the same lists, and agree on this researcher's own name, plans and
// overlaps. Other people may have any names, plans and overlaps in each, and any number of them.
pub spec fn State.differs_only_in_secrets(self, other: State, user_id: Str) -> Bool {
  identical(@terms, other.terms)
    and @data_months == other.data_months
    and @names.row(user_id) == other.names.row(user_id)
    and every id: Text {
      if @plans.row(id)?.owner == user_id or other.plans.row(id)?.owner == user_id {
        identical(@plans.row(id), other.plans.row(id))
      }
    }
    and every id: Text {
      if is_author(@overlaps.row(id), user_id) or is_author(other.overlaps.row(id), user_id) {
        @overlaps.row(id) is some(a)
          and other.overlaps.row(id) is some(b)
          and (identical(a, b) or differ_only_in_stranger(a, b, user_id))
      }
    }
}

spec fn is_author(row: Overlap?, user_id: Str) -> Bool {
  row?.first.author_id == user_id or row?.second.author_id == user_id
}

// Until both say yes, the other side may be anyone's plan, and either side may come first.
spec fn differ_only_in_stranger(a: Overlap, b: Overlap, user_id: Str) -> Bool {
  (own_in_a, other_in_a) = own_then_other(a, user_id)
  (own_in_b, other_in_b) = own_then_other(b, user_id)

  (own_in_a.answer is not :yes or other_in_a.answer is not :yes)
    and identical(own_in_a, own_in_b)
    and other_in_a.answer == other_in_b.answer
    and identical(a.shared, b.shared)
    and identical(a.shared_earlier, b.shared_earlier)
}

spec fn own_then_other(row: Overlap, user_id: Str) -> (Side, Side) {
  if row.first.author_id == user_id { (row.first, row.second) } else { (row.second, row.first) }
}

// The card that was saved for whichever author isn't this one.
pub spec fn State.card_for(self, user_id: Str, overlap_id: Str) -> Card? {
  row = try @overlaps.row(overlap_id)
  cards = try row.introduction
  if row.first.author_id != user_id { cards.first } else { cards.second }
}

pub spec fn State.saved_overlap(self, id: Str) -> Overlap? { @overlaps.row(id) }
