// What it means for the overlaps to be in step with the plans. Only proofs use this.
part of state

// Every overlap that isn't closed is just what its plans share, and none is missed.
pub spec fn State.is_in_step(self) -> Bool {
  (every id: Text {
    if @overlaps.row(id) is some(row) { is_current(@terms, @plans, row) }
  })
    and every a: Text {
      every b: Text { @covers(a, b) }
    }
}

// The same, apart from the overlaps of one plan.
pub spec fn State.is_in_step_but_for(self, plan_id: Str) -> Bool {
  (every id: Text {
    if @overlaps.row(id) is some(row) {
      follows_plan(row, plan_id) or is_current(@terms, @plans, row)
    }
  })
    and every a: Text {
      every b: Text { a == plan_id or b == plan_id or @covers(a, b) }
    }
}

pub proof fn new_state_is_in_step() { claim State {}.is_in_step() }

// A row has what its plans share, unless it's the closed record of an introduction.
spec fn is_current(terms: Terms, plans: Plans, row: Overlap) -> Bool {
  if row.shared is none { return row.introduction is not none }
  identical(row.shared, common_part(terms, plans, row.first.plan_id, row.second.plan_id))
}

// If these two plans overlap, there's a row for them that isn't closed.
spec fn State.covers(self, a: Text, b: Text) -> Bool {
  common_part(@terms, @plans, a, b) is none or any id: Text {
    @overlaps.row(id) is some(row) and row.shared is not none and joins(row, a, b)
  }
}

spec fn common_part(terms: Terms, plans: Plans, a: Text, b: Text) -> Scope? {
  opaque

  claim identical(
    result,
    if plans.row(a) is some(x) and plans.row(b) is some(y) {
      compare_sealed(terms, x, y)
    } else {
      none
    },
  )

  compare_sealed(terms, try plans.row(a), try plans.row(b))
}

proof fn overlapping_is_mutual(terms: Terms, plans: Plans, a: Text, b: Text) {
  claim (common_part(terms, plans, a, b) is none) == (common_part(terms, plans, b, a) is none)
}

spec fn follows_plan(row: Overlap, plan_id: Str) -> Bool {
  row.shared is not none and (row.first.plan_id == plan_id or row.second.plan_id == plan_id)
}

spec fn joins(row: Overlap, a: Str, b: Str) -> Bool {
  (row.first.plan_id == a and row.second.plan_id == b)
    or (row.first.plan_id == b and row.second.plan_id == a)
}

// A new row has no past, and names its plans' authors, who haven't answered yet.
spec fn is_fresh(terms: Terms, plans: Plans, row: Overlap) -> Bool {
  is_current(terms, plans, row)
    and row.shared_earlier is none
    and row.first.answer is :unanswered
    and row.second.answer is :unanswered
    and plans.row(row.first.plan_id)?.owner == row.first.author_id
    and plans.row(row.second.plan_id)?.owner == row.second.author_id
}

// Only the shared part is brought up to date, and what it was is remembered. The row goes if
// there's none, and no introduction.
spec fn is_refreshed(terms: Terms, plans: Plans, was: Overlap?, now: Overlap?) -> Bool {
  earlier = was else return now is none
  if earlier.shared is none { return identical(now, was) }

  shared = common_part(terms, plans, earlier.first.plan_id, earlier.second.plan_id)
  if shared is none and earlier.introduction is none { return now is none }
  if shared == earlier.shared { return identical(now, was) }
  identical(now, some(Overlap { ..earlier, shared, shared_earlier: earlier.shared_so_far() }))
}

spec fn is_kept_or_fresh(terms: Terms, plans: Plans, was: Overlap?, now: Overlap?) -> Bool {
  identical(now, was) or (was is none and now is some(row) and is_fresh(terms, plans, row))
}
