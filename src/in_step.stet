// What it means for the overlaps to be in step with the plans. Only proofs use this.
part of state

// Every overlap that isn't closed is just what its plans share, and none is missed.
pub spec fn State.is_in_step(self) -> Bool {
  (every id: Text {
    if @overlaps.row(id) is some(row) { is_current(@terms, @plans, row) }
  })
    and every a: Text {
      every b: Text { @misses_no_overlap(a, b) }
    }
}

// The same, apart from the overlaps of one plan.
pub spec fn State.is_in_step_but_for(self, plan_id: Str) -> Bool {
  (every id: Text {
    if @overlaps.row(id) is some(row) {
      follows_plan(row, plan_id) or is_current(@terms, @plans, row)
    }
  })
    and every a: Text {
      every b: Text { a == plan_id or b == plan_id or @misses_no_overlap(a, b) }
    }
}

// The nesting is sound, each plan's regions are on the lists, and the overlaps are in step.
pub spec fn State.is_valid(self) -> Bool {
  nesting_rules.is_sound(@terms) and has_regions_on_lists(@terms, @plans) and @is_in_step()
}

// Only two who have been introduced have a closed record.
spec fn State.closes_only_introductions(self) -> Bool {
  every id: Text {
    if @overlaps.row(id) is some(row) { row.shared is not none or row.introduction is not none }
  }
}

spec fn has_regions_on_lists(terms: Terms, plans: Plans) -> Bool {
  every id: Text {
    if plans.row(id) is some(stored) { sharing_rules.is_on_lists(terms, scope_in(stored)) }
  }
}

pub proof fn new_state_is_valid() {
  claim State {}.is_valid()

  nesting_rules.empty_lists_are_sound(State {}.terms)
}

// A change to the lists that isn't a move has no overlap to bring up to date.
pub proof fn stays_in_step(before: State, after: State) {
  require before.is_valid() and nesting_rules.has_no_move(before.terms, after.terms)
  require identical(before.plans, after.plans) and identical(before.overlaps, after.overlaps)
  claim after.is_in_step()

  prove every a: Text {
    every b: Text { compare_alike(before.terms, after.terms, before.plans, a, b) }
  } by {
    compares_the_same(before.terms, after.terms, before.plans, a, b)
  }
}

spec fn compare_alike(before: Terms, after: Terms, plans: Plans, a: Text, b: Text) -> Bool {
  do_overlap(before, plans, a, b) == do_overlap(after, plans, a, b) and every part: Scope {
    is_common_part(before, plans, a, b, part) == is_common_part(after, plans, a, b, part)
  }
}

proof fn compares_the_same(before: Terms, after: Terms, plans: Plans, a: Text, b: Text) {
  require nesting_rules.is_sound(before) and nesting_rules.has_no_move(before, after)
  require has_regions_on_lists(before, plans)
  claim compare_alike(before, after, plans, a, b)

  if plans.row(a) is some(x) and plans.row(b) is some(y) {
    sharing_rules.shares_the_same(before, after, scope_in(x), scope_in(y))
  }
}

// A row has what its plans share, unless it's the closed record of an introduction.
spec fn is_current(terms: Terms, plans: Plans, row: Overlap) -> Bool {
  shared = row.shared else return row.introduction is not none
  is_common_part(terms, plans, row.first.plan_id, row.second.plan_id, shared)
}

// If these two plans overlap, there's a row for them that isn't closed.
spec fn State.misses_no_overlap(self, a: Text, b: Text) -> Bool {
  not do_overlap(@terms, @plans, a, b) or any id: Text {
    @overlaps.row(id) is some(row) and row.shared is not none and joins(row, a, b)
  }
}

spec fn do_overlap(terms: Terms, plans: Plans, a: Text, b: Text) -> Bool {
  plans.row(a) is some(x) and plans.row(b) is some(y) and do_sealed_overlap(terms, x, y)
}

spec fn is_common_part(terms: Terms, plans: Plans, a: Text, b: Text, part: Scope) -> Bool {
  plans.row(a) is some(x) and plans.row(b) is some(y) and is_sealed_part(terms, x, y, part)
}

spec fn do_sealed_overlap(terms: Terms, a: Private<Plan>, b: Private<Plan>) -> Bool {
  opaque

  a.owner != b.owner and sharing_rules.do_overlap(terms, scope_in(a), scope_in(b))
}

spec fn is_sealed_part(terms: Terms, a: Private<Plan>, b: Private<Plan>, part: Scope) -> Bool {
  opaque

  claim if result { do_sealed_overlap(terms, a, b) }

  a.owner != b.owner and sharing_rules.is_shared_part(terms, scope_in(a), scope_in(b), part)
}

// `shared` is what these two plans have in common, or none if they don't overlap.
spec fn is_comparison(terms: Terms, plans: Plans, a: Text, b: Text, shared: Scope?) -> Bool {
  part = shared else return not do_overlap(terms, plans, a, b)
  is_common_part(terms, plans, a, b, part)
}

proof fn overlapping_is_mutual(terms: Terms, plans: Plans, a: Text, b: Text) {
  claim do_overlap(terms, plans, a, b) == do_overlap(terms, plans, b, a)
}

// `sharing_rules.goes_on`, for a saved overlap of a plan that's given `scope`.
pub proof fn overlap_goes_on(before: State, after: State, plan_id: Text, scope: Scope, id: Text) {
  require before.is_valid() and after.plans.differs_only_at(before.plans, plan_id)
  require after.plans.row(plan_id) is some(edited)
    and before.plans.row(plan_id)?.owner == edited.owner
    and identical(scope_in(edited), scope)

  spec terms = before.terms
  claim if before.overlaps.row(id) is some(row)
      and follows_plan(row, plan_id)
      and row.shared is some(part) {
    every now: Scope? {
      if is_comparison(terms, after.plans, row.first.plan_id, row.second.plan_id, now) {
        sharing_rules.has_some(terms, now, part) == sharing_rules.do_overlap(terms, scope, part)
      }
    }
  }

  if before.overlaps.row(id) is some(row)
      and follows_plan(row, plan_id)
      and row.shared is some(part) {
    other_id = if row.first.plan_id == plan_id { row.second.plan_id } else { row.first.plan_id }
    if before.plans.row(plan_id) is some(own) and before.plans.row(other_id) is some(other) {
      sharing_rules.goes_on(terms, scope_in(own), scope_in(other), part, scope)
    }
  }
}

spec fn follows_plan(row: Overlap, plan_id: Str) -> Bool {
  row.shared is not none and (row.first.plan_id == plan_id or row.second.plan_id == plan_id)
}

spec fn joins(row: Overlap, a: Str, b: Str) -> Bool {
  (row.first.plan_id == a and row.second.plan_id == b)
    or (row.first.plan_id == b and row.second.plan_id == a)
}

// A new row has no past, and names its plans' authors, who haven't answered yet.
spec fn is_fresh(terms: Terms, plans: Plans, row: Overlap) -> Bool {
  is_current(terms, plans, row)
    and row.shared_earlier is none
    and row.first.answer is :unanswered
    and row.second.answer is :unanswered
    and plans.row(row.first.plan_id)?.owner == row.first.author_id
    and plans.row(row.second.plan_id)?.owner == row.second.author_id
}

// Only the shared part is brought up to date, and what it was is remembered. The row goes if
// there's none, and no introduction.
spec fn is_refreshed(terms: Terms, plans: Plans, was: Overlap?, now: Overlap?) -> Bool {
  earlier = was else return now is none
  if earlier.shared is none { return identical(now, was) }

  shared = now?.shared
  if not is_comparison(terms, plans, earlier.first.plan_id, earlier.second.plan_id, shared) {
    return false
  }

  if shared is none and earlier.introduction is none { return now is none }
  if shared == earlier.shared { return identical(now, was) }
  identical(now, some(Overlap { ..earlier, shared, shared_earlier: earlier.shared_so_far() }))
}

spec fn is_kept_or_fresh(terms: Terms, plans: Plans, was: Overlap?, now: Overlap?) -> Bool {
  identical(now, was) or (was is none and now is some(row) and is_fresh(terms, plans, row))
}
