// The rules that every change has to follow, by subject. `State.rules` runs them.
part of state

// ## Accounts

fn account_rules(before: State, after: State, edit tx: saved_state.Tx) {
  State { names, missed_news, .. } = after

  only_own_name = names.all_changes(before.names, (member_id, _, _) => member_id == tx.user_id)
  tx.guard_rule("only a lead can set someone else's name", only_own_name or is_lead(tx))

  is_told = missed_news.all_changes(before.missed_news, (id, _, now) => {
    now is not none or notices.has_waiting(tx, id)
  })

  tx.guard_rule("missed news is remembered until its mail is queued", is_told)
}

fn is_lead(tx: saved_state.Tx) -> Bool { tx.role >= Role.lead.rank() }

// ## The lists

fn list_rules(before: State, after: State, edit tx: saved_state.Tx) {
  State { terms, data_months, .. } = after

  same_lists =
    terms.all_changes(before.terms, (_, _, _) => false) and data_months == before.data_months
  kept_lists = tx.keeps_rule("only a lead can change the lists", same_lists or is_lead(tx))
  proved require kept_lists

  terms_stay =
    terms.all_changes(before.terms, (_, was, now) => { was is none or now?.kind == was?.kind })
  kept_terms = tx.keeps_rule("a subject or a region stays on its list", terms_stay)
  proved require kept_terms

  names_are_free = terms.all_changes(before.terms, (_, was, now) => {
    changed = now else return true
    term_names.is_free(terms, was, changed)
  })

  tx.guard_rule(
    "a new name isn't another's with other capitals, spaces, dashes or invisible characters",
    names_are_free,
  )
}

// ## Plans

fn plan_rules(before: State, after: State, edit tx: saved_state.Tx) {
  State { terms, plans, data_months, .. } = after

  only_own_plans = plans.all_old_rows(before.plans, stored => stored.owner == tx.user_id)
    and plans.all_new_values(before.plans, stored => stored.owner, id => id == tx.user_id)
  kept_plans = tx.keeps_rule("only its author can add, change or withdraw a plan", only_own_plans)
  proved require kept_plans

  on_the_lists = plans.all_changes(before.plans, (_, was, now) => {
    changed = now else return true
    keeps_to_lists(terms, data_months, scope_in(changed), was.map(scope_in))
  })

  kept_choices = tx.keeps_rule("a plan keeps to the team's lists", on_the_lists)
  proved require kept_choices

  // This only looks at new plans, so someone who had more before the limit can still edit them.
  has_room = plans.all_new_values(
    before.plans,
    stored => stored.owner,
    id => plans.count_by(it => it.author, id) <= max_plans_each,
  )

  kept_limit = tx.keeps_rule("nobody registers more plans than the limit", has_room)
  proved require kept_limit
}

fn scope_in(stored: Private<Plan>) -> Scope {
  stored.read(private_rows.read_as(stored.owner))?.scope else panic("its owner can read it")
}

// All that's in the scope is on offer, or is what the plan already `had`. No region is in it twice.
pub fn keeps_to_lists(terms: Terms, data_months: Span, scope: Scope, had: Scope?) -> Bool {
  Scope { subject, regions, months: span } = scope
  (had?.subject == subject or is_offered(terms, subject, :subject))
    and regions.all(id => had?.regions.has(id) == true or is_offered(terms, id, :region))
    and Set.of(regions).size == regions.size
    and every at in span.first..=span.last { data_months.has(at) or had?.months.has(at) == true }
}

fn is_offered(terms: Terms, id: Str, kind: Kind) -> Bool {
  terms.get(id) is some(listed) and listed.kind == kind and not listed.is_retired
}

// ## Overlaps

fn overlap_rules(before: State, after: State, edit tx: saved_state.Tx) {
  State { plans, overlaps, .. } = after

  right_authors = overlaps.all_changes(before.overlaps, (_, was, now) => {
    added = now else return true
    was is not none
      or (plans.get(added.first.plan_id)?.owner == added.first.author_id
        and plans.get(added.second.plan_id)?.owner == added.second.author_id)
  })

  kept_authors = tx.keeps_rule("an overlap belongs to its plans' authors", right_authors)
  proved require kept_authors

  // Otherwise an edit could show new work under a name that was given for the old.
  stay_closed = overlaps.all_changes(before.overlaps, (_, was, now) => {
    was is none or was?.shared is not none or now?.shared is none
  })

  kept_closed = tx.keeps_rule("a closed record never shares anything again", stay_closed)
  proved require kept_closed

  // Otherwise an author could read another's plan by widening their own, and leave no trace.
  remembered = overlaps.all_changes(before.overlaps, (_, was, now) => {
    changed = now else return true
    so_far = was?.shared_so_far()
    plan.is_within_ignoring_nesting(so_far, changed.shared_so_far())
      and plan.is_within_ignoring_nesting(changed.shared_earlier, so_far)
  })

  kept_memory = tx.keeps_rule("an overlap remembers just what it has shared", remembered)
  proved require kept_memory
}

// ## Meeting and deciding

fn meeting_rules(before: State, after: State, edit tx: saved_state.Tx) {
  State { overlaps, .. } = after

  only_own_answers = overlaps.all_changes(before.overlaps, (_, was, now) => {
    changed = now else return true
    is_unforged(was?.first, changed.first, tx.user_id)
      and is_unforged(was?.second, changed.second, tx.user_id)
  })

  kept_answers = tx.keeps_rule("nobody answers for someone else", only_own_answers)
  proved require kept_answers

  introductions_stay = overlaps.all_changes(before.overlaps, (_, was, now) => {
    was?.introduction is none
      or (now?.introduction == was?.introduction
        and now?.first == was?.first
        and now?.second == was?.second)
  })

  kept_introductions =
    tx.keeps_rule("an introduction is never undone or rewritten", introductions_stay)
  proved require kept_introductions

  true_cards = overlaps.all_changes(before.overlaps, (_, was, now) => {
    changed = now else return true
    cards = changed.introduction else return true
    was?.introduction is not none
      or (after.is_card_of(tx, changed.first, cards.first)
        and after.is_card_of(tx, changed.second, cards.second))
  })

  kept_cards = tx.keeps_rule("an introduction has each author's own details", true_cards)
  proved require kept_cards

  decided_together = overlaps.all_changes(before.overlaps, (_, was, now) => {
    changed = now else return true
    is_fairly_proposed(was, changed, tx.user_id) and is_fairly_decided(was, changed, tx.user_id)
  })

  kept_decisions = tx.keeps_rule("a decision takes both authors", decided_together)
  proved require kept_decisions
}

// Someone else's side starts out unanswered, and is then left as it was.
fn is_unforged(was: Side?, now: Side, user_id: Str) -> Bool {
  previous = was else return now.answer is :unanswered
  now == previous
    or (previous.author_id == user_id and now == Side { ..previous, answer: now.answer })
}

// The card has that author's name and address, and their plan that's in this overlap.
fn State.is_card_of(self, tx: saved_state.Tx, side: Side, card: Card) -> Bool {
  @names.get(side.author_id) == card.name
    and tx.members.get(side.author_id)?.name == card.email
    and @plans.get(side.plan_id) == Private(side.author_id, card.plan)
}

// A new proposal is in the name of the author who makes it.
fn is_fairly_proposed(was: Overlap?, now: Overlap, user_id: Str) -> Bool {
  proposal = now.proposal else return true
  was?.proposal == proposal or (proposal.author_id == user_id and now.involves(user_id))
}

// A new decision is what one author had proposed, and it's the other who records it.
fn is_fairly_decided(was: Overlap?, now: Overlap, user_id: Str) -> Bool {
  if now.decision == was?.decision { return true }
  proposal = was?.proposal else return false
  now.decision?.verdict == proposal.verdict
    and proposal.author_id != user_id
    and now.involves(user_id)
}
