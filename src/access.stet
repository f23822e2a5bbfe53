// Who may see what. Queries and mutations get their rows from these functions, and don't test the
// caller themselves. Nothing here asks for a role, so a lead sees no more than anyone else.
part of state

// ## Plans

// Returns none if the plan is someone else's.
pub fn open_own(user: User, stored: Private<Plan>) -> Plan? {
  claim (result is not none) == (stored.owner == user.id)

  stored.read(private_rows.read_as(user.id))
}

pub fn State.find_own_plan(self, user: User, id: Str) -> Plan? {
  open_own(user, try @plans.get(id))
}

// Someone else's plan gets the same answer as one that never existed.
pub fn State.own_plan(self, user: User, id: Str) -> Plan {
  @find_own_plan(user, id)
    else fail calls.not_found("You have no such plan. It may have been withdrawn.")
}

// Each has its id, and the newest comes first.
pub fn State.own_plans(self, user: User) -> List<(Text, Plan)> {
  @own_plan_ids(user).reversed().map(id => (id, @own_plan(user, id)))
}

pub fn State.own_plan_ids(self, user: User) -> List<Text> {
  claim every id: Text { result.has(id) == (@plans.row(id)?.owner == user.id) }
  claim result.strictly_sorted((a, b) => a < b)
  claim @plans.count_by(it => it.author, user.id) <= result.size

  @plans.all_with_key(it => it.author, user.id).keys()
}

// ## Overlaps

// All that one author may know of an overlap.
pub data Sighting {
  own_plan_id: Text,
  own_answer: Answer,
  own_card: Card?,
  shared: Scope?,
  shared_earlier: Scope?,
  stage: Stage,
  other: Card?,
  introduced_at: Moment?,
  proposed: Verdict?,
  is_own_proposal: Bool,
  decision: Decision?,
}

pub fn Sighting.new(saved: Overlap, author_id: Str) -> Sighting {
  own = saved.own_side(author_id)
  Sighting {
    own_plan_id: own.plan_id,
    own_answer: own.answer,
    own_card: saved.card_given_by(author_id),
    shared: saved.shared,
    shared_earlier: saved.shared_earlier,
    stage: saved.stage_for(author_id),
    other: saved.card_given_to(author_id),
    introduced_at: saved.introduction?.at,
    proposed: saved.proposal?.verdict,
    is_own_proposal: saved.proposal?.author_id == author_id,
    decision: saved.decision,
  }
}

pub fn State.sighting(self, user: User, id: Str) -> Sighting {
  // Its two authors can always see an overlap, and nobody else can.
  claim succeeds
    == (@overlaps.row(id) is some(row)
      and (row.first.author_id == user.id or row.second.author_id == user.id))

  // The other's name and plan are given exactly when both have said yes.
  claim if succeeds and @overlaps.row(id) is some(row) {
    (result.other is not none) == (row.first.answer is :yes and row.second.answer is :yes)
  }

  // They're the other's, and the plan and the answer that it calls their own are this author's.
  claim if succeeds and @overlaps.row(id) is some(row) {
    (own, _) = own_then_other(row, user.id)
    result.own_plan_id == own.plan_id
      and result.own_answer == own.answer
      and result.shared == row.shared
      and result.shared_earlier == row.shared_earlier
      and result.other == @card_for(user.id, id)
  }

  Sighting(@own_overlap(user.id, id), user.id)
}

// `own_plan` is none if they've withdrawn it since an introduction.
pub data KnownOverlap { id: Text, seen: Sighting, own_plan: Plan? }

pub fn State.known_overlap(self, user: User, id: Str) -> KnownOverlap {
  seen = @sighting(user, id)
  KnownOverlap { id, seen, own_plan: @find_own_plan(user, seen.own_plan_id) }
}

// The newest comes first.
pub fn State.known_overlaps(self, user: User) -> List<KnownOverlap> {
  @own_overlap_ids(user).reversed().map(id => @known_overlap(user, id))
}

pub fn State.own_overlap_ids(self, user: User) -> List<Text> {
  claim every id: Text {
    result.has(id)
      == (@overlaps.row(id) is some(row)
        and (row.first.author_id == user.id or row.second.author_id == user.id))
  }

  claim result.strictly_sorted((a, b) => a < b)

  @overlaps.all_with_key(it => it.author, user.id).keys()
}

// The overlaps and closed records of one of their plans, each with its id. The newest comes first.
pub fn State.plan_sightings(self, user: User, plan_id: Str) -> List<(Text, Sighting)> {
  claim succeeds and every pair in result {
    @sighting(user, pair.0) returns seen and identical(seen, pair.1) and seen.own_plan_id == plan_id
  }

  claim succeeds and every id: Text {
    if @sighting(user, id) returns seen and seen.own_plan_id == plan_id {
      any pair in result { pair.0 == id }
    }
  }

  @plan_overlap_ids(user, plan_id).reversed().map(id => (id, @sighting(user, id)))
}

pub fn State.plan_overlap_ids(self, user: User, plan_id: Str) -> List<Text> {
  claim every id: Text {
    result.has(id)
      == (is_author(@overlaps.row(id), user.id)
        and @overlaps.row(id) is some(row)
        and own_then_other(row, user.id).0.plan_id == plan_id)
  }

  claim result.strictly_sorted((a, b) => a < b)

  @own_overlap_ids(user).filter(id => @overlaps.get(id)?.own_side(user.id).plan_id == plan_id)
}

// Whether this author has a request to meet that they haven't answered.
pub fn State.is_asked(self, user_id: Str, id: Str) -> Bool {
  saved = @overlaps.get(id) else return false
  saved.involves(user_id) and saved.stage_for(user_id) is :they_asked
}

fn State.own_overlap(self, user_id: Str, id: Str) -> Overlap {
  if @overlaps.get(id) is some(saved) and saved.involves(user_id) { return saved }
  fail calls.not_found(
    "This overlap isn't there. One of the plans may have changed or been withdrawn, or a region may have been moved on the team's lists."
  )
}
