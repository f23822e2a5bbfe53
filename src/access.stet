// Who may see what. Queries and mutations get their rows from these functions, and don't test the
// caller themselves. Nothing here asks for a role, so a lead sees no more than anyone else.
part of state

// ## Plans

// Returns none if the plan is someone else's.
pub fn open_own(user: User, stored: Private<Plan>) -> Plan? {
  claim (result is not none) == (stored.owner == user.id)

  stored.read(private_rows.read_as(user.id))
}

pub fn State.find_own_plan(self, user: User, id: Str) -> Plan? {
  open_own(user, try @plans.get(id))
}

// Someone else's plan gets the same answer as one that never existed.
pub fn State.own_plan(self, user: User, id: Str) -> Plan {
  @find_own_plan(user, id)
    else fail calls.not_found("You have no such plan. It may have been withdrawn.")
}

pub fn State.own_plan_ids(self, user: User) -> List<Text> {
  @plans.all_with_key(it => it.author, user.id).keys()
}

// ## Overlaps

// All that one author may know of an overlap.
pub data Sighting { own_plan_id: Text, shared: Scope? }

pub fn State.sighting(self, user: User, id: Str) -> Sighting {
  saved = @own_overlap(user.id, id)
  Sighting { own_plan_id: saved.own_side(user.id).plan_id, shared: saved.shared }
}

pub fn State.own_overlap_ids(self, user: User) -> List<Text> {
  @overlaps.all_with_key(it => it.author, user.id).keys()
}

fn State.own_overlap(self, user_id: Str, id: Str) -> Overlap {
  claim if succeeds {
    result.first.author_id == user_id or result.second.author_id == user_id
  }

  if @overlaps.get(id) is some(saved) and saved.involves(user_id) { return saved }
  fail calls.not_found(
    "This overlap isn't there. One of the plans may have changed or been withdrawn."
  )
}
