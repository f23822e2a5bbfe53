// Who may see what. Queries and mutations get their rows from these functions, and don't test the
// caller themselves. Nothing here asks for a role, so a lead sees no more than anyone else.
part of state

// Returns none if the plan is someone else's.
pub fn open_own(user: User, stored: Private<Plan>) -> Plan? {
  claim (result is not none) == (stored.owner == user.id)

  stored.read(private_rows.read_as(user.id))
}

// Someone else's plan gets the same answer as one that never existed.
pub fn State.own_plan(self, user: User, id: Str) -> Plan {
  if @plans.get(id) is some(stored) and open_own(user, stored) is some(own) { return own }
  fail calls.not_found("You have no such plan. It may have been withdrawn.")
}

pub fn State.own_plan_ids(self, user: User) -> List<Text> {
  @plans.all_with_key(it => it.author, user.id).keys()
}
