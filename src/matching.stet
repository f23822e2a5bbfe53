// Keeps the overlaps in step with the plans. They're saved, and not worked out when they're asked
// for, so that no query ever has to look inside someone else's plan.
part of state

// Call this in the change that adds, edits or removes the plan.
pub fn State.match_plan(edit self, edit tx: saved_state.Tx, plan_id: Str) {
  recorded = @overlaps.all_with_key(it => it.plan, plan_id).keys()
  maker = ids.Maker(tx.now)
  for found in @unrecorded_overlaps(plan_id) {
    id = maker.id_for(found.second.plan_id)
    @overlaps.insert(id, found)
    notices.send(edit tx, found.second.author_id, id, :found)
  }

  for id in recorded { @refresh_overlap(id) }
}

fn State.refresh_overlap(edit self, id: Str) {
  saved = @overlaps.get(id) else return
  shared = @shared_now(saved)
  if shared is none and saved.introduction is none {
    @overlaps.remove(id)
  } else if shared != saved.shared {
    @overlaps.put(id, Overlap { ..saved, shared })
  }
}

// The overlaps of this plan that have no row yet.
fn State.unrecorded_overlaps(self, plan_id: Str) -> List<Overlap> {
  claim every new in result {
    new.first.answer is :unanswered and new.second.answer is :unanswered
  }

  changed = @plans.get(plan_id) else return []
  var found = List<Overlap>()
  for row in @plans.all() {
    (other_id, other) = (row.key(), row.value())
    shared = compare_sealed(changed, other) else continue
    if @overlaps.find(it => it.pair, pair_key(plan_id, other_id)) is not none { continue }

    first = Side { author_id: changed.owner, plan_id }
    second = Side { author_id: other.owner, plan_id: other_id }
    found.push(Overlap { first, second, shared })
  }

  found
}

fn State.shared_now(self, saved: Overlap) -> Scope? {
  compare_sealed(try @plans.get(saved.first.plan_id), try @plans.get(saved.second.plan_id))
}

// Looks inside two people's plans, and lets out only what's in both.
pub fn compare_sealed(a: Private<Plan>, b: Private<Plan>) -> Scope? {
  claim if a.owner == b.owner { result is none }

  if a.owner == b.owner { return none }
  first = try a.read(private_rows.read_as(a.owner))
  second = try b.read(private_rows.read_as(b.owner))
  plan.shared_part(first.scope, second.scope)
}
