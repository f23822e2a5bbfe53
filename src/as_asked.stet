// The rules in state.stet would all hold if every call were refused, or saved something other than
// what was sent. These proofs each make a call, and look at what it did. Nothing calls them.
import calls { Edit, Seen }
import server/backend { Tx, User }
import ./decisions { ShownProposal }
import ./meetings { Question }
import ./overlap { Answer, Verdict }
import ./plan { Plan, Scope }
import ./plans { Outline }
import ./sharing_rules
import ./state { State }

// A plan that keeps to the lists is accepted and saved as it was sent, if its author has under 50.
pub fn registers(edit db: State, edit tx: Tx, user: User, outline: Outline) -> Bool fails nothing {
  proved require tx.user_id == user.id
  claim result

  if db.own_plan_ids(user).size >= 50 { return true }
  sent = as_plan(outline)
  is_allowed = state.keeps_to_lists(db.terms, db.data_months, sent.scope, none)
  id = plans.register(user, edit db, edit tx, outline) catch _ { return not is_allowed }
  db.find_own_plan(user, id) == sent
}

// So is an edit, if the plan is its author's and hasn't changed since they saw it. Its reply is
// just what was sent, and so has no secret in it.
pub fn revises(edit db: State, edit tx: Tx, user: User, id: Text, change: Edit<Outline>) -> Bool
    fails nothing {
  claim result

  was = plans.one(user, db, id).outline catch _ { return true }
  sent = as_plan(change.over(was) catch _ { return true })
  is_allowed = state.keeps_to_lists(db.terms, db.data_months, sent.scope, as_plan(was).scope)
  reply = plans.revise(user, edit db, edit tx, id, change) catch _ { return not is_allowed }
  db.find_own_plan(user, id) == sent and as_plan(reply) == sent
}

// Each overlap that an edit ends was asked about first. One that still shares some of what it did
// wasn't, so nor is one that only shrinks or grows.
pub fn asks_first(
  edit db: State,
  edit tx: Tx,
  user: User,
  id: Text,
  change: Edit<Outline>,
  overlap_id: Text,
) -> Bool fails nothing {
  proved require db.is_valid()
  claim result

  was = db.sighting(user, overlap_id) catch _ { return true }
  at_risk = plans.at_risk(user, db, id, change) catch _ { return true }
  is_at_risk = at_risk.any(it => it.id == overlap_id)
  part = was.shared else return not is_at_risk
  if was.own_plan_id != id { return not is_at_risk }

  spec before = db
  saved = plans.revise(user, edit db, edit tx, id, change) catch _ { return false }
  proof state.overlap_goes_on(before, db, id, as_plan(saved).scope, overlap_id)
  prove is_at_risk == not sharing_rules.do_overlap(db.terms, as_plan(saved).scope, part)
  now = db.sighting(user, overlap_id) catch _ { return is_at_risk }
  still = now.shared else return is_at_risk
  is_at_risk == (plan.shared_part(db.terms, still, part) is none)
}

// An edit is saved with no question exactly when it's valid and there's nothing to list. Otherwise
// nothing changes.
pub fn saves_unasked(
  edit db: State,
  edit tx: Tx,
  user: User,
  id: Text,
  change: Edit<Outline>,
) -> Bool fails nothing {
  claim result
  claim (plans.at_risk(user, old db, id, change) returns at_risk and at_risk.is_empty())
    or (identical(db, old db) and identical(tx, old tx))

  is_safe = plans.at_risk(user, db, id, change).is_empty() catch _ { false }
  reply = plans.revise_if_safe(user, edit db, edit tx, id, change) catch _ { return not is_safe }
  is_safe and db.find_own_plan(user, id) == as_plan(reply)
}

// Those two would hold if the question refused every edit. It refuses only a stale or invalid one,
// and in the same words as saving it anyway.
pub fn refuses_alike(
  edit db: State,
  edit tx: Tx,
  user: User,
  id: Text,
  change: Edit<Outline>,
) -> ProofOnly<Bool> fails nothing {
  claim result

  asked = refusal_of(() => plans.at_risk(user, db, id, change))
  if asked is none { return proof_only(true) }
  pressed = refusal_of(() => plans.revise_if_safe(user, edit db, edit tx, id, change))
  anyway = refusal_of(() => plans.revise(user, edit db, edit tx, id, change))
  proof_only(identical(asked, anyway) and identical(pressed, anyway))
}

fn refusal_of<T, E>(call: fn() -> T fails E) -> E? {
  _ = call() catch refusal { return refusal }
  none
}

// The answer that's saved is the one that was given, so nobody is introduced without saying yes.
pub fn answers(
  edit db: State,
  edit tx: Tx,
  user: User,
  id: Text,
  seen: Seen<Question>,
  choice: Answer,
) -> Bool fails nothing {
  proved require tx.user_id == user.id
  claim result

  meetings.answer(user, edit db, edit tx, id, seen, choice) catch _ { return true }
  (db.sighting(user, id) catch _ { return false }).own_answer == choice
}

// The rules would let any change by one author record the other's proposal. So this says that
// proposing something else, or taking a proposal back, leaves the decision as it was.
pub fn proposes(
  edit db: State,
  edit tx: Tx,
  user: User,
  id: Text,
  seen: Seen<ShownProposal?>,
  sent: Verdict?,
) -> Bool fails nothing {
  proved require tx.user_id == user.id
  claim result

  was = db.sighting(user, id) catch _ { return true }
  match sent {
    some(Verdict { outcome, note }) =>
      decisions.propose(user, edit db, edit tx, id, seen, outcome, note)
    none => decisions.take_back(user, edit db, edit tx, id, seen)
  } catch _ {
    return true
  }

  now = db.sighting(user, id) catch _ { return false }
  now.proposed == sent and now.decision == was.decision
}

fn as_plan(outline: Outline) -> Plan {
  scope = Scope { subject: outline.subject, regions: outline.regions, months: outline.months }
  Plan { title: outline.title, summary: outline.summary, scope }
}
