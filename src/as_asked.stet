// The rules in state.stet would all hold if every call were refused, or saved something other than
// what was sent. These proofs each make a call, and look at what it did. Nothing calls them.
import calls { Edit, Seen }
import server/backend { Tx, User }
import ./decisions { ShownProposal }
import ./meetings { Question }
import ./overlap { Answer, Verdict }
import ./plan { Plan, Scope }
import ./plans { Outline }
import ./state { State }

// A plan that keeps to the lists is accepted and saved as it was sent, if its author has under 50.
pub fn registers(edit db: State, edit tx: Tx, user: User, outline: Outline) -> Bool fails nothing {
  proved require tx.user_id == user.id
  claim result

  if db.own_plan_ids(user).size >= 50 { return true }
  sent = as_plan(outline)
  is_allowed = state.keeps_to_lists(db.terms, db.data_months, sent.scope, none)
  id = plans.register(user, edit db, edit tx, outline) catch _ { return not is_allowed }
  db.find_own_plan(user, id) == sent
}

// So is an edit, if the plan is its author's and hasn't changed since they saw it. Its reply is
// just what was sent, and so has no secret in it.
pub fn revises(edit db: State, edit tx: Tx, user: User, id: Text, change: Edit<Outline>) -> Bool
    fails nothing {
  claim result

  was = plans.one(user, db, id).outline catch _ { return true }
  sent = as_plan(change.over(was) catch _ { return true })
  is_allowed = state.keeps_to_lists(db.terms, db.data_months, sent.scope, as_plan(was).scope)
  reply = plans.revise(user, edit db, edit tx, id, change) catch _ { return not is_allowed }
  db.find_own_plan(user, id) == sent and as_plan(reply) == sent
}

// The answer that's saved is the one that was given, so nobody is introduced without saying yes.
pub fn answers(
  edit db: State,
  edit tx: Tx,
  user: User,
  id: Text,
  seen: Seen<Question>,
  choice: Answer,
) -> Bool fails nothing {
  proved require tx.user_id == user.id
  claim result

  meetings.answer(user, edit db, edit tx, id, seen, choice) catch _ { return true }
  (db.sighting(user, id) catch _ { return false }).own_answer == choice
}

// The rules would let any change by one author record the other's proposal. So this says that
// proposing something else, or taking a proposal back, leaves the decision as it was.
pub fn proposes(
  edit db: State,
  edit tx: Tx,
  user: User,
  id: Text,
  seen: Seen<ShownProposal?>,
  sent: Verdict?,
) -> Bool fails nothing {
  proved require tx.user_id == user.id
  claim result

  was = db.sighting(user, id) catch _ { return true }
  match sent {
    some(Verdict { outcome, note }) =>
      decisions.propose(user, edit db, edit tx, id, seen, outcome, note)
    none => decisions.take_back(user, edit db, edit tx, id, seen)
  } catch _ {
    return true
  }

  now = db.sighting(user, id) catch _ { return false }
  now.proposed == sent and now.decision == was.decision
}

fn as_plan(outline: Outline) -> Plan {
  scope = Scope { subject: outline.subject, regions: outline.regions, months: outline.months }
  Plan { title: outline.title, summary: outline.summary, scope }
}
