// The overlaps of a researcher's plans, as their page shows them.
import server/backend { User }
import ./decisions { ShownDecision, ShownProposal }
import ./named_scope { NamedScope }
import ./overlap { Answer, Card, Overlap, Stage }
import ./plan { Plan, Scope }
import ./state { KnownOverlap, State, Terms }

pub data Paper { title: Text, summary: Text, scope: NamedScope }

pub data Colleague { name: Text, email: Text, paper: Paper }

// `other` is none until both authors agree to meet. From then on the record stays, and once nothing
// is `shared` it's closed, and has this researcher's `own` plan as they handed it over.
pub data ShownOverlap {
  key id: Text,
  plan_id: Text,
  own: Paper,
  is_withdrawn: Bool,
  own_answer: Answer,
  shared: NamedScope?,
  shared_so_far: NamedScope?,  // only if that's more than is shared now
  stage: Stage,
  other: Colleague?,
  introduced_at: Moment?,
  proposal: ShownProposal?,
  decision: ShownDecision?,
}

// The newest comes first.
export query mine(user: User, db: State) -> List<ShownOverlap> {
  claim if succeeds {
    every given in result {
      shows_card(db.terms, given.other, db.card_for(user.id, given.id))
    }
  }

  db.known_overlaps(user).map(known => shown(db.terms, known))
}

export query one(user: User, db: State, id: Text) -> ShownOverlap {
  claim if succeeds { shows_card(db.terms, result.other, db.card_for(user.id, id)) }
  claim if succeeds {
    db.saved_overlap(id) is some(row) and shows_shared(db.terms, result, row)
  }

  shown(db.terms, db.known_overlap(user, id))
}

// This isn't given the State, so it has nothing else to show.
fn shown(terms: Terms, known: KnownOverlap) -> ShownOverlap {
  KnownOverlap { id, seen, own_plan } = known
  own = if seen.shared is none { seen.own_card?.plan } else { own_plan }
  more = more_so_far(terms, seen.shared_earlier, seen.shared)
  ShownOverlap {
    id,
    plan_id: seen.own_plan_id,
    own: paper(terms, own else panic("an overlap has both its plans, or else their cards")),
    is_withdrawn: own_plan is none,
    shared: seen.shared.map(scope => NamedScope(terms, scope)),
    shared_so_far: more.map(scope => NamedScope(terms, scope)),
    own_answer: seen.own_answer,
    stage: seen.stage,
    other: seen.other.map(card => Colleague {
      name: card.name,
      email: card.email,
      paper: paper(terms, card.plan),
    }),
    introduced_at: seen.introduced_at,
    proposal: decisions.proposal_in(seen),
    decision: decisions.decision_in(seen),
  }
}

// What has been shared so far, shortened, or none if that's no more than is shared `now`.
fn more_so_far(terms: Terms, earlier: Scope?, now: Scope?) -> Scope? {
  claim (result is none) == plan.adds_nothing(terms, earlier, now)
  claim if result is some(short) {
    plan.spanning(earlier, now) is some(full) and plan.is_shortened(terms, short, full)
  }

  if plan.is_within_counting_nesting(terms, earlier, now) { return none }
  plan.shortened(terms, try plan.spanning(earlier, now))
}

fn paper(terms: Terms, planned: Plan) -> Paper {
  Paper { title: planned.title, summary: planned.summary, scope: NamedScope(terms, planned.scope) }
}

spec fn shows_card(terms: Terms, other: Colleague?, saved: Card?) -> Bool {
  card = saved else return other is none
  other is some(colleague)
    and colleague.name == card.name
    and colleague.email == card.email
    and colleague.paper.title == card.plan.title
    and colleague.paper.summary == card.plan.summary
    and colleague.paper.scope == NamedScope(terms, card.plan.scope)
}

// It has what's shared now, and leaves out what has been shared so far only if that's no more.
spec fn shows_shared(terms: Terms, given: ShownOverlap, row: Overlap) -> Bool {
  is_named(terms, given.shared, row.shared)
    and is_named(terms, given.shared_so_far, more_so_far(terms, row.shared_earlier, row.shared))
}

spec fn is_named(terms: Terms, given: NamedScope?, saved: Scope?) -> Bool {
  scope = saved else return given is none
  given == NamedScope(terms, scope)
}
