// A researcher's own plans.
import calls { Edit, Seen }
import server/backend { Tx, User }
import server/private_rows { Private }
import ../share/months { Span }
import ./ids
import ./named_scope { NamedScope }
import ./overlap { Stage }
import ./plan { Plan, Scope, Summary, Title }
import ./sharing_rules
import ./state { Sighting, State, Terms }
import ./term { Kind }

pub type SubjectId = Text where not it.is_empty(), "Choose a subject."
pub type RegionIds = List<Text> where not it.is_empty(), "Choose at least one region."

// A plan as its form has it.
pub data Outline {
  title: Title,
  summary: Summary = "",
  subject: SubjectId,
  regions: RegionIds,
  months: Span,
}

pub data OwnPlan { key id: Text, outline: Outline, scope: NamedScope }

// An overlap that an edit can end. It has `other_name` once the two have been introduced.
pub data AtRisk { key id: Text, shared: NamedScope, stage: Stage, other_name: Text? }

// The newest comes first.
export query mine(user: User, db: State) -> List<OwnPlan> {
  db.own_plans(user).map(((id, saved)) => shown(db.terms, id, saved))
}

export query one(user: User, db: State, id: Text) -> OwnPlan {
  shown(db.terms, id, db.own_plan(user, id))
}

// allow(mass-assignment): The author chooses both ends of the span.
export mutation register(user: User, edit db: State, edit tx: Tx, outline: Outline) -> Text {
  check_room(db.own_plan_ids(user).size)
  check_choices(db.terms, db.data_months, outline, none)

  // The proof that a new region changes no overlap needs this.
  prove every region in outline.regions { db.terms.row(region) is not none }
  id = ids.Maker(tx.now).id_for("plan")
  db.plans.insert(id, Private(tx.user_id, plan_from(outline)))
  db.match_plan(edit tx, id)
  id
}

// This is "Save anyway". It saves the edit, whatever overlaps that ends.
// allow(mass-assignment): The author chooses both ends of the span.
export mutation revise(
  user: User,
  edit db: State,
  edit tx: Tx,
  id: Text,
  change: Edit<Outline>,
) -> Outline {
  saved = db.own_plan(user, id)
  outline = change.over(outline_of(saved))
  check_choices(db.terms, db.data_months, outline, saved.scope)
  db.plans.put(id, Private(user.id, plan_from(outline)))
  db.match_plan(edit tx, id)
  outline
}

// This is "Save plan". It refuses an edit that can end an overlap, so that the page can ask first.
// Looking and saving are one change, so no overlap can come between them.
// allow(mass-assignment): The author chooses both ends of the span.
export mutation revise_if_safe(
  user: User,
  edit db: State,
  edit tx: Tx,
  id: Text,
  change: Edit<Outline>,
) -> Outline {
  if not at_risk(user, db, id, change).is_empty() {
    fail calls.invalid("Your edit wasn't saved, since it can end an overlap.").with_code("at_risk")
  }

  outline = revise(user, edit db, edit tx, id, change)

  // As in `register`, the proof that a new region changes no overlap needs this.
  prove if (old db).is_valid() {
    every region in outline.regions { db.terms.row(region) is not none }
  }

  outline
}

// What "Save this change?" shows: the overlaps that this edit can end. The newest comes first.
// allow(mass-assignment): The span is only compared.
export query at_risk(user: User, db: State, id: Text, change: Edit<Outline>) -> List<AtRisk> {
  claim if succeeds {
    db.find_own_plan(user, id) is some(saved)
      and change.over(outline_of(saved)) returns sent
      and every overlap_id: Text {
        result.any(it => it.id == overlap_id)
          == (db.sighting(user, overlap_id) returns seen
            and seen.own_plan_id == id
            and seen.shared is some(shared)
            and plan.shared_part(db.terms, plan_from(sent).scope, shared) is none)
      }
  }

  saved = db.own_plan(user, id)
  outline = change.over(outline_of(saved))
  check_choices(db.terms, db.data_months, outline, saved.scope)
  risks_among(db.terms, db.plan_sightings(user, id), plan_from(outline).scope)
}

// allow(mass-assignment): The span is only compared.
export mutation withdraw(user: User, edit db: State, edit tx: Tx, id: Text, seen: Seen<Outline>) {
  seen.check_unchanged(outline_of(db.own_plan(user, id)))
  db.plans.remove(id)
  db.match_plan(edit tx, id)
}

fn shown(terms: Terms, id: Str, saved: Plan) -> OwnPlan {
  OwnPlan { id, outline: outline_of(saved), scope: NamedScope(terms, saved.scope) }
}

// This goes by what's shared now, and not by the other's plan. If it told that an overlap would go
// on elsewhere, an author could read that plan by trying edits, and never save one.
fn risks_among(terms: Terms, sightings: [(Text, Sighting)], edited: Scope) -> List<AtRisk> {
  claim every id: Text {
    result.any(it => it.id == id) == any pair in sightings {
      pair.0 == id
        and pair.1.shared is some(shared)
        and not sharing_rules.do_overlap(terms, edited, shared)
    }
  }

  sightings.filter_map(((id, seen)) => {
    shared = try seen.shared
    if plan.shared_part(terms, edited, shared) is not none { return none }
    AtRisk {
      id,
      shared: NamedScope(terms, shared),
      stage: seen.stage,
      other_name: seen.other?.name,
    }
  })
}

fn outline_of(saved: Plan) -> Outline {
  Scope { subject, regions, months: span } = saved.scope
  Outline { title: saved.title, summary: saved.summary, subject, regions, months: span }
}

fn plan_from(outline: Outline) -> Plan {
  Outline { title, summary, subject, regions, months: span } = outline
  Plan { title, summary, scope: Scope { subject, regions, months: span } }
}

fn check_room(plan_count: Int) {
  claim succeeds == (plan_count < state.max_plans_each)

  if plan_count >= state.max_plans_each {
    fail calls.invalid(
      "You can have up to {state.max_plans_each} plans at once. Withdraw one that you've finished or dropped."
    )
  }
}

// A plan may keep what it `had`, even if the lead has since taken that off the lists.
fn check_choices(terms: Terms, data_months: Span, outline: Outline, had: Scope?) {
  // The rule would hold if every plan were refused, so this also says that no good one is.
  claim succeeds == state.keeps_to_lists(terms, data_months, plan_from(outline).scope, had)

  if had?.subject != outline.subject { check_offered(terms, outline.subject, :subject, "subject") }

  for id in outline.regions {
    if had?.regions.has(id) != true { check_offered(terms, id, :region, "regions") }
  }

  if Set.of(outline.regions).size < outline.regions.size {
    fail calls.invalid("Choose each region only once.", field: "regions")
  }

  for at in outline.months.first..=outline.months.last {
    if not data_months.has(at) and had?.months.has(at) != true {
      fail calls.invalid("Choose from the team's data months, {data_months.label()}.")
    }
  }
}

fn check_offered(terms: Terms, id: Str, kind: Kind, field: Str) {
  match terms.get(id) {
    some(listed) if listed.kind == kind => {
      if listed.is_retired {
        fail calls.invalid("The team lead has retired “{listed.name}”.", field: field)
      }
    }
    else => fail calls.invalid("Choose a {kind.name} from the team's list.", field: field)
  }
}
