// The lists that plans are made from. The whole team reads them, and a lead keeps them. Only a
// move looks at plans, and no answer or refusal tells a lead what's in use.
import calls { Edit }
import unicode
import server/backend { Staff, Tx, User }
import ../share/months { Span }
import ./nesting
import ./nesting_rules
import ./state { State, Terms }
import ./suggestions
import ./term { Kind, Pin, Term, TermName }
import ./term_names { namesakes }

pub data Details {
  name: TermName,
  pin: Pin? = none,
  is_retired: Bool = false,
  inside: Text? = none,
}

pub data Entry { key id: Text, details: Details }
pub data Lists { subjects: List<Entry>, regions: List<Entry>, data_months: Span }

export query all(_: User, db: State) -> Lists {
  Lists {
    subjects: entries(db.terms, :subject),
    regions: entries(db.terms, :region),
    data_months: db.data_months,
  }
}

export mutation add(_: Staff, edit db: State, edit tx: Tx, kind: Kind, details: Details) {
  id = tx.new_id()
  add_term(edit db, id, checked_term(db, id, kind, details))
}

export mutation update(
  _: Staff,
  edit db: State,
  edit tx: Tx,
  id: Text,
  change: Edit<Details>,
) -> Details {
  saved = db.terms.get(id) else fail calls.not_found("That isn't on the team's lists.")
  edited = checked_term(db, id, saved.kind, change.over(details_of(saved)))
  replace_term(edit db, edit tx, id, edited)
  details_of(edited)
}

export mutation add_suggestions(_: Staff, edit db: State, edit tx: Tx) {
  for suggested in suggestions.all {
    if not namesakes(db.terms, suggested.term).is_empty() { continue }
    inside =
      suggested.holder.map(it => namesakes(db.terms, it).first() else panic("a holder comes first"))
    add_term(edit db, tx.new_id(), Term { ..suggested.term, inside })
  }
}

// allow(mass-assignment): A span is just its two ends, and the lead chooses both.
export mutation set_data_months(_: Staff, edit db: State, change: Edit<Span>) -> Span {
  db.data_months = change.over(db.data_months)
  db.data_months
}

fn add_term(edit db: State, id: Str, added: Term) {
  proved require added.inside is none
    or (added.inside is some(outer) and db.terms.row(outer) is not none)
  claim if (old db).is_valid() { db.is_valid() }

  spec before = db
  db.terms.insert(id, added)
  prove if before.is_valid() { db.is_valid() } by {
    nesting_rules.stays_sound(before.terms, db.terms, id)
    state.stays_in_step(before, db)
  }
}

fn replace_term(edit db: State, edit tx: Tx, id: Str, edited: Term) {
  proved require db.terms.row(id) is not none
    and nesting_rules.may_hold(db.terms, edited.inside, id)
  claim if (old db).is_valid() { db.is_valid() }

  spec before = db
  is_move = edited.inside != nesting.holder_of(db.terms, id)
  db.terms.put(id, edited)
  prove if before.is_valid() { nesting_rules.is_sound(db.terms) } by {
    nesting_rules.stays_sound(before.terms, db.terms, id)
  }

  prove if before.is_valid() and not is_move { db.is_in_step() } by {
    state.stays_in_step(before, db)
  }

  if is_move { db.match_move(edit tx) }
}

fn entries(terms: Terms, kind: Kind) -> List<Entry> {
  var found = List<Entry>()
  for row in terms.all_by(it => it.sorted) {
    saved = row.value()
    if saved.kind == kind {
      found.push(Entry { id: row.key(), details: details_of(saved) })
    }
  }

  found
}

fn details_of(saved: Term) -> Details {
  Details { name: saved.name, pin: saved.pin, is_retired: saved.is_retired, inside: saved.inside }
}

fn checked_term(db: State, id: Str, kind: Kind, details: Details) -> Term {
  name =
    TermName.of(unicode.trim(details.name)) else fail calls.invalid("Enter a name.", field: "name")
  pin = if kind is :region { details.pin } else { none }
  wanted = Term { kind, name, pin, is_retired: details.is_retired, inside: details.inside }
  term_names.check_is_free(db.terms, id, wanted)
  if wanted.inside is some(holder_id) { check_holder(db.terms, id, kind, holder_id) }
  wanted
}

fn check_holder(terms: Terms, id: Str, kind: Kind, holder_id: Str) {
  // The rules would hold if every move were refused, so this also says that no good one is.
  claim succeeds
    == (kind is :region
      and terms.row(holder_id)?.kind == Kind.region
      and not nesting_rules.is_covered(terms, [id], holder_id))

  if kind is not :region { fail calls.invalid("Only a region can lie inside another.") }
  if terms.get(holder_id)?.kind != Kind.region {
    fail calls.invalid("Choose a region from the team's list.", field: "inside")
  }

  if nesting.covers(terms, [id], holder_id) {
    fail calls.invalid(
      "A region can't lie inside itself, or inside one that it holds.",
      field: "inside",
    )
  }
}
