// The lists that plans are made from. The whole team reads them, and a lead keeps them. Only a
// move looks at plans, and no answer or refusal tells a lead what's in use.
import calls { Edit }
import unicode
import server/backend { Staff, Tx, User }
import ../share/months { Span }
import ./nesting
import ./state { State, Terms }
import ./suggestions
import ./term { Kind, Pin, Term, TermName }

pub data Details {
  name: TermName,
  pin: Pin? = none,
  is_retired: Bool = false,
  inside: Text? = none,
}

pub data Entry { key id: Text, details: Details }
pub data Lists { subjects: List<Entry>, regions: List<Entry>, data_months: Span }

export query all(_: User, db: State) -> Lists {
  Lists {
    subjects: entries(db.terms, :subject),
    regions: entries(db.terms, :region),
    data_months: db.data_months,
  }
}

export mutation add(_: Staff, edit db: State, edit tx: Tx, kind: Kind, details: Details) {
  id = tx.new_id()
  db.terms.insert(id, checked_term(db, id, kind, details))
}

export mutation update(
  _: Staff,
  edit db: State,
  edit tx: Tx,
  id: Text,
  change: Edit<Details>,
) -> Details {
  saved = db.terms.get(id) else fail calls.not_found("That isn't on the team's lists.")
  edited = checked_term(db, id, saved.kind, change.over(details_of(saved)))
  db.terms.put(id, edited)
  if edited.inside != saved.inside { db.match_move(edit tx) }
  details_of(edited)
}

export mutation add_suggestions(_: Staff, edit db: State, edit tx: Tx) {
  for suggested in suggestions.all {
    if id_of(db.terms, suggested.term) is not none { continue }
    inside = suggested.holder.map(it => id_of(db.terms, it) else panic("a holder comes first"))
    db.terms.insert(tx.new_id(), Term { ..suggested.term, inside })
  }
}

// allow(mass-assignment): A span is just its two ends, and the lead chooses both.
export mutation set_data_months(_: Staff, edit db: State, change: Edit<Span>) -> Span {
  db.data_months = change.over(db.data_months)
  db.data_months
}

// The index puts them in the order of their names.
fn entries(terms: Terms, kind: Kind) -> List<Entry> {
  var found = List<Entry>()
  for row in terms.all_by(it => it.name) {
    saved = row.value()
    if saved.kind == kind {
      found.push(Entry { id: row.key(), details: details_of(saved) })
    }
  }

  found
}

// The id of whatever is listed under this term's name.
fn id_of(terms: Terms, wanted: Term) -> Text? {
  (try terms.find(it => it.name, wanted.name_key())).0
}

fn details_of(saved: Term) -> Details {
  Details { name: saved.name, pin: saved.pin, is_retired: saved.is_retired, inside: saved.inside }
}

fn checked_term(db: State, id: Str, kind: Kind, details: Details) -> Term {
  name =
    TermName.of(unicode.trim(details.name)) else fail calls.invalid("Enter a name.", field: "name")
  pin = if kind is :region { details.pin } else { none }
  wanted = Term { kind, name, pin, is_retired: details.is_retired, inside: details.inside }
  if db.terms.find(it => it.name, wanted.name_key()) is some((other_id, other)) and other_id != id {
    fail calls.invalid("“{other.name}” is already on the list.", field: "name")
  }

  if wanted.inside is some(holder_id) { check_holder(db.terms, id, kind, holder_id) }
  wanted
}

fn check_holder(terms: Terms, id: Str, kind: Kind, holder_id: Str) {
  if kind is not :region { fail calls.invalid("Only a region can lie inside another.") }
  if terms.get(holder_id)?.kind != Kind.region {
    fail calls.invalid("Choose a region from the team's list.", field: "inside")
  }

  if nesting.covers(terms, [id], holder_id) {
    fail calls.invalid(
      "A region can't lie inside itself, or inside one that it holds.",
      field: "inside",
    )
  }
}
