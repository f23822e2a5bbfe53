// These tests break each rule on purpose. The mutations never do, so nothing else would notice if
// a rule were weakened or removed.
import ../share/months { years }
import ./plan { Scope }

const greenland = Term { kind: :region, name: "Greenland" }

const melt = Plan {
  title: "Melt seasons",
  summary: "",
  scope: Scope { subject: "ice", regions: ["greenland"], months: years(2005, 2015) },
}

const unanswered = Overlap {
  first: Side { author_id: "ann", plan_id: "anns" },
  second: Side { author_id: "bo", plan_id: "bos" },
  shared: melt.scope,
}

// Ann and Bo have the same plan.
fn sample_state() -> State {
  var sample = State {}
  sample.terms.insert("greenland", greenland)
  sample.plans.insert("anns", Private("ann", melt))
  sample.plans.insert("bos", Private("bo", melt))
  sample.overlaps.insert("ours", unanswered)
  sample
}

// Returns the name of the rule that stops this person's edit, if any does. Lee is the team lead.
fn broken_by(user_id: Str, make_edit: fn(edit State)) -> Text? {
  before = sample_state()
  role = if user_id == "lee" { Role.lead } else { Role.researcher }
  var after = copy before, tx = saved_state.fake_tx(user_id, Moment.epoch(), role.rank())
  make_edit(edit after)
  saved_state.run_rules(before, after, edit tx)
  tx.broken_rule.map(rule => "{rule.text()}")
}

test "only a lead can set someone else's name" {
  expect broken_by(each("ann", "lee"), db => db.names.put("ann", "Ann")) is none
  expect broken_by("bo", db => db.names.put("ann", "Ann"))
    == "only a lead can set someone else's name"
}

test "only a lead can change the lists" {
  expect broken_by("ann", db => db.data_months = months.calendar)
    == "only a lead can change the lists"

  retired = Term { ..greenland, is_retired: true }
  expect broken_by("lee", db => db.terms.put("greenland", retired)) is none
  expect broken_by("ann", db => db.terms.put("greenland", retired))
    == "only a lead can change the lists"
}

test "a subject or a region stays on its list" {
  rule = "a subject or a region stays on its list"
  expect broken_by("lee", db => db.terms.remove("greenland")) == rule
  expect broken_by("lee", db => db.terms.put("greenland", Term { ..greenland, kind: :subject }))
    == rule
}

test "only its author can add, change or withdraw a plan" {
  rule = "only its author can add, change or withdraw a plan"
  (renamed, other) = (Plan { ..melt, title: "Melt" }, each("bo", "lee"))
  expect broken_by("ann", db => db.plans.put("anns", Private("ann", renamed))) is none
  expect broken_by(other, db => db.plans.put(each("anns", "new"), Private("ann", renamed))) == rule
  expect broken_by(other, db => db.plans.put("anns", Private(other, melt))) == rule
  expect broken_by(other, db => db.plans.remove("anns")) == rule
}

test "an overlap is just what its plans share" {
  rule = "an overlap is just what its plans share"
  shorter = Scope { ..melt.scope, months: years(2005, 2006) }
  expect broken_by("ann", db => db.overlaps.put("ours", Overlap { ..unanswered, shared: shorter }))
    == rule
  expect broken_by("ann", db => db.plans.put("anns", Private("ann", Plan {
    ..melt,
    scope: shorter,
  }))) == rule

  expect broken_by("ann", db => db.plans.remove("anns")) == rule
}

test "no overlap is missed" {
  expect broken_by("cy", db => db.plans.put("cys", Private("cy", melt))) == "no overlap is missed"
  expect broken_by("ann", db => db.overlaps.remove("ours")) == "no overlap is missed"
}
