// These tests break each rule on purpose. The mutations never do, so nothing else would notice if
// a rule were weakened or removed.
import ../share/months { month, years }
import ./plan { Scope }

const greenland = Term { kind: :region, name: "Greenland" }

const melt = Plan {
  title: "Melt seasons",
  summary: "",
  scope: Scope { subject: "ice", regions: ["greenland"], months: years(2005, 2015) },
}

const unanswered = Overlap {
  first: Side { author_id: "ann", plan_id: "anns" },
  second: Side { author_id: "bo", plan_id: "bos" },
  shared: melt.scope,
}

const card = Card { name: "Someone", email: "someone@example.com", plan: melt }

const introduced = Overlap {
  ..unanswered,
  first: Side { ..unanswered.first, answer: :yes },
  second: Side { ..unanswered.second, answer: :yes },
  introduction: Introduction { at: Moment.epoch(), first: card, second: card },
}

const closed = Overlap { ..introduced, shared: none, shared_earlier: melt.scope }

// Ann and Bo have the same plan, and Cy has missed some mail.
fn sample_state(ours: Overlap = unanswered) -> State {
  var sample = State {}
  sample.terms.insert("ice", Term { kind: :subject, name: "Ice sheets" })
  sample.terms.insert("greenland", greenland)
  sample.plans.insert("anns", Private("ann", melt))
  sample.plans.insert("bos", Private("bo", melt))
  sample.overlaps.insert("ours", ours)
  sample.missed_news.insert("cy", ())
  sample
}

// Returns the name of the rule that stops the change, if any does.
fn broken_in(edit tx: saved_state.Tx, before: State, change: fn(edit State)) -> Text? {
  var after = copy before
  change(edit after)
  saved_state.run_rules(before, after, edit tx)
  tx.broken_rule.map(rule => "{rule.text()}")
}

// The same, for a change that this person makes. Lee is the team lead.
fn broken_by(user_id: Str, before: State = sample_state(), change: fn(edit State)) -> Text? {
  role = if user_id == "lee" { Role.lead } else { Role.researcher }
  var tx = saved_state.fake_tx(user_id, Moment.epoch(), role.rank())
  broken_in(edit tx, before, change)
}

// ## Accounts

test "only a lead can set someone else's name" {
  expect broken_by(each("ann", "lee"), db => db.names.put("ann", "Ann")) is none
  expect broken_by("bo", db => db.names.put("ann", "Ann"))
    == "only a lead can set someone else's name"
}

test "missed news is remembered until its mail is queued" {
  expect broken_by("", db => db.missed_news.put("ann", ())) is none
  expect broken_by("lee", db => db.missed_news.remove("cy"))
    == "missed news is remembered until its mail is queued"
}

// ## The lists

test "only a lead can change the lists" {
  expect broken_by("ann", db => db.data_months = months.calendar)
    == "only a lead can change the lists"

  retired = Term { ..greenland, is_retired: true }
  expect broken_by("lee", db => db.terms.put("greenland", retired)) is none
  expect broken_by("ann", db => db.terms.put("greenland", retired))
    == "only a lead can change the lists"
}

test "a subject or a region stays on its list" {
  rule = "a subject or a region stays on its list"
  expect broken_by("lee", db => db.terms.remove("greenland")) == rule
  expect broken_by("lee", db => db.terms.put("greenland", Term { ..greenland, kind: :subject }))
    == rule
}

test "a new name isn't another's with other capitals, spaces, dashes or invisible characters" {
  twin = Term { ..greenland, name: each("Greenland –", "GREENLAND –", "Green\u{ad}land") }
  expect broken_by("lee", db => db.terms.put("greenland", twin)) is none
  expect broken_by("lee", db => db.terms.put("new", Term { ..twin, kind: :subject })) is none
  expect broken_by("lee", db => db.terms.put("new", twin))
    == "a new name isn't another's with other capitals, spaces, dashes or invisible characters"
}

test "only a region lies inside another, or holds one" {
  rule = "only a region lies inside another, or holds one"
  glacier = Term { kind: :region, name: "Jakobshavn Glacier", inside: "greenland" }
  expect broken_by("lee", db => db.terms.put("new", glacier)) is none
  expect broken_by("lee", db => db.terms.put("new", Term { ..glacier, kind: :subject })) == rule
  expect broken_by("lee", db => db.terms.put("new", Term {
    ..glacier,
    inside: each("ice", "made-up"),
  })) == rule
}

test "no region lies inside itself" {
  expect broken_by("lee", db => {
    db.terms.put("coast", Term { kind: :region, name: "Coast", inside: "greenland" })
    db.terms.put("fjord", Term { kind: :region, name: "Fjord", inside: "coast" })
    db.terms.put("greenland", Term { ..greenland, inside: each("greenland", "coast", "fjord") })
  }) == "no region lies inside itself"
}

// ## Plans

test "only its author can add, change or withdraw a plan" {
  rule = "only its author can add, change or withdraw a plan"
  (renamed, other) = (Plan { ..melt, title: "Melt" }, each("bo", "lee"))
  expect broken_by("ann", db => db.plans.put("anns", Private("ann", renamed))) is none
  expect broken_by(other, db => db.plans.put(each("anns", "new"), Private("ann", renamed))) == rule
  expect broken_by(other, db => db.plans.put("anns", Private(other, melt))) == rule
  expect broken_by(other, db => db.plans.remove("anns")) == rule
}

// Returns the rule that stops Cy saving a plan, new or in place of one that he `had`.
fn broken_by_scope(scope: Scope, had: Scope? = none) -> Text? {
  var before = State { data_months: years(2005, 2015) }
  before.terms.insert("ice", Term { kind: :subject, name: "Ice sheets" })
  before.terms.insert("tides", Term { kind: :subject, name: "Tides", is_retired: true })
  before.terms.insert("greenland", greenland)
  before.terms.insert("aral", Term { kind: :region, name: "Aral Sea", is_retired: true })
  if had is some(earlier) {
    before.plans.put("cys", Private("cy", Plan { ..melt, scope: earlier }))
  }

  broken_by("cy", before, db => db.plans.put("cys", Private("cy", Plan { ..melt, scope })))
}

test "a plan keeps to the team's lists" {
  (rule, good) = ("a plan keeps to the team's lists", melt.scope)
  expect broken_by_scope(good) is none

  had: Scope? = each(none, some(good))
  for bad in [
    Scope { ..good, subject: "made-up" },
    Scope { ..good, subject: "greenland" },
    Scope { ..good, subject: "tides" },
    Scope { ..good, regions: ["greenland", "made-up"] },
    Scope { ..good, regions: ["greenland", "ice"] },
    Scope { ..good, regions: ["greenland", "aral"] },
    Scope { ..good, regions: ["greenland", "greenland"] },
    Scope { ..good, months: Span { ..good.months, first: month(2004, 12) } },
    Scope { ..good, months: Span { ..good.months, last: month(2016, 1) } },
  ] {
    expect broken_by_scope(bad, had: had) == rule
  }
}

test "a plan may keep what has left the lists, but not the months between" {
  had = Scope { subject: "tides", regions: ["aral"], months: years(2003, 2004) }
  wider = Scope { ..had, regions: ["greenland", "aral"], months: years(2003, 2015) }
  expect broken_by_scope(wider, had: had) is none
  expect broken_by_scope(wider, had: Scope { ..had, months: years(2003, 2003) })
    == "a plan keeps to the team's lists"
}

// Returns the rule that stops Cy saving a plan under this id, when he has plans 0 up to `count`.
fn broken_with_plans(count: Int, id: Str) -> Text? {
  var before = sample_state()
  alone = Plan { ..melt, scope: Scope { ..melt.scope, months: years(2020, 2021) } }
  for i in 0..count { before.plans.put("{i}", Private("cy", alone)) }

  broken_by("cy", before, db => db.plans.put(id, Private("cy", Plan { ..alone, title: "Firn" })))
}

test "nobody registers more plans than the limit" {
  expect broken_with_plans(49, "new") is none
  expect broken_with_plans(each(50, 60), "new") == "nobody registers more plans than the limit"
  expect broken_with_plans(each(50, 60), "7") is none
}

// ## Overlaps

test "an overlap is just what its plans share" {
  rule = "an overlap is just what its plans share"
  shorter = Scope { ..melt.scope, months: years(2005, 2006) }
  shrunk = Overlap { ..unanswered, shared: shorter, shared_earlier: melt.scope }
  expect broken_by("ann", db => db.overlaps.put("ours", shrunk)) == rule
  expect broken_by("ann", db => db.plans.put("anns", Private("ann", Plan {
    ..melt,
    scope: shorter,
  }))) == rule

  expect broken_by("ann", db => db.plans.remove("anns")) == rule
}

test "no overlap is missed" {
  expect broken_by("cy", db => db.plans.put("cys", Private("cy", melt))) == "no overlap is missed"
  expect broken_by("ann", db => db.overlaps.remove("ours")) == "no overlap is missed"

  // A closed record doesn't stand in for one.
  renamed = Private("ann", Plan { ..melt, title: "Melt" })
  expect broken_by("ann", sample_state(closed), db => db.plans.put("anns", renamed))
    == "no overlap is missed"
  expect broken_by("ann", sample_state(introduced), db => db.overlaps.put("ours", closed))
    == "no overlap is missed"
}

// Returns the rule that stops the lead moving Ann's glacier, and leaving the overlaps as they were.
fn broken_by_move(from: Text?, to: Text?) -> Text? {
  (glacier, scope) =
    (Term { kind: :region, name: "Glacier" }, Scope { ..melt.scope, regions: ["glacier"] })
  var before = sample_state(Overlap { ..unanswered, shared: scope })
  before.terms.put("glacier", Term { ..glacier, inside: from })
  before.plans.put("anns", Private("ann", Plan { ..melt, scope }))
  if from is none { before.overlaps.remove("ours") }

  broken_by("lee", before, db => db.terms.put("glacier", Term { ..glacier, inside: to }))
}

test "a move has to bring the overlaps up to date" {
  expect broken_by_move("greenland", "greenland") is none
  expect broken_by_move("greenland", none) == "an overlap is just what its plans share"
  expect broken_by_move(none, "greenland") == "no overlap is missed"
}

test "an overlap belongs to its plans' authors" {
  (anns, cys) = (unanswered.first, Side { author_id: "cy", plan_id: "cys" })
  lees = Side { ..cys, author_id: "lee" }
  (first, second) = each((anns, lees), (lees, anns), (Side { ..anns, author_id: "bo" }, cys))
  expect broken_by("cy", db => {
    db.plans.put("cys", Private("cy", melt))
    db.overlaps.put("new", Overlap { first, second, shared: melt.scope })
  }) == "an overlap belongs to its plans' authors"
}

test "a closed record never shares anything again" {
  expect broken_by(
    each("ann", "bo"),
    sample_state(closed),
    db => db.overlaps.put("ours", introduced),
  ) == "a closed record never shares anything again"
}

test "an overlap remembers just what it has shared" {
  rule = "an overlap remembers just what it has shared"
  more = each(
    Scope { ..melt.scope, regions: ["greenland", "alaska"] },
    Scope { ..melt.scope, months: Span { ..melt.scope.months, first: month(2004, 12) } },
    Scope { ..melt.scope, months: Span { ..melt.scope.months, last: month(2016, 1) } },
  )

  narrowed = Overlap { ..unanswered, shared_earlier: more }
  expect broken_by("ann", sample_state(narrowed), db => db.overlaps.put("ours", unanswered)) == rule
  expect broken_by("ann", db => db.overlaps.put("ours", narrowed)) == rule

  blank = Overlap { ..closed, shared_earlier: none }
  expect broken_by("ann", sample_state(closed), db => db.overlaps.put("ours", blank)) == rule
}

// ## Meeting and deciding

test "nobody answers for someone else" {
  rule = "nobody answers for someone else"
  ann_asks = Overlap { ..unanswered, first: introduced.first }
  expect broken_by("ann", db => db.overlaps.put("ours", ann_asks)) is none
  expect broken_by(each("bo", "lee"), db => db.overlaps.put("ours", ann_asks)) == rule
  expect broken_by("ann", sample_state(ann_asks), db => db.overlaps.put("ours", introduced)) == rule

  taken_over = Overlap { ..unanswered, second: Side { author_id: "lee", plan_id: "bos" } }
  expect broken_by("lee", db => db.overlaps.put("ours", taken_over)) == rule
}

test "an introduction is never undone or rewritten" {
  rule = "an introduction is never undone or rewritten"
  undone = Overlap { ..unanswered, second: introduced.second }
  expect broken_by("ann", sample_state(introduced), db => db.overlaps.put("ours", undone)) == rule

  forged = Introduction { at: Moment.epoch(), first: Card { ..card, name: "Cy" }, second: card }
  rewritten = Overlap { ..introduced, introduction: forged }
  expect broken_by("ann", sample_state(introduced), db => db.overlaps.put("ours", rewritten))
    == rule
}

// Adds an account and its plan, and returns their side of an overlap and their card.
fn add_author(edit db: State, edit tx: saved_state.Tx, name: UserName) -> (Side, Card) {
  (email, own) = ("{name}@example.com", Plan { ..melt, title: "{name}'s plan" })
  id = members.add_account(edit tx, email, members.no_password(), database).id
  db.names.put(id, name)
  db.plans.put("{name}s", Private(id, own))
  (Side { author_id: id, plan_id: "{name}s", answer: :yes }, Card { name, email, plan: own })
}

// Returns the rule that stops Bo accepting Ann's request, once the cards have been tampered with.
fn broken_by_cards(tamper: fn(edit Introduction)) -> Text? {
  var before = State {}, tx = saved_state.fake_tx("", Moment.epoch())
  (first, anns) = add_author(edit before, edit tx, "ann")
  (second, bos) = add_author(edit before, edit tx, "bo")
  asked = Overlap { first, second: Side { ..second, answer: :unanswered }, shared: melt.scope }
  before.overlaps.put("ours", asked)

  var introduction = Introduction { at: tx.now, first: anns, second: bos }
  tamper(edit introduction)
  accepted = Overlap { ..asked, second, introduction }
  saved_state.act_as(edit tx, second.author_id)
  broken_in(edit tx, before, db => db.overlaps.put("ours", accepted))
}

test "an introduction has each author's own details" {
  rule = "an introduction has each author's own details"
  expect broken_by_cards(_ => {}) is none
  expect broken_by_cards(cards => cards.first.name = cards.second.name) == rule
  expect broken_by_cards(cards => cards.first.email = cards.second.email) == rule
  expect broken_by_cards(cards => cards.first.plan = cards.second.plan) == rule
  expect broken_by_cards(cards => cards.second.plan.summary = "Something else") == rule
}

test "a decision takes both authors" {
  rule = "a decision takes both authors"
  verdict = Verdict { outcome: :join_forces, note: "Ann leads." }
  proposed = Overlap { ..introduced, proposal: Proposal { author_id: "ann", verdict } }
  expect broken_by("ann", sample_state(introduced), db => db.overlaps.put("ours", proposed)) is none
  expect broken_by("bo", sample_state(introduced), db => db.overlaps.put("ours", proposed)) == rule

  decided = Overlap { ..introduced, decision: Decision { verdict, at: Moment.epoch() } }
  expect broken_by("bo", sample_state(proposed), db => db.overlaps.put("ours", decided)) is none
  expect broken_by(
    each("ann", "lee"),
    sample_state(proposed),
    db => db.overlaps.put("ours", decided),
  ) == rule
  expect broken_by("bo", sample_state(introduced), db => db.overlaps.put("ours", decided)) == rule
  expect broken_by("bo", sample_state(decided), db => db.overlaps.put("ours", introduced)) == rule

  altered = Decision { verdict: Verdict { ..verdict, note: "Bo leads." }, at: Moment.epoch() }
  expect broken_by("bo", sample_state(proposed), db => db.overlaps.put("ours", Overlap {
    ..introduced,
    decision: altered,
  })) == rule
}
