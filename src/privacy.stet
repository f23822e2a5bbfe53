// Proofs that secrets are kept. Each changes a secret, and shows that an answer stays the same.
// Nothing calls them.
import calls { Edit, Seen }
import server/backend { Staff, Tx, User }
import ./account
import ./decisions { ShownProposal }
import ./lists { Details }
import ./meetings { Question }
import ./overlap { Answer, Overlap, Side, Verdict }
import ./overlaps
import ./plans { Outline }
import ./state { Sighting, State }

// ## What a researcher can't learn
// These take any two states that differ only in what's secret from them, as secrets.stet says.

// A plan or an overlap that they open is the same, and so are the team's lists and their own name.
pub fn hides_from_screens(a: State, b: State, user: User, id: Text) -> ProofOnly<Bool>
    fails nothing {
  proved require a.differs_only_in_secrets(b, user.id)
  claim result

  opened_plans = (reply(() => plans.one(user, a, id)), reply(() => plans.one(user, b, id)))
  opened_overlaps = (reply(() => overlaps.one(user, a, id)), reply(() => overlaps.one(user, b, id)))
  team_lists = (reply(() => lists.all(user, a)), reply(() => lists.all(user, b)))
  own_names = (reply(() => account.my_name(user, a)), reply(() => account.my_name(user, b)))
  proof_only(
    identical(opened_plans.0, opened_plans.1)
      and identical(opened_overlaps.0, opened_overlaps.1)
      and identical(team_lists.0, team_lists.1)
      and identical(own_names.0, own_names.1)
  )
}

// The two lists have the same rows, in the same order.
pub fn hides_from_plan_list(a: State, b: State, user: User) -> ProofOnly<Bool> fails nothing {
  proved require a.differs_only_in_secrets(b, user.id)
  claim result

  (ids_a, ids_b) = (a.own_plan_ids(user), b.own_plan_ids(user))
  proof same_members_sorted(ids_a, ids_b, (x, y) => x < y)
  prove a.own_plans(user) returns x and b.own_plans(user) returns y and x.size == y.size
  prove every i in 0..ids_a.size { identical(a.own_plans(user)[i], b.own_plans(user)[i]) }
  (in_a, in_b) = (reply(() => plans.mine(user, a)), reply(() => plans.mine(user, b)))
  proof_only(identical(in_a, in_b))
}

pub fn hides_from_overlap_list(a: State, b: State, user: User) -> ProofOnly<Bool> fails nothing {
  proved require a.differs_only_in_secrets(b, user.id)
  claim result

  (ids_a, ids_b) = (a.own_overlap_ids(user), b.own_overlap_ids(user))
  proof same_members_sorted(ids_a, ids_b, (x, y) => x < y)
  prove a.known_overlaps(user) returns x and b.known_overlaps(user) returns y and x.size == y.size
  prove every i in 0..ids_a.size {
    identical(a.known_overlaps(user)[i], b.known_overlaps(user)[i])
  }

  prove identical(a.known_overlaps(user), b.known_overlaps(user))
  (in_a, in_b) = (reply(() => overlaps.mine(user, a)), reply(() => overlaps.mine(user, b)))
  proof_only(identical(in_a, in_b))
}

// The question before an edit lists the same, so nothing is learned by trying one and not saving
// it.
pub fn hides_from_question(
  a: State,
  b: State,
  user: User,
  id: Text,
  change: Edit<Outline>,
) -> ProofOnly<Bool> fails nothing {
  proved require a.differs_only_in_secrets(b, user.id)
  claim result

  (ids_a, ids_b) = (a.plan_overlap_ids(user, id), b.plan_overlap_ids(user, id))
  proof same_members_sorted(ids_a, ids_b, (x, y) => x < y)
  prove a.plan_sightings(user, id) returns x
    and b.plan_sightings(user, id) returns y
    and x.size == y.size
  prove every i in 0..ids_a.size {
    identical(a.plan_sightings(user, id)[i], b.plan_sightings(user, id)[i])
  }

  prove identical(a.plan_sightings(user, id), b.plan_sightings(user, id))
  (in_a, in_b) = (
    reply(() => plans.at_risk(user, a, id, change)),
    reply(() => plans.at_risk(user, b, id, change)),
  )
  proof_only(identical(in_a, in_b))
}

// It's asked in both states or in neither.
pub fn hides_whether_asked(
  edit a: State,
  edit b: State,
  edit tx: Tx,
  user: User,
  id: Text,
  change: Edit<Outline>,
) -> ProofOnly<Bool> fails nothing {
  proved require a.differs_only_in_secrets(b, user.id)
  claim result

  _ = hides_from_question(a, b, user, id, change)
  in_a = reply(() => plans.revise_if_safe(user, edit a, edit tx, id, change))
  in_b = reply(() => plans.revise_if_safe(user, edit b, edit tx, id, change))
  proof_only(identical(in_a, in_b))
}

// A call that changes a plan or an overlap, with its arguments.
pub type Write =
  | register(Outline)
  | revise(Text, Edit<Outline>)
  | withdraw(Text, Seen<Outline>)
  | answer(Text, Seen<Question>, Answer)
  | propose(Text, Seen<ShownProposal?>, Verdict)
  | confirm(Text, Seen<ShownProposal?>)
  | take_back(Text, Seen<ShownProposal?>)

// A write is refused in both states or in neither, and in the same words.
pub fn hides_from_refusals(
  edit a: State,
  edit b: State,
  edit tx: Tx,
  user: User,
  write: Write,
) -> ProofOnly<Bool> fails nothing {
  proved require a.differs_only_in_secrets(b, user.id) and tx.user_id == user.id
  claim result

  (ids_a, ids_b) = (a.own_plan_ids(user), b.own_plan_ids(user))
  proof same_members_sorted(ids_a, ids_b, (x, y) => x < y)
  prove ids_a.size == ids_b.size
  in_a = reply(() => make(edit a, edit tx, user, write))
  in_b = reply(() => make(edit b, edit tx, user, write))
  proof_only(identical(in_a, in_b))
}

fn make(edit db: State, edit tx: Tx, user: User, write: Write) {
  match write {
    :register(outline) => _ = plans.register(user, edit db, edit tx, outline)
    :revise(id, change) => _ = plans.revise(user, edit db, edit tx, id, change)
    :withdraw(id, seen) => plans.withdraw(user, edit db, edit tx, id, seen)
    :answer(id, seen, choice) => meetings.answer(user, edit db, edit tx, id, seen, choice)
    :propose(id, seen, Verdict { outcome, note }) =>
      decisions.propose(user, edit db, edit tx, id, seen, outcome, note)
    :confirm(id, seen) => decisions.confirm(user, edit db, edit tx, id, seen)
    :take_back(id, seen) => decisions.take_back(user, edit db, edit tx, id, seen)
  }
}

// ## What a lead can't learn

// A lead gets the same reply to a move, or any other edit of the lists, whatever plans there are.
pub fn hides_from_moves(
  edit a: State,
  edit b: State,
  edit tx: Tx,
  lead: Staff,
  id: Text,
  change: Edit<Details>,
) -> ProofOnly<Bool> fails nothing {
  proved require identical(a.terms, b.terms)
  claim result

  in_a = reply(() => lists.update(lead, edit a, edit tx, id, change))
  in_b = reply(() => lists.update(lead, edit b, edit tx, id, change))
  proof_only(identical(in_a, in_b))
}

// ## Beyond today's exports

// Until an introduction, a Sighting is the same whoever is on the other side, and whichever author
// comes first in the row. The proofs above cover only what today's exports make of one. This covers
// the whole of it, and so any field that nothing shows yet.
pub proof fn hides_authors(a: Overlap, b: Overlap, own: Side, one: Side, another: Side) {
  require has_sides(a, own, one) and has_sides(b, own, another)
  require one.answer == another.answer
    and a.shared == b.shared
    and a.shared_earlier == b.shared_earlier
  require own.answer is not :yes or one.answer is not :yes
  claim Sighting(a, own.author_id) == Sighting(b, own.author_id)
}

spec fn has_sides(row: Overlap, own: Side, other: Side) -> Bool {
  (row.first == own and row.second == other) or (row.first == other and row.second == own)
}

// ## Comparing replies

// A refusal could give a secret away too.
type Reply<T, E> = answered(T) | refused(E)

fn reply<T, E>(ask: fn() -> T fails E) -> Reply<T, E> {
  :answered(ask() catch refusal { return :refused(refusal) })
}
