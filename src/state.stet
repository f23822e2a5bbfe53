// What the server saves, and what has to be true of it. change_rules.stet says how it may change.
part access
part change_rules
part deciding
part in_step
part introducing
part matching
part secrets

import calls
import server/backend { User }
import server/members
import server/private_rows { Private }
import server/saved_state
import server/store
import ../share/months { Span, month }
import ./ids
import ./nesting
import ./nesting_rules
import ./notices { News }
import ./overlap { Answer, Card, Decision, Introduction, Overlap, Proposal, Side, Stage, Verdict }
import ./plan { Plan, Scope }
import ./roles { Role }
import ./sharing_rules
import ./term { Kind, Term }
import ./term_names { TermIndexes }

pub type UserName = Text
  where not it.is_blank() and it.char_count() <= 100, "Enter a name of up to 100 characters."

pub type State {
  pub names: store.Table<Text, UserName> = store.Table(),  // by account id
  pub terms: Terms = store.Table(),
  pub plans: Plans = store.Table(),

  // This isn't `pub`, so a query can learn only what access.stet tells it.
  overlaps: store.Table<Text, Overlap, store.InMemory, OverlapIndexes> = store.Table(),

  // The disabled accounts that have missed mail, by id. That can unmask an author, so no query may
  // read it.
  pub missed_news: store.Table<Text, ()> = store.Table(),

  // The months that a plan may use. GRACE's first monthly solution is for April 2002.
  pub data_months: Span = Span { first: month(2002, 4), last: month(2026, 12) },
}

pub State is store.Tables

pub type Terms = store.Table<Text, Term, store.InMemory, TermIndexes>

// Each plan can add to a colleague's list of overlaps, which every screen of theirs waits for.
pub const max_plans_each = 50

pub type Plans = store.Table<Text, Private<Plan>, store.InMemory, PlanIndexes>

pub data PlanIndexes { author: store.Index<Text> }

pub PlanIndexes is store.Indexes<Text, Private<Plan>> {
  fn add_keys(edit self, _id: Text, stored: Private<Plan>) { @author.add(stored.owner) }
}

pub data OverlapIndexes {
  author: store.Index<Text>,
  plan: store.Index<Text>,
  pair: store.Index<(Text, Text)>,
}

pub OverlapIndexes is store.Indexes<Text, Overlap> {
  fn add_keys(edit self, _id: Text, saved: Overlap) {
    @author.add(saved.first.author_id)
    @author.add(saved.second.author_id)
    if saved.is_closed() { return }  // It no longer follows its plans, or stands for the pair.
    @plan.add(saved.first.plan_id)
    @plan.add(saved.second.plan_id)
    @pair.add_unique(pair_key(saved.first.plan_id, saved.second.plan_id))
  }
}

fn pair_key(a: Str, b: Str) -> (Text, Text) {
  if a < b { (a, b) } else { (b, a) }
}

pub const database = saved_state.Database<State>.new()

// Users sign in with an email address that they've shown is theirs. Their session is in a cookie.
pub const store_options: saved_state.Options = saved_state.Options {
  members: members.Options {
    token_transport: :cookie,
    names: :confirmed_emails,
    top_role: Role.lead.rank(),  // This lets one lead remove another who has left.
  },
}

pub State is saved_state.Stored {
  keeps_members = true
  keeps_jobs = true
  staff_role = Role.lead.rank()  // An export that takes `Staff` is only for leads.

  // This runs after every change. If a rule is broken, nothing is saved.
  fn rules(before: State, after: State, edit tx: saved_state.Tx) {
    // A new table won't compile until it's listed here, as a reminder to give it rules.
    State { names: _, terms: _, plans: _, overlaps: _, missed_news: _, data_months: _ } = after
    account_rules(before, after, edit tx)
    list_rules(before, after, edit tx)
    plan_rules(before, after, edit tx)
    overlap_rules(before, after, edit tx)
    meeting_rules(before, after, edit tx)

    // `invariants` checks this as the server runs.
    if not tx.skips_proof {
      proved require if before.is_valid() { after.is_valid() }
    }
  }

  fn invariants(before: State, after: State, edit checks: saved_state.Checks) {
    State { terms, plans, overlaps, .. } = after

    only_regions_nest = terms.all_changes(before.terms, (_, _, now) => {
      holder = now?.inside else return true
      now?.kind == Kind.region and terms.get(holder)?.kind == Kind.region
    })

    checks.guard_rule("only a region lies inside another, or holds one", only_regions_nest)

    has_no_ring = terms.all_changes(before.terms, (id, _, _) => nesting.has_outermost(terms, id))
    checks.guard_rule("no region lies inside itself", has_no_ring)
    if not has_no_ring { return }  // Plans can't be compared on such lists.

    are_current = overlaps.all_changes(before.overlaps, (_, _, now) => {
      saved = now else return true
      saved.is_closed() or saved.shared == after.shared_now(saved)
    })

    // A move can change what any two plans share, so it counts as a change to every plan.
    has_moved = not terms.all_changes(
      before.terms,
      (_, was, now) => was is none or was?.inside == now?.inside,
    )
    unchanged = if has_moved { Plans() } else { before.plans }
    follow_plans = plans.all_changes(unchanged, (id, _, _) => {
      overlaps.all_with_key(it => it.plan, id).values().all(it => it.shared == after.shared_now(it))
    })

    checks.guard_rule("an overlap is just what its plans share", are_current and follow_plans)

    none_missed =
      plans.all_changes(unchanged, (id, _, _) => after.unrecorded_overlaps(id).is_empty())
    none_dropped = overlaps.all_changes(before.overlaps, (_, was, now) => {
      saved = was else return true
      saved.is_closed() or now?.shared is not none or after.shared_now(saved) is none
    })

    checks.guard_rule("no overlap is missed", none_missed and none_dropped)
  }
}
