// A planned paper.
import ../share/months { Span }
import ./nesting
import ./nesting_rules { is_covered, lies_inside }
import ./sharing_rules { is_shared }
import ./state { Terms }

pub type Title = Text
  where not it.is_blank() and it.char_count() <= 200, "Enter a title of up to 200 characters."

pub type Summary = Text where it.char_count() <= 2_000, "Keep the summary to 2,000 characters."

// The subject and the regions are ids from the team's lists.
pub data Scope { subject: Text, regions: List<Text>, months: Span } where not regions.is_empty()

pub data Plan { title: Title, summary: Summary, scope: Scope }

// Returns what two scopes have in common, or none if they don't overlap.
pub fn shared_part(terms: Terms, a: Scope, b: Scope) -> Scope? {
  // They overlap exactly when they share a subject, at least one month and a region that both
  // cover.
  claim if nesting_rules.is_sound(terms) {
    (result is not none)
      == (a.subject == b.subject
        and any region: Text { is_shared(terms, a, b, region) }
        and any at in a.months.first..=a.months.last { b.months.first <= at <= b.months.last })
  }

  // The result has the outermost regions that both cover, and so nothing of the rest of either.
  claim match result {
    some(shared) => sharing_rules.is_shared_part(terms, a, b, shared)
    none => not sharing_rules.do_overlap(terms, a, b)
  }

  claim if result is some(shared) {
    every at: Int {
      shared.months.has(at) == (a.months.has(at) and b.months.has(at))
    }
  }

  proof sharing_rules.outermost_are_chosen(terms, a, b)
  proof sharing_rules.some_are_outermost(terms, a, b)
  (first, last) = (max(a.months.first, b.months.first), min(a.months.last, b.months.last))
  if a.subject != b.subject or first > last { return none }

  chosen = a.regions + b.regions.filter(region => not a.regions.has(region))
  regions = chosen.filter(region => is_outermost_in_both(terms, a, b, region))
  if regions.is_empty() { return none }

  Scope { subject: a.subject, regions, months: Span { first, last } }
}

fn both_cover(terms: Terms, a: Scope, b: Scope, region: Str) -> Bool {
  nesting.covers(terms, a.regions, region) and nesting.covers(terms, b.regions, region)
}

fn is_outermost_in_both(terms: Terms, a: Scope, b: Scope, region: Str) -> Bool {
  claim result == sharing_rules.is_outermost_shared(terms, a, b, region)

  both_cover(terms, a, b, region)
    and not (nesting.holder_of(terms, region) is some(holder) and both_cover(terms, a, b, holder))
}

// Whether `whole` has every month of `part`, and each of its regions itself. So West Antarctica
// isn't within Antarctica. A move is mailed as growth unless this holds.
pub fn is_within_ignoring_nesting(part: Scope?, whole: Scope?) -> Bool {
  claim result
    == ((every region: Text { not has_region(part, region) or has_region(whole, region) })
      and every at: Int { not has_month(part, at) or has_month(whole, at) })

  inner = part else return true
  outer = whole else return false
  inner.regions.all(region => outer.regions.has(region))
    and outer.months.has(inner.months.first)
    and outer.months.has(inner.months.last)
}

// The same, but a region of `part` may also lie inside one of `whole`. So West Antarctica is within
// Antarctica. An edit is mailed as growth unless this holds.
pub fn is_within_counting_nesting(terms: Terms, part: Scope?, whole: Scope?) -> Bool {
  claim result == adds_nothing(terms, part, whole)

  inner = part else return true
  outer = whole else return false
  inner.regions.all(region => nesting.covers(terms, outer.regions, region))
    and outer.months.has(inner.months.first)
    and outer.months.has(inner.months.last)
}

// Leaves out each region that lies inside another of them.
pub fn shortened(terms: Terms, scope: Scope) -> Scope {
  claim is_shortened(terms, result, scope)

  proof nesting_rules.covered_by_holders(terms, scope.regions)
  shared_part(terms, scope, scope) else panic("no region lies inside itself")
}

// The regions of both, from the earliest of their months to the latest.
pub fn spanning(a: Scope?, b: Scope?) -> Scope? {
  claim is_within_ignoring_nesting(a, result) and is_within_ignoring_nesting(b, result)

  // It has no other region, and begins and ends on a month that one of them has.
  claim if result is some(both) {
    both.regions.all(region => has_region(a, region) or has_region(b, region))
      and (has_month(a, both.months.first) or has_month(b, both.months.first))
      and (has_month(a, both.months.last) or has_month(b, both.months.last))
  }

  one = a else return b
  other = b else return a
  regions = one.regions + other.regions.filter(region => not one.regions.has(region))
  Scope { subject: one.subject, regions, months: one.months.stretched_over(other.months) }
}

// `whole` covers every region of `part`, and has every month.
pub spec fn adds_nothing(terms: Terms, part: Scope?, whole: Scope?) -> Bool {
  (every region: Text {
    not has_region(part, region) or (whole is some(all) and is_covered(terms, all.regions, region))
  }) and every at: Int { not has_month(part, at) or has_month(whole, at) }
}

pub spec fn is_shortened(terms: Terms, short: Scope, full: Scope) -> Bool {
  short.subject == full.subject and short.months == full.months and every region: Text {
    short.regions.has(region)
      == (full.regions.has(region) and not lies_inside(terms, region, full.regions))
  }
}

spec fn has_region(scope: Scope?, region: Str) -> Bool { scope?.regions.has(region) == true }
spec fn has_month(scope: Scope?, at: Int) -> Bool { scope?.months.has(at) == true }
