// What two plans share, when regions lie inside one another. Only proofs use this.
import ./nesting_rules {
  by_induction, covered_by_holder, holder, is_covered, is_sound, lies_inside,
}
import ./plan { Scope }
import ./state { Terms }

pub spec fn is_shared(terms: Terms, a: Scope, b: Scope, region: Text) -> Bool {
  is_covered(terms, a.regions, region) and is_covered(terms, b.regions, region)
}

// The shared part has just these regions. `covers_just_the_shared` says so in the owner's words.
pub spec fn is_outermost_shared(terms: Terms, a: Scope, b: Scope, region: Text) -> Bool {
  is_shared(terms, a, b, region)
    and not (holder(terms, region) is some(outer) and is_shared(terms, a, b, outer))
}

pub spec fn do_overlap(terms: Terms, a: Scope, b: Scope) -> Bool {
  a.subject == b.subject
    and max(a.months.first, b.months.first) <= min(a.months.last, b.months.last)
    and any region: Text { is_outermost_shared(terms, a, b, region) }
}

pub spec fn is_shared_part(terms: Terms, a: Scope, b: Scope, part: Scope) -> Bool {
  do_overlap(terms, a, b)
    and part.subject == a.subject
    and part.months.first == max(a.months.first, b.months.first)
    and part.months.last == min(a.months.last, b.months.last)
    and every region: Text {
      part.regions.has(region) == is_outermost_shared(terms, a, b, region)
    }
}

pub proof fn outermost_are_chosen(terms: Terms, a: Scope, b: Scope) {
  claim every region: Text {
    if is_outermost_shared(terms, a, b, region) { a.regions.has(region) or b.regions.has(region) }
  } by {
    covered_by_holder(terms, a.regions, region)
    covered_by_holder(terms, b.regions, region)
  }
}

// All that's inside a shared region is shared too.
proof fn shares_inward(terms: Terms, a: Scope, b: Scope) {
  claim every region: Text {
    if holder(terms, region) is some(outer) and is_shared(terms, a, b, outer) {
      is_shared(terms, a, b, region)
    }
  } by {
    covered_by_holder(terms, a.regions, region)
    covered_by_holder(terms, b.regions, region)
  }
}

// If any region is shared, then one of them is outermost.
pub proof fn some_are_outermost(terms: Terms, a: Scope, b: Scope) {
  claim if is_sound(terms) and every region: Text { not is_outermost_shared(terms, a, b, region) } {
    every region: Text { not is_shared(terms, a, b, region) }
  }

  if is_sound(terms) and every region: Text { not is_outermost_shared(terms, a, b, region) } {
    by_induction(terms, region => not is_shared(terms, a, b, region))
  }
}

// The shared part covers just what both plans do, and none of its regions lies inside another.
pub proof fn covers_just_the_shared(terms: Terms, a: Scope, b: Scope, part: Scope) {
  require is_sound(terms) and is_shared_part(terms, a, b, part)
  claim every region: Text {
    is_covered(terms, part.regions, region) == is_shared(terms, a, b, region)
  }

  claim every region in part.regions { not lies_inside(terms, region, part.regions) }

  shares_inward(terms, a, b)
  nesting_rules.covered_by_holders(terms, part.regions)
  by_induction(
    terms,
    region => is_covered(terms, part.regions, region) == is_shared(terms, a, b, region),
  )
}

// Had the other author chosen just the shared regions, the shared part would be the same.
pub proof fn hides_larger_regions(
  terms: Terms,
  own: Scope,
  other: Scope,
  part: Scope,
  just: Scope,
) {
  require is_sound(terms) and is_shared_part(terms, own, other, part)
  require just.subject == other.subject and just.months == other.months
  require every region: Text { just.regions.has(region) == part.regions.has(region) }
  claim is_shared_part(terms, own, just, part) and is_shared_part(terms, just, own, part)

  prove is_shared_part(terms, own, other, Scope { ..part, regions: just.regions })

  covers_just_the_shared(terms, own, other, Scope { ..part, regions: just.regions })
  prove every region: Text {
    is_outermost_shared(terms, own, just, region) == is_outermost_shared(terms, own, other, region)
  }

  prove every region: Text {
    is_outermost_shared(terms, just, own, region) == is_outermost_shared(terms, own, other, region)
  }
}

// An edited plan that still has some of the shared part still overlaps the other, and what they
// share then has some of the old part. If the plan has none of it, nor has anything that they
// share.
pub proof fn goes_on(terms: Terms, own: Scope, other: Scope, part: Scope, edited: Scope) {
  require is_sound(terms) and is_shared_part(terms, own, other, part)
  claim if do_overlap(terms, edited, part) { do_overlap(terms, edited, other) }
  claim every now: Scope {
    if is_shared_part(terms, edited, other, now) {
      do_overlap(terms, now, part) == do_overlap(terms, edited, part)
    }
  } by {
    if is_shared_part(terms, edited, other, now) {
      covers_just_the_shared(terms, own, other, part)
      covers_just_the_shared(terms, edited, other, now)
      prove every region: Text {
        is_outermost_shared(terms, now, part, region)
          == is_outermost_shared(terms, edited, part, region)
      }
    }
  }

  covers_just_the_shared(terms, own, other, part)
  some_are_outermost(terms, edited, other)
}

pub spec fn has_some(terms: Terms, now: Scope?, part: Scope) -> Bool {
  now is some(still) and do_overlap(terms, still, part)
}

// Adding, renaming or retiring a region changes nothing that two plans share.
pub proof fn shares_the_same(before: Terms, after: Terms, a: Scope, b: Scope) {
  require is_sound(before) and nesting_rules.has_no_move(before, after)
  require is_on_lists(before, a) and is_on_lists(before, b)
  claim every region: Text {
    is_outermost_shared(before, a, b, region) == is_outermost_shared(after, a, b, region)
  }

  outermost_are_chosen(before, a, b)
  outermost_are_chosen(after, a, b)
  nesting_rules.covers_the_same(before, after, a.regions)
  nesting_rules.covers_the_same(before, after, b.regions)
}

pub spec fn is_on_lists(terms: Terms, scope: Scope) -> Bool {
  every region in scope.regions { terms.row(region) is not none }
}
