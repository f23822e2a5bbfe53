// What it means for one region to lie inside another. Only proofs use this.
import ./state { Terms }

// An Int in here has no limit, so nor has the depth.
spec data Steps { count: Int }

pub spec fn holder(terms: Terms, id: Text) -> Text? { (try terms.row(id)).inside }

// The region that's this many steps outward, or none if that's past the outermost.
spec fn outward(terms: Terms, id: Text, count: Int) -> Text? {
  decreases max(count, 0)

  if count <= 0 { id } else { outward(terms, try holder(terms, id), count - 1) }
}

spec fn is_reached(terms: Terms, regions: [Text], id: Text, steps: Steps) -> Bool {
  outward(terms, id, steps.count) is some(outer) and regions.has(outer)
}

// It's one of the regions, or lies inside one of them.
pub spec fn is_covered(terms: Terms, regions: [Text], id: Text) -> Bool {
  opaque

  claim if regions.has(id) { result } by {
    prove is_reached(terms, regions, id, Steps { count: 0 })
  }

  any steps: Steps { is_reached(terms, regions, id, steps) }
}

spec fn ends_in(terms: Terms, id: Text, steps: Steps) -> Bool {
  outward(terms, id, steps.count) is none
}

spec fn is_rooted(terms: Terms, id: Text) -> Bool {
  opaque

  any steps: Steps { ends_in(terms, id, steps) }
}

// Going outward from any region comes to an end, and never leaves the lists.
pub spec fn is_sound(terms: Terms) -> Bool {
  (every id: Text { is_rooted(terms, id) }) and every id: Text {
    if holder(terms, id) is some(outer) { terms.row(outer) is not none }
  }
}

pub proof fn covered_by_holder(terms: Terms, regions: [Text], id: Text) {
  claim is_covered(terms, regions, id)
    == (regions.has(id) or (holder(terms, id) is some(outer) and is_covered(terms, regions, outer)))

  prove regions.has(id) == is_reached(terms, regions, id, Steps { count: 0 })

  if holder(terms, id) is some(outer) {
    prove every steps: Steps {
      if is_reached(terms, regions, outer, steps) { is_covered(terms, regions, id) }
    } by {
      prove is_reached(terms, regions, id, Steps { count: max(steps.count, 0) + 1 })
    }

    prove every steps: Steps {
      if is_reached(terms, regions, id, steps) and steps.count > 0 {
        is_covered(terms, regions, outer)
      }
    } by {
      prove is_reached(terms, regions, outer, Steps { count: steps.count - 1 })
    }
  }
}

pub proof fn covered_by_holders(terms: Terms, regions: [Text]) {
  claim every id: Text {
    is_covered(terms, regions, id) == (regions.has(id) or lies_inside(terms, id, regions))
  } by {
    covered_by_holder(terms, regions, id)
  }
}

proof fn rooted_by_holder(terms: Terms, id: Text) {
  claim if holder(terms, id) is none
      or (holder(terms, id) is some(outer) and is_rooted(terms, outer)) {
    is_rooted(terms, id)
  }

  if holder(terms, id) is some(outer) {
    prove every steps: Steps {
      if ends_in(terms, outer, steps) { is_rooted(terms, id) }
    } by {
      prove ends_in(terms, id, Steps { count: steps.count + 1 })
    }
  } else {
    prove ends_in(terms, id, Steps { count: 1 })
  }
}

// Whatever is true of a region if it's true of its holder, and of one that has none, is true of
// all.
pub proof fn by_induction(terms: Terms, is_true: fn(Text) -> Bool) {
  require is_sound(terms)
  require every id: Text {
    is_true(id) or (holder(terms, id) is some(outer) and not is_true(outer))
  }

  claim every id: Text { is_true(id) }

  prove every id: Text { is_true(id) } by {
    prove is_rooted(terms, id)
    prove every steps: Steps {
      if ends_in(terms, id, steps) { is_true(id) }
    } by {
      true_within(terms, is_true, id, steps.count)
    }
  }
}

proof fn true_within(terms: Terms, is_true: fn(Text) -> Bool, id: Text, count: Int) {
  decreases max(count, 0)
  require every it: Text {
    is_true(it) or (holder(terms, it) is some(outer) and not is_true(outer))
  }

  claim if outward(terms, id, count) is none { is_true(id) }

  if count > 0 and holder(terms, id) is some(outer) {
    true_within(terms, is_true, outer, count - 1)
  }
}

pub spec fn lies_inside(terms: Terms, id: Text, regions: [Text]) -> Bool {
  holder(terms, id) is some(outer) and is_covered(terms, regions, outer)
}

pub proof fn none_lies_inside_itself(terms: Terms, id: Text) {
  require is_sound(terms)
  claim not lies_inside(terms, id, [id])

  // If it did, each region that it holds would have a holder that it holds too, without end.
  if lies_inside(terms, id, [id]) {
    covered_by_holders(terms, [id])

    by_induction(terms, it => not is_covered(terms, [id], it))
    prove is_covered(terms, [id], id)
  }
}

pub proof fn empty_lists_are_sound(terms: Terms) {
  require every id: Text { terms.row(id) is none }
  claim is_sound(terms)

  prove every id: Text { is_rooted(terms, id) } by { rooted_by_holder(terms, id) }
}

// The holder is listed, and isn't the region itself or anything inside it.
pub spec fn may_hold(terms: Terms, outer: Text?, id: Text) -> Bool {
  chosen = outer else return true
  terms.row(chosen) is not none and (terms.row(id) is none or not is_covered(terms, [id], chosen))
}

// Saving one term keeps the lists sound, if it may lie where it does.
pub proof fn stays_sound(before: Terms, after: Terms, id: Text) {
  require is_sound(before) and after.differs_only_at(before, id) and after.row(id) is not none
  require holder(after, id) == holder(before, id) or may_hold(before, holder(after, id), id)
  claim is_sound(after)

  prove every it: Text {
    is_rooted(after, it) or (holder(after, it) is some(outer) and not is_rooted(after, outer))
  } by {
    rooted_by_holder(after, it)
  }

  // The way outward from its new holder is as it was, since that doesn't pass through the region.
  if holder(after, id) != holder(before, id) {
    covered_by_holders(before, [id])

    if before.row(id) is none {
      by_induction(before, it => it == id or is_rooted(after, it))
    } else {
      by_induction(before, it => is_covered(before, [id], it) or is_rooted(after, it))
    }

    prove is_rooted(after, id)
  }

  by_induction(before, it => is_rooted(after, it))
}

// Each term that was listed lies where it did.
pub spec fn has_no_move(before: Terms, after: Terms) -> Bool {
  every id: Text {
    before.row(id) is none or holder(after, id) == holder(before, id)
  }
}

pub proof fn covers_the_same(before: Terms, after: Terms, regions: [Text]) {
  require is_sound(before) and has_no_move(before, after)
  claim every id: Text {
    before.row(id) is none or is_covered(before, regions, id) == is_covered(after, regions, id)
  }

  covered_by_holders(before, regions)
  covered_by_holders(after, regions)
  by_induction(before, id => {
    before.row(id) is none or is_covered(before, regions, id) == is_covered(after, regions, id)
  })
}
