// Which regions lie inside which. Each names the one that holds it, so a move changes just one row.
import ./nesting_rules { holder, is_covered }
import ./state { Terms }

pub fn holder_of(terms: Terms, id: Str) -> Text? {
  claim result == holder(terms, id)

  (try terms.get(id)).inside
}

// Whether the region is one of `regions`, or lies inside one of them at any depth.
pub fn covers(terms: Terms, regions: [Text], id: Str) -> Bool {
  claim result == is_covered(terms, regions, id)

  var at: Text = id
  for _ in 0..=terms.size() {
    invariant is_covered(terms, regions, at) == is_covered(terms, regions, id)

    proof nesting_rules.covered_by_holder(terms, regions, at)
    if regions.has(at) { return true }
    at = holder_of(terms, at) else return false
  }

  panic("no region lies inside itself")
}

// Whether going outward from the region comes to an end, which it can't if that leads into a ring.
pub fn has_outermost(terms: Terms, id: Str) -> Bool {
  var at: Text = id
  for _ in 0..=terms.size() { at = holder_of(terms, at) else return true }

  false
}
