// Which regions lie inside which. Each names the one that holds it, so a move changes just one row.
import ./state { Terms }

pub fn holder_of(terms: Terms, id: Str) -> Text? { (try terms.get(id)).inside }

// Whether the region is one of `regions`, or lies inside one of them at any depth.
pub fn covers(terms: Terms, regions: [Text], id: Str) -> Bool {
  var at: Text = id
  for _ in 0..=terms.size() {
    if regions.has(at) { return true }
    at = holder_of(terms, at) else return false
  }

  panic("no region lies inside itself")
}

// Whether going outward from the region comes to an end, which it can't if that leads into a ring.
pub fn has_outermost(terms: Terms, id: Str) -> Bool {
  var at: Text = id
  for _ in 0..=terms.size() { at = holder_of(terms, at) else return true }

  false
}
