// A planned paper.
import ../share/months { Span }

pub type Title = Text
  where not it.is_blank() and it.char_count() <= 200, "Enter a title of up to 200 characters."

pub type Summary = Text where it.char_count() <= 2_000, "Keep the summary to 2,000 characters."

// The subject and the regions are ids from the team's lists.
pub data Scope { subject: Text, regions: List<Text>, months: Span } where not regions.is_empty()

pub data Plan { title: Title, summary: Summary, scope: Scope }

// Returns what two scopes have in common, or none if they don't overlap.
pub fn shared_part(a: Scope, b: Scope) -> Scope? {
  // They overlap exactly when they share a subject, a region and at least one month.
  claim (result is not none)
    == (a.subject == b.subject
      and any region in a.regions { b.regions.has(region) }
      and any at in a.months.first..=a.months.last { b.months.first <= at <= b.months.last })

  // The result has all that's in both, and so nothing of the rest of either.
  claim if result is some(shared) {
    shared.subject == a.subject and every region: Text {
      shared.regions.has(region) == (a.regions.has(region) and b.regions.has(region))
    }
  }

  claim if result is some(shared) {
    every at: Int {
      shared.months.has(at) == (a.months.has(at) and b.months.has(at))
    }
  }

  (first, last) = (max(a.months.first, b.months.first), min(a.months.last, b.months.last))
  if a.subject != b.subject or first > last { return none }

  regions = a.regions.filter(region => b.regions.has(region))
  if regions.is_empty() { return none }

  Scope { subject: a.subject, regions, months: Span { first, last } }
}
