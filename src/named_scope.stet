// A scope as a page shows it, with names in place of ids.
import ../share/months { Span }
import ./plan { Scope }
import ./state { Terms }
import ./term { Pin, Term }
import ./term_names

pub data Region { key name: Text, pin: Pin? }

// The regions are in the order of their names, whatever order an author chose them in.
pub data NamedScope { subject: Text, regions: List<Region>, months: Span }

pub fn NamedScope.new(terms: Terms, scope: Scope) -> NamedScope {
  regions =
    scope.regions.map(id => listed(terms, id)).sorted_by(region => term_names.sort_key(region))
  NamedScope {
    subject: listed(terms, scope.subject).name,
    regions: regions.map(region => Region { name: region.name, pin: region.pin }),
    months: scope.months,
  }
}

fn listed(terms: Terms, id: Str) -> Term { terms.get(id) else panic("a term stays on its list") }
