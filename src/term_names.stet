// How the names of subjects and regions are compared. Each term has two keys, and an index of each.
// `sort_key` puts the lists in order, and `namesake_key` refuses a second spelling of a name.
import calls
import unicode
import server/store
import ./state { Terms }
import ./term { Term }

pub data TermIndexes { sorted: store.Index<(Text, Text)>, namesakes: store.Index<(Text, Text)> }

pub TermIndexes is store.Indexes<Text, Term> {
  fn add_keys(edit self, _id: Text, term: Term) {
    @sorted.add_unique(sort_key(term))
    @namesakes.add(namesake_key(term))  // This isn't unique, since older data can have a pair.
  }
}

// ## The order

// No two terms have the same key, so it puts them in one order, whatever order they came in.
pub fn sort_key(term: Term) -> (Text, Text) { (term.kind.name, unicode.name_key(term.name)) }

// ## No second spelling
// Two spellings of one region would hide an overlap.

// Refuses to save `wanted` under this id if that would give it another term's name.
pub fn check_is_free(terms: Terms, id: Str, wanted: Term) {
  if not is_new_name(terms.get(id), wanted) { return }

  others = namesakes(terms, wanted).filter(it => it != id)
  other = terms.get(others.first() else return) else panic("an index has only listed terms")
  fail calls.invalid("“{other.name}” is already on the list.", field: "name")
}

// The same as a rule of every change, for a term that's now among `terms`.
pub fn is_free(terms: Terms, was: Term?, now: Term) -> Bool {
  not is_new_name(was, now) or terms.count_by(it => it.namesakes, namesake_key(now)) == 1
}

// Only a new name is checked, so that both of an older pair can still be moved or retired.
fn is_new_name(was: Term?, now: Term) -> Bool { was?.name != now.name }

// The ids of the terms whose names count as the same as this one's.
pub fn namesakes(terms: Terms, wanted: Term) -> List<Text> {
  terms.all_with_key(it => it.namesakes, namesake_key(wanted)).keys()
}

// This ignores capitals and invisible characters, and takes a run of spaces and dashes as one
// space, or as nothing at either end.
fn namesake_key(term: Term) -> (Text, Text) {
  var plain = ""
  for c in term.name.chars {
    if is_gap(c) { plain.push(' ') } else if not is_invisible(c) { plain.push_char(c) }
  }

  (term.kind.name, unicode.name_key(unicode.words(plain).join(" ")))
}

// This has each range's first and last code points. Unlike the category Pd, it has the minus sign.
const dashes: List<Int> = unicode.property_ranges("Dash") else panic("Unicode has that property")

const braille_blank = '\u{2800}'

fn is_gap(c: Char) -> Bool {
  c.is_space() or c == braille_blank or dashes.chunks(2).any(it => it[0] <= Int(c) <= it[1])
}

fn is_invisible(c: Char) -> Bool {
  unicode.is_default_ignorable(c) or unicode.category(c) is :control | :format
}
