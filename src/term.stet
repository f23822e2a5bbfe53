// A term is one of the subjects or regions on the team's lists.
import unicode

pub type Kind = subject | region

// A form shows the message that follows each `where`.
pub type TermName = Text
  where not it.is_blank() and it.char_count() <= 60, "Enter a name of up to 60 characters."

pub type Latitude = Int where -90 <= it <= 90, "Enter whole degrees from -90 to 90."
pub type Longitude = Int where -180 <= it <= 180, "Enter whole degrees from -180 to 180."

// Where a region's pin goes on the map. It plays no part in finding overlaps.
pub data Pin { latitude: Latitude, longitude: Longitude }

// `inside` is the id of the region that holds this one.
pub data Term {
  kind: Kind,
  name: TermName,
  pin: Pin? = none,
  is_retired: Bool = false,
  inside: Text? = none,
}

// No two terms have the same key, so it puts them in one order, whatever order they came in.
pub fn Term.name_key(self) -> (Text, Text) { (@kind.name, unicode.name_key(@name)) }

// Two spellings of one region would hide an overlap, so a new name can't have another's loose key.
// Older data can have a pair that share one.
pub fn Term.loose_key(self) -> (Text, Text) {
  var plain = ""
  for c in @name.chars {
    if is_gap(c) { plain.push(' ') } else if not is_invisible(c) { plain.push_char(c) }
  }

  (@kind.name, unicode.name_key(unicode.words(plain).join(" ")))
}

// This has each range's first and last code points. Unlike the category Pd, it has the minus sign.
const dashes: List<Int> = unicode.property_ranges("Dash") else panic("Unicode has that property")

const braille_blank = '\u{2800}'

fn is_gap(c: Char) -> Bool {
  c.is_space() or c == braille_blank or dashes.chunks(2).any(it => it[0] <= Int(c) <= it[1])
}

fn is_invisible(c: Char) -> Bool {
  unicode.is_default_ignorable(c) or unicode.category(c) is :control | :format
}
