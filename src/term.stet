// A term is one of the subjects or regions on the team's lists.

pub type Kind = subject | region

// A form shows the message that follows each `where`.
pub type TermName = Text
  where not it.is_blank() and it.char_count() <= 60, "Enter a name of up to 60 characters."

pub type Latitude = Int where -90 <= it <= 90, "Enter whole degrees from -90 to 90."
pub type Longitude = Int where -180 <= it <= 180, "Enter whole degrees from -180 to 180."

// Where a region's pin goes on the map. It plays no part in finding overlaps.
pub data Pin { latitude: Latitude, longitude: Longitude }

// `inside` is the id of the region that holds this one.
pub data Term {
  kind: Kind,
  name: TermName,
  pin: Pin? = none,
  is_retired: Bool = false,
  inside: Text? = none,
}
