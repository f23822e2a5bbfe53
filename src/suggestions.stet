// Subjects and regions that are common in satellite gravimetry, for a new team to start from.
import ./term { Latitude, Longitude, Pin, Term, TermName }

pub data Suggestion { term: Term, holder: Term? = none }

const global = Term { kind: :region, name: "Global" }

const antarctica = Term {
  kind: :region,
  name: "Antarctica",
  pin: Pin { latitude: -84, longitude: 0 },
}

// A region comes after the one that holds it.
pub const all: List<Suggestion> = [
  subject("Droughts and floods"),
  subject("Earthquake deformation"),
  subject("Glacial isostatic adjustment"),
  subject("Glacier mass loss"),
  subject("Groundwater depletion"),
  subject("Ice sheet mass balance"),
  subject("Ocean bottom pressure"),
  subject("Ocean mass and sea level"),
  subject("Terrestrial water storage"),
  Suggestion { term: global },
  Suggestion { term: antarctica, holder: global },
  region("Alaska", 62, -148),
  region("Amazon Basin", -5, -62),
  region("Antarctic Peninsula", -69, -65, holder: antarctica),
  region("Arctic Ocean", 83, 60),
  region("California Central Valley", 37, -120),
  region("Congo Basin", -2, 22),
  region("East Antarctica", -76, 80, holder: antarctica),
  region("Greenland", 72, -41),
  region("High Mountain Asia", 35, 88),
  region("Murray–Darling Basin", -32, 145),
  region("North Atlantic", 42, -38),
  region("North China Plain", 36, 116),
  region("Northwest India", 28, 75),
  region("Patagonia", -48, -72),
  region("Southern Ocean", -57, 25),
  region("Tigris–Euphrates Basin", 34, 43),
  region("West Antarctica", -79, -110, holder: antarctica),
]

fn subject(name: TermName) -> Suggestion { Suggestion { term: Term { kind: :subject, name } } }

fn region(
  name: TermName,
  latitude: Latitude,
  longitude: Longitude,
  holder: Term = global,
) -> Suggestion {
  Suggestion { term: Term { kind: :region, name, pin: Pin { latitude, longitude } }, holder }
}
