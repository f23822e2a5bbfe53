// Subjects and regions that are common in satellite gravimetry, for a new team to start from.
import ./term { Latitude, Longitude, Pin, Term, TermName }

pub const terms: List<Term> = [
  subject("Droughts and floods"),
  subject("Earthquake deformation"),
  subject("Glacial isostatic adjustment"),
  subject("Glacier mass loss"),
  subject("Groundwater depletion"),
  subject("Ice sheet mass balance"),
  subject("Ocean bottom pressure"),
  subject("Ocean mass and sea level"),
  subject("Terrestrial water storage"),
  region("Alaska", 62, -148),
  region("Amazon Basin", -5, -62),
  region("Antarctic Peninsula", -69, -65),
  region("Arctic Ocean", 83, 60),
  region("California Central Valley", 37, -120),
  region("Congo Basin", -2, 22),
  region("East Antarctica", -76, 80),
  region("Greenland", 72, -41),
  region("High Mountain Asia", 35, 88),
  region("Murray–Darling Basin", -32, 145),
  region("North Atlantic", 42, -38),
  region("North China Plain", 36, 116),
  region("Northwest India", 28, 75),
  region("Patagonia", -48, -72),
  region("Southern Ocean", -57, 25),
  region("Tigris–Euphrates Basin", 34, 43),
  region("West Antarctica", -79, -110),
]

fn subject(name: TermName) -> Term { Term { kind: :subject, name } }

fn region(name: TermName, latitude: Latitude, longitude: Longitude) -> Term {
  Term { kind: :region, name, pin: Pin { latitude, longitude } }
}
