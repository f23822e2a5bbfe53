import ../share/months { month, years }

const melt = Scope { subject: "ice", regions: ["alaska", "greenland"], months: years(2005, 2015) }

test "two of a subject, a region and a month aren't enough" {
  expect shared_part(Terms(), melt, melt) == melt
  expect shared_part(Terms(), melt, Scope { ..melt, subject: "ocean" }) is none
  expect shared_part(Terms(), melt, Scope { ..melt, regions: ["patagonia"] }) is none
  expect shared_part(Terms(), melt, Scope {
    ..melt,
    months: each(years(2003, 2004), years(2016, 2020)),
  }) is none
}

test "one region and one month are enough" {
  december = month(2015, 12)
  later = Scope {
    ..melt,
    regions: ["greenland", "patagonia"],
    months: Span { first: december, last: month(2020, 6) },
  }

  shared = Scope {
    ..melt,
    regions: ["greenland"],
    months: Span { first: december, last: december },
  }

  expect shared_part(Terms(), melt, later) == shared and shared_part(Terms(), later, melt) == shared
}
