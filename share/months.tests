// From January of one year to December of another.
pub fn years(first: Year, last: Year) -> Span {
  Span { first: month(first, 1), last: month(last, 12) }
}

test "a span counts both of its ends" {
  winter = Span { first: month(2010, 12), last: month(2011, 2) }
  expect winter.label() == "Dec 2010 – Feb 2011" and winter.length_label() == "3 months"

  april = Span { first: month(2002, 4), last: month(2002, 4) }
  expect april.label() == "Apr 2002" and april.length_label() == "1 month"
}

expect calendar.label() == "Jan 1970 – Dec 2099"
