// Data months, and spans of them.

import json { Json }

pub const first_year = 1970
pub const last_year = 2099

pub type Year = Int where first_year <= it <= last_year

// January is 1.
pub type MonthOfYear = Int where 1 <= it <= 12

// Months are counted from January of year 0, so they compare and subtract as numbers do.
pub type Month = Int
  where first_year * 12 <= it < (last_year + 1) * 12, "Choose a month from 1970 to 2099."

pub fn month(year: Year, of_year: MonthOfYear) -> Month { year * 12 + of_year - 1 }
pub fn year_of(at: Month) -> Year { at / 12 }
pub fn month_of_year(at: Month) -> MonthOfYear { at % 12 + 1 }

pub const names: [Str; 12] = [
  "Jan", "Feb", "Mar", "Apr", "May", "Jun", "Jul", "Aug", "Sep", "Oct", "Nov", "Dec",
]

pub fn label(at: Month) -> Text { "{names[at % 12]} {year_of(at)}" }

// It includes both `first` and `last`.
pub data Span { first: Month, last: Month }
  where first <= last, "The last month can't be before the first."

pub Span is Json

pub const calendar = Span { first: month(first_year, 1), last: month(last_year, 12) }

pub fn Span.count(self) -> Int { @last - @first + 1 }

pub fn Span.has(self, at: Int) -> Bool {
  // The claims about overlaps rest on this, so they wouldn't notice a mistake in it.
  claim result != (at < @first or at > @last)

  @first <= at <= @last
}

// The shortest span that covers both.
pub fn Span.stretched_over(self, other: Span) -> Span {
  Span { first: min(@first, other.first), last: max(@last, other.last) }
}

pub fn Span.label(self) -> Text {
  if @first == @last { label(@first) } else { "{label(@first)} – {label(@last)}" }
}

pub fn Span.length_label(self) -> Text { @count().with_noun("month", "months") }
