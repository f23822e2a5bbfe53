// A planned paper.
import ../share/months { Span }

pub type Title = Text
  where not it.is_blank() and it.char_count() <= 200, "Enter a title of up to 200 characters."

pub type Summary = Text where it.char_count() <= 2_000, "Keep the summary to 2,000 characters."

// The subject and the regions are ids from the team's lists.
pub data Scope { subject: Text, regions: List<Text>, months: Span } where not regions.is_empty()

pub data Plan { title: Title, summary: Summary, scope: Scope }
