// Two people's plans that overlap. A row names both authors, so it's never sent to a page.
import ./plan { Scope }

pub data Side { author_id: Text, plan_id: Text }

pub data Overlap { first: Side, second: Side, shared: Scope? }
  where first.author_id != second.author_id

pub fn Overlap.involves(self, user_id: Str) -> Bool {
  @first.author_id == user_id or @second.author_id == user_id
}

pub fn Overlap.own_side(self, author_id: Str) -> Side {
  if @first.author_id == author_id { @first } else { @second }
}
