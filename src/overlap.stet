// Two people's plans that overlap, and what those people have done about it. A row names both
// authors, so it's never sent to a page.
import calls
import ./plan { Plan, Scope }

// Whether an author wants to meet. Asking and accepting are both a yes.
pub type Answer = unanswered | yes | no

pub data Side { author_id: Text, plan_id: Text, answer: Answer = :unanswered }

// What an author hands over at an introduction. It's a copy, so their later edits stay private.
pub data Card { name: Text, email: Text, plan: Plan }

pub data Introduction { at: Moment, first: Card, second: Card }

pub type Outcome = join_forces | continue_separately
pub type Note = Text where it.char_count() <= 1_000, "Keep the note to 1,000 characters."

pub data Verdict { outcome: Outcome, note: Note }
pub data Proposal { author_id: Text, verdict: Verdict }
pub data Decision { verdict: Verdict, at: Moment }

// `shared` is none once the record is closed. `shared_earlier` is what had been shared so far when
// that last changed, and is none until it does.
pub data Overlap {
  first: Side,
  second: Side,
  shared: Scope?,
  introduction: Introduction? = none,
  proposal: Proposal? = none,
  decision: Decision? = none,
  shared_earlier: Scope? = none,
}
  where first.author_id != second.author_id
    and (introduction is not none) == (first.answer is :yes and second.answer is :yes)
    and (introduction is not none or (proposal is none and decision is none))

// The plans stopped overlapping after an introduction. If they meet again, that's another row.
pub fn Overlap.is_closed(self) -> Bool { @shared is none }

// All that each author could have seen of the other's plan. It's none only on a record that closed
// before this was kept.
pub fn Overlap.shared_so_far(self) -> Scope? { plan.spanning(@shared_earlier, @shared) }

pub fn Overlap.involves(self, user_id: Str) -> Bool {
  @first.author_id == user_id or @second.author_id == user_id
}

pub fn Overlap.own_side(self, author_id: Str) -> Side {
  if @first.author_id == author_id { @first } else { @second }
}

pub fn Overlap.other_side(self, author_id: Str) -> Side {
  if @first.author_id == author_id { @second } else { @first }
}

pub fn Overlap.card_given_by(self, author_id: Str) -> Card? {
  cards = try @introduction
  if @first.author_id == author_id { cards.first } else { cards.second }
}

pub fn Overlap.card_given_to(self, author_id: Str) -> Card? {
  cards = try @introduction
  if @first.author_id == author_id { cards.second } else { cards.first }
}

// Where things stand, from one author's side.
pub type Stage =
  | open
  | you_asked
  | they_asked
  | you_declined
  | they_declined
  | introduced
  | you_proposed
  | they_proposed
  | joined
  | separate

pub fn Overlap.stage_for(self, author_id: Str) -> Stage {
  if @proposal is some(pending) {
    return if pending.author_id == author_id { :you_proposed } else { :they_proposed }
  }

  match @decision?.verdict.outcome {
    some(:join_forces) => :joined
    some(:continue_separately) => :separate
    none => stage_of(@own_side(author_id).answer, @other_side(author_id).answer)
  }
}

table stage_of(own: Answer, other: Answer) -> Stage {
  :yes        | :yes        => :introduced
  :yes        | :no         => :they_declined
  :yes        | :unanswered => :you_asked
  :no         | _           => :you_declined
  :unanswered | :yes        => :they_asked
  :unanswered | _           => :open
}

pub fn Overlap.check_answer(self, author_id: Str, answer: Answer) {
  // The rules would all hold if everything were refused, so this says what can't be.
  claim if @introduction is none and answer is not :no { succeeds }

  if @introduction is not none {
    fail calls.invalid("You have both agreed to meet, and have already been introduced.")
  }

  if answer is :no and @other_side(author_id).answer is not :yes {
    fail calls.invalid("There's no request to decline. It may have been taken back.")
  }
}
