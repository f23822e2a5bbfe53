// Deciding together, once two authors have been introduced.
import calls
import locale
import ../../src/decisions { ShownDecision }
import ../../src/overlap { Outcome }
import ../../src/overlaps { ShownOverlap }
import ./meeting_panel { Prompt }

pub view DecisionPanel(shown: ShownOverlap, other_name: Str) {
  live deciding = calls.deciding_on(shown.proposal)
  var is_proposing = false

  if shown.decision is some(decision) {
    <Decided decision={decision} other_name={other_name}>
      if shown.proposal is none and not @is_proposing {
        <button on.click={@is_proposing = true}>"Propose a change"</button>
      }
    </Decided>
  }
  if shown.proposal is some(proposal) {
    <section class="card next-step proposal" class.your-turn={not proposal.is_own}>
      if proposal.is_own {
        <Prompt title="You proposed to {phrase(proposal.outcome)}">
          "It's recorded once {other_name} confirms it."
        </Prompt>
        <button on.click={await Server.decisions.take_back(shown.id, @deciding.seen)}>
          "Take back proposal"
        </button>
      } else {
        <Prompt title="{other_name} proposes to {phrase(proposal.outcome)}">
          "It's recorded once you confirm it."
        </Prompt>
        <button on.click={@is_proposing = true}>"Propose something else"</button>
        <button
          class="primary"
          on.click={
            await Server.decisions.confirm(shown.id, @deciding.seen)
            @is_proposing = false
          }
        >
          "Confirm"
        </button>
      }
      <QuotedNote note={proposal.note}/>
    </section>
  }

  // Once they've begun to fill it in, the form stays, even if the other's proposal arrives.
  if @is_proposing or shown.stage is :introduced {
    <form
      class="card"
      on.input={@is_proposing = true}
      on.submit={
        // allow(unchecked-edit): A proposal binds nobody, and the other's is shown just above.
        await Server.decisions.propose(shown.id, calls.Seen.of(shown.proposal), form)
        @is_proposing = false
      }
    >
      <Prompt title="Decide with {other_name}">
        "Talk it over. Then one of you proposes what to record, and the other confirms it."
      </Prompt>
      <ProposalFields/>
      <footer>
        if shown.stage is not :introduced {
          <button type="button" on.click={@is_proposing = false}>"Cancel"</button>
        }
        <button class="primary">"Propose"</button>
      </footer>
    </form>
  }
}

view Decided(decision: ShownDecision, other_name: Str, children: view()) {
  <section class="card next-step decided">
    <Prompt title="You and {other_name} decided to {phrase(decision.outcome)}">
      "Recorded {locale.date_time(decision.at)}."
    </Prompt>
    children()
    <QuotedNote note={decision.note}/>
  </section>
}

view ProposalFields() {
  <fieldset name="outcome" class="fields choices" aria-label="Outcome">
    <label><input type="radio" name="outcome" value="join_forces" required/>"Join forces"</label>
    <label>
      <input type="radio" name="outcome" value="continue_separately" required/>"Continue separately"
    </label>
  </fieldset>
  <label>
    "What you agreed (optional)"
    <textarea name="note" placeholder="Who leads, or how the two papers will differ"></textarea>
  </label>
}

view QuotedNote(note: Str) {
  if not note.is_blank() { <blockquote class="prose">{note}</blockquote> }
}

table phrase(outcome: Outcome) -> Str {
  :join_forces         => "join forces"
  :continue_separately => "continue separately"
}
