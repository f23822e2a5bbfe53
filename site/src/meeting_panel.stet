// Asking to meet and answering, while the other author is still unnamed.
import calls
import widgets/dialog
import ../../src/meetings { Question }
import ../../src/overlap { Answer }
import ../../src/overlaps { ShownOverlap }

pub view MeetingPanel(shown: ShownOverlap) {
  live decision = calls.deciding_on(Question { shared: shown.shared, own_answer: shown.own_answer })

  fn send(choice: Answer) {
    await Server.meetings.answer(shown.id, @decision.seen, choice)
  }

  fn say_yes(question: Str, accept: Str) {
    detail = "Once you both agree, each of you gets the other's name, email address and whole plan. That can't be undone. Each plan is handed over as it stands when the second author agrees."
    if await dialog.confirm(question, detail: detail, accept: accept) { await send(:yes) }
  }

  <section class="card next-step" class.your-turn={shown.stage is :they_asked}>
    match shown.stage {
      :they_asked => {
        <Prompt title="The other author would like to meet">
          "If you agree, you'll be introduced at once. If not, you both stay anonymous."
        </Prompt>
        <button on.click={await send(:no)}>"Decline"</button>
        <button class="primary" on.click={await say_yes("Agree to meet?", "Introduce us")}>
          "Agree to meet"
        </button>
      }
      :you_asked => {
        <Prompt title="You've asked to meet">
          "They don't know who is asking, and won't unless they agree."
        </Prompt>
        <button on.click={await send(:unanswered)}>"Take back request"</button>
      }
      :they_declined => {
        <Prompt title="They'd rather not meet for now">
          "You both stay anonymous. Your request stands, in case they change their mind."
        </Prompt>
        <button on.click={await send(:unanswered)}>"Take back request"</button>
      }
      :you_declined => {
        <Prompt title="You declined to meet">
          "You both stay anonymous, and you won't be asked again while this overlap lasts."
        </Prompt>
        <button on.click={await say_yes("Meet after all?", "Yes, meet")}>"Meet after all"</button>
      }
      else => {
        <Prompt title="Someone on the team is planning this too">
          "They see the same overlap, and not who you are. Either of you can ask to meet."
        </Prompt>
        <button class="primary" on.click={await say_yes("Ask to meet?", "Send request")}>
          "Ask to meet"
        </button>
      }
    }
  </section>
}

pub view Prompt(title: Str, children: view()) {
  <hgroup aria-live="polite">
    <h2>{title}</h2>
    <p>children()</p>
  </hgroup>
}
