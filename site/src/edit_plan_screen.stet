// The screen that edits a plan, and the steps of saving an edit.
import calls { Edit }
import drafts
import editing { Draft }
import router
import ../../src/lists
import ../../src/plans { AtRisk, Outline }
import ./layout { Shell }
import ./plan_form { PlanButtons, PlanFields, form_lock }
import ./save_question { SaveQuestion }

view EditPlanScreen(id: Text) at "/plans/{id}/edit" in Shell {
  live team = await Server.lists.all()
  live own = await Server.plans.one(id)
  var draft = Draft.of(@own.outline)
  var at_risk = List<AtRisk>()  // The question is open while this has any.
  live lock = form_lock()

  <title>"Edit your plan"</title>
  <hgroup>
    <h1>"Edit your plan"</h1>
    <p>"If a change ends an overlap, any request or refusal to meet about it ends too."</p>
  </hgroup>
  <form
    edits={edit @draft}
    key={id}
    on.submit={
      _held = @lock.hold()
      match save_question.pressed_button(event) {
        :save_plan => @at_risk = await save_unless_at_risk(id, form)

        // The form is locked until the question opens, and that's modal. So this is the same edit
        // that was asked about.
        :save_anyway => {
          @at_risk.clear()
          await Server.plans.revise(id, form)
        }
      }

      if @at_risk.is_empty() { router.push("/plans/{id}") }
    }
  >
    <fieldset class="lockable" disabled={@lock.is_held}>
      <PlanFields outline={edit @draft} team={@team} saved={@own.outline} lock={@lock}/>
      <drafts.Autosave name="plan"/>
    </fieldset>
    <PlanButtons label="Save plan" on.cancel={router.push("/plans/{id}")}/>
    if not @at_risk.is_empty() {
      <SaveQuestion at_risk={@at_risk} on.close={@at_risk.clear()}/>
    }
  </form>
}

// Returns the overlaps that the edit can end. It has been saved only if there are none.
fn save_unless_at_risk(id: Text, change: Edit<Outline>) -> List<AtRisk> {
  loop {
    await Server.plans.revise_if_safe(id, change) catch refusal {
      if refusal.code != "at_risk" { fail refusal }
      at_risk = await Server.plans.at_risk(id, change)
      if at_risk.is_empty() { continue }  // They've gone since the refusal.
      return at_risk
    }

    return []
  }
}
