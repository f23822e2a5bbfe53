// The screen that registers a plan.
import drafts
import editing { Draft }
import router
import ../../src/lists
import ../../src/plans { Outline }
import ./layout { Shell }
import ./plan_form { PlanButtons, PlanFields, form_lock }

view NewPlanScreen() at "/plans/new" in Shell {
  live team = await Server.lists.all()
  var draft = Draft<Outline>.blank().preset((edit new) => new.months.set(@team.data_months))
  live lock = form_lock()

  <title>"Register a plan"</title>
  <hgroup>
    <h1>"Register a plan"</h1>
    <p>"Say what you mean to write, and you'll hear if anyone has the same idea."</p>
  </hgroup>
  if @team.subjects.is_empty() or @team.regions.is_empty() {
    <p class="empty">
      "The team lead hasn't listed the subjects and regions yet."
      <a href="/lists">"See the team lists"</a>
    </p>
    return
  }
  <form
    edits={edit @draft}
    key={1}
    on.submit={
      _held = @lock.hold()
      id = await Server.plans.register(form)
      router.push("/plans/{id}")
    }
  >
    <fieldset class="lockable" disabled={@lock.is_held}>
      <PlanFields outline={edit @draft} team={@team} saved={none} lock={@lock}/>
      <drafts.Autosave name="plan"/>
    </fieldset>
    <PlanButtons label="Register plan" on.cancel={router.push("/")}/>
  </form>
}
