// One of a researcher's own plans.
import calls
import icons { Icon }
import router
import widgets/dialog
import widgets/toasts
import ../../src/lists
import ../../src/overlaps
import ../../src/plans { OwnPlan }
import ./layout { Shell }
import ./overlap_views { Coverage, OverlapList }
import ./scope_views { ScopeFacts }

view PlanScreen(id: Text) at "/plans/{id}" in Shell {
  live own = await Server.plans.one(id)
  live all_overlaps = await Server.overlaps.mine()
  live team = await Server.lists.all()
  live rows = @all_overlaps.filter(it => it.plan_id == id)

  <title>{@own.outline.title}</title>
  <header>
    <h1>{@own.outline.title}</h1>
    <a class="button" href="/plans/{id}/edit"><Icon name={icons.pencil}/>"Edit"</a>
    <WithdrawButton own={@own}/>
  </header>
  <ScopeFacts scope={@own.scope}/>
  if not @own.outline.summary.is_blank() { <p class="prose">{@own.outline.summary}</p> }
  <Coverage own={@own.scope} shared={@rows.filter_map(it => it.shared)} listed={@team.regions}/>
  <div class="stack">
    <h2>"Overlaps"</h2>
    if @rows.is_empty() {
      <p class="empty">"No other plan overlaps this one. If one does later, it will show here."</p>
    }
    <OverlapList rows={@rows}/>
  </div>
}

view WithdrawButton(own: OwnPlan) {
  live decision = calls.deciding_on(own.outline)

  <button
    class="ghost"
    on.click={
      detail = "It will be deleted, along with its overlaps. Anyone you've been introduced to keeps their copy."
      if await dialog.confirm(
        "Withdraw this plan?",
        detail: detail,
        accept: "Withdraw plan",
        is_destructive: true,
      ) {
        await Server.plans.withdraw(own.id, @decision.seen)
        router.replace("/")
        toasts.show("Your plan has been withdrawn.")
      }
    }
  >
    "Withdraw"
  </button>
}
