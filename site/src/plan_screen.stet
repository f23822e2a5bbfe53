// One of a researcher's own plans.
import calls
import icons { Icon }
import router
import widgets/dialog
import widgets/toasts
import ../../src/plans { OwnPlan }
import ./layout { Shell }
import ./scope_views { ScopeFacts }
import ./world_map { WorldMap }

view PlanScreen(id: Text) at "/plans/{id}" in Shell {
  live own = await Server.plans.one(id)

  <title>{@own.outline.title}</title>
  <header>
    <h1>{@own.outline.title}</h1>
    <a class="button" href="/plans/{id}/edit"><Icon name={icons.pencil}/>"Edit"</a>
    <WithdrawButton own={@own}/>
  </header>
  <div class="card columns">
    <div class="stack">
      <ScopeFacts scope={@own.scope}/>
      if not @own.outline.summary.is_blank() { <p class="prose">{@own.outline.summary}</p> }
    </div>
    <div><WorldMap regions={@own.scope.regions}/></div>
  </div>
}

view WithdrawButton(own: OwnPlan) {
  live decision = calls.deciding_on(own.outline)

  <button
    class="ghost"
    on.click={
      detail = "It will be deleted, along with its overlaps. Anyone you've been introduced to keeps their copy."
      if await dialog.confirm(
        "Withdraw this plan?",
        detail: detail,
        accept: "Withdraw plan",
        is_destructive: true,
      ) {
        await Server.plans.withdraw(own.id, @decision.seen)
        router.replace("/")
        toasts.show("Your plan has been withdrawn.")
      }
    }
  >
    "Withdraw"
  </button>
}
