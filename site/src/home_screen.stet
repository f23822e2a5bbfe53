// The first screen, with all of a researcher's plans.
import icons { Icon }
import ../../share/months { Span }
import ../../src/lists
import ../../src/overlaps { ShownOverlap }
import ../../src/plans { OwnPlan }
import ./layout { Shell }
import ./overlap_views { OverlapList }
import ./scope_views { ScopeFacts }
import ./stages
import ./timeline { Axis, Track }

view HomeScreen() at "/" in Shell {
  live own_plans = await Server.plans.mine()
  live all_overlaps = await Server.overlaps.mine()
  live team = await Server.lists.all()
  live waiting = @all_overlaps.filter(it => stages.is_your_turn(it.stage))

  <title>"Your plans"</title>
  <header>
    <hgroup>
      <h1>"Your plans"</h1>
      <p>"Only you can see this list."</p>
    </hgroup>
    <a class="button primary" href="/plans/new"><Icon name={icons.plus}/>"Register a plan"</a>
  </header>
  if not @waiting.is_empty() {
    <div class="stack waiting">
      <h2 class="eyebrow">"Waiting for you"</h2>
      <OverlapList rows={@waiting} names_plans={true}/>
    </div>
  }
  if @own_plans.is_empty() { <HowItWorks/> }
  <div class="cards">
    for own in @own_plans {
      <PlanCard
        own={own}
        rows={@all_overlaps.filter(it => it.plan_id == own.id)}
        data_months={@team.data_months}
      />
    }
  </div>
}

view PlanCard(own: OwnPlan, rows: [ShownOverlap], data_months: Span) {
  live shared = rows.filter_map(it => it.shared?.months)
  live scale = timeline.scale_for(data_months.stretched_over(own.scope.months))

  <article class="card stack plan-card">
    <div class="card-title">
      <h2><a class="covers-card" href="/plans/{own.id}">{own.outline.title}</a></h2>
      if @shared.is_empty() {
        <span class="badge">"No overlaps"</span>
      } else {
        <span class="badge warning">{@shared.size.with_noun("overlap", "overlaps")}</span>
      }
    </div>
    <ScopeFacts scope={own.scope}/>
    <div class="drawing">
      <Track scale={@scale} own={own.scope.months} shared={@shared}/>
      <Axis scale={@scale}/>
    </div>
  </article>
}

view HowItWorks() {
  <p class="empty">"You haven't registered a plan yet."</p>
  <div class="columns how-it-works">
    <div class="card stack">
      <Icon name={icons.notebook_pen}/>
      <h2>"1. Register early"</h2>
      <p>
        "Give a paper's subject, regions and data months while it's still an idea. Not even the team lead can open it."
      </p>
    </div>
    <div class="card stack">
      <Icon name={icons.blend}/>
      <h2>"2. See what overlaps"</h2>
      <p>
        "If another plan shares its subject, a region and a month, you each see that part, with no name or title."
      </p>
    </div>
    <div class="card stack">
      <Icon name={icons.handshake}/>
      <h2>"3. Meet, if you both want to"</h2>
      <p>
        "Either of you can ask. Once you both agree, you're introduced, and decide whether to join forces."
      </p>
    </div>
  </div>
}
