// One overlap, as one of its authors sees it.
import avatar { Avatar }
import icons { Icon }
import locale
import ../../src/lists
import ../../src/named_scope { NamedScope }
import ../../src/overlaps { Colleague, Paper, ShownOverlap }
import ./decision_panel { DecisionPanel }
import ./layout { Shell }
import ./meeting_panel { MeetingPanel }
import ./overlap_views { Coverage, place_of }
import ./scope_views { ScopeFacts }

view OverlapScreen(id: Text) at "/overlaps/{id}" in Shell {
  live shown = await Server.overlaps.one(id)
  live team = await Server.lists.all()

  <title>"Overlap: {place_of(@shown)}"</title>
  <hgroup class="shared-part">
    if @shown.shared is some(shared) {
      <h1>"An overlap in {place_of(@shown)}"</h1>
      <p>"{shared.subject} · {shared.months.label()} · {shared.months.length_label()}"</p>
    } else {
      <h1>"This record is closed"</h1>
      <p>
        "Its overlap ended when a plan was changed or withdrawn, or a region was moved on the team's lists. A record stays closed for good, and any later overlap is a new one."
      </p>
    }
  </hgroup>
  if @shown.shared_so_far is some(so_far) { <SharedSoFar scope={so_far}/> }
  if @shown.other is some(other) {
    <DecisionPanel shown={@shown} other_name={other.name}/>
  } else {
    <MeetingPanel shown={@shown}/>
  }
  if @shown.shared is some(shared) {
    <Coverage own={@shown.own.scope} shared={[shared]} listed={@team.regions}/>
  }
  <div class="cards pair">
    <OwnSide shown={@shown}/>
    if @shown.other is some(other) and @shown.introduced_at is some(at) {
      <TheirSide other={other} introduced_at={at}/>
    } else {
      <SealedSide/>
    }
  </div>
}

view SharedSoFar(scope: NamedScope) {
  <section class="card stack so-far">
    <hgroup>
      <h2>"Shared so far"</h2>
      <p>
        "The other author could see this much of your plan, and you of theirs. It's every region that has been in the overlap, from its earliest month to its latest. One that lies inside another of them isn't listed."
      </p>
    </hgroup>
    <ScopeFacts scope={scope}/>
  </section>
}

view OwnSide(shown: ShownOverlap) {
  <section class="card stack own-side">
    <h2 class="eyebrow">"Your plan"</h2>
    if shown.is_withdrawn {
      <h3>{shown.own.title}</h3>
    } else {
      <h3><a href="/plans/{shown.plan_id}">{shown.own.title}</a></h3>
    }
    <PaperFacts paper={shown.own}/>
    if shown.is_withdrawn { <p class="muted">"You've withdrawn this plan."</p> }
    if shown.shared is none {
      <small class="muted">"As it was when you were introduced."</small>
    }
  </section>
}

view TheirSide(other: Colleague, introduced_at: Moment) {
  <section class="card stack their-side">
    <h2 class="eyebrow">"Their plan"</h2>
    <h3>{other.paper.title}</h3>
    <PaperFacts paper={other.paper}/>
    <div class="row">
      <Avatar name={other.name}/>
      <strong>{other.name}</strong>
      <a href="mailto:{other.email}">{other.email}</a>
    </div>
    <small class="muted">
      "As it was when you were introduced, {locale.date_time(introduced_at)}."
    </small>
  </section>
}

view SealedSide() {
  <section class="card stack their-side sealed">
    <h2 class="eyebrow">"Their plan"</h2>
    <h3><Icon name={icons.lock}/>" Sealed until you both agree to meet"</h3>
    <p class="muted">
      "Their name, their title and the rest of their plan are hidden from you, just as yours are from them."
    </p>
  </section>
}

view PaperFacts(paper: Paper) {
  <ScopeFacts scope={paper.scope}/>
  if not paper.summary.is_blank() { <p class="prose">{paper.summary}</p> }
}
