// One overlap, as one of its authors sees it.
import icons { Icon }
import ../../src/overlaps { Paper, ShownOverlap }
import ./layout { Shell }
import ./overlap_views { Coverage, place_of }
import ./scope_views { ScopeFacts }

view OverlapScreen(id: Text) at "/overlaps/{id}" in Shell {
  live overlap = await Server.overlaps.one(id)

  <title>"Overlap: {place_of(@overlap)}"</title>
  <hgroup class="shared-part">
    if @overlap.shared is some(shared) {
      <h1>"An overlap in {place_of(@overlap)}"</h1>
      <p>"{shared.subject} · {shared.months.label()} · {shared.months.length_label()}"</p>
    } else {
      <h1>"These plans no longer overlap"</h1>
      <p>"One of them has been changed or withdrawn."</p>
    }
  </hgroup>
  if @overlap.own is some(own) and @overlap.shared is some(shared) {
    <Coverage own={own.scope} shared={[shared]}/>
  }
  <div class="cards pair">
    <OwnSide overlap={@overlap}/>
    <SealedSide/>
  </div>
}

view OwnSide(overlap: ShownOverlap) {
  <section class="card stack own-side">
    <h2 class="eyebrow">"Your plan"</h2>
    if overlap.own is some(own) {
      <h3><a href="/plans/{overlap.plan_id}">{own.title}</a></h3>
      <PaperFacts paper={own}/>
    } else {
      <p class="muted">"You've withdrawn this plan."</p>
    }
  </section>
}

view SealedSide() {
  <section class="card stack their-side sealed">
    <h2 class="eyebrow">"Their plan"</h2>
    <h3><Icon name={icons.lock}/>" Sealed until you both agree to meet"</h3>
    <p class="muted">
      "Their name, their title and the rest of their plan are hidden from you, just as yours are from them."
    </p>
  </section>
}

view PaperFacts(paper: Paper) {
  <ScopeFacts scope={paper.scope}/>
  if not paper.summary.is_blank() { <p class="prose">{paper.summary}</p> }
}
