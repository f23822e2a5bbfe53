// The screens that register a plan and edit one. Each locks its fields while it waits for the
// server, since a busy form holds back keys, but would still take a click, a choice or a paste.
import calls { Edit }
import drafts
import editing { Draft }
import router
import ../../src/lists { Lists }
import ../../src/plans { AtRisk, Outline }
import ./layout { Field, Shell }
import ./plan_preview { PlanPreview }
import ./regions_field { RegionsField, chosen_from }
import ./save_question { SaveQuestion }
import ./span_fields { SpanFields }

view NewPlanScreen() at "/plans/new" in Shell {
  live team = await Server.lists.all()
  var draft = Draft<Outline>.blank().preset((edit new) => new.months.set(@team.data_months))
  var is_waiting = false

  <title>"Register a plan"</title>
  <hgroup>
    <h1>"Register a plan"</h1>
    <p>"Say what you mean to write, and you'll hear if anyone has the same idea."</p>
  </hgroup>
  if @team.subjects.is_empty() or @team.regions.is_empty() {
    <p class="empty">
      "The team lead hasn't listed the subjects and regions yet."
      <a href="/lists">"See the team lists"</a>
    </p>
    return
  }
  <form
    edits={edit @draft}
    key={1}
    on.submit={
      @is_waiting = true
      _unlock = on_exit(() => @is_waiting = false)
      id = await Server.plans.register(form)
      router.push("/plans/{id}")
    }
  >
    <fieldset class="lockable" disabled={@is_waiting}>
      <PlanFields outline={edit @draft} team={@team} saved={none} is_locked={@is_waiting}/>
      <drafts.Autosave name="plan"/>
    </fieldset>
    <footer>
      <button
        type="button"
        on.click={
          form.reset()
          router.push("/")
        }
      >
        "Cancel"
      </button>
      <button class="primary">"Register plan"</button>
    </footer>
  </form>
}

view EditPlanScreen(id: Text) at "/plans/{id}/edit" in Shell {
  live team = await Server.lists.all()
  live own = await Server.plans.one(id)
  var draft = Draft.of(@own.outline)
  var at_risk = List<AtRisk>()  // The question is open while this has any.
  var is_waiting = false

  <title>"Edit your plan"</title>
  <hgroup>
    <h1>"Edit your plan"</h1>
    <p>"If a change ends an overlap, any request or refusal to meet about it ends too."</p>
  </hgroup>
  <form
    edits={edit @draft}
    key={id}
    on.submit={
      @is_waiting = true
      _unlock = on_exit(() => @is_waiting = false)

      // The form is locked until the question opens, and that's modal. So only "Save anyway" can
      // send it then, and it's the same edit that was asked about.
      if @at_risk.is_empty() {
        @at_risk = await save_or_list(id, form)
        if not @at_risk.is_empty() { return }
      } else {
        @at_risk.clear()
        await Server.plans.revise(id, form)
      }

      router.push("/plans/{id}")
    }
  >
    <fieldset class="lockable" disabled={@is_waiting}>
      <PlanFields outline={edit @draft} team={@team} saved={@own.outline} is_locked={@is_waiting}/>
      <drafts.Autosave name="plan"/>
    </fieldset>
    <footer>
      <button
        type="button"
        on.click={
          form.reset()
          router.push("/plans/{id}")
        }
      >
        "Cancel"
      </button>
      <button class="primary">"Save plan"</button>
    </footer>
    if not @at_risk.is_empty() {
      <SaveQuestion listed={@at_risk} on.close={@at_risk.clear()}/>
    }
  </form>
}

// Returns the overlaps that the edit can end. It has been saved only if there are none.
fn save_or_list(id: Text, change: Edit<Outline>) -> List<AtRisk> {
  loop {
    await Server.plans.revise_if_safe(id, change) catch refusal {
      if refusal.code != "at_risk" { fail refusal }
      listed = await Server.plans.at_risk(id, change)
      if listed.is_empty() { continue }  // They've gone since the refusal.
      return listed
    }

    return []
  }
}

// What's `saved` stays on offer, even if the lead has taken it off the lists.
view PlanFields(edit outline: Draft<Outline>, team: Lists, saved: Outline?, is_locked: Bool) {
  live subjects = team.subjects.filter(it => not it.details.is_retired or saved?.subject == it.id)
  live regions =
    team.regions.filter(it => not it.details.is_retired or saved?.regions.has(it.id) == true)
  live within = team.data_months.stretched_over(saved?.months else team.data_months)

  <div class="card stack">
    <hgroup>
      <h2>"The paper"</h2>
      <p>"Nobody sees this until you both agree to meet."</p>
    </hgroup>
    <Field label="Working title" value={edit @outline.title} required autofocus/>
    <label>"Summary (optional)" <textarea value={edit @outline.summary}></textarea></label>
  </div>
  <div class="card stack">
    <hgroup>
      <h2>"What it covers"</h2>
      <p>
        "Another author sees just the part of this that their own plan shares. So one with a wide enough plan on the same subject sees all of your regions and months."
      </p>
    </hgroup>
    <div class="columns">
      <div class="stack">
        <label>
          "Subject"
          <select value={edit @outline.subject}>
            <option value="">"Choose…"</option>
            for subject in @subjects {
              <option value={subject.id}>{subject.details.name}</option>
            }
          </select>
        </label>
        <RegionsField
          ids={edit @outline.regions}
          listed={team.regions}
          offered={@regions}
          is_locked={is_locked}
        />
        <SpanFields span={edit @outline.months} within={@within}/>
      </div>
      <PlanPreview
        regions={chosen_from(team.regions, @outline.regions)}
        span={@outline.months.value()}
        within={@within}
      />
    </div>
  </div>
}
