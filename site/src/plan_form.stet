// The parts that the forms for a new plan and for an edit share. Each screen draws its own `<form>`
// for its kind of draft, and Stet needs the Autosave, and so the fieldset that locks it, in there.
import editing { Draft }
import runs { OnExit }
import ../../src/lists { Lists }
import ../../src/plans { Outline }
import ./layout { Field }
import ./plan_preview { PlanPreview }
import ./regions_field { RegionsField, chosen_from }
import ./span_fields { SpanFields }

// A form that's waiting for the server holds back keys, but would still take a click, a choice or a
// paste. So its handler begins by taking this lock.
pub helper form_lock() {
  pub var is_held = false

  // The lock is held for as long as the result is kept, however the handler ends.
  pub fn hold() -> OnExit {
    @is_held = true
    on_exit(() => @is_held = false)
  }
}

// What's `saved` stays on offer, even if the lead has taken it off the lists.
pub view PlanFields(edit outline: Draft<Outline>, team: Lists, saved: Outline?, lock: form_lock) {
  live subjects = team.subjects.filter(it => not it.details.is_retired or saved?.subject == it.id)
  live regions =
    team.regions.filter(it => not it.details.is_retired or saved?.regions.has(it.id) == true)
  live within = team.data_months.stretched_over(saved?.months else team.data_months)

  <div class="card stack">
    <hgroup>
      <h2>"The paper"</h2>
      <p>"Nobody sees this until you both agree to meet."</p>
    </hgroup>
    <Field label="Working title" value={edit @outline.title} required autofocus/>
    <label>"Summary (optional)" <textarea value={edit @outline.summary}></textarea></label>
  </div>
  <div class="card stack">
    <hgroup>
      <h2>"What it covers"</h2>
      <p>
        "Another author sees just the part of this that their own plan shares. So one with a wide enough plan on the same subject sees all of your regions and months."
      </p>
    </hgroup>
    <div class="columns">
      <div class="stack">
        <label>
          "Subject"
          <select value={edit @outline.subject}>
            <option value="">"Choose…"</option>
            for subject in @subjects {
              <option value={subject.id}>{subject.details.name}</option>
            }
          </select>
        </label>
        <RegionsField
          ids={edit @outline.regions}
          listed={team.regions}
          offered={@regions}
          is_locked={lock.is_held}
        />
        <SpanFields span={edit @outline.months} within={@within}/>
      </div>
      <PlanPreview
        regions={chosen_from(team.regions, @outline.regions)}
        span={@outline.months.value()}
        within={@within}
      />
    </div>
  </div>
}

pub view PlanButtons(label: Str, on.cancel) {
  <footer>
    <button
      type="button"
      on.click={
        form.reset()
        on.cancel()
      }
    >
      "Cancel"
    </button>
    <button class="primary">{label}</button>
  </footer>
}
