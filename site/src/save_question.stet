// The question before an edit that can end overlaps.
import browser
import widgets/dialog { Dialog }
import ../../src/plans { AtRisk }
import ./scope_views { region_names }
import ./stages { StageBadge }

// Draw it inside the form, which "Save anyway" submits.
pub view SaveQuestion(at_risk: [AtRisk], on.close) {
  <Dialog class="save-question" aria-label="Save this change?" on.close={on.close()}>
    <h2>"Save this change?"</h2>
    <p id="at-risk">"It can end these overlaps:"</p>
    <ul class="list" aria-labelledby="at-risk" tabindex="0">
      for entry in at_risk {
        <li>
          <div>
            {region_names(entry.shared)}
            if entry.other_name is some(name) { ", with {name}" }
            <small>{entry.shared.months.label()}</small>
          </div>
          <StageBadge stage={entry.stage}/>
        </li>
      }
    </ul>
    if at_risk.any(it => it.other_name is not none) {
      <p>"The record of an introduction closes for good when its overlap ends."</p>
    }
    <footer>
      <button type="button" autofocus on.click={on.close()}>"Keep editing"</button>
      <button id="save-anyway" class="danger">"Save anyway"</button>
    </footer>
  </Dialog>
}

pub type SaveButton = save_plan | save_anyway

// Which button sent the form. If they had names, a second press during a save would get a notice.
pub fn pressed_button(submit: BasicEvent) -> SaveButton {
  button = browser.event_of(submit.handle)?.as<SubmitEvent>()?.submitter
  if button?.id == "save-anyway" { :save_anyway } else { :save_plan }
}
