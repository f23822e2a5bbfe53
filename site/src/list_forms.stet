// The dialogs in which a lead changes the team's lists.
import editing { Draft }
import widgets/dialog { Dialog }
import ../../share/months { Span }
import ../../src/lists { Details, Entry }
import ../../src/term { Kind }
import ./layout { Field }
import ./span_fields { SpanFields }

pub view NewEntry(kind: Kind, listed: [Entry], on.close) {
  var draft = Draft<Details>.blank()

  <Dialog aria-label="New {kind.name}" on.close={on.close()}>
    <form
      edits={edit @draft}
      key={kind}
      on.submit={
        await Server.lists.add(kind, form)
        on.close()
      }
    >
      <h2>"New {kind.name}"</h2>
      <EntryFields kind={kind} others={listed} details={edit @draft}/>
      <Buttons label="Add" on.cancel={on.close()}/>
    </form>
  </Dialog>
}

pub view EntryEditor(kind: Kind, entry: Entry, listed: [Entry], on.close) {
  var draft = Draft.of(entry.details)

  <Dialog aria-label="Edit {kind.name}" on.close={on.close()}>
    <form
      edits={edit @draft}
      key={entry.id}
      on.submit={
        is_move = @draft.inside.value() != entry.details.inside
        if is_move and not await confirm_move(entry.details.name) { return }
        await Server.lists.update(entry.id, form)
        on.close()
      }
    >
      <h2>"Edit {kind.name}"</h2>
      <p class="muted">"A new name shows in every plan that uses it, so keep its meaning."</p>
      <EntryFields
        kind={kind}
        others={listed.filter(it => it.id != entry.id)}
        details={edit @draft}
      />
      <label>
        <input type="checkbox" checked={edit @draft.is_retired}/>"Retire it from new plans"
      </label>
      <Buttons label="Save" on.cancel={on.close()}/>
    </form>
  </Dialog>
}

// It's asked whatever plans there are, so it tells the lead nothing about them.
fn confirm_move(name: Str) -> Bool {
  detail = "All that's inside it goes with it. A move can start or end other people's overlaps, and you won't be told whether it does."
  await dialog.confirm("Move {name}?", detail: detail, accept: "Move region")
}

view EntryFields(kind: Kind, others: [Entry], edit details: Draft<Details>) {
  <Field label="Name" value={edit @details.name} required autofocus/>
  if kind is :region {
    <div>
      <label>
        "Lies inside"
        <select value={edit @details.inside}>
          <option value="">"No other region"</option>
          for other in others {
            <option value={other.id}>{other.details.name}</option>
          }
        </select>
      </label>
    </div>
    <label><input type="checkbox" checked={edit @details.pin}/>"Pin it on the map"</label>
    if @details.pin.is_on() {
      <div class="fields">
        <Field label="Latitude (°N)" type="number" value={edit @details.pin.latitude}/>
        <Field label="Longitude (°E)" type="number" value={edit @details.pin.longitude}/>
      </div>
    }
  }
}

pub view DataMonthsEditor(saved: Span, on.close) {
  var draft = Draft.of(saved)

  <Dialog aria-label="Data months" on.close={on.close()}>
    <form
      edits={edit @draft}
      key={1}
      on.submit={
        await Server.lists.set_data_months(form)
        on.close()
      }
    >
      <h2>"Data months"</h2>
      <p class="muted">
        "Extend these as new solutions come out. Plans keep the months that they have."
      </p>
      <SpanFields span={edit @draft} within={months.calendar}/>
      <Buttons label="Save" on.cancel={on.close()}/>
    </form>
  </Dialog>
}

view Buttons(label: Str, on.cancel) {
  <footer>
    <button type="button" on.click={on.cancel()}>"Cancel"</button>
    <button class="primary">{label}</button>
  </footer>
}
